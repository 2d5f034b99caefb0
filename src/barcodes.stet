// What a scanner reads from each label.
import ./plan { Location }

// A compact barcode is for scanners that take only letters and digits.
pub type Style = full | compact

pub spec fn letters_and_digits(code: [u8]) -> [u8] {
  code.filter(byte => byte is 'A'..='Z' | 'a'..='z' | '0'..='9')
}

pub fn Style.barcode(self, code: Str) -> Text {
  claim result == if self == :full { code.bytes } else { letters_and_digits(code) }

  if self == :full { return code }
  var kept = ""
  for byte in code.bytes {
    if byte.is_letter() or byte.is_digit() { kept.push(byte) }
  }

  kept
}

// Why a label can't be printed with a compact barcode.
pub type Refusal = empty(code: Text) | shared(first: Text, second: Text)

spec fn Refusal.is_deserved(self, locations: [Location]) -> Bool {
  match self {
    :empty(code) => letters_and_digits(code).is_empty()
      and any each in locations { each.code == code and not each.is_installed }
    :shared(first, second) => any i in 0..locations.size {
      any j in 0..i {
        locations[j].code == first
          and locations[i].code == second
          and would_be_confused(locations[j], locations[i])
      }
    }
  }
}

// Whether two labels scan alike, and at least one of them is to be printed.
spec fn would_be_confused(a: Location, b: Location) -> Bool {
  plan.are_same_code(letters_and_digits(a.code), letters_and_digits(b.code))
    and not (a.is_installed and b.is_installed)
}

// Refuses a new label whose compact barcode wouldn't tell a scanner where it is. An installed label
// may carry a compact barcode too, so a new one has to differ from that.
pub fn check_compact(locations: [Location]) {
  // No new label scans as nothing, or as another location does.
  claim if succeeds {
    every each in locations {
      each.is_installed or not letters_and_digits(each.code).is_empty()
    }
  }

  claim if succeeds {
    every i in 0..locations.size {
      every j in 0..i { not would_be_confused(locations[j], locations[i]) }
    }
  }

  // Whatever a refusal says is so.
  claim if fails refusal { refusal.is_deserved(locations) }

  var owners = Map<Text, Size>()
  for at, location in locations {
    invariant every key, owner in owners {
      owner < at and plan.are_same_code(letters_and_digits(locations[owner].code), key)
    }

    // A barcode's owner is only an installed label if all that have it are.
    invariant every i in 0..at {
      owners.get(letters_and_digits(locations[i].code).map(byte => byte.upper_ascii()))
          is some(owner)
        and (locations[i].is_installed or not locations[owner].is_installed)
    }

    invariant every i in 0..at {
      every j in 0..i { not would_be_confused(locations[j], locations[i]) }
    }

    barcode = Style.compact.barcode(location.code)
    if barcode.is_empty() and not location.is_installed { fail Refusal.empty(location.code) }

    key = barcode.upper_ascii()
    if owners.get(key) is some(owner) {
      first = locations[owner]
      if not (first.is_installed and location.is_installed) {
        fail Refusal.shared(first.code, location.code)
      }
    }

    owners[key] = at
  }
}

pub fn Refusal.explain(self) -> Text {
  match self {
    :empty(code) => "{code} has no letter or digit for a compact barcode: change the pattern"
    :shared(first, second) => {
      both = "{first} and {second} have the same compact barcode, {Style.compact.barcode(second)}"
      "{both}: change the pattern or the names, or use 'barcode full'"
    }
  }
}
