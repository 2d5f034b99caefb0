// What a scanner reads from each label.
import ./plan { Location }

// A compact barcode is for scanners that take only letters and digits.
pub type Style = full | compact

pub fn Style.barcode(self, code: Str) -> Text {
  if self == :full { return code }
  var kept = ""
  for byte in code.bytes {
    if byte.is_letter() or byte.is_digit() { kept.push(byte) }
  }

  kept
}

// Why a label can't be printed with a compact barcode.
pub type Refusal = empty(code: Text) | shared(first: Text, second: Text)

// Refuses a new label whose compact barcode wouldn't tell a scanner where it is. An installed label
// may carry a compact barcode too, so a new one has to differ from that.
pub fn check_compact(locations: [Location]) {
  var owners = Map<Text, Size>()
  for at, location in locations {
    barcode = Style.compact.barcode(location.code)
    if barcode.is_empty() and not location.is_installed { fail Refusal.empty(location.code) }

    key = barcode.upper_ascii()
    if owners.get(key) is some(owner) {
      first = locations[owner]
      if not (first.is_installed and location.is_installed) {
        fail Refusal.shared(first.code, location.code)
      }
    }

    owners[key] = at
  }
}

pub fn Refusal.explain(self) -> Text {
  match self {
    :empty(code) => "{code} has no letter or digit for a compact barcode: change the pattern"
    :shared(first, second) => {
      both = "{first} and {second} have the same compact barcode, {Style.compact.barcode(second)}"
      "{both}: change the pattern or the names, or use 'barcode full'"
    }
  }
}
