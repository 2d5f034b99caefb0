// What a scanner reads from each label.
import ./plan { Location }

// A compact barcode is for scanners that take only letters and digits.
pub type Style = full | compact

pub fn Style.barcode(self, code: Str) -> Text {
  if self == :full { return code }
  var kept = ""
  for byte in code.bytes {
    if byte.is_letter() or byte.is_digit() { kept.push(byte) }
  }

  kept
}

// Why a label can't be printed with a compact barcode.
pub type Refusal = empty(code: Text)

// Refuses a new label whose compact barcode wouldn't tell a scanner where it is.
pub fn check_compact(locations: [Location]) {
  for location in locations {
    barcode = Style.compact.barcode(location.code)
    if barcode.is_empty() and not location.is_installed { fail Refusal.empty(location.code) }
  }
}

pub fn Refusal.explain(self) -> Text {
  match self {
    :empty(code) => "{code} has no letter or digit for a compact barcode: change the pattern"
  }
}
