// What a scanner reads from each label.

// A compact barcode is for scanners that take only letters and digits.
pub type Style = full | compact

pub fn Style.barcode(self, code: Str) -> Text {
  if self == :full { return code }
  var kept = ""
  for byte in code.bytes {
    if byte.is_letter() or byte.is_digit() { kept.push(byte) }
  }

  kept
}
