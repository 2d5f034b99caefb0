test "a compact barcode has its code's letters and digits, in the same order and case" {
  (code, scanned) = each(
    ("AC-01-03-B", "AC0103B"),
    ("Dry 01/03.b", "Dry0103b"),
    ("+a  z-A_Z.0/9:", "azAZ09"),
    ("AC0103B", "AC0103B"),
  )
  expect Style.compact.barcode(code) == scanned
  expect Style.full.barcode(code) == code
}
