import ./layout
import ./plan

test "a compact barcode has its code's letters and digits, in the same order and case" {
  (code, scanned) = each(
    ("AC-01-03-B", "AC0103B"),
    ("Dry 01/03.b", "Dry0103b"),
    ("+a  z-A_Z.0/9:", "azAZ09"),
    ("AC0103B", "AC0103B"),
  )
  expect Style.compact.barcode(code) == scanned
  expect Style.full.barcode(code) == code
}

fn outcome(text: Str) -> Text {
  check_compact(plan.make(layout.parse(text))) catch e {
    return match e {
      Refusal(refusal) => refusal.explain().cut(':').0
      else => panic("the layout has a plan")
    }
  }

  "accepted"
}

test "names that only punctuation keeps apart are refused where they'd collide" {
  racks = "aisles 1 11\nlevels A\nrack bay 1\nrack aisle 1 bay 11\n"
  expect outcome(racks + `pattern {aisle}-{bay}-{level}`)
    == "1-11-A and 11-1-A have the same compact barcode, 111A"
  expect outcome(racks + `pattern {aisle}-{bay:2}-{level}`) == "accepted"
  expect outcome(racks + `pattern {aisle}-{level}-{bay}`) == "accepted"
}

test "barcodes that differ only in case are the same barcode" {
  expect outcome("aisles A AB\nlevels bC C\nrack bay 1\n" + `pattern {aisle}-{level}`)
    == "A-bC and AB-C have the same compact barcode, ABC"
}

test "labels may share a barcode just if they're all installed already" {
  var text = """
    aisles 1 11
    levels 1 11
    pattern \{aisle}-\{bay}-\{level}
    rack aisle 1 bay 1 level 11
    rack aisle 1 bay 11 level 1
    rack aisle 11 bay 1 level 1
    """
  labels = ["1-1-11 12", "1-11-1 34", "11-1-1 56"]
  are_installed = [each(false, true), each(false, true), each(false, true)]
  for at, label in labels {
    if are_installed[at] { text.add("\ninstalled {label}") }
  }

  expect outcome(text) == match are_installed {
    [true, true, true] => "accepted"
    [true, true, false] => "1-11-1 and 11-1-1 have the same compact barcode, 1111"
    else => "1-1-11 and 1-11-1 have the same compact barcode, 1111"
  }
}
