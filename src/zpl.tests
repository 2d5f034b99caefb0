import ./layout
import ./plan
import ./rolls

fn first_roll(lines: Str) -> Text {
  read = layout.parse("aisles 01\nlevels A-C\n{lines}")
  roll_file(rolls.divide(plan.make(read), read.rolls.size)[0], 1, read)
}

const pattern = "pattern W-\{aisle}-\{bay:2}-\{level}\n"

test "a high shelf's label has its code, barcode, check number, arrow and level" {
  expect first_roll("{pattern}rack bay 1 level C") == """
    ^XA^PW812^LL406^LH0,0
    ^FO24,20^A0N,90,90^FB764,1,0,C^FDW-01-01-C^FS
    ^FO71,112^BY5^BCN,110,N,N,N^FDW-01-01-C^FS
    ^FO528,240^GB260,146,6^FS
    ^FO540,258^A0N,140,140^FB236,1,0,C^FD73^FS
    ^FO24,240^GD46,56,28,B,R^FS
    ^FO70,240^GD46,56,28,B,L^FS
    ^FO70,240^GB28,116,28^FS
    ^FO150,270^A0N,70,54^FB360,1,0,C^FDLEVEL C^FS
    ^FO24,368^A0N,20,17^FB490,1,0,C^FDroll 1, label 1 of 1, on upright^FS
    ^XZ

    """
}

test "a label that's in reach has no arrow" {
  label = first_roll("{pattern}rack bay 1 level B")
  expect not label.contains("^GD") and label.contains("on beam")
}

test "a roll that's rewound is printed last label first" {
  direct = first_roll("{pattern}rack bay 1").split_text("^XZ\n").filter(each => each != "")
  rewound =
    first_roll("{pattern}rack bay 1\nfeed rewound").split_text("^XZ\n").filter(each => each != "")
  expect direct.size == 3 and direct[0].contains("W-01-01-A") and rewound == direct.reversed()
}

test "every barcode has bars that scan and its quiet zones, and a longer code is refused" {
  dpi = each(203, 300)
  for size in 1..=31 {
    label = first_roll("pattern {"X".repeat(size)}\nrack bay 1 level A\ndpi {dpi}")
    line = label.lines().first_where(each => each.contains("^BC")) else panic("it has a barcode")
    x = line.trim_prefix("^FO").cut(',').0.to_int() else panic("it begins with a position")
    bar = line.cut_text("^BY").1?.cut('^').0.to_int() else panic("it has a width")

    // Each character is 11 modules, as are the start and the checksum. The stop is 13.
    right = x + bar * (11 * (size + 2) + 13)
    expect bar * 102 >= dpi and x >= 10 * bar and right + 10 * bar <= 4 * dpi
  }

  expect first_roll("pattern {"X".repeat(32)}\nrack bay 1 level A") fails CodeTooLong { .. }
}
