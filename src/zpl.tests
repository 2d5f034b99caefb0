import ./layout
import ./plan
import ./rolls

fn first_roll(lines: Str) -> Text {
  read = layout.parse("aisles 01\nlevels A-C\n{lines}")
  roll_file(rolls.divide(plan.make(read), read.rolls.size)[0], 1, read)
}

fn barcode_line(label: Str) -> Text {
  label.lines().first_where(line => line.contains("^BC")) else panic("it has a barcode")
}

const pattern = "pattern W-\{aisle}-\{bay:2}-\{level}\n"

test "a high shelf's label has its code, barcode, check number, arrow and level" {
  expect first_roll("{pattern}rack bay 1 level C") == """
    ^XA^PW812^LL406^LH0,0
    ^FO24,20^A0N,90,90^FB764,1,0,C^FDW-01-01-C^FS
    ^FO71,112^BY5^BCN,110,N,N,N^FDW-01-01-C^FS
    ^FO528,240^GB260,146,6^FS
    ^FO540,258^A0N,140,140^FB236,1,0,C^FD73^FS
    ^FO24,240^GD46,56,28,B,R^FS
    ^FO70,240^GD46,56,28,B,L^FS
    ^FO70,240^GB28,116,28^FS
    ^FO150,270^A0N,70,54^FB360,1,0,C^FDLEVEL C^FS
    ^FO24,368^A0N,20,17^FB490,1,0,C^FDroll 1, label 1 of 1, on upright^FS
    ^XZ

    """
}

test "a label that's in reach has no arrow" {
  label = first_roll("{pattern}rack bay 1 level B")
  expect not label.contains("^GD") and label.contains("on beam")
}

test "a high slot's label says which slot it's for, and one in reach doesn't" {
  slots = "pattern \{level}\{slot}\nslots 1-3\nrack bay 1 slot 2"
  expect first_roll("{slots} level C")
    .contains("^FO150,270^A0N,70,29^FB360,1,0,C^FDLEVEL C SLOT 2^FS")
  expect not first_roll("{slots} level B").contains("SLOT")
}

test "a roll that's rewound is printed last label first" {
  direct = first_roll("{pattern}rack bay 1").split_text("^XZ\n").filter(each => each != "")
  rewound =
    first_roll("{pattern}rack bay 1\nfeed rewound").split_text("^XZ\n").filter(each => each != "")
  expect direct.size == 3 and direct[0].contains("W-01-01-A") and rewound == direct.reversed()
}

test "every barcode has bars that scan and its quiet zones, and a longer code is refused" {
  dpi = each(203, 300)
  for size in 1..=31 {
    label = first_roll("pattern {"X".repeat(size)}\nrack bay 1 level A\ndpi {dpi}")
    line = barcode_line(label)
    x = line.trim_prefix("^FO").cut(',').0.to_int() else panic("it begins with a position")
    bar = line.cut_text("^BY").1?.cut('^').0.to_int() else panic("it has a width")

    // Each character is 11 modules, as are the start and the checksum. The stop is 13.
    right = x + bar * (11 * (size + 2) + 13)
    expect bar * 102 >= dpi and x >= 10 * bar and right + 10 * bar <= 4 * dpi
  }

  expect first_roll("pattern {"X".repeat(32)}\nrack bay 1 level A") fails CodeTooLong { .. }
}

test "a compact barcode is drawn as that shorter code's would be, and nothing else changes" {
  rest = "rack bay 1 level C\ndpi {each(203, 300)}"
  size = each(1..=31)
  code = "X".repeat(size).pad_start(31, '-')
  full = first_roll("pattern {code}\n{rest}")
  shorter = first_roll("pattern {"X".repeat(size)}\n{rest}")
  expect first_roll("pattern {code}\n{rest}\nbarcode compact")
    == full.replace(barcode_line(full), barcode_line(shorter))
}

test "a compact barcode has wider bars, and is still centered" {
  lines = "pattern Dry 01/03.b\nrack bay 1 level A"
  expect barcode_line(first_roll(lines)) == "^FO94,112^BY4^BCN,110,N,N,N^FDDry 01/03.b^FS"
  expect barcode_line(first_roll("{lines}\nbarcode compact"))
    == "^FO98,112^BY5^BCN,110,N,N,N^FDDry0103b^FS"
}

test "a label at 300 dpi" {
  expect first_roll("{pattern}rack bay 1 level C\ndpi 300") == """
    ^XA^PW1200^LL600^LH0,0
    ^FO35,29^A0N,133,133^FB1129,1,0,C^FDW-01-01-C^FS
    ^FO131,165^BY7^BCN,162,N,N,N^FDW-01-01-C^FS
    ^FO780,354^GB384,215,8^FS
    ^FO798,381^A0N,206,206^FB348,1,0,C^FD73^FS
    ^FO35,354^GD67,82,41,B,R^FS
    ^FO103,354^GD67,82,41,B,L^FS
    ^FO103,354^GB41,171,41^FS
    ^FO221,399^A0N,103,79^FB532,1,0,C^FDLEVEL C^FS
    ^FO35,543^A0N,29,25^FB724,1,0,C^FDroll 1, label 1 of 1, on upright^FS
    ^XZ

    """
}

// The part of a label that one field prints on, in dots.
data Patch { x: Int, y: Int, width: Int, height: Int }

fn Patch.is_inside(self, other: Patch) -> Bool {
  other.x <= @x <= other.x + other.width - @width
    and other.y <= @y <= other.y + other.height - @height
}

fn Patch.is_clear_of(self, other: Patch) -> Bool {
  @x + @width <= other.x
    or other.x + other.width <= @x
    or @y + @height <= other.y
    or other.y + other.height <= @y
}

fn numbers_after(line: Str, command: Str) -> List<Int> {
  rest = line.cut_text(command).1 else return []
  rest.cut('^').0.split(',').filter_map(word => word.to_int())
}

// A barcode's patch includes its quiet zones.
fn patch(line: Str) -> Patch {
  [x, y] = numbers_after(line, "^FO") else panic("a field begins with its position")
  if numbers_after(line, "^BY") is [bar] {
    data = line.cut_text("^FD").1?.trim_suffix("^FS") else panic("a barcode has data")
    width = bar * (11 * (data.size + 2) + 13 + 20)
    return Patch { x: x - 10 * bar, y, width, height: numbers_after(line, "^BC")[0] }
  }

  if numbers_after(line, "^A0") is [height, _] {
    return Patch { x, y, width: numbers_after(line, "^FB")[0], height }
  }

  size = numbers_after(line, "^GB") + numbers_after(line, "^GD")
  Patch { x, y, width: size[0], height: size[1] }
}

test "every part of a label is on the stock, and none is printed over another" {
  (dpi, digits) = (each(203, 300), each(2, 3))
  stock = Patch { x: 0, y: 0, width: 4 * dpi, height: 2 * dpi }
  for size in 1..=31 {
    label = first_roll("pattern {"X".repeat(size)}\nrack bay 1 level C\ndpi {dpi}\ndigits {digits}")
    patches = label.lines().filter(line => line.starts_with("^FO")).map(line => patch(line))
    expect patches.all(each => each.is_inside(stock))
    [code, barcode, frame, check, left_arm, right_arm, shaft, level, footer] =
      patches else panic("a high shelf's label has nine fields")

    // Digits end at the baseline, which font 0 has three quarters of the way down.
    border = numbers_after(label, "^GB")[2]
    expect Patch { ..check, height: check.height * 3 / 4 }.is_inside(Patch {
      x: frame.x + border,
      y: frame.y + border,
      width: frame.width - 2 * border,
      height: frame.height - 2 * border,
    })

    // The parts of the arrow meet.
    others = [code, barcode, frame, level, footer]
    for at, one in others {
      expect others[..at].all(other => one.is_clear_of(other))
      expect [left_arm, right_arm, shaft].all(part => one.is_clear_of(part))
    }
  }
}

test "at 300 dpi, every measure but the barcode's bars is the same on paper as at 203" {
  lines = "pattern {"X".repeat(each(1, 12, 31))}\nrack bay 1 level C"
  coarse = first_roll(lines).lines().map(line => "{line}")
  fine = first_roll("{lines}\ndpi 300").lines().map(line => "{line}")
  expect fine.size == coarse.size
  for at, line in coarse {
    // Bars are a whole number of dots wide, so the barcode's width and its left edge may differ.
    measures = [("^PW", 1), ("^LL", 1), ("^A0", 2), ("^FB", 1), ("^GB", 3), ("^GD", 3), ("^BC", 1)]
    for (command, count) in measures {
      expect numbers_after(fine[at], command).first_items(count)
        == numbers_after(line, command).first_items(count).map(dots => dots * 300 / 203)
    }

    if line.starts_with("^FO") {
      expect patch(fine[at]).y == patch(line).y * 300 / 203
      if not line.contains("^BC") { expect patch(fine[at]).x == patch(line).x * 300 / 203 }
    }
  }
}
