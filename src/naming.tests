import ./mistakes { Mistake }
import ./names { expand_names }
import ./racks { Place }

fn code(pattern: Str, numbering: Numbering) -> Text {
  naming = Naming {
    aisles: ["01", "02"],
    levels: ["A", "B", "C"],
    numbering,
    pattern: parse_pattern(pattern),
  }

  naming.code(Place { aisle: 1, depth: 5, side: :right, level: 2 })
}

test "a pattern makes a code" {
  expect code(`ACME-{aisle}-{bay:3}-{level}`, :odd_left) == "ACME-02-012-C"
  expect code(`{bay:1}+{bay:9}`, :odd_left) == "12+000000012"
  expect code(`{aisle}{bay}{level}`, :odd_right) == "0211C"
  expect code(`{level} {aisle}{side}.{bay:2}/X`, :per_side) == "C 02R.06/X"
}

test "a pattern with an unknown field or a printer's command is refused" {
  pattern = each(
    `{row}`,
    `{aisle`,
    `{aisle}}`,
    `{bay:0}`,
    `{level:2}`,
    `{slot:2}`,
    `^XZ{bay}`,
    `>{bay}`,
    `é`,
  )
  expect parse_pattern(pattern) fails Mistake { .. }
}

test "a name has just letters and digits, and a pattern may add some punctuation" {
  var in_names = "", in_patterns = ""
  for number in 0..256 {
    text = "{Char(u8(number))}"
    if (expand_names(text) catch _ { [] }) == [text] { in_names.add(text) }
    if (parse_pattern(text) catch _ { [] }).size == 1 { in_patterns.add(text) }
  }

  (upper, lower) = ("ABCDEFGHIJKLMNOPQRSTUVWXYZ", "abcdefghijklmnopqrstuvwxyz")
  expect in_names == "0123456789{upper}{lower}"
  expect in_patterns == " +-./0123456789:{upper}_{lower}"
}
