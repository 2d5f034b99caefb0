// Reads the value that follows a keyword, for the lines that don't give an area or a list of names.
import ./barcodes
import ./board { Distance, Nearby }
import ./installed { Label }
import ./mistakes { expected, no_slots }
import ./naming { Naming, Numbering, Piece, parse_pattern }
import ./racks { Walk }
import ./rolls { RollSize }
import ./size_limits
import ./spoken { Check, Length }
import ./zpl { Dpi }

pub fn read_number(word: Str) -> Size {
  if word.parse_digits(10) is some(digits) and Size.of(digits) is some(number) { return number }
  fail expected("a whole number, but found '{word}'")
}

pub fn read_numbering(value: Str) -> Numbering {
  Numbering.all.first_where(numbering => numbering.word == value)
    else fail expected("odd-left, odd-right or per-side")
}

pub fn read_pattern(value: Str, names: Naming) -> List<Piece> {
  pattern = parse_pattern(value)
  if pattern.has(:slot) and not names.has_slots() { fail no_slots() }
  pattern
}

pub fn read_walk(value: Str) -> Walk {
  match value {
    "snake" => :snake
    "one-way" => :one_way
    else => fail expected("snake or one-way")
  }
}

pub fn read_length(value: Str) -> Length {
  Length.of(read_number(value)) else fail expected("2 or 3 digits")
}

pub fn read_nearby(words: [Text]) -> Nearby {
  ["bays", bays, "levels", levels] = words else fail expected("'nearby bays N levels N'")
  Nearby { bays: read_distance(bays), levels: read_distance(levels) }
}

fn read_distance(word: Str) -> Distance {
  claim if read_number(word) returns number { succeeds == (1 <= number <= 10_000) }

  distance = Distance.of(read_number(word)) else fail expected("a distance of at least 1")
  if distance > size_limits.max_distance { fail size_limits.too_far() }
  distance
}

pub fn read_roll_size(value: Str) -> RollSize {
  RollSize.of(read_number(value)) else fail expected("at least 1 label")
}

pub fn read_dpi(value: Str) -> Dpi { Dpi.of(read_number(value)) else fail expected("203 or 300") }

pub fn read_is_rewound(value: Str) -> Bool {
  match value {
    "direct" => false
    "rewound" => true
    else => fail expected("direct or rewound")
  }
}

pub fn read_barcode_style(value: Str) -> barcodes.Style {
  barcodes.Style.from_name(value) else fail expected("full or compact")
}

// The code may have spaces in it, so it's all that comes before the last word.
pub fn read_label(value: Str, words: [Text]) -> Label {
  if words.size < 2 { fail expected("a code and its check number") }
  digits = words[words.size - 1]
  check = Check.read(digits) else fail expected("2 or 3 digits, but found '{digits}'")
  Label { code: value.trim_suffix(digits).trim_end(), check }
}
