// What the client calls each place: the names of aisles, levels and slots, the numbers of bays, and
// the pattern that joins them into a code.
import ./mistakes { Mistake }
import ./names { Name }
import ./racks { Place, Side, Span }

// Either the two sides of an aisle take turns, as houses in a street do, or each counts from 1.
pub table Numbering | word: Str {
  odd_left          | "odd-left"
  odd_right         | "odd-right"
  per_side          | "per-side"
}

pub type Bay = Size where it >= 1

pub fn Numbering.bay(self, side: Side, depth: Size) -> Int {
  // Bays count from 1 at the front, and bays 1 and 2 face each other if the sides take turns.
  claim depth == if self == :per_side { result - 1 } else { (result - 1) / 2 }
  claim result >= 1
  claim if self == :odd_left { (result % 2 == 1) == (side == :left) }
  claim if self == :odd_right { (result % 2 == 1) == (side == :right) }

  match (self, side) {
    (:per_side, _) => depth + 1
    (:odd_left, :left) | (:odd_right, :right) => 2 * depth + 1
    (:odd_left, :right) | (:odd_right, :left) => 2 * depth + 2
  }
}

// Returns where the bays from `first` to `last` are on one side. It may have none of them.
pub fn Numbering.depths(self, side: Side, first: Bay, last: Bay) -> Span {
  claim every depth: Size { result.has(depth) == (first <= @bay(side, depth) <= last) }

  match (self, side) {
    (:per_side, _) => Span { start: first - 1, end: last }
    (:odd_left, :left) | (:odd_right, :right) => Span { start: first / 2, end: (last + 1) / 2 }
    (:odd_left, :right) | (:odd_right, :left) => Span { start: (first - 1) / 2, end: last / 2 }
  }
}

pub type Literal = Text where is_code_text(it)
pub type Piece = literal(Literal) | aisle | side | bay(width: Int) | level | slot

pub data Naming {
  aisles: List<Name>,      // In the order that they stand in.
  levels: List<Name>,      // From the floor up.
  slots: List<Name> = [],  // From the left, as you face the rack. None if beams aren't divided.
  left: Name = "L",
  right: Name = "R",
  numbering: Numbering = :odd_left,
  pattern: List<Piece>,
}

pub fn Naming.has_slots(self) -> Bool { not @slots.is_empty() }

// The pattern, with this place's names in its fields.
pub spec fn Naming.spelling(self, place: Place) -> [u8] {
  @pattern.flat_map(piece => @piece_spelling(piece, place))
}

spec fn Naming.piece_spelling(self, piece: Piece, place: Place) -> [u8] {
  match piece {
    :literal(text) => text.bytes
    :aisle => if @aisles.get(place.aisle) is some(name) { name.bytes } else { [] }
    :side => match place.side {
      :left => @left.bytes
      :right => @right.bytes
    }
    :bay(width) => zero_padded(@numbering.bay(place.side, place.depth), width)
    :level => if @levels.get(place.level) is some(name) { name.bytes } else { [] }
    :slot => if @slots.get(place.slot) is some(name) { name.bytes } else { [] }
  }
}

pub fn Naming.code(self, place: Place) -> Text {
  claim result == @spelling(place)
  claim is_code_text(result)

  var code = ""
  for piece in @pattern {
    match piece {
      :literal(text) => code.add(text)
      :aisle => code.add(@aisles[place.aisle])
      :side => code.add(if place.side == :left { @left } else { @right })
      :bay(width) => code.add(@bay(place).zero_pad(width))
      :level => code.add(@levels[place.level])
      :slot => code.add(@slots[place.slot])
    }
  }

  code
}

pub fn Naming.bay(self, place: Place) -> Int { @numbering.bay(place.side, place.depth) }

// The columns of the import file that say where a location is.
pub type Column = aisle | side | bay | level | slot | from_front

pub fn Naming.has_column(self, column: Column) -> Bool { column != :slot or @has_slots() }

pub fn Naming.cell(self, place: Place, column: Column) -> Text {
  match column {
    :aisle => @aisles[place.aisle]
    :side => place.side.name
    :bay => "{@bay(place)}"
    :level => @levels[place.level]
    :slot => @slots[place.slot]
    :from_front => "{place.depth + 1}"
  }
}

// Says where a place is without using its code, which may be what's wrong.
pub fn Naming.describe(self, place: Place) -> Text {
  bay = "aisle {@aisles[place.aisle]} {place.side.name} bay {@bay(place)}"
  beam = "{bay} level {@levels[place.level]}"
  if @has_slots() { "{beam} slot {@slots[place.slot]}" } else { beam }
}

// Labels escape nothing, so zpl.stet has to prove that a printer takes none of these for a command.
pub fn is_code_text(text: Str) -> Bool {
  text.bytes.all(byte => {
    byte.is_letter() or byte.is_digit() or byte is ' ' | '-' | '_' | '.' | '/' | ':' | '+'
  })
}

// Reads a pattern such as ACME-{aisle}-{bay:2}-{level}.
pub fn parse_pattern(text: Str) -> List<Piece> {
  var pieces = List<Piece>(), rest = text
  loop {
    (literal, after) = rest.cut('{')
    if not is_code_text(literal) {
      fail Mistake { message: "a code can only have A-Z, a-z, 0-9, spaces and - _ . / : +" }
    }

    if not literal.is_empty() { pieces.push(:literal(literal)) }
    opened = after else return pieces
    (field, some(next)) = opened.cut('}') else fail Mistake { message: "a \{ isn't closed" }
    pieces.push(parse_field(field))
    rest = next
  }
}

fn parse_field(field: Str) -> Piece {
  match field.cut(':') {
    ("aisle", none) => :aisle
    ("side", none) => :side
    ("level", none) => :level
    ("slot", none) => :slot
    ("bay", none) => :bay(1)
    ("bay", some(digit)) if digit.to_int() is some(width) and 1 <= width <= 9 => :bay(width)
    else => fail Mistake {
      message: "\{{field}} isn't \{aisle}, \{side}, \{level}, \{slot}, \{bay}, or \{bay:1} to \{bay:9}",
    }
  }
}
