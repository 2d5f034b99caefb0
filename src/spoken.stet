// Check numbers, and the ways in which one can be taken for another.

pub type Digit = u8 where it <= 9
pub type Length = Int where 2 <= it <= 3

// The digits are kept apart, since 07 isn't 007, and 70 is 07 reversed.
pub type Check = two(Digit, Digit) | three(Digit, Digit, Digit)

pub fn Check.read(text: Str) -> Check? {
  match text.bytes {
    [a, b] => :two(try read_digit(a), try read_digit(b))
    [a, b, c] => :three(try read_digit(a), try read_digit(b), try read_digit(c))
    else => none
  }
}

fn read_digit(byte: u8) -> Digit? {
  if byte is '0'..='9' { byte - '0' } else { none }
}

pub fn Check.length(self) -> Length {
  if self is :two(_, _) { 2 } else { 3 }
}

pub fn Check.spelled(self) -> Text {
  match self {
    :two(a, b) => "{a}{b}"
    :three(a, b, c) => "{a}{b}{c}"
  }
}

// The same digits, in the same order or the opposite one.
pub spec fn clash(one: Check, other: Check) -> Bool {
  match (one, other) {
    (:two(a, b), :two(x, y)) => (a == x and b == y) or (a == y and b == x)
    (:three(a, b, c), :three(x, y, z)) => b == y and ((a == x and c == z) or (a == z and c == x))
    else => false
  }
}

pub fn Check.reversed(self) -> Check {
  match self {
    :two(a, b) => :two(b, a)
    :three(a, b, c) => :three(c, b, a)
  }
}

pub fn Check.clashes_with(self, other: Check) -> Bool {
  claim result == clash(self, other)

  self == other or @reversed() == other
}

// A number and its reverse make a family, which only one of any two nearby places can use.
pub const families = 1100
pub type Family = Int where 0 <= it < families

pub fn Check.family(self) -> Family {
  match self {
    :two(a, b) => 10 * Int(min(a, b)) + max(a, b)
    :three(a, b, c) => 100 * (Int(b) + 1) + 10 * Int(min(a, c)) + max(a, c)
  }
}

// Whether they'd be said with a word in common, as 47 and 42 are, or 47 and 87.
pub fn Check.shares_a_digit_with(self, other: Check) -> Bool {
  match (self, other) {
    (:two(a, b), :two(x, y)) => a == x or b == y
    (:three(a, b, c), :three(x, y, z)) => a == x or b == y or c == z
    else => false
  }
}

// Over the noise of a warehouse, thirteen is heard as thirty, and so on up to ninety.
pub fn Check.sounds_like(self, other: Check) -> Bool {
  is_teen_of(self, other) or is_teen_of(other, self)
}

// Of two numbers that sound alike, one ends in 13 to 19.
pub fn Check.is_teen(self) -> Bool { self is :two(1, 3..=9) | :three(_, 1, 3..=9) }

fn is_teen_of(teen: Check, tens: Check) -> Bool {
  match (teen, tens) {
    (:two(1, a), :two(x, 0)) => a == x and a >= 3
    (:three(a, 1, b), :three(x, y, 0)) => a == x and b == y and b >= 3
    else => false
  }
}

// A new label's number never begins with 0, which a spreadsheet would drop.
pub spec fn Check.suits_a_new_label(self, length: Length) -> Bool {
  match self {
    :two(first, _) => length == 2 and first != 0
    :three(first, _, _) => length == 3 and first != 0
  }
}

pub spec fn pool_size(length: Length) -> Int {
  if length == 2 { 90 } else { 900 }
}

// The numbers for new labels.
pub fn pool(length: Length) -> List<Check> {
  claim every check in result { check.suits_a_new_label(length) }
  claim result.size == pool_size(length) and result.all_distinct(check => check)

  if length == 2 {
    List.filled_by(90, at => Check.two(u8(1 + at / 10), u8(at % 10)))
  } else {
    List.filled_by(900, at => Check.three(u8(1 + at / 100), u8(at / 10 % 10), u8(at % 10)))
  }
}
