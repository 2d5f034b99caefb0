// The names of aisles, levels, slots and sides: how a line gives them, and when two count as the
// same.
import ./mistakes { Mistake }
import ./size_limits { max_names, too_many_names }

pub type Name = Text where is_name(it)

pub fn is_name(word: Str) -> Bool {
  not word.is_empty() and word.bytes.all(byte => byte.is_letter() or byte.is_digit())
}

// A spreadsheet may change a name's case, and add or drop a number's leading zeros. Names that
// differ only in those ways have the same key, and count as the same.
fn name_key(name: Str) -> Text { unpadded(name).upper_ascii() }

fn unpadded(name: Str) -> Str {
  if name.bytes.all(byte => byte.is_digit()) { name.trim_start_chars("0") } else { name }
}

// This runs on each cell of the installed labels, so it compares the keys without building them.
pub fn are_same_name(one: Str, other: Str) -> Bool {
  claim result == (name_key(one) == name_key(other))

  unpadded(one).equals_no_case_ascii(unpadded(other))
}

pub fn read_names(words: [Text]) -> List<Name> {
  claim if succeeds { result.size <= 10_000 }

  var names = List<Name>()
  for word in words {
    names.append(expand_names(word))
    if names.size > max_names { fail too_many_names() }
  }

  var seen = Set<Text>()
  for name in names {
    if not seen.add(name_key(name)) { fail Mistake { message: "'{name}' is named twice" } }
  }

  names
}

pub fn position_of(name: Str, names: [Text], what: Str) -> Size {
  names.find_where(each => each == name)
    else fail Mistake { message: "'{name}' isn't on the '{what}' line" }
}

// Expands one name, or a range such as 01-12, A-F or P1-P20, which may count down.
pub fn expand_names(word: Str) -> List<Name> {
  (first, rest) = word.cut('-')
  last = rest else first
  if not is_name(first) or not is_name(last) {
    fail Mistake { message: "'{word}' isn't a name of letters and digits, or a range of them" }
  }

  if first == last { return [first] }
  names = count_numbers(first, last) else count_letters(first, last)
  names else fail Mistake { message: "can't count from {first} to {last}" }
}

// Keeps the leading zeros of the lower end, as in 08, 09, 10.
fn count_numbers(first: Str, last: Str) -> List<Name>? {
  (prefix, from_digits) = split_number(first)
  (last_prefix, to_digits) = split_number(last)
  from = try from_digits.to_int()
  to = try to_digits.to_int()
  width = min(from_digits.size, to_digits.size)
  is_spelled_alike = prefix == last_prefix
    and from.zero_pad(width) == from_digits
    and to.zero_pad(width) == to_digits
  if not is_spelled_alike { return none }
  count(from, to).map(number => "{prefix}{number.zero_pad(width)}")
}

fn split_number(name: Str) -> (Str, Str) {
  var at = name.size
  while at > 0 and name[at - 1].is_digit() { at -= 1 }
  (name[..at], name[at..])
}

// Only the last letter changes, as in AA-AD.
fn count_letters(first: Str, last: Str) -> List<Name>? {
  prefix = first[..first.size - 1]
  if last[..last.size - 1] != prefix { return none }
  (from, to) = (first[first.size - 1], last[last.size - 1])
  if (from, to) is not ('A'..='Z', 'A'..='Z') | ('a'..='z', 'a'..='z') { return none }
  count(from, to).map(letter => "{prefix}{Char(u8(letter))}")
}

fn count(from: Int, to: Int) -> List<Int> {
  claim succeeds == ((to - from).abs() + 1 <= 10_000)

  if (to - from).abs() >= max_names { fail too_many_names() }
  var numbers = List<Int>()
  for number in min(from, to)..=max(from, to) { numbers.push(number) }
  if from > to { numbers.reverse() }
  numbers
}
