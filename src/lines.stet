// Splits a layout file into lines, each of which begins with a keyword.
import ./mistakes { LayoutError }

// Lines take effect stage by stage, whatever their order in the file.
pub type Stage =
  | slot_names  // These come first, since the pattern refers to them.
  | names_and_settings
  | racks_and_reach  // These refer to the names.
  | gaps             // Missing spaces and tunnels refer to the racks.

pub table Keyword | is_required: Bool | can_repeat: Bool | stage: Stage {
  aisles          | true              | false            | :names_and_settings
  levels          | true              | false            | :names_and_settings
  slots           | false             | false            | :slot_names
  sides           | false             | false            | :names_and_settings
  numbering       | false             | false            | :names_and_settings
  pattern         | true              | false            | :names_and_settings
  walk            | false             | false            | :names_and_settings
  digits          | false             | false            | :names_and_settings
  nearby          | false             | false            | :names_and_settings
  seed            | false             | false            | :names_and_settings
  reach           | false             | false            | :racks_and_reach
  roll            | false             | false            | :names_and_settings
  dpi             | false             | false            | :names_and_settings
  feed            | false             | false            | :names_and_settings
  barcode         | false             | false            | :names_and_settings
  rack            | true              | true             | :racks_and_reach
  missing         | false             | true             | :gaps
  tunnel          | false             | true             | :gaps
  installed       | false             | true             | :names_and_settings
}

// `value` is all that follows the keyword, as it was typed, since the spaces in a code matter.
pub data Line { number: Int, keyword: Keyword, value: Text }

pub fn Line.words(self) -> List<Text> { @value.words().map(word => "{word}") }

// Returns the lines that say anything, in the file's order.
pub fn read_lines(text: Str) -> List<Line> {
  var lines = List<Line>()
  for index, line in text.replace("\r\n", "\n").replace("\r", "\n").lines() {
    number = index + 1
    content = without_comment(line).trim()
    first = content.words().first() else continue
    value = content.trim_prefix(first).trim_start()
    keyword = Keyword.from_name(first) else {
      known = Keyword.all.map(each => each.name).join(", ")
      fail LayoutError { line: number, message: "'{first}' isn't one of: {known}" }
    }

    if value.is_empty() {
      fail LayoutError { line: number, message: "'{first}' needs something after it" }
    }

    if not keyword.can_repeat
        and lines.first_where(each => each.keyword == keyword) is some(other) {
      fail LayoutError { line: number, message: "'{first}' is already on line {other.number}" }
    }

    lines.push(Line { number, keyword, value })
  }

  for keyword in Keyword.all {
    if keyword.is_required and not lines.any(line => line.keyword == keyword) {
      fail LayoutError { line: none, message: "there's no '{keyword.name}' line" }
    }
  }

  lines
}

// A comment begins with a word that begins with #.
fn without_comment(line: Str) -> Str {
  for at, byte in line.bytes {
    if byte == '#' and (at == 0 or line[at - 1].is_space()) { return line[..at] }
  }

  line
}
