// Draws 4 by 2 inch labels in ZPL, which Zebra's printers and many others read.
import ./barcodes
import ./layout { Layout }
import ./plan { Location }
import ./rolls { Roll }

pub type Dpi = Int where it == 203 or it == 300

pub data Printer {
  dpi: Dpi = 203,
  is_rewound: Bool = false,  // A rewinder buries the first label at the core, so it comes off last.
  barcode_style: barcodes.Style = :full,
}

// The measures in this file are dots at 203 dpi, and are scaled as they're written.
const label_width = 812
const label_height = 406
const margin = 24

// A longer code would need bars thinner than a hundredth of an inch, which scan badly.
const max_code_size = 31

pub data CodeTooLong { code: Text }

pub fn CodeTooLong.explain(self) -> Text {
  "{@code} won't fit on a label, which holds {max_code_size} characters"
}

// `number` counts the rolls from 1.
pub fn roll_file(roll: Roll, number: Int, layout: Layout) -> Text {
  proved require every location in roll.labels { is_plain_data(location.code) }

  var labels = List<Text>()
  for at, location in roll.labels {
    labels.push(label(location, "roll {number}, label {at + 1} of {roll.labels.size}", layout))
  }

  if layout.printer.is_rewound { labels.reverse() }
  labels.join("")
}

fn label(location: Location, footer: Str, layout: Layout) -> Text {
  proved require is_plain_data(location.code), is_plain_data(footer)

  // The whole code is in print, and the one barcode has all of it, or just its letters and digits.
  claim if succeeds { Pen.barcode.calls.size == 1 }
  claim before Pen.barcode(_, scanned, _, _) {
    Pen.text(words: location.code) called
      and scanned == match layout.printer.barcode_style {
        :full => location.code.bytes
        :compact => barcodes.letters_and_digits(location.code)
      }
  }

  if location.code.size > max_code_size { fail CodeTooLong { code: location.code } }
  var pen = Pen { dpi: layout.printer.dpi }
  pen.line("^XA^PW{pen.dots(label_width)}^LL{pen.dots(label_height)}^LH0,0")
  pen.text(location.code, x: margin, y: 20, width: label_width - 2 * margin, height: 90)
  pen.barcode(layout.printer.barcode_style.barcode(location.code), y: 112, height: 110)

  // The check number is in a frame, so that it isn't read as part of the code.
  pen.box(x: 528, y: 240, width: 260, height: 146, border: 6)
  pen.text(location.check.spelled(), x: 540, y: 258, width: 236, height: 140)

  is_high = rolls.is_high(location.place, layout.racks, layout.rolls)
  if is_high {
    pen.up_arrow(x: margin, y: 240)
    var shelf = "LEVEL {layout.naming.levels[location.place.level]}"
    if layout.naming.has_slots() {
      shelf.add(" SLOT {layout.naming.slots[location.place.slot]}")
    }

    pen.text(shelf, x: 150, y: 270, width: 360, height: 70)
  }

  mount = if is_high { "upright" } else { "beam" }
  pen.text("{footer}, on {mount}", x: margin, y: 368, width: 490, height: 20)
  pen.line("^XZ")
  pen.out
}

// Whether the printer takes these bytes as they are. ^ and ~ begin a command, > begins one in a
// barcode and \ in a block of text, and what isn't printable ASCII depends on its settings.
pub spec fn is_plain_data(text: [u8]) -> Bool {
  every byte in text { byte is ' '..='}' and byte is not '^' | '>' | '\\' }
}

// Nothing is escaped, so whatever is printed has to be proved to need no escapes.
type Pen { dpi: Dpi, out: Text = "" }

fn Pen.dots(self, measure: Int) -> Int { measure * @dpi / 203 }

fn Pen.line(edit self, commands: Str) { @out.add("{commands}\n") }

fn Pen.field(edit self, x: Int, y: Int, commands: Str) {
  @line("^FO{@dots(x)},{@dots(y)}{commands}^FS")
}

// Centers one line, and narrows its letters if they wouldn't fit. No character of font 0 is wider
// than its nominal width, and its digits are about half of that.
fn Pen.text(edit self, words: Str, x: Int, y: Int, width: Int, height: Int) {
  proved require is_plain_data(words)

  tenths = words.bytes.sum(byte => if byte.is_digit() or byte == ' ' { 6 } else { 10 })
  letter_width = min(height, width * 10 / tenths)
  @field(x, y, "^A0N,{@dots(height)},{@dots(letter_width)}^FB{@dots(width)},1,0,C^FD{words}")
}

// Code 128, with the widest bars that leave a quiet zone of ten modules at each end.
fn Pen.barcode(edit self, code: Str, y: Int, height: Int) {
  proved require is_plain_data(code)

  modules = 11 * code.size + 35
  bar = min(@dots(label_width) / (modules + 20), @dots(5))
  x = (@dots(label_width) - modules * bar) / 2
  @line("^FO{x},{@dots(y)}^BY{bar}^BCN,{@dots(height)},N,N,N^FD{code}^FS")
}

fn Pen.box(edit self, x: Int, y: Int, width: Int, height: Int, border: Int) {
  @field(x, y, "^GB{@dots(width)},{@dots(height)},{@dots(border)}")
}

// Two diagonals meet at the top of the shaft.
fn Pen.up_arrow(edit self, x: Int, y: Int) {
  (arm, stroke) = (46, 28)
  diagonal = "^GD{@dots(arm)},{@dots(56)},{@dots(stroke)},B"
  @field(x, y, "{diagonal},R")
  @field(x + arm, y, "{diagonal},L")
  @box(x + arm, y, width: stroke, height: 116, border: stroke)
}
