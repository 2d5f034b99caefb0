// What's wrong with a layout that can't be read.

// A mistake in what the manager wrote. It becomes a LayoutError once its line is known.
pub data Mistake { message: Text }

// `line` is none if the mistake is something that the file leaves out, or isn't on any one line.
pub data LayoutError { line: Int?, message: Text }

pub fn expected(what: Str) -> Mistake { Mistake { message: "expected {what}" } }

pub fn no_slots() -> Mistake {
  Mistake { message: "there's no 'slots' line to name the slots" }
}
