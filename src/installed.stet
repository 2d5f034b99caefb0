// Labels that are on the racks already, and have to keep their numbers.
import csv
import printf
import ./board { Board, are_nearby }
import ./checks { Rules }
import ./names { are_same_name }
import ./naming { Column, Naming }
import ./racks { Place }
import ./spoken { Check, clash }

// `whereabouts` is what its row says about where it hangs. If that's nothing, it's taken on trust.
pub data Label { code: Text, check: Check, whereabouts: List<Cell> = [] }

pub data Cell { column: Column, text: Text }

// Whether all that the label's row says is so of this place.
pub spec fn Label.hangs_at(self, place: Place, naming: Naming) -> Bool {
  every cell in @whereabouts {
    if naming.cell(place, cell.column) returns value { are_same_name(cell.text, value) }
  }
}

fn Label.wrong_cells(self, place: Place, naming: Naming) -> List<Cell> {
  claim result.is_empty() == @hangs_at(place, naming)

  @whereabouts.filter(cell => not are_same_name(cell.text, naming.cell(place, cell.column)))
}

// A label hangs at `spot`, and has its row from that day's import file. However the racks have been
// renamed since, it never passes for one across the aisle, or in another bay along it.
pub proof fn a_row_fits_one_bay(
  label: Label,
  spot: Place,
  before: Naming,
  place: Place,
  today: Naming,
) {
  require label.whereabouts.has(Cell { column: :side, text: before.cell(spot, :side) })
  require label.whereabouts.has(Cell { column: :from_front, text: before.cell(spot, :from_front) })
  claim if today.cell(place, :from_front) returns _ and label.hangs_at(place, today) {
    place.side == spot.side and place.depth == spot.depth
  }
}

pub type Problem =
  | unknown_code(Label)
  | moved(Label, to: Place)
  | wrong_length(Label)
  | two_numbers(Label, other: Check)
  | too_alike(Label, neighbor: Place, theirs: Check)

// Whether what the problem says is so. `places` has each location under its code.
pub spec fn Problem.is_true(
  self,
  labels: [Label],
  places: Map<Text, Place>,
  naming: Naming,
  rules: Rules,
) -> Bool {
  match self {
    :unknown_code(label) => labels.has(label) and not places.has(label.code)
    :moved(label, place) =>
      labels.has(label) and places.get(label.code) == place and not label.hangs_at(place, naming)
    :wrong_length(label) => labels.has(label) and label.check.length() != rules.length
    :two_numbers(label, other) => labels.has(label)
      and places.get(label.code) is some(place)
      and is_declared(place, other, labels, places)
      and other != label.check
    :too_alike(label, neighbor, theirs) => labels.has(label)
      and places.get(label.code) is some(place)
      and is_declared(neighbor, theirs, labels, places)
      and neighbor != place
      and are_nearby(place, neighbor, rules.nearby)
      and clash(label.check, theirs)
  }
}

spec fn is_declared(place: Place, check: Check, labels: [Label], places: Map<Text, Place>) -> Bool {
  any label in labels { places.get(label.code) == place and label.check == check }
}

pub fn Problem.explain(self, naming: Naming) -> Text {
  match self {
    :unknown_code(label) => "{label.title()} isn't a location in this layout"
    :moved(label, place) => {
      wrong = label.wrong_cells(place, naming)
      in_file = wrong.map(cell => "{cell.column.name} {printf.replace_control_chars(cell.text)}")
      in_layout = wrong.map(cell => "{cell.column.name} {naming.cell(place, cell.column)}")
      "{label.title()} has {in_file.join(", ")} in its file, but {in_layout.join(", ")} in the layout: "
        + "delete the row to get a new label, or blank those cells if it does hang in the right place"
    }
    :wrong_length(label) => "{label.title()} needs 'digits {label.check.length()}' in the layout"
    :two_numbers(label, other) => "{label.title()} is also declared with {other.spelled()}"
    :too_alike(label, neighbor, theirs) => {
      near = "{naming.code(neighbor)} ({theirs.spelled()})"
      "{label.title()} is too near {near}: undeclare one to get it a new label"
    }
  }
}

fn Label.title(self) -> Text { "installed label {@code} ({@check.spelled()})" }

pub data Problems { all: List<Problem> }

// Returns a board with just these labels on it. If it fails, it lists every label that can't stay
// beside the ones before it, so the rest would be accepted without those.
pub fn keep(labels: [Label], places: Map<Text, Place>, naming: Naming, rules: Rules) -> Board {
  claim if succeeds { result.nearby == rules.nearby }
  claim if succeeds {
    every label in labels {
      places.get(label.code) is some(place)
        and result.checks.get(place) == label.check
        and label.hangs_at(place, naming)
    }
  }

  claim if succeeds {
    every place, check in result.checks { is_declared(place, check, labels, places) }
  }

  claim if succeeds {
    every _, check in result.checks { check.length() == rules.length }
  }

  claim if fails problems {
    problems.all.size > 0
      and every problem in problems.all { problem.is_true(labels, places, naming, rules) }
  }

  var board = Board.new(rules.nearby), problems = List<Problem>()
  for at, label in labels {
    invariant every place, check in board.checks { is_declared(place, check, labels, places) }
    invariant if problems.is_empty() {
      every done in labels[..at] {
        places.get(done.code) is some(place)
          and board.checks.get(place) == done.check
          and done.hangs_at(place, naming)
      }
    }

    place = places.get(label.code) else {
      problems.push(:unknown_code(label))
      continue
    }

    if not label.wrong_cells(place, naming).is_empty() {
      problems.push(:moved(label, place))
    } else if label.check.length() != rules.length {
      problems.push(:wrong_length(label))
    } else if board.checks.get(place) is some(other) {
      if other != label.check { problems.push(:two_numbers(label, other)) }
    } else if board.neighbors(place).first_where(each => label.check.clashes_with(each.check))
        is some(neighbor) {
      problems.push(:too_alike(label, neighbor.place, neighbor.check))
    } else {
      board.put(place, label.check)
    }
  }

  if not problems.is_empty() { fail Problems { all: problems } }
  board
}

pub data BadFile { message: Text }

// Reads the columns `location` and `check`, and any that say where a label hangs, so an earlier
// run's import file will do as it is.
pub fn parse(text: Str, naming: Naming) -> List<Label> {
  var labels = List<Label>()
  var rows = csv.named_reader(text, ',') catch e { fail BadFile { message: "{e}" } }
  rows.rename_columns(name => name.trim()) catch e { fail BadFile { message: "{e}" } }
  if is_roll_sheet(rows.names) {
    fail BadFile {
      message: "this has the columns 'roll' and 'position', so it's a rolls.csv, "
        + "which has only one run's new labels: pass import.csv instead",
    }
  }

  if not rows.names.has("location") or not rows.names.has("check") {
    fail BadFile { message: "the first line has to name the columns 'location' and 'check'" }
  }

  // If `Aisle` were skipped as an unknown column, its labels would be taken on trust.
  columns = rows.names.map(name => {
    column = try Column.from_name(name.lower_ascii())
    if naming.has_column(column) { column } else { none }
  })

  while rows.next() catch e { fail BadFile { message: "{e}" } } {
    code = (rows.get("location") else panic("the header has this column")).trim()
    digits = (rows.get("check") else panic("the header has this column")).trim()

    // A spreadsheet saves a row that was cleared as commas alone.
    if rows.row.all(cell => cell.is_blank()) { continue }
    check = Check.read(digits) else fail BadFile {
      message: "line {rows.line}: '{digits}' isn't a check number of 2 or 3 digits",
    }

    labels.push(Label { code, check, whereabouts: read_whereabouts(rows.row, columns) })
  }

  labels
}

// rolls.csv has codes and numbers too, but leaves out the labels that were up before its run.
fn is_roll_sheet(columns: [Text]) -> Bool {
  ["roll", "position"].all(name => columns.any(column => column.equals_no_case_ascii(name)))
}

fn read_whereabouts(row: [Text], columns: [Column?]) -> List<Cell> {
  var cells = List<Cell>()
  cells.reserve(columns.count(column => column is not none))
  for at, text in row {
    if columns[at] is some(column) and not text.is_blank() {
      cells.push(Cell { column, text: text.trim() })
    }
  }

  cells
}
