// The locations as tables, for people and for other programs.
import csv
import unicode
import ./layout { Layout }
import ./naming { Column, Naming }
import ./plan { Location }
import ./rolls { Roll }

fn location_columns(naming: Naming) -> List<Text> {
  var columns: List<Text> = ["location", "check", "aisle", "side", "bay", "level"]
  if naming.has_column(:slot) { columns.push(Column.slot.name) }
  columns
}

fn location_cells(location: Location, naming: Naming) -> List<Text> {
  place = location.place
  var cells: List<Text> = [
    location.code,
    location.check.spelled(),
    naming.cell(place, :aisle),
    naming.cell(place, :side),
    naming.cell(place, :bay),
    naming.cell(place, :level),
  ]
  if naming.has_column(:slot) { cells.push(naming.cell(place, :slot)) }
  cells
}

fn location_rows(locations: [Location], naming: Naming) -> List<List<Text>> {
  var rows = List<List<Text>>()
  rows.push(["sequence"] + location_columns(naming) + ["label"])
  for at, location in locations {
    label: Text = if location.is_installed { "installed" } else { "new" }
    rows.push(["{at + 1}"] + location_cells(location, naming) + [label])
  }

  rows
}

fn to_csv(rows: [List<Text>]) -> Text {
  var out = csv.Writer.for_programs(',')
  for row in rows { out.write_row(row) }
  out.take_text()
}

pub fn listing(locations: [Location], naming: Naming) -> Text {
  unicode.format_table(location_rows(locations, naming), [])
}

pub fn import_file(locations: [Location], naming: Naming) -> Text {
  var rows = location_rows(locations, naming)
  rows[0].push(Column.from_front.name)
  for at, location in locations { rows[at + 1].push(naming.cell(location.place, :from_front)) }
  to_csv(rows)
}

// Tells the crew where each label goes. A print shop can work from this too.
pub fn roll_sheet(all: [Roll], layout: Layout) -> Text {
  var rows = List<List<Text>>()
  rows.push(["roll", "position"] + location_columns(layout.naming) + ["stick_on", "arrow"])
  for index, roll in all {
    for at, label in roll.labels {
      is_high = rolls.is_high(label.place, layout.racks, layout.rolls)
      mount: List<Text> = if is_high { ["upright", "up"] } else { ["beam", "none"] }
      rows.push(["{index + 1}", "{at + 1}"] + location_cells(label, layout.naming) + mount)
    }
  }

  to_csv(rows)
}
