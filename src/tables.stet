// The locations as tables, for people and for other programs.
import csv
import unicode
import ./layout { Layout }
import ./naming { Column, Naming }
import ./plan { Location }
import ./rolls { Roll }

// What a table can say about a location. A table's headings and cells come from one list of these.
type Field = location | check | place(Column) | label

fn Field.heading(self) -> Text {
  match self {
    :location => "location"
    :check => "check"
    :place(column) => column.name
    :label => "label"
  }
}

fn Field.cell(self, location: Location, naming: Naming) -> Text {
  match self {
    :location => location.code
    :check => location.check.spelled()
    :place(column) => naming.cell(location.place, column)
    :label => if location.is_installed { "installed" } else { "new" }
  }
}

// The fields that every table has. Only the import file has `from_front`, as its last.
fn common_fields(naming: Naming) -> List<Field> {
  columns = Column.all.filter(column => naming.has_column(column) and column != :from_front)
  [Field.location, :check] + columns.map(column => Field.place(column))
}

fn location_rows(locations: [Location], fields: [Field], naming: Naming) -> List<List<Text>> {
  var rows = List<List<Text>>()
  rows.push(["sequence"] + fields.map(field => field.heading()))
  for at, location in locations {
    rows.push(["{at + 1}"] + fields.map(field => field.cell(location, naming)))
  }

  rows
}

fn to_csv(rows: [List<Text>]) -> Text {
  var out = csv.Writer.for_programs(',')
  for row in rows { out.write_row(row) }
  out.take_text()
}

pub fn listing(locations: [Location], naming: Naming) -> Text {
  fields = common_fields(naming) + [Field.label]
  unicode.format_table(location_rows(locations, fields, naming), [])
}

pub fn import_file(locations: [Location], naming: Naming) -> Text {
  fields = common_fields(naming) + [Field.label, :place(:from_front)]
  to_csv(location_rows(locations, fields, naming))
}

// Tells the crew where each label goes. A print shop can work from this too.
pub fn roll_sheet(all: [Roll], layout: Layout) -> Text {
  fields = common_fields(layout.naming)
  var rows = List<List<Text>>()
  rows.push(["roll", "position"] + fields.map(field => field.heading()) + ["stick_on", "arrow"])
  for index, roll in all {
    for at, label in roll.labels {
      cells = fields.map(field => field.cell(label, layout.naming))
      is_high = rolls.is_high(label.place, layout.racks, layout.rolls)
      mount: List<Text> = if is_high { ["upright", "up"] } else { ["beam", "none"] }
      rows.push(["{index + 1}", "{at + 1}"] + cells + mount)
    }
  }

  to_csv(rows)
}
