// The locations as tables, for people and for other programs.
import csv
import unicode
import ./naming { Naming }
import ./plan { Location }

const columns: List<Text> = [
  "sequence", "location", "check", "aisle", "side", "bay", "level", "label",
]

fn row(sequence: Int, location: Location, naming: Naming) -> List<Text> {
  place = location.place
  [
    "{sequence}",
    location.code,
    location.check.spelled(),
    naming.aisles[place.aisle],
    place.side.name,
    "{naming.bay(place)}",
    naming.levels[place.level],
    if location.is_installed { "installed" } else { "new" },
  ]
}

pub fn listing(locations: [Location], naming: Naming) -> Text {
  var rows: List<List<Text>> = [columns]
  for at, location in locations { rows.push(row(at + 1, location, naming)) }
  unicode.format_table(rows, [])
}

pub fn import_file(locations: [Location], naming: Naming) -> Text {
  var out = csv.Writer.for_programs(',')
  out.write_row(columns)
  for at, location in locations { out.write_row(row(at + 1, location, naming)) }
  out.take_text()
}
