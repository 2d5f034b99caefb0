// What `write` puts in its folder, and what it says afterward.
import ./barcodes
import ./layout { Layout }
import ./naming { Naming }
import ./plan { Location }
import ./rolls { Roll }
import ./tables
import ./zpl

pub data Output { files: List<File>, summary: Text }
pub data File { name: Text, text: Text }

// Fails if a new label can't be printed.
pub fn make(locations: [Location], layout: Layout) -> Output {
  proved require every location in locations { zpl.is_plain_data(location.code) }

  if layout.printer.barcode_style == :compact { barcodes.check_compact(locations) }
  all_rolls = rolls.divide(locations, layout.rolls.size)
  var files: List<File> = [
    File { name: "import.csv", text: tables.import_file(locations, layout.naming) },
    File { name: "rolls.csv", text: tables.roll_sheet(all_rolls, layout) },
  ]
  for index, roll in all_rolls {
    name = roll_file_name(roll, index + 1, all_rolls.size, layout.naming)
    files.push(File { name, text: zpl.roll_file(roll, index + 1, layout) })
  }

  Output { files, summary: summary(locations, all_rolls.size) }
}

// The number is padded so that the names sort in the order that the rolls are used.
fn roll_file_name(roll: Roll, number: Int, roll_count: Int, naming: Naming) -> Text {
  padded = number.zero_pad("{roll_count}".size)
  "roll-{padded}-aisle-{naming.aisles[roll.labels[0].place.aisle]}.zpl"
}

fn summary(locations: [Location], roll_count: Int) -> Text {
  kept = locations.count(location => location.is_installed)
  total = locations.size.with_noun("location", "locations")
  printed = (locations.size - kept).with_noun("new label", "new labels")
  on_rolls = roll_count.with_noun("roll", "rolls")
  "{total}: {printed} on {on_rolls}, and {kept.with_commas()} already installed\n"
}
