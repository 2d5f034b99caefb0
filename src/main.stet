// The command line, and all that reads or writes a file.
import cli
import file_trees
import io
import system
import ./barcodes
import ./installed
import ./layout { Layout }
import ./mistakes { LayoutError }
import ./output
import ./plan { Location }
import ./tables
import ./zpl

// Nothing is written but a whole new folder.
claim never uses files except [
  files.read,
  file_trees.save_tree_with,
  file_trees.TreeWriter.add_file,
]

// Turns a rack layout into location codes, check numbers, label rolls and an import file.
data Options { command: Command }

type Command =
  | list(layout: cli.File, Listing)   // print every location in walking order
  | write(layout: cli.File, Writing)  // write the label rolls and the import file

data Listing {
  installed: List<cli.File>,  // a CSV file of labels that are already on the racks
}

data Writing {
  out: cli.File,              // the folder to make, which has to be new or empty
  installed: List<cli.File>,  // a CSV file of labels that are already on the racks
}

Options is cli.Cli { command as "COMMAND" }
Listing is cli.Cli { installed as "--installed FILE" }
Writing is cli.Cli { out as "--out FOLDER", installed as "--installed FILE" }

// Each case holds the message for the user.
type Failure = refused(Text) | read_failed(Text) | write_failed(Text)

fn read(file: cli.File) -> Text {
  io.read_text(file.path()) catch e { fail Failure.read_failed(e.unquoted()) }
}

fn read_layout(file: cli.File, installed_files: [cli.File]) -> Layout {
  var warehouse = layout.parse(read(file)) catch LayoutError { line, message } {
    fail Failure.refused(
      if line is some(number) { "{file}:{number}: {message}" } else { "{file}: {message}" }
    )
  }

  for each in installed_files {
    labels = installed.parse(read(each), warehouse.naming) catch installed.BadFile { message } {
      fail Failure.refused("{each}: {message}")
    }

    warehouse.installed.append(labels)
  }

  warehouse
}

fn make_plan(warehouse: Layout) -> List<Location> {
  plan.make(warehouse) catch refusal { fail Failure.refused(refusal.explain(warehouse)) }
}

fn list(warehouse: Layout) {
  listing = tables.listing(make_plan(warehouse), warehouse.naming)
  io.with_stdout(print => print(listing)) catch e {
    fail Failure.write_failed("the output is incomplete: {e.text()}")
  }
}

// The folder appears whole or not at all, so its rolls and its import file are always from one run.
// An earlier run's is never replaced, since it may be the only record of what's on the racks.
fn save(folder: cli.File, files: [output.File]) {
  options = system.TreeOptions {
    max_total_bytes: Size.largest(),
    max_entries: Size.largest(),
    mode: 0o666,
    allow_empty_target: true,
  }

  file_trees.save_tree_with(folder.path(), options, (edit tree) => {
    for file in files { tree.add_file(file.name, fill: add => add(file.text)) }
  }) catch e {
    fail Failure.write_failed("can't write {folder}: {e}")
  }
}

fn write(warehouse: Layout, folder: cli.File) {
  // Compact barcodes are only saved once the whole plan's have been checked.
  claim before save(_, _) {
    warehouse.printer.barcode_style == :full
      or any make_plan(_) returned planned { barcodes.check_compact(planned) returned _ }
  }

  locations = make_plan(warehouse)
  made = output.make(locations, warehouse) catch e {
    fail Failure.refused(match e {
      barcodes.Refusal(refusal) => refusal.explain()
      zpl.CodeTooLong(refusal) => refusal.explain()
    })
  }

  save(folder, made.files)
  io.with_stdout(print => print(made.summary)) catch e {
    fail Failure.write_failed("{folder} is complete, but its summary was lost: {e.text()}")
  }
}

fn report(exit_code: u8, message: Str) -> u8 {
  for line in message.lines() {
    _ = io.report(exit_code, "racklabels: {system.unquoted_line(line)}")
  }

  exit_code
}

fn run(command: Command) {
  match command {
    :list(file, options) => list(read_layout(file, options.installed))
    :write(file, options) => write(read_layout(file, options.installed), options.out)
  }
}

fn main() -> u8 {
  options = cli.read<Options>("racklabels") catch e { return cli.report(e) }
  run(options.command) catch failure {
    return match failure {
      :refused(message) => report(1, message)
      :read_failed(message) => report(2, message)
      :write_failed(message) => report(3, message)
    }
  }

  0
}
