// The command line, and all that reads or writes a file.
import cli
import io
import system
import ./installed
import ./layout { Layout }
import ./plan { Location }
import ./tables

// Turns a rack layout into location codes, check numbers, label rolls and an import file.
data Options { command: Command }

type Command =
  | list(layout: cli.File, Listing)  // print every location in walking order

data Listing {
  installed: List<cli.File>,  // a CSV file of labels that are already on the racks
}

Options is cli.Cli { command as "COMMAND" }
Listing is cli.Cli { installed as "--installed FILE" }

// Each case holds the message for the user.
type Failure = refused(Text) | read_failed(Text) | write_failed(Text)

fn read(file: cli.File) -> Text {
  io.read_text(file.path()) catch e { fail Failure.read_failed(e.unquoted()) }
}

fn read_layout(file: cli.File, installed_files: [cli.File]) -> Layout {
  var warehouse = layout.parse(read(file)) catch layout.LayoutError { line, message } {
    fail Failure.refused(
      if line is some(number) { "{file}:{number}: {message}" } else { "{file}: {message}" }
    )
  }

  for each in installed_files {
    labels = installed.parse(read(each)) catch installed.BadFile { message } {
      fail Failure.refused("{each}: {message}")
    }

    warehouse.installed.append(labels)
  }

  warehouse
}

fn make_plan(warehouse: Layout) -> List<Location> {
  plan.make(warehouse) catch refusal { fail Failure.refused(refusal.explain(warehouse.naming)) }
}

fn list(warehouse: Layout) {
  listing = tables.listing(make_plan(warehouse), warehouse.naming)
  io.with_stdout(print => print(listing)) catch e {
    fail Failure.write_failed("the output is incomplete: {e.text()}")
  }
}

fn report(exit_code: u8, message: Str) -> u8 {
  for line in message.lines() {
    _ = io.report(exit_code, "racklabels: {system.unquoted_line(line)}")
  }

  exit_code
}

fn run(command: Command) {
  match command {
    :list(file, options) => list(read_layout(file, options.installed))
  }
}

fn main() -> u8 {
  options = cli.read<Options>("racklabels") catch e { return cli.report(e) }
  run(options.command) catch failure {
    return match failure {
      :refused(message) => report(1, message)
      :read_failed(message) => report(2, message)
      :write_failed(message) => report(3, message)
    }
  }

  0
}
