// itineraries SCHEDULE SHIPMENT [--ties N]
//
// Reads the two JSON files, and prints the itineraries worth considering.
import cli
import io
import json
import system
import ./invalid { Invalid }
import ./query { Query, Shipment }
import ./report
import ./schedule { Schedule }
import ./search { TieLimit, default_ties, search }

// Finds the freight itineraries that no other beats on price and arrival time.
data Options {
  schedule: cli.File,             // terminals, carriers and departures, as JSON
  shipment: cli.File,             // what's to be sent, as JSON
  ties: TieLimit = default_ties,  // list up to N itineraries that have the same price and arrival
}

Options is cli.Cli {
  schedule as "SCHEDULE", shipment as "SHIPMENT", ties as "--ties N"
}

const none_workable: u8 = 1
const bad_input: u8 = 2
const output_lost: u8 = 3

data Failure { exit_code: u8, message: Text }

// Runs a step that reads a file's contents, and names the file in any complaint about them.
fn blaming<T>(file: cli.File, step: fn() -> T fails json.Error | Invalid) -> T {
  step() catch e {
    fail Failure { exit_code: bad_input, message: "{file.path()}: {e}" }
  }
}

fn read(file: cli.File) -> List<u8> {
  io.read(file.path()) catch e { fail Failure { exit_code: bad_input, message: e.unquoted() } }
}

fn lost(e: io.Error) -> Failure {
  Failure { exit_code: output_lost, message: "the output is incomplete: {e}" }
}

fn run(options: Options) -> u8 {
  schedule_text = read(options.schedule)
  shipment_text = read(options.shipment)
  schedule = blaming(options.schedule, () => Schedule.from_json(schedule_text))
  shipment = blaming(options.shipment, () => Shipment.from_json(shipment_text))
  query = blaming(options.shipment, () => Query.of(schedule, shipment))
  choices = search(query, options.ties) catch e {
    fail Failure { exit_code: bad_input, message: "{e}" }
  }

  io.with_stdout(add => report.write(query, choices, add)) catch e { fail lost(e) }
  if choices.is_empty() { none_workable } else { 0 }
}

// `cli` could print the help, but then losing it would exit with 101.
fn run_command_line() -> u8 {
  options = cli.read<Options>("itineraries", prints_help: false) catch e {
    if e.reason is not :help { return cli.report(e) }
    help = e.help.map(line => "{line.unquoted()}\n").join("")
    io.with_stdout(add => add(help)) catch error { fail lost(error) }
    return 0
  }

  run(options)
}

fn main() -> u8 {
  run_command_line() catch failure {
    io.report(failure.exit_code, "itineraries: {system.unquoted_line(failure.message)}")
  }
}
