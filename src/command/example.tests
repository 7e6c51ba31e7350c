// What the tests of the command share. They run the real main on a simulated machine, and most
// start from the files in examples/.
import json
import server/scenarios { CommandResult, run_command, write_file }
import ../main as tool

const schedule_json: Str = embed "../../examples/schedule.json"
const shipment_json: Str = embed "../../examples/shipment.json"
pub const example_output: Str = embed "../../examples/output.txt"

// The machine starts with the example's files, named "schedule" and "shipment".
pub fn with_tool(scene: fn()) {
  files = [("schedule", schedule_json), ("shipment", shipment_json)]
  scenarios.run(tool.main, autostart: false, files: files.map(x => (x.0, x.1.bytes)), scene)
}

// The example's two files, with a test's changes. A change takes a path, written as errors write
// it, and a value as JSON text, so that it can also be one that no Timetable could hold.
pub data Example { schedule: json.Tree, shipment: json.Tree }

pub fn example() -> Example {
  Example { schedule: parsed(schedule_json), shipment: parsed(shipment_json) }
}

// Paths in the example's schedule.
pub const sha = "terminals[0]"
pub const lax = "terminals[1]"
pub const chi = "terminals[2]"
pub const tern_air = "carriers[0]"
pub const prairie_road = "carriers[2]"
pub const ta10 = "carriers[0].departures[0]"
pub const ta22 = "carriers[0].departures[1]"
pub const pr1 = "carriers[2].departures[0]"
pub const first_pr3 = "carriers[2].departures[1]"
pub const last_pr3 = "carriers[2].departures[2]"

// Sets a field of the schedule, which may be new.
pub fn Example.setting(take self, path: Str, value: Str) -> Example {
  is_set = @schedule.put_at(steps(path), parsed(value))
  expect is_set
  self
}

// Adds an item to the end of one of the schedule's lists.
pub fn Example.adding(take self, path: Str, item: Str) -> Example {
  is_added = @schedule.push_at(steps(path), parsed(item))
  expect is_added
  self
}

// Adds a copy of a part of the schedule to the end of one of its lists.
pub fn Example.copying(take self, path: Str, to: Str) -> Example {
  item = @schedule.edit_at(steps(path), part => part.json()) else panic("the test's path is valid")
  @adding(to, item)
}

pub fn Example.removing(take self, path: Str) -> Example {
  removed = @schedule.remove_at(steps(path))
  expect removed is not none
  self
}

// Sets a field of the shipment.
pub fn Example.shipping(take self, field: Str, value: Str) -> Example {
  is_set = @shipment.put_at(steps(field), parsed(value))
  expect is_set
  self
}

// Makes the shipment ready after every cutoff.
pub fn Example.too_late(take self) -> Example { @shipping("ready", `"2027-04-01 15:00"`) }

fn steps(path: Str) -> List<Str> { path.split_in(ascii_set(".[]")).filter(step => step != "") }

fn parsed(text: Str) -> json.Tree {
  json.Tree.read_json(text) else panic("the test's JSON is valid")
}

// Writes both files each time, so that no run depends on the one before it.
pub fn Example.run(self, options: Str = "") -> CommandResult {
  write_file("schedule", @schedule.json())
  write_file("shipment", @shipment.json())
  run_command("schedule shipment {options}")
}

// The schedule is refused even for a shipment that's too late to use any of it.
pub fn Example.expect_refused(self, field: Str, reason: Str) {
  refusal = refused("schedule: \"{field}\": {reason}")
  expect @run() == refusal
  expect @too_late().run() == refusal
}

pub fn printed(report: Str) -> CommandResult { CommandResult { exit_code: 0, stdout: report } }

pub fn refused(message: Str) -> CommandResult {
  CommandResult { exit_code: 2, stderr: "itineraries: {message}\n" }
}

pub fn too_large(leg: Str, departs: Str) -> CommandResult {
  refused("a weight or a price is too large to work out for {leg}, departing {departs}")
}

pub fn headlines(output: Str) -> List<Str> {
  output.lines().filter(line => line.starts_with("Choice"))
}

// The price of each choice.
pub fn totals(output: Str) -> List<Text> {
  headlines(output).map(line => "{line.words().list()[4]}")
}

// Choices are numbered from 1, as in the report.
pub fn choice_lines(output: Str, number: Int) -> List<Str> {
  output.split_text("\n\n").list()[number].lines()
}

// A choice without each leg's times and working.
pub fn outline(output: Str, number: Int) -> List<Str> {
  choice_lines(output, number).filter(line => not line.starts_with("    "))
}
