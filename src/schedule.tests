import json
import ./invalid { Problem }
import ./local_time { UtcOffset }

// The flight lands on the day before it leaves, by the clocks, and is listed ahead of an earlier
// one.
const sample = """
  \{
    "currency": "USD",
    "cargo_kinds": ["general", "batteries"],
    "terminals": [
      \{"code": "AKL", "utc_offset": "+13:00", "transfer_minutes": 90},
      \{"code": "HNL", "utc_offset": "-10:00", "transfer_minutes": 60}
    ],
    "carriers": [\{
      "name": "Tern Air",
      "tariff": \{"divisor": 6000, "rounding": "up", "step_kg": 0.5},
      "refuses": ["batteries"],
      "departures": [
        \{"service": "TA2", "from": "AKL", "to": "HNL", "cutoff": "2027-03-01 22:00",
         "departs": "2027-03-02 01:00", "arrives": "2027-03-01 11:00", "rate_per_kg": 2.5},
        \{"service": "TA1", "from": "HNL", "to": "AKL", "cutoff": "2027-02-27 08:00",
         "departs": "2027-02-27 08:00", "arrives": "2027-02-28 16:00", "rate_per_kg": 3}
      ]
    }]
  }
  """

// Returns the message for the sample with one part changed, or "" if that's accepted.
fn refusal(part: Str, changed: Str) -> Text {
  expect sample.count(part) == 1
  _ = Schedule.from_json(sample.replace(part, changed)) catch e {
    return match e {
      json.Error(error) => "{error}"
      Invalid(invalid) => "{invalid}"
    }
  }

  ""
}

test "each time is read at its own terminal, and departures are in order of arrival" {
  schedule = Schedule.from_json(sample)
  expect schedule.departures.map(departure => departure.service) == ["TA1", "TA2"]

  flight = schedule.departures[1]
  expect "{flight.cutoff} {flight.arrives}" == "2027-03-01 22:00+13:00 2027-03-01 11:00-10:00"
  expect flight.arrives.utc() - flight.departs.utc() == 9 * 60
}

test "times that are out of order are refused" {
  expect refusal("03-01 22:00", "03-02 01:01")
    == `"carriers[0].departures[0].cutoff": is after the departure`
  expect refusal("03-01 11:00", "03-01 02:01") == ""
  expect refusal("03-01 11:00", "03-01 02:00")
    == `"carriers[0].departures[0].arrives": must be after the departure, once time zones are counted`
}

test "a departure's time that its own terminal's clock skips or repeats needs an offset" {
  (field, terminal, written) = each(
    ("cutoff", 0, "2027-03-01 22:00"),
    ("departs", 0, "2027-03-02 01:00"),
    ("arrives", 1, "2027-03-01 11:00"),
  )
  (shift, problem) = each((1, Problem.time_skipped), (-1, Problem.time_shown_twice))

  // The clock moves by one minute, so that only this time is unclear.
  var given = Timetable.from_json(sample)
  var at = LocalTime.read(written) else panic("the test's time is valid")
  if shift < 0 { at.minute += 1 }
  before = given.terminals[terminal].utc_offset
  given.terminals[terminal].clock_changes = [
    ClockChange { at, utc_offset: UtcOffset { minutes: before.minutes + shift } },
  ]
  expect Schedule.of(given) fails Invalid { path: "carriers[0].departures[0].{field}", problem }

  given.carriers = Timetable.from_json(sample.replace(written, "{written}{before}")).carriers
  expect Schedule.of(given) succeeds
}

test "a change of the clocks needs both its fields, and even the first can't have an offset" {
  expect refusal("90", `90, "clock_changes": []`) == ""
  expect refusal("90", `90, "clock_changes": [{"at": "2027-04-04 03:00"}]`)
    == `"terminals[0].clock_changes[0].utc_offset": is needed`
  expect refusal("90", `90, "clock_changes": [{"utc_offset": "+12:00"}]`)
    == `"terminals[0].clock_changes[0].at": is needed`
  expect refusal("90", `90, "clock_changes": [{"at": "2027-04-04 03:00Z", "utc_offset": "+12:00"}]`)
    .starts_with(`"terminals[0].clock_changes[0].at": can't have an offset`)
}

test "names that don't fit together are refused" {
  expect refusal(`"from": "HNL"`, `"from": "hnl"`)
    == `"carriers[0].departures[1].from": "hnl" isn't one of the schedule's terminals`
  expect refusal(`"to": "AKL"`, `"to": "LAX"`)
    == `"carriers[0].departures[1].to": "LAX" isn't one of the schedule's terminals`
  expect refusal(`"to": "AKL"`, `"to": "HNL"`)
    == `"carriers[0].departures[1].to": must differ from "from"`
  expect refusal(`"code": "HNL"`, `"code": "AKL"`) == `"terminals[1]": "AKL" is listed twice`
  expect refusal(`["batteries"]`, `["battery"]`)
    == `"carriers[0].refuses[0]": "battery" isn't one of the schedule's cargo_kinds`
}

test "a carrier can't be listed twice" {
  var given = Timetable.from_json(sample)
  given.carriers.push(given.carriers[0])
  expect Schedule.of(given) fails Invalid { path: "carriers[1]", problem: :repeated("Tern Air") }
}

test "of several mistakes in names, exact repeats are named before second spellings" {
  var given = Timetable.from_json(sample)
  given.cargo_kinds += ["general", "General", "General"]
  given.terminals += [Terminal { ..given.terminals[0], code: "akl" }, given.terminals[1]]
  given.carriers += [CarrierListing { ..given.carriers[0], name: "TernAir" }, given.carriers[0]]
  expect Schedule.of(given) fails Invalid { path: "terminals[3]", .. }

  given.terminals.truncate(3)
  expect Schedule.of(given) fails Invalid { path: "carriers[2]", .. }

  given.carriers.truncate(2)
  expect Schedule.of(given) fails Invalid { path: "cargo_kinds[3]", .. }

  given.cargo_kinds.truncate(3)
  expect Schedule.of(given) fails Invalid { path: "terminals[2].code", .. }

  given.terminals.truncate(2)
  expect Schedule.of(given) fails Invalid { path: "carriers[1].name", .. }
}

test "a service may leave two terminals at one instant, or one at one clock time in two zones" {
  var given = Timetable.from_json(sample)
  given.terminals.push(Terminal { ..given.terminals[0], code: "WLG" })
  flight = copy given.carriers[0].departures[0]
  given.carriers[0].departures += [
    DepartureListing { ..flight, from: "WLG" },
    DepartureListing {
      ..flight,
      departs: LocalTime { ..flight.departs, offset: UtcOffset { minutes: 720 } },
    },
  ]
  expect Schedule.of(given).departures.size == 4
}

test "a missing, misspelled or impossible value is refused" {
  expect refusal(`"refuses": ["batteries"],`, "") == `"carriers[0].refuses": is needed`
  expect refusal(`"step_kg": 0.5`, `"step_kg": 0.5, "minimum": 45`).contains("minimum")
  expect refusal("6000", "0") == `"carriers[0].tariff.divisor": must be above 0`
  expect refusal("2.5", "-2.5") == `"carriers[0].departures[0].rate_per_kg": can't be negative`
  expect refusal("2.5", "2.5000001").contains("rate_per_kg")
  expect refusal("90", "-1") == `"terminals[0].transfer_minutes": can't be negative`
  expect refusal("+13:00", "13")
    == `"terminals[0].utc_offset": must be an offset from UTC, such as +08:00 or -03:30`
  expect refusal("TA1", `TA\n1`)
    == `"carriers[0].departures[1].service": can't be blank or hold control characters`
}

test "a field that isn't optional has no default" {
  (name, value) = each(
    ("currency", `"USD"`),
    ("cargo_kinds", `["general", "batteries"]`),
    ("code", `"AKL"`),
    ("utc_offset", `"+13:00"`),
    ("name", `"Tern Air"`),
    ("divisor", "6000"),
    ("rounding", `"up"`),
    ("service", `"TA2"`),
    ("from", `"AKL"`),
    ("to", `"HNL"`),
    ("cutoff", `"2027-03-01 22:00"`),
    ("departs", `"2027-03-02 01:00"`),
    ("arrives", `"2027-03-01 11:00"`),
  )

  expect refusal("\"{name}\": {value},", "").ends_with("{name}\": is needed")
}

test "the last field of a terminal, a tariff or a departure has no default" {
  (name, value) = each(("transfer_minutes", "90"), ("step_kg", "0.5"), ("rate_per_kg", "2.5"))
  expect refusal(", \"{name}\": {value}", "").ends_with("{name}\": is needed")
}

test "refusals can't be cancelled by a null, or by a second list" {
  expect refusal(`["batteries"]`, "null") == `"carriers[0].refuses": is null`
  expect refusal(`["batteries"]`, `["batteries"], "refuses": []`)
    == `"carriers[0].refuses": appears twice`
}

test "a blank name, a step of 0 or a negative minimum is refused" {
  expect refusal("Tern Air", " ") == `"carriers[0].name": can't be blank or hold control characters`
  expect refusal("0.5", "0") == `"carriers[0].tariff.step_kg": must be above 0`
  expect refusal("0.5", `0.5, "minimum_kg": -0.001`)
    == `"carriers[0].tariff.minimum_kg": can't be negative`
  expect refusal("0.5", `0.5, "minimum_charge": -0.01`)
    == `"carriers[0].tariff.minimum_charge": can't be negative`
}

test "any timetable reads back as it's written" (given: Timetable) {
  expect Timetable.from_json(json.encode(given)) == given
}

test "damaged input is read or refused" (position: u16, new_byte: u8?) {
  var input = copy sample.bytes
  at = Int(position) % input.size
  if new_byte is some(byte) { input[at] = byte } else { input.truncate(at) }
  _ = Schedule.from_json(input) catch _ {}
}
