// Asks for reports as a program that keeps its choices would.
import itineraries {
  Choice, DepartureListing, LocalTime, Query, Schedule, Shipment, Timetable, WrongChoice, search,
  write_report,
}

const schedule_json: Str = embed "../examples/schedule.json"
const shipment_json: Str = embed "../examples/shipment.json"
const example_output: Str = embed "../examples/output.txt"

fn march(text: Str) -> LocalTime {
  LocalTime.read("2027-03-{text}") else panic("the test's time is valid")
}

fn example_choices(given: Timetable = Timetable.from_json(schedule_json)) -> List<Choice> {
  schedule = Schedule.of(given)
  shipment = Shipment.from_json(shipment_json)
  search(Query.of(schedule, shipment))
}

// Loads the schedule and the shipment afresh. If the report is refused, expects no text before
// that.
fn reported(
  choices: [Choice],
  given: Timetable = Timetable.from_json(schedule_json),
  shipment: Shipment = Shipment.from_json(shipment_json),
) -> Text {
  schedule = Schedule.of(given)
  query = Query.of(schedule, shipment)
  var output = List<u8>()
  write_report(query, choices, piece => output.extend(piece)) catch WrongChoice(wrong) {
    expect output.is_empty()
    fail wrong
  }

  output.into_text() else panic("a report is text")
}

test "choices aren't reported with a schedule that has gained a departure" {
  var given = Timetable.from_json(schedule_json)
  edit flights = given.carriers[0].departures
  flights.push(DepartureListing { ..flights[1], service: "TA24", rate_per_kg: 9 })
  expect reported(example_choices(), given) fails WrongChoice { position: 0 }
}

test "choices aren't reported with a schedule that has lost a departure" {
  var given = Timetable.from_json(schedule_json)
  _ = given.carriers[0].departures.remove(1)
  expect reported(example_choices(), given) fails WrongChoice { position: 0 }
}

test "choices aren't reported with a schedule whose rate has changed" {
  var given = Timetable.from_json(schedule_json)
  given.carriers[0].departures[0].rate_per_kg = 7.5
  expect reported(example_choices(), given) fails WrongChoice { position: 0 }
}

test "choices aren't reported for cargo that's refused, or is ready too late" {
  (part, changed) = each(("general", "lithium batteries"), ("15:00", "21:01"))
  shipment = Shipment.from_json(shipment_json.replace(part, changed))
  expect reported(example_choices(), shipment: shipment) fails WrongChoice { position: 0 }
}

test "all of a search's choices can be reported, or some, or none" {
  choices = example_choices()
  heading = example_output.cut_text("Choice 1 of 3").0
  last = example_output.cut_text("Choice 3 of 3").1 else panic("there are three choices")
  expect last.starts_with(": 254.50 USD, arrives 2027-03-21 22:00-05:00\n")

  expect reported(choices) == example_output
  expect reported(choices[2..]) == "{heading}Choice 1 of 1{last}"
  expect reported([]) == "{heading}No itinerary is workable.\n"
}

test "no text is passed on even if only the last choice is wrong" {
  var given = Timetable.from_json(schedule_json)
  given.carriers[1].departures[0].rate_per_kg = 0.096
  choices = example_choices()
  expect reported(choices, given) fails WrongChoice { position: 2 }
  expect reported(choices[..2], given) succeeds
}

test "a kept choice is reported with the new same-carrier time, if it still connects" {
  var given = Timetable.from_json(schedule_json)
  given.carriers[0].departures.push(DepartureListing {
    service: "TA31",
    from: "LAX",
    to: "CHI",
    cutoff: march("01 23:00"),
    departs: march("02 00:30"),
    arrives: march("02 06:30"),
    rate_per_kg: 1.5,
  })

  given.terminals[1].same_carrier_minutes = 120
  choices = example_choices(given)

  given.terminals[1].same_carrier_minutes = 90
  second = reported(choices, given).split_text("\n\n").map(part => "{part}")[2]
  expect second.starts_with("Choice 2 of 4: 1,027.60 USD")
  expect second.contains("Transfer at LAX (same carrier): 1h 30m, with 30m to spare")

  given.terminals[1].same_carrier_minutes = 121
  expect reported(choices, given) fails WrongChoice { position: 1 }

  given.terminals[1].same_carrier_minutes = none
  expect reported(choices, given) fails WrongChoice { position: 1 }
}

test "a kept choice's arrival is checked as an instant, and keeps its own offset" {
  var given = Timetable.from_json(schedule_json)
  given.carriers[0].departures[0].arrives = march("02 06:30Z")
  expect reported(example_choices(), given) == example_output.replace(
    "Arrives            2027-03-02 00:30-06:00",
    "Arrives            2027-03-02 06:30+00:00",
  )

  given.carriers[0].departures[0].arrives = march("02 06:31Z")
  expect reported(example_choices(), given) fails WrongChoice { position: 0 }
}
