// Asks for reports as a program that keeps its choices would.
import itineraries {
  Choice, DepartureListing, Query, Schedule, Shipment, Timetable, WrongChoice, search, write_report,
}

const schedule_json: Str = embed "../examples/schedule.json"
const shipment_json: Str = embed "../examples/shipment.json"
const example_output: Str = embed "../examples/output.txt"

fn example_choices() -> List<Choice> {
  schedule = Schedule.from_json(schedule_json)
  shipment = Shipment.from_json(shipment_json)
  search(Query.of(schedule, shipment))
}

// Loads the schedule and the shipment afresh. Returns none if the report is refused.
fn reported(
  choices: [Choice],
  given: Timetable = Timetable.from_json(schedule_json),
  shipment: Shipment = Shipment.from_json(shipment_json),
) -> Text? {
  schedule = Schedule.of(given)
  var output = List<u8>()
  write_report(
    Query.of(schedule, shipment),
    choices,
    piece => output.extend(piece),
  ) catch WrongChoice(_) {
    expect output.is_empty()
    return none
  }

  output.into_text() else panic("a report is text")
}

test "choices aren't reported with a schedule that has gained a departure" {
  var given = Timetable.from_json(schedule_json)
  edit flights = given.carriers[0].departures
  flights.push(DepartureListing { ..flights[1], service: "TA24", rate_per_kg: 9 })
  expect reported(example_choices(), given) is none
}

test "choices aren't reported with a schedule that has lost a departure" {
  var given = Timetable.from_json(schedule_json)
  _ = given.carriers[0].departures.remove(1)
  expect reported(example_choices(), given) is none
}

test "choices aren't reported with a schedule whose rate has changed" {
  var given = Timetable.from_json(schedule_json)
  given.carriers[0].departures[0].rate_per_kg = 7.5
  expect reported(example_choices(), given) is none
}

test "choices aren't reported for cargo that's refused, or is ready too late" {
  (part, changed) = each(("general", "lithium batteries"), ("15:00", "21:01"))
  shipment = Shipment.from_json(shipment_json.replace(part, changed))
  expect reported(example_choices(), shipment: shipment) is none
}

test "all of a search's choices can be reported, or some, or none" {
  choices = example_choices()
  heading = example_output.cut_text("Choice 1 of 3").0
  last = example_output.cut_text("Choice 3 of 3").1 else panic("there are three choices")
  expect last.starts_with(": 254.50 USD, arrives 2027-03-21 22:00-05:00\n")

  expect reported(choices) == example_output
  expect reported(choices[2..]) == "{heading}Choice 1 of 1{last}"
  expect reported([]) == "{heading}No itinerary is workable.\n"
}

test "no text is passed on even if only the last choice is wrong" {
  var given = Timetable.from_json(schedule_json)
  given.carriers[1].departures[0].rate_per_kg = 0.096
  choices = example_choices()
  expect reported(choices, given) is none
  expect reported(choices[..2], given) is not none
}
