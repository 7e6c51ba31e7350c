import ./handling { Handling }
import ./query { Shipment, TooLarge }
import ./samples { march, parcel, timetable_of }
import ./schedule { Departure, Schedule }
import ./timetable { Timetable }

// Returns a line such as "F1+F2 30.00" for each choice, with "or" between ties.
fn found(shipment: Shipment, rows: [Str], max_ties: TieLimit = default_ties) -> List<Text> {
  found_in(timetable_of(rows), shipment, max_ties)
}

fn found_in(given: Timetable, shipment: Shipment, max_ties: TieLimit = default_ties) -> List<Text> {
  schedule = Schedule.of(given)
  search(Query.of(schedule, shipment), max_ties).map(choice => {
    routes = choice.itineraries.map(
      legs => legs.map(leg => schedule.departures[leg.departure].service).join("+")
    )
    "{routes.join(" or ")}{if choice.has_more_ties { " or more" } else { "" }} {choice.price}"
  })
}

test "an itinerary is dropped only if another beats it" {
  expect found(parcel("A", "B"), [
    "Air cheap A 01 08:00 B 03 12:00 1",
    "Air later_for_no_less A 01 08:00 B 02 12:01 3",
    "Air dearer_for_no_sooner A 01 08:00 B 02 12:00 3.001",
    "Air middle A 01 08:00 B 02 12:00 3",
    "Air worse_on_both A 01 08:00 B 04 12:00 9",
    "Air fast A 01 08:00 B 01 12:00 5",
  ]) == ["fast 50.00", "middle 30.00", "cheap 10.00"]
}

test "a dear first leg is kept for the connection that only it makes" {
  expect found(parcel("A", "C"), [
    "Air F1 A 01 08:00 B 01 09:00 5",
    "Road T1 A 01 08:00 B 01 20:00 1",
    "Air F2 B 01 12:00 C 01 14:00 2",
    "Air F3 B 02 12:00 C 02 14:00 2",
  ]) == ["F1+F2 70.00", "T1+F3 30.00"]
}

test "the origin's cutoff can be met to the minute, with no transfer time" {
  rows = ["Air F1 East 01 08:00 A 01 12:00 1"]
  expect found(Shipment { ..parcel("East", "A"), ready: march("01 08:00") }, rows) == ["F1 10.00"]
  expect found(Shipment { ..parcel("East", "A"), ready: march("01 08:01") }, rows).is_empty()
}

test "a transfer is counted across the date line and midnight" {
  expect found(parcel("East", "A"), [
    "Air F1 East 02 14:00 West 01 23:30 1",
    "Air missed West 02 00:29 A 02 20:00 1",
    "Air made West 02 00:30 A 02 21:00 2",
  ]) == ["F1+made 30.00"]
}

test "a transfer is counted across a change of the clocks" {
  expect found(parcel("A", "C"), [
    "Air F1 A 27 22:00 B 28 00:30 1",
    "Air missed B 28 02:29+01:00 C 28 20:00 1",
    "Air made B 28 02:30+01:00 C 28 21:00 2",
  ]) == ["F1+made 30.00"]
}

test "a carrier that refuses the cargo is neither used nor allowed to beat another" {
  rows = [
    "Road T1 A 01 08:00 B 01 09:00 1",
    "Air F2 B 01 12:00 C 01 14:00 1",
    "Road T2 B 01 12:00 C 02 14:00 2",
  ]

  expect found(parcel("A", "C"), rows) == ["T1+F2 20.00"]
  expect found(Shipment { ..parcel("A", "C"), cargo: ["general", "batteries"] }, rows)
    == ["T1+T2 30.00"]
}

test "a search finds nothing if no route reaches the destination" {
  expect found(parcel("A", "C"), []).is_empty()
  expect found(parcel("A", "C"), ["Air F1 A 01 08:00 B 01 09:00 1"]).is_empty()
}

test "a total that doesn't fit is refused" {
  heavy = Shipment { ..parcel("A", "C"), weight_kg: 50_000_000_000 }
  expect found(heavy, [
    "Air F1 A 01 08:00 B 01 09:00 1000000",
    "Air F2 B 01 12:00 C 01 14:00 1000000",
  ]) fails TooLarge { departure: Departure { service: "F2", .. }, .. }
}

test "a price that doesn't fit is refused even on a leg that's beaten" {
  heavy = Shipment { ..parcel("A", "B"), weight_kg: 100_000_000_000 }
  expect found(heavy, [
    "Air F1 A 01 08:00 B 01 09:00 1",
    "Air F2 A 01 08:00 B 01 10:00 1000000",
  ]) fails TooLarge { departure: Departure { service: "F2", .. }, .. }
}

test "exact ties are listed up to the limit, and any more are reported" {
  rows = [
    "Road late A 01 08:00 B 01 10:00 1",
    "Road early A 01 07:00 B 01 09:00 1",
    "Road too_late A 01 09:00 B 01 11:01 1",
    "Air F B 01 12:00 C 01 14:00 2",
    "Road direct A 01 08:00 C 01 14:00 3",
  ]

  expect found(parcel("A", "C"), rows, 3) == ["early+F or late+F or direct 30.00"]
  expect found(parcel("A", "C"), rows, 2) == ["early+F or late+F or more 30.00"]
  expect found(parcel("A", "C"), rows, 1) == ["early+F or more 30.00"]
}

test "a free round trip ties, but after the itinerary without it" {
  expect found(parcel("A", "C"), [
    "Road T A 01 01:00 B 01 02:00 1",
    "Road out B 01 03:00 East 01 17:00 0",
    "Road back East 01 18:00 B 01 06:00 0",
    "Air F B 01 12:00 C 01 14:00 2",
  ]) == ["T+F or T+out+back+F 30.00"]
}

test "a free round trip back to the origin is neither listed nor counted as a tie" {
  expect found(
    parcel("A", "C"),
    [
      "Road out A 01 01:00 B 01 02:00 0",
      "Road back B 01 03:00 A 01 04:00 0",
      "Air F A 01 12:00 C 01 14:00 2",
    ],
    1,
  ) == ["F 20.00"]
}

// A transfer at B takes an hour, or 10 minutes with one carrier.
fn with_short_transfer(rows: [Str]) -> Timetable {
  var given = timetable_of(rows)
  given.terminals[1].same_carrier_minutes = 10
  given
}

test "a later and dearer arrival is kept for the short transfer that only its carrier makes" {
  given = with_short_transfer([
    "Road T1 A 01 08:00 B 01 11:01 1",
    "Air F1 A 01 08:00 B 01 11:50 5",
    "Air missed A 01 08:00 B 01 11:51 1",
    "Air F2 B 01 12:00 C 01 14:00 2",
  ])

  expect found_in(given, parcel("A", "C")) == ["F1+F2 70.00"]
}

test "only the two legs at a transfer decide its time" {
  given = with_short_transfer([
    "Air F1 A 01 01:00 East 01 15:00 1",
    "Road T2 East 01 16:00 B 01 11:50 1",
    "Air F3 B 01 12:00 C 01 13:00 1",
    "Road T3 B 01 12:00 C 01 14:00 2",
  ])

  expect found_in(given, parcel("A", "C")) == ["F1+T2+T3 40.00"]
}

test "ties by either transfer time are each listed once, earliest first" {
  given = with_short_transfer([
    "Air short A 01 08:00 B 01 11:50 1",
    "Road missed A 01 08:00 B 01 11:01 1",
    "Road full A 01 08:00 B 01 11:00 1",
    "Air either A 01 08:00 B 01 10:00 1",
    "Air F B 01 12:00 C 01 14:00 2",
  ])

  expect found_in(given, parcel("A", "C"), 3) == ["either+F or full+F or short+F 30.00"]
  expect found_in(given, parcel("A", "C"), 2) == ["either+F or full+F or more 30.00"]
  expect found_in(given, parcel("A", "C"), 1) == ["either+F or more 30.00"]
}

test "the full transfer time may be as long as a number can be" {
  var given = with_short_transfer([
    "Road T1 A 01 08:00 B 01 09:00 1",
    "Air F1 A 01 08:00 B 01 11:50 5",
    "Air F2 B 01 12:00 C 01 14:00 2",
  ])

  given.terminals[1].transfer_minutes = Int.max_value()
  expect found_in(given, parcel("A", "C")) == ["F1+F2 70.00"]
  given.terminals[1].same_carrier_minutes = Int.max_value()
  expect found_in(given, parcel("A", "C")).is_empty()
}

test "ties are judged on the whole price, and a round trip pays for handling again" {
  var given = timetable_of([
    "Road T A 01 01:00 B 01 02:00 1",
    "Road out B 01 03:00 East 01 17:00 0",
    "Road back East 01 18:00 B 01 06:00 0",
    "Air F B 01 12:00 C 01 14:00 2",
    "Road direct A 01 08:00 C 01 14:00 3.5",
  ])

  given.terminals[1].handling = Handling { per_kg: 0.5 }
  expect found_in(given, parcel("A", "C")) == ["T+F or direct 35.00"]
}
