// Does each thing that the README offers, seeing only what another project would.
import itineraries {
  CarrierListing, Choice, ClockChange, Departure, DepartureListing, Fee, Handling, Invalid,
  LocalTime, Query, Schedule, Shipment, SurchargeLine, SurchargeListing, Tariff, Terminal,
  Timetable, TooLarge, UtcOffset, WeightBreak, search, write_report,
}
import json

fn march_first(clock: Str) -> LocalTime {
  LocalTime.read("2027-03-01 {clock}") else panic("the test's time is valid")
}

// Six flights from A to B, which all tie.
fn timetable() -> Timetable {
  departures = List.filled_by(6, number => DepartureListing {
    service: "F{number}",
    from: "A",
    to: "B",
    cutoff: march_first("08:00"),
    departs: march_first("09:00"),
    arrives: march_first("12:00"),
    rate_per_kg: 2000,
  })

  tariff = Tariff { divisor: 6000, rounding: :up, step_kg: 0.5 }
  Timetable {
    currency: "USD",
    cargo_kinds: ["general", "batteries"],
    terminals: [
      Terminal { code: "A", utc_offset: UtcOffset { minutes: 0 }, transfer_minutes: 60 },
      Terminal { code: "B", utc_offset: UtcOffset { minutes: 60 }, transfer_minutes: 60 },
    ],
    carriers: [CarrierListing { name: "Air", tariff, refuses: ["batteries"], departures }],
  }
}

fn parcel() -> Shipment {
  Shipment {
    from: "A",
    to: "B",
    ready: march_first("00:00"),
    weight_kg: 10.1,
    volume_m3: 0.001,
    cargo: ["general"],
  }
}

fn only_choice(choices: [Choice]) -> Choice {
  [choice] = choices else panic("all the flights tie")
  choice
}

test "a caller can search without JSON, and follow each leg back to its carrier" {
  schedule = Schedule.of(timetable())
  shipment = parcel()
  choice = only_choice(search(Query.of(schedule, shipment)))
  expect choice.price == 21_000 and "{choice.arrives}" == "2027-03-01 12:00+01:00"

  leg = choice.itineraries[0][0]
  departure = schedule.departures[leg.departure]
  expect leg.charge.chargeable_weight == 10.5
  expect schedule.carriers[departure.carrier].name == "Air"
  expect schedule.terminals[departure.to].code == "B"
}

test "a caller can list a terminal's changes of the clocks" {
  var given = timetable()
  given.terminals[1].clock_changes.push(ClockChange {
    at: march_first("02:00"),
    utc_offset: UtcOffset { minutes: 120 },
  })

  expect "{Schedule.of(given).departures[0].arrives}" == "2027-03-01 12:00+02:00"
}

test "a caller can add breaks, surcharges and handling, and gets each of their figures" {
  var given = timetable()
  given.carriers[0].departures[2].breaks = [WeightBreak { from_kg: 20, rate_per_kg: 500 }]
  given.carriers[0].surcharges = [
    SurchargeListing { name: "Fuel", percent: 10 },
    SurchargeListing { name: "Batteries", flat: 90, cargo: ["batteries"] },
    SurchargeListing { name: "Fuel", per_kg: 2 },
  ]
  given.terminals[0].handling = Handling { per_kg: 1 }
  given.terminals[1].handling = Handling { per_kg: 2, minimum_charge: 35 }

  schedule = Schedule.of(given)
  shipment = parcel()
  choice = only_choice(search(Query.of(schedule, shipment)))
  leg = choice.itineraries[0][0]
  charge = leg.charge
  expect charge.weight_break == WeightBreak { from_kg: 20, rate_per_kg: 500 }
  expect charge.chargeable_weight == 10.5 and charge.billed_weight == 20 and charge.rate == 500
  expect charge.base_price == 10_000 and charge.price == 11_040 and charge.saving == 12_081
  expect charge.surcharges == [
    SurchargeLine { name: "Fuel", basis: :percent(10), amount: 1000 },
    SurchargeLine { name: "Fuel", basis: :per_kg(2), amount: 40 },
  ]
  expect choice.origin_fee == Fee { rate: 1, by_weight: 10.1, price: 10.1 }
  expect leg.arrival_fee == Fee { rate: 2, by_weight: 20.2, price: 35 }
  expect choice.price == 11_085.1

  given.carriers[0].surcharges[2].flat = 0
  expect Schedule.of(given) fails Invalid {
    path: "carriers[0].surcharges[2]",
    problem: :not_one_amount,
  }
}

test "a caller can give a terminal a shorter time for one carrier" {
  var given = timetable()
  given.terminals.push(Terminal { ..given.terminals[1], code: "C" })
  given.carriers[0].departures.push(DepartureListing {
    service: "Onward",
    from: "B",
    to: "C",
    cutoff: march_first("12:30"),
    departs: march_first("13:00"),
    arrives: march_first("14:00"),
    rate_per_kg: 2000,
  })

  shipment = Shipment { ..parcel(), to: "C" }
  usual = Schedule.of(given)
  expect search(Query.of(usual, shipment)).is_empty()

  given.terminals[1].same_carrier_minutes = 30
  shorter = Schedule.of(given)
  expect only_choice(search(Query.of(shorter, shipment))).price == 42_000

  given.terminals[1].same_carrier_minutes = 61
  expect Schedule.of(given) fails Invalid {
    path: "terminals[1].same_carrier_minutes",
    problem: :same_carrier_too_long,
  }
}

test "a caller can choose how many ties are listed" {
  schedule = Schedule.of(timetable())
  shipment = parcel()
  query = Query.of(schedule, shipment)
  usual = only_choice(search(query))
  expect usual.itineraries.size == 5 and usual.has_more_ties

  all = only_choice(search(query, 6))
  expect all.itineraries.size == 6 and not all.has_more_ties
}

test "a caller can get the command's wording" {
  schedule = Schedule.from_json(json.encode(timetable()))
  shipment = Shipment.from_json(json.encode(parcel()))
  query = Query.of(schedule, shipment)
  var output = List<u8>()
  write_report(query, search(query), piece => output.extend(piece))
  expect output.contains("\nChoice 1 of 1: 21,000.00 USD, arrives 2027-03-01 12:00+01:00\n")
}

test "a caller can tell the failures apart" {
  expect Schedule.from_json("[]") fails json.Error { .. }

  var given = timetable()
  given.carriers.push(CarrierListing { ..given.carriers[0], name: "AIR" })
  expect Schedule.of(given) fails Invalid {
    path: "carriers[1].name",
    problem: :look_alike_name("AIR", "Air"),
  }

  schedule = Schedule.of(timetable())
  lost = Shipment { ..parcel(), to: "X" }
  expect Query.of(schedule, lost) fails Invalid { path: "to", problem: :unknown_terminal("X") }

  heavy = Shipment { ..parcel(), weight_kg: 100_000_000_000_000 }
  expect search(Query.of(schedule, heavy)) fails TooLarge {
    departure: Departure { service: "F0", .. },
    carrier: "Air",
    from: "A",
    to: "B",
  }
}
