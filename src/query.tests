import json
import ./samples { empty_timetable, parcel, timetable_of }

test "the ready time is read on the origin's clock" {
  schedule = Schedule.of(empty_timetable())
  shipment = parcel("East", "West")
  expect "{Query.of(schedule, shipment).ready}" == "2027-03-01 00:00+13:00"
}

test "a shipment that doesn't fit the schedule is refused" {
  schedule = Schedule.of(empty_timetable())
  expect Query.of(schedule, parcel("X", "B")) fails Invalid {
    path: "from",
    problem: :unknown_terminal("X"),
  }

  expect Query.of(schedule, parcel("A", "X")) fails Invalid {
    path: "to",
    problem: :unknown_terminal("X"),
  }

  expect Query.of(schedule, parcel("A", "A")) fails Invalid { path: "to", problem: :same_terminal }
  expect Query.of(schedule, Shipment {
    ..parcel("A", "B"),
    cargo: ["general", "Batteries"],
  }) fails Invalid { path: "cargo[1]", problem: :unknown_cargo("Batteries") }
}

test "a shipment needs a weight, a volume and a kind of cargo" {
  text = json.encode(parcel("A", "B"))
  expect Shipment.from_json(text) == parcel("A", "B")
  expect Shipment.from_json(text.replace("10.000", "0")) fails json.Error { path: "weight_kg", .. }
  expect Shipment.from_json(text.replace("0.001", "0.000")) fails json.Error {
    path: "volume_m3",
    ..,
  }

  expect Shipment.from_json(text.replace(`"general"`, "")) fails json.Error { path: "cargo", .. }
}

test "a shipment has each of its fields, and no other" {
  fields = [
    ("from", `"A"`),
    ("to", `"B"`),
    ("ready", `"2027-03-01 00:00"`),
    ("weight_kg", "10"),
    ("volume_m3", "0.001"),
    ("cargo", `["general"]`),
  ]

  pairs = fields.map(((name, value)) => "\"{name}\": {value}")
  expect Shipment.from_json("\{{pairs.join(", ")}}") == parcel("A", "B")
  expect Shipment.from_json("\{{pairs.join(", ")}, \"also\": []}") fails json.Error { .. }

  missing = each(0..fields.size)
  others = pairs.filter(pair => pair != pairs[missing])
  _ = Shipment.from_json("\{{others.join(", ")}}") catch e {
    expect "{e}" == "\"{fields[missing].0}\": is needed"
    return
  }

  panic("a shipment was read without one of its fields")
}

test "one refused kind is enough to rule a carrier out" {
  schedule = Schedule.of(empty_timetable())
  shipment = Shipment { ..parcel("A", "B"), cargo: ["general", "batteries"] }
  query = Query.of(schedule, shipment)
  expect query.refused_kinds == ["batteries", none]
}

test "of several refused kinds, the one that's named comes first in the shipment" {
  var given = empty_timetable()
  given.carriers[0].refuses = ["batteries", "general"]
  given.carriers[1].refuses = ["general", "batteries"]
  schedule = Schedule.of(given)
  shipment = Shipment { ..parcel("A", "B"), cargo: ["general", "batteries", "general"] }
  expect Query.of(schedule, shipment).refused_kinds == ["general", "general"]
}

test "each carrier bills the same shipment by its own divisor" {
  rows = ["Air F A 01 08:00 B 01 09:00 1", "Road T A 01 08:00 B 01 10:00 1"]
  schedule = Schedule.of(timetable_of(rows))
  shipment = Shipment { ..parcel("A", "B"), volume_m3: 0.6 }
  query = Query.of(schedule, shipment)
  expect schedule.departures.map(departure => query.charge(departure).price) == [100, 200]
}
