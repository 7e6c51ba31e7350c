import random
import ./handling { Fee }
import ./model { draw_world }
import ./query { Shipment }
import ./samples { parcel, timetable_of }
import ./schedule { Schedule }
import ./search { search }
import ./surcharge { SurchargeLine }
import ./timetable { Timetable }

fn choices_for(given: Timetable, shipment: Shipment) -> List<Choice> {
  schedule = Schedule.of(given)
  search(Query.of(schedule, shipment), 20)
}

fn check_for(given: Timetable, shipment: Shipment, choices: [Choice]) {
  schedule = Schedule.of(given)
  check_choices(Query.of(schedule, shipment), choices)
}

test "a search's choices hold for it, in any order and with any of them left out" (seed: Int) {
  (given, shipment) = draw_world(seed)
  var choices = choices_for(given, shipment)
  expect check_for(given, shipment, choices) succeeds

  var rng = random.new(seed)
  rng.shuffle(edit choices)
  choices.retain(_ => rng.below(2) == 0)
  for edit choice in choices {
    rng.shuffle(edit choice.itineraries)
    choice.itineraries.truncate(1 + rng.below(5))
  }

  expect check_for(given, shipment, choices) succeeds
}

// The second choice from A to C is a tie, and each connection is made to the minute.
fn with_tie() -> Timetable {
  timetable_of([
    "Air direct A 01 08:00 C 01 10:00 90",
    "Road T1 A 01 07:00 B 01 11:00 1",
    "Road T2 A 01 08:00 B 01 11:00 1",
    "Air F B 01 12:00 C 01 14:00 2",
  ])
}

test "a choice is refused for any one thing that's wrong with it, even in its last tie" {
  var choices = choices_for(with_tie(), parcel("A", "C"))
  edit choice = choices[1]
  free = Fee { rate: 0, by_weight: 0, price: 0 }
  match each(0..11) {
    0 => choice.price += 0.01
    1 => choice.arrives.minute += 1
    2 => choice.origin_fee = free
    3 => choice.itineraries.clear()
    4 => choice.itineraries[1].clear()
    5 => choice.itineraries[1].reverse()
    6 => choice.itineraries[1][1].departure = 4
    7 => choice.itineraries[1][1].arrival_fee = free
    8 => choice.itineraries[1][1].charge.volume_weight += 0.001
    9 => choice.itineraries[1][1].charge.saving = 1
    else => choice.itineraries[1][1].charge.surcharges.push(SurchargeLine {
      name: "Fuel",
      basis: :flat(0),
      amount: 0,
    })
  }

  expect check_for(with_tie(), parcel("A", "C"), choices) fails WrongChoice { position: 1 }
}

test "a transfer that has grown refuses a choice, and one that has shrunk doesn't" {
  var given = with_tie()
  choices = choices_for(given, parcel("A", "C"))
  given.terminals[1].transfer_minutes = 59
  expect check_for(given, parcel("A", "C"), choices) succeeds

  given.terminals[1].transfer_minutes = each(61, Int.max_value())
  given.terminals[1].same_carrier_minutes = 0
  expect check_for(given, parcel("A", "C"), choices) fails WrongChoice { position: 1 }
}

test "choices are refused for other terminals, or a weight whose price is too large" {
  shipment = each(parcel("B", "C"), parcel("A", "B"), Shipment {
    ..parcel("A", "C"),
    weight_kg: 9_000_000_000_000_000,
  })

  choices = choices_for(with_tie(), parcel("A", "C"))
  expect check_for(with_tie(), shipment, choices) fails WrongChoice { position: 0 }
}
