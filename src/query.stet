// A shipment set against a schedule: which departures it may take, and what each costs.
import json { Json }
import ./local_time { LocalTime, ZonedTime }
import ./schedule { Departure, Invalid, Schedule, check_cargo }
import ./tariff { Charge, TooLarge, Volume, Weight, billed_price }
import ./timetable { Name }

pub type Cargo = List<Name> where it.size > 0, "must name at least one kind"

pub data Shipment is Json {
  from: Name,
  to: Name,
  ready: LocalTime,  // When the cargo can be handed in at `from`.
  weight_kg: Weight,
  volume_m3: Volume,
  cargo: Cargo,  // Every kind that's in the shipment.
}

pub fn Shipment.from_json(text: [u8]) -> Shipment fails json.Error {
  // Nothing is added to what std's strict reader finds, or dropped from it.
  claim if succeeds { result == json.decode_strict<Shipment>(text) }

  json.decode_strict<Shipment>(text)
}

pub type Query {
  pub readonly schedule: read Schedule,
  pub readonly shipment: read Shipment,
  pub readonly origin: Size,
  pub readonly destination: Size,
  pub readonly ready: ZonedTime,
}
  claim @origin < @schedule.terminals.size and @destination < @schedule.terminals.size
  claim @origin != @destination

// Fails if the shipment names a terminal or a kind of cargo that the schedule doesn't know.
pub fn Query.of(schedule: Schedule, shipment: Shipment) -> Query fails Invalid {
  claim succeeds
    == (shipment.from != shipment.to
      and (any terminal in schedule.terminals { terminal.code == shipment.from })
      and (any terminal in schedule.terminals { terminal.code == shipment.to })
      and every kind in shipment.cargo { schedule.cargo_kinds.has(kind) })
  claim if succeeds {
    result.schedule == schedule
      and result.shipment == shipment
      and schedule.terminals[result.origin].code == shipment.from
      and schedule.terminals[result.destination].code == shipment.to
      and result.ready == shipment.ready.at(schedule.terminals[result.origin].utc_offset)
  }

  origin = schedule.terminals.find_where(terminal => terminal.code == shipment.from)
    else fail Invalid { path: "from", problem: :unknown_terminal(shipment.from) }
  destination = schedule.terminals.find_where(terminal => terminal.code == shipment.to)
    else fail Invalid { path: "to", problem: :unknown_terminal(shipment.to) }
  if origin == destination { fail Invalid { path: "to", problem: :same_terminal } }
  check_cargo("cargo", shipment.cargo, schedule.cargo_kinds)

  ready = shipment.ready.at(schedule.terminals[origin].utc_offset)
  Query { schedule, shipment, origin, destination, ready }
}

// Returns a kind of the cargo that this carrier refuses, or none if it takes them all.
pub fn Query.refused_kind(self, carrier: Size) -> read Name? {
  @shipment.cargo.first_where(kind => @schedule.carriers[carrier].refuses.has(kind))
}

// Prices the shipment on one departure, by the rules of that departure's carrier.
pub fn Query.charge(self, departure: Departure) -> Charge fails TooLarge {
  tariff = @schedule.carriers[departure.carrier].tariff
  tariff.charge(@shipment.weight_kg, @shipment.volume_m3, departure.rate)
}
