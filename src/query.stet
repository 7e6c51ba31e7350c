// A shipment set against a schedule: which departures it may take, and what each costs.
import json { Json }
import ./arithmetic { Overflow }
import ./clock { means }
import ./handling { Fee }
import ./invalid { Invalid }
import ./local_time { LocalTime, ZonedTime }
import ./name { Cargo, Name }
import ./schedule { Departure, Schedule, check_cargo, is_read_at, read_time }
import ./surcharge { Surcharge, applies }
import ./tariff { Charge }
import ./units { Volume, Weight }

pub data Shipment is Json {
  from: Name,
  to: Name,
  ready: LocalTime,  // When the cargo can be handed in at `from`.
  weight_kg: Weight,
  volume_m3: Volume,
  cargo: Cargo,  // Every kind that's in the shipment.
}

pub fn Shipment.from_json(text: [u8]) -> Shipment fails json.Error {
  // Nothing is added to what std's strict reader finds, or dropped from it.
  claim if succeeds { result == json.decode_strict<Shipment>(text) }

  json.decode_strict<Shipment>(text)
}

pub type Query {
  pub readonly schedule: read Schedule,
  pub readonly shipment: read Shipment,
  pub readonly origin: Size,
  pub readonly destination: Size,
  pub readonly ready: ZonedTime,

  // For each carrier, the first kind in the cargo that it refuses, or none if it takes them all.
  pub readonly refused_kinds: List<Name?>,

  // For each carrier, the surcharges that apply to the cargo.
  pub readonly surcharges: List<List<Surcharge>>,
}
  claim @origin < @schedule.terminals.size and @destination < @schedule.terminals.size
  claim @origin != @destination
  claim @refused_kinds.size == @schedule.carriers.size
  claim every at, carrier in @schedule.carriers {
    is_refusal(@refused_kinds[at], carrier.refuses, @shipment.cargo)
  }
  claim @surcharges.size == @schedule.carriers.size
  claim every at, carrier in @schedule.carriers {
    @surcharges[at] == carrier.surcharges.filter(surcharge => applies(surcharge, @shipment.cargo))
  }

// `found` is a kind of the cargo that's refused, and is none only if there's no such kind.
spec fn is_refusal(found: Name?, refuses: [Name], cargo: [Name]) -> Bool {
  refused = found else return every kind in cargo { not refuses.has(kind) }
  cargo.has(refused) and refuses.has(refused)
}

// Fails if the shipment names a terminal or a kind of cargo that the schedule doesn't know, or if
// the origin's clock skips its ready time or shows it twice.
pub fn Query.of(schedule: Schedule, shipment: Shipment) -> Query fails Invalid {
  claim succeeds
    == (shipment.from != shipment.to
      and (any terminal in schedule.terminals {
        terminal.code == shipment.from
          and any minute: Int { means(shipment.ready, terminal, minute) }
      })
      and (any terminal in schedule.terminals { terminal.code == shipment.to })
      and every kind in shipment.cargo { schedule.cargo_kinds.has(kind) })
  claim if succeeds {
    result.schedule == schedule
      and result.shipment == shipment
      and schedule.terminals[result.origin].code == shipment.from
      and schedule.terminals[result.destination].code == shipment.to
      and is_read_at(result.ready, shipment.ready, schedule.terminals[result.origin])
  }

  origin = schedule.terminals.find_where(terminal => terminal.code == shipment.from)
    else fail Invalid { path: "from", problem: :unknown_terminal(shipment.from) }
  destination = schedule.terminals.find_where(terminal => terminal.code == shipment.to)
    else fail Invalid { path: "to", problem: :unknown_terminal(shipment.to) }
  if origin == destination { fail Invalid { path: "to", problem: :same_terminal } }
  check_cargo("cargo", shipment.cargo, Set.of(schedule.cargo_kinds))

  ready = read_time("ready", shipment.ready, schedule.terminals[origin])
  cargo = Set.of(shipment.cargo)
  refused_kinds = schedule.carriers.map(carrier => first_refused(cargo, carrier.refuses))
  surcharges = schedule.carriers.map(
    carrier => carrier.surcharges.filter(surcharge => surcharge.applies_to(cargo))
  )
  Query { schedule, shipment, origin, destination, ready, refused_kinds, surcharges }
}

// Goes through the refusals and not the cargo, so that many carriers don't multiply a long cargo.
fn first_refused(cargo: Set<Name>, refuses: [Name]) -> Name? {
  cargo.key_at(try refuses.filter_map(kind => cargo.position(kind)).min())
}

// Prices the shipment on one departure, by the rules of that departure's carrier. The departure has
// to be from this query's own schedule. Given another's, this can use the wrong carrier's tariff,
// or panic.
pub fn Query.charge(self, departure: Departure) -> Charge fails TooLarge {
  tariff = @schedule.carriers[departure.carrier].tariff
  surcharges = @surcharges[departure.carrier]
  tariff.charge(
    @shipment.weight_kg, @shipment.volume_m3, departure.rate, departure.breaks, surcharges,
  ) catch Overflow(_) {
    fail @too_large(departure)
  }
}

// The fee at a terminal that this departure reaches or leaves, or none if it has no `handling`.
internal fn Query.fee(self, terminal: Size, departure: Departure) -> Fee? fails TooLarge {
  handling = try @schedule.terminals[terminal].handling
  handling.fee(@shipment.weight_kg) catch Overflow(_) { fail @too_large(departure) }
}

// A figure of this leg's, or a fee at one of its ends, doesn't fit in 64 bits, or a total doesn't
// once it's added.
pub data TooLarge { departure: Departure, carrier: Name, from: Name, to: Name }

pub TooLarge is Shown {
  fn text(self) -> Text {
    leg = "{@from} to {@to} by {@carrier} {@departure.service}"
    "a weight or a price is too large to work out for {leg}, departing {@departure.departs}"
  }
}

internal fn Query.too_large(self, departure: Departure) -> TooLarge {
  TooLarge {
    departure,
    carrier: @schedule.carriers[departure.carrier].name,
    from: @schedule.terminals[departure.from].code,
    to: @schedule.terminals[departure.to].code,
  }
}
