// What must never happen to a booker, said of the timetable and the shipment as they were given.
// The claim follows a whole search, and is worded without rules.stet.
import ./clock { can_mean, means }
import ./local_time { LocalTime }
import ./query { Query, Shipment }
import ./rules { is_workable, may_carry, connects }
import ./schedule { Departure, Schedule, holds, is_as_listed, is_listed, is_valid, look_alike }
import ./search { Leg, TieLimit, route_of, search }
import ./timetable { DepartureListing, Terminal, Timetable }

// No carrier of this name refuses any of the cargo, in any case or spacing.
spec fn is_allowed(given: Timetable, shipment: Shipment, name: Str) -> Bool {
  every carrier in given.carriers {
    if carrier.name == name {
      every refused in carrier.refuses {
        every kind in shipment.cargo { kind != refused and not look_alike(kind, refused) }
      }
    }
  }
}

// At least this many minutes pass between two times at a terminal, whichever instants they can
// mean.
spec fn are_apart(first: LocalTime, second: LocalTime, terminal: Terminal, minutes: Int) -> Bool {
  every start: Int {
    every end: Int {
      if can_mean(first, terminal, start) and can_mean(second, terminal, end) {
        end - start >= minutes
      }
    }
  }
}

// The departure leaves from where the cargo is, and its cutoff isn't before the cargo is ready.
spec fn is_ready_for(given: Timetable, shipment: Shipment, first: Departure) -> Bool {
  every listing: DepartureListing {
    every origin in given.terminals {
      if is_as_listed(first, listing, given.terminals) and origin.code == shipment.from {
        listing.from == origin.code and are_apart(shipment.ready, listing.cutoff, origin, 0)
      }
    }
  }
}

// The next departure leaves from where this one arrives, with the transfer time before its cutoff.
spec fn has_time_for(given: Timetable, departure: Departure, next: Departure) -> Bool {
  every inbound: DepartureListing {
    every outbound: DepartureListing {
      every hub in given.terminals {
        if is_as_listed(departure, inbound, given.terminals)
            and is_as_listed(next, outbound, given.terminals)
            and hub.code == inbound.to {
          outbound.from == hub.code
            and are_apart(inbound.arrives, outbound.cutoff, hub, hub.transfer_minutes)
        }
      }
    }
  }
}

spec fn is_safe(given: Timetable, shipment: Shipment, schedule: Schedule, route: [Size]) -> Bool {
  departures = schedule.departures
  route.size > 0
    and (every leg in route {
      leg < departures.size
        and is_listed(departures[leg], given)
        and is_allowed(given, shipment, schedule.carriers[departures[leg].carrier].name)
    })
    and is_ready_for(given, shipment, departures[route[0]])
    and (every at in 1..route.size {
      has_time_for(given, departures[route[at - 1]], departures[route[at]])
    })
    and schedule.terminals[departures[route[route.size - 1]].to].code == shipment.to
}

// Cargo never travels with a carrier that refuses it, never misses a cutoff, and ends up where it
// was sent.
pub proof fn every_itinerary_is_safe(given: Timetable, shipment: Shipment, max_ties: TieLimit) {
  claim if Schedule.of(given) returns schedule
      and Query.of(schedule, shipment) returns query
      and search(query, max_ties) returns choices {
    every choice in choices {
      every legs in choice.itineraries { is_safe(given, shipment, schedule, route_of(legs)) }
    }
  }

  if Schedule.of(given) returns schedule
      and Query.of(schedule, shipment) returns query
      and search(query, max_ties) returns choices {
    prove every choice in choices {
      every legs in choice.itineraries { is_safe(given, shipment, schedule, route_of(legs)) }
    } by {
      workable_is_safe(given, query, route_of(legs))
    }
  }
}

proof fn workable_is_safe(given: Timetable, query: Query, route: [Size]) {
  require is_valid(given), holds(query.schedule, given), is_workable(query, route)

  spec origin = query.schedule.terminals[query.origin]

  require origin.code == query.shipment.from, means(query.shipment.ready, origin, query.ready.utc())
  require query.schedule.terminals[query.destination].code == query.shipment.to
  require every kind in query.shipment.cargo { given.cargo_kinds.has(kind) }

  claim is_safe(given, query.shipment, query.schedule, route)
}
