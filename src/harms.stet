// What must never happen to a booker. The four public claims are worded without rules.stet, which
// only the lemmas that prove them use.
//
// `every_itinerary_is_safe` follows a whole search from the timetable and the shipment as they were
// given, and `every_total_is_itemized` follows one from its query. `no_terminal_is_split` and
// `no_departure_is_listed_twice` only load a schedule.
import ./clock { can_mean, means }
import ./handling { Fee }
import ./local_time { LocalTime }
import ./name { Name }
import ./query { Query, Shipment }
import ./rules { is_workable, leg_price_with_fee }
import ./schedule {
  Departure, Schedule, are_valid_listings, holds, is_as_listed, is_in_timetable, is_valid,
  look_alike,
}
import ./search { Choice, Leg, TieLimit, is_real, route_of, search, shows_working }
import ./surcharge { Surcharge }
import ./timetable { DepartureListing, Terminal, Timetable }

// No carrier of this name refuses any of the cargo, whatever the case or spacing of either.
spec fn is_allowed(given: Timetable, shipment: Shipment, name: Name) -> Bool {
  every carrier in given.carriers {
    if look_alike(carrier.name, name) {
      every refused in carrier.refuses {
        every kind in shipment.cargo { kind != refused and not look_alike(kind, refused) }
      }
    }
  }
}

// At least this many minutes pass between two times at a terminal, whichever instants they can
// mean.
spec fn are_apart(first: LocalTime, second: LocalTime, terminal: Terminal, minutes: Int) -> Bool {
  every start: Int {
    every end: Int {
      if can_mean(first, terminal, start) and can_mean(second, terminal, end) {
        end - start >= minutes
      }
    }
  }
}

// The departure leaves from where the cargo is, and its cutoff isn't before the cargo is ready.
spec fn is_ready_for(given: Timetable, shipment: Shipment, first: Departure) -> Bool {
  every listing: DepartureListing {
    every origin in given.terminals {
      if is_as_listed(first, listing, given.terminals) and origin.code == shipment.from {
        listing.from == origin.code and are_apart(shipment.ready, listing.cutoff, origin, 0)
      }
    }
  }
}

spec fn have_one_carrier(given: Timetable, departure: Departure, next: Departure) -> Bool {
  arriving = given.carriers.get(departure.carrier) else return false
  leaving = given.carriers.get(next.carrier) else return false
  arriving.name == leaving.name
}

// The next departure leaves from where this one arrives, with the transfer time before its cutoff.
// Less will only do between two legs of one carrier, and then no less than that terminal gives.
spec fn has_time_for(given: Timetable, departure: Departure, next: Departure) -> Bool {
  every inbound: DepartureListing {
    every outbound: DepartureListing {
      every hub in given.terminals {
        if is_as_listed(departure, inbound, given.terminals)
            and is_as_listed(next, outbound, given.terminals)
            and hub.code == inbound.to {
          outbound.from == hub.code
            and (are_apart(inbound.arrives, outbound.cutoff, hub, hub.transfer_minutes)
              or have_one_carrier(given, departure, next)
                and hub.same_carrier_minutes is some(minutes)
                and are_apart(inbound.arrives, outbound.cutoff, hub, minutes))
        }
      }
    }
  }
}

spec fn is_safe(given: Timetable, shipment: Shipment, schedule: Schedule, route: [Size]) -> Bool {
  departures = schedule.departures
  route.size > 0
    and (every leg in route {
      leg < departures.size
        and is_in_timetable(departures[leg], given)
        and is_allowed(given, shipment, schedule.carriers[departures[leg].carrier].name)
    })
    and is_ready_for(given, shipment, departures[route[0]])
    and (every at in 1..route.size {
      has_time_for(given, departures[route[at - 1]], departures[route[at]])
    })
    and schedule.terminals[departures[route[route.size - 1]].to].code == shipment.to
}

// Cargo never travels with a carrier that refuses it, never misses a cutoff, and ends up where it
// was sent.
pub proof fn every_itinerary_is_safe(given: Timetable, shipment: Shipment, max_ties: TieLimit) {
  claim if Schedule.of(given) returns schedule
      and Query.of(schedule, shipment) returns query
      and search(query, max_ties) returns choices {
    every choice in choices {
      every legs in choice.itineraries { is_safe(given, shipment, schedule, route_of(legs)) }
    }
  }

  if Schedule.of(given) returns schedule
      and Query.of(schedule, shipment) returns query
      and search(query, max_ties) returns choices {
    prove every choice in choices {
      every legs in choice.itineraries { is_safe(given, shipment, schedule, route_of(legs)) }
    } by {
      workable_is_safe(given, query, route_of(legs))
    }
  }
}

proof fn workable_is_safe(given: Timetable, query: Query, route: [Size]) {
  require is_valid(given), holds(query.schedule, given), is_workable(query, route)

  spec origin = query.schedule.terminals[query.origin]

  require origin.code == query.shipment.from, means(query.shipment.ready, origin, query.ready.utc())
  require query.schedule.terminals[query.destination].code == query.shipment.to
  require every kind in query.shipment.cargo { given.cargo_kinds.has(kind) }

  claim is_safe(given, query.shipment, query.schedule, route)

  prove every leg in route {
    is_allowed(
      given,
      query.shipment,
      query.schedule.carriers[query.schedule.departures[leg].carrier].name,
    )
  } by {
    carrier_is_allowed(given, query.shipment, query.schedule.departures[leg].carrier)
  }
}

// No other carrier, and no other kind of cargo, looks like one that the search compared exactly.
proof fn carrier_is_allowed(given: Timetable, shipment: Shipment, at: Size) {
  require is_valid(given), at < given.carriers.size
  require every kind in shipment.cargo {
    given.cargo_kinds.has(kind) and not given.carriers[at].refuses.has(kind)
  }

  claim is_allowed(given, shipment, given.carriers[at].name)
}

// A difference of case or spacing never splits one terminal in two, which would hide the
// connections between them.
pub proof fn no_terminal_is_split(given: Timetable) {
  claim if Schedule.of(given) returns schedule {
    every at, terminal in schedule.terminals {
      every other in schedule.terminals[..at] { not look_alike(terminal.code, other.code) }
    }
  }
}

// The listing is for this service between these terminals at this instant, whatever else it says.
spec fn is_entry_for(listing: DepartureListing, departure: Departure, given: Timetable) -> Bool {
  from = given.terminals.get(departure.from) else return false
  to = given.terminals.get(departure.to) else return false
  listing.service == departure.service
    and listing.from == from.code
    and listing.to == to.code
    and can_mean(listing.departs, from, departure.departs.utc())
}

spec fn has_no_second_entry(departure: Departure, given: Timetable) -> Bool {
  carrier = given.carriers.get(departure.carrier) else return false
  every row, listing in carrier.departures {
    every other_row, other in carrier.departures {
      if is_entry_for(listing, departure, given) and is_entry_for(other, departure, given) {
        row == other_row
      }
    }
  }
}

// A search only offers a schedule's departures, and their carriers list none of those twice.
pub proof fn no_departure_is_listed_twice(given: Timetable) {
  claim if Schedule.of(given) returns schedule {
    every departure in schedule.departures { has_no_second_entry(departure, given) }
  }

  if Schedule.of(given) returns schedule {
    prove every departure in schedule.departures { has_no_second_entry(departure, given) } by {
      valid_has_no_second_entry(given, departure)
    }
  }
}

proof fn valid_has_no_second_entry(given: Timetable, departure: Departure) {
  require is_valid(given), departure.carrier < given.carriers.size
  claim has_no_second_entry(departure, given)

  spec listings = given.carriers[departure.carrier].departures
  prove are_valid_listings(listings, given.terminals)
}

spec fn cents_in(fee: Fee?) -> Int { fee?.price.units else 0 }

// The sum of the lines that a booker sees for a leg, and for the handling after it.
spec fn cents_shown(leg: Leg) -> Int {
  leg.charge.base_price.units
    + leg.charge.surcharges.sum(line => line.amount.units)
    + cents_in(leg.arrival_fee)
}

spec fn is_meant_for(surcharge: Surcharge, shipment: Shipment) -> Bool {
  if surcharge.cargo is some(kinds) {
    any kind in shipment.cargo { kinds.has(kind) }
  }
}

// The leg shows each of its carrier's surcharges that's meant for this cargo, once, and no other.
// It shows a fee just if the terminal where it ends has handling.
spec fn shows_what_applies(query: Query, leg: Leg) -> Bool {
  departure = query.schedule.departures.get(leg.departure) else return false
  carrier = query.schedule.carriers[departure.carrier]
  owed = carrier.surcharges.filter(surcharge => is_meant_for(surcharge, query.shipment))
  leg.charge.surcharges.size == owed.size
    and (every at, line in leg.charge.surcharges {
      line.name == owed[at].name and line.basis == owed[at].basis
    })
    and (leg.arrival_fee is none) == (query.schedule.terminals[departure.to].handling is none)
}

spec fn is_itemized(query: Query, choice: Choice, legs: [Leg]) -> Bool {
  choice.price.units == cents_in(choice.origin_fee) + legs.sum(leg => cents_shown(leg))
    and (choice.origin_fee is none) == (query.schedule.terminals[query.origin].handling is none)
    and every leg in legs { shows_what_applies(query, leg) }
}

// No charge is hidden in a total, left out of it or counted twice, and none is shown that doesn't
// apply.
pub proof fn every_total_is_itemized(query: Query, max_ties: TieLimit) {
  claim if search(query, max_ties) returns choices {
    every choice in choices {
      every legs in choice.itineraries { is_itemized(query, choice, legs) }
    }
  }

  if search(query, max_ties) returns choices {
    prove every choice in choices {
      every legs in choice.itineraries { is_itemized(query, choice, legs) }
    } by {
      real_is_itemized(query, choice, legs)
    }
  }
}

proof fn real_is_itemized(query: Query, choice: Choice, legs: List<Leg>) {
  require is_real(query, choice), choice.itineraries.has(legs)
  claim is_itemized(query, choice, legs)

  prove every leg in legs {
    shows_what_applies(query, leg) and cents_shown(leg) == leg_price_with_fee(query, leg.departure)
  } by {
    leg_is_itemized(query, leg)
  }
}

proof fn leg_is_itemized(query: Query, leg: Leg) {
  require shows_working(query, leg)
  claim shows_what_applies(query, leg)
  claim cents_shown(leg) == leg_price_with_fee(query, leg.departure)
}
