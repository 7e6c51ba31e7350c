// Checks choices that a caller hands back, which may have come from another schedule or shipment.
import ./handling { Fee }
import ./query { Query, TooLarge }
import ./rules { connects, is_fee_for, is_workable, price_of }
import ./search { Choice, Leg, delivers, is_real, priced, route_of, shows_working }
import ./transfer { transfer_at }
import ./units { Price }

// The choice at this position has no itinerary, or one that isn't workable for the query, or its
// arrival or a figure isn't the one that the query gives.
pub data WrongChoice { position: Size }

pub WrongChoice is Shown {
  fn text(self) -> Text {
    "choices[{@position}] doesn't hold for this schedule and shipment"
  }
}

pub fn check_choices(query: Query, choices: [Choice]) fails WrongChoice {
  claim never panics
  claim if succeeds {
    every choice in choices { is_real(query, choice) }
  }

  for position, choice in choices {
    // A figure that's now too large can't be the one that the choice has.
    holds = still_holds(query, choice) catch TooLarge(_) { false }
    if not holds { fail WrongChoice { position } }
  }
}

fn still_holds(query: Query, choice: Choice) -> Bool {
  claim never panics
  claim if succeeds and result { is_real(query, choice) }

  for legs in choice.itineraries {
    if not still_delivers(query, choice, legs) { return false }
  }

  not choice.itineraries.is_empty()
}

fn still_delivers(query: Query, choice: Choice, legs: [Leg]) -> Bool {
  claim never panics
  claim if succeeds and result {
    delivers(query, legs, choice.price, choice.arrives.utc())
      and is_fee_for(query, query.origin, choice.origin_fee)
  }

  departures = query.schedule.departures
  route = legs.map(leg => leg.departure)
  if not can_take(query, route) { return false }

  departures[route[route.size - 1]].arrives.utc() == choice.arrives.utc()
    and choice.origin_fee == query.fee(query.origin, departures[route[0]])
    and legs == priced(query, route)
    and total_of(query, choice.origin_fee, legs) == choice.price
}

fn can_take(query: Query, route: [Size]) -> Bool {
  claim never panics
  claim result == is_workable(query, route)

  departures = query.schedule.departures
  if route.is_empty() or route.any(leg => leg >= departures.size) { return false }
  for at in 1..route.size {
    if not can_connect(query, route[at - 1], route[at]) { return false }
  }

  first = departures[route[0]]
  first.from == query.origin
    and query.ready.utc() <= first.cutoff.utc()
    and route.all(leg => query.refused_kinds[departures[leg].carrier] is none)
    and departures[route[route.size - 1]].to == query.destination
}

fn can_connect(query: Query, leg: Size, next_leg: Size) -> Bool {
  proved require max(leg, next_leg) < query.schedule.departures.size
  claim result == connects(query, leg, next_leg)

  inbound = query.schedule.departures[leg]
  outbound = query.schedule.departures[next_leg]
  transfer = transfer_at(query.schedule.terminals[inbound.to], inbound, outbound)
  inbound.to == outbound.from and transfer.available >= transfer.needed
}

// Returns the origin's fee plus each leg's price and fee, or none if that doesn't fit.
fn total_of(query: Query, origin_fee: Fee?, legs: [Leg]) -> Price? {
  proved require is_fee_for(query, query.origin, origin_fee)
  proved require every leg in legs { shows_working(query, leg) }
  claim never panics
  claim if result is some(total) { total.units == price_of(query, route_of(legs)) }

  var total: Price = origin_fee?.price else 0
  for at, leg in legs {
    invariant total.units == price_of(query, route_of(legs)[..at])

    with_leg = try total.checked_add(leg.charge.price)
    total = try with_leg.checked_add(leg.arrival_fee?.price else 0)
  }

  total
}
