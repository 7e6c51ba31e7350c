// What it means for a route to be workable, and what it costs. The search's claims are stated in
// these terms, and none of this is built into the program.
//
// A route is a list of positions in the schedule's departures. Times are minutes in UTC, and prices
// are hundredths.
import ./arithmetic { weight_times_rate }
import ./handling { Fee, fee_for }
import ./query { Query }
import ./tariff { Charge, billed_price, fits, follows_tariff }

// The departure's carrier refuses none of the cargo.
pub spec fn may_carry(query: Query, leg: Int) -> Bool {
  departure = query.schedule.departures.get(leg) else return false
  refused = query.schedule.carriers[departure.carrier].refuses
  every kind in query.shipment.cargo { not refused.has(kind) }
}

// The departure leaves the origin, and the cargo is ready by its cutoff.
pub spec fn can_start(query: Query, leg: Int) -> Bool {
  departure = query.schedule.departures.get(leg) else return false
  departure.from == query.origin and query.ready.utc() <= departure.cutoff.utc()
}

// Cargo from one departure makes the cutoff of the next, after the terminal's transfer time. That's
// its `same_carrier_minutes` if it has one, and the two departures have one carrier.
pub spec fn connects(query: Query, leg: Int, next_leg: Int) -> Bool {
  inbound = query.schedule.departures.get(leg) else return false
  outbound = query.schedule.departures.get(next_leg) else return false
  terminal = query.schedule.terminals[inbound.to]
  transfer = match terminal.same_carrier_minutes {
    some(minutes) if inbound.carrier == outbound.carrier => minutes
    else => terminal.transfer_minutes
  }

  inbound.to == outbound.from and inbound.arrives.utc() + transfer <= outbound.cutoff.utc()
}

// A terminal's `same_carrier_minutes` never loses a connection that its full time would make.
pub proof fn full_time_is_enough(query: Query, leg: Size, next_leg: Size) {
  claim if query.schedule.departures.get(leg) is some(inbound)
      and query.schedule.departures.get(next_leg) is some(outbound)
      and inbound.to == outbound.from {
    wait = outbound.cutoff.utc() - inbound.arrives.utc()
    if wait >= query.schedule.terminals[inbound.to].transfer_minutes {
      connects(query, leg, next_leg)
    }
  }
}

// The cargo can follow this route, wherever it ends.
pub spec fn can_follow(query: Query, route: [Size]) -> Bool {
  route.size > 0
    and can_start(query, route[0])
    and (every leg in route { may_carry(query, leg) })
    and every at in 1..route.size { connects(query, route[at - 1], route[at]) }
}

pub spec fn is_workable(query: Query, route: [Size]) -> Bool {
  can_follow(query, route) and last_terminal(query, route) == query.destination
}

pub spec fn last_terminal(query: Query, route: [Size]) -> Int {
  leg = route.last() else return -1
  departure = query.schedule.departures.get(leg) else return -1
  departure.to
}

pub spec fn arrival_of(query: Query, route: [Size]) -> Int {
  leg = route.last() else return 0
  departure = query.schedule.departures.get(leg) else return 0
  departure.arrives.utc()
}

// What the carrier charges for a leg, with its surcharges but with no handling.
pub spec fn leg_price(query: Query, leg: Int) -> Int {
  claim result >= 0

  departure = query.schedule.departures.get(leg) else return 0
  tariff = query.schedule.carriers[departure.carrier].tariff
  billed_price(
    tariff,
    query.shipment.weight_kg,
    query.shipment.volume_m3,
    departure.rate,
    departure.breaks,
    query.surcharges[departure.carrier],
  )
}

// The charge has the leg's price, and all the working that its own carrier's rules give for it.
// It's never for 0 kg.
pub spec fn is_charge_for(query: Query, leg: Int, charge: Charge) -> Bool {
  departure = query.schedule.departures.get(leg) else return false
  tariff = query.schedule.carriers[departure.carrier].tariff
  charge.price.units == leg_price(query, leg)
    and charge.billed_weight >= charge.chargeable_weight > 0
    and follows_tariff(
      charge,
      tariff,
      query.shipment.weight_kg,
      query.shipment.volume_m3,
      departure.rate,
      departure.breaks,
      query.surcharges[departure.carrier],
    )
}

// What one visit to this terminal costs.
pub spec fn fee_at(query: Query, terminal: Int) -> Int {
  opaque

  claim result >= 0

  handling = query.schedule.terminals.get(terminal)?.handling else return 0
  fee_for(handling, query.shipment.weight_kg)
}

// There's a fee just if the terminal has `handling`, and it has the working for the actual weight.
pub spec fn is_fee_for(query: Query, terminal: Int, fee: Fee?) -> Bool {
  handling = query.schedule.terminals.get(terminal)?.handling else return fee is none
  fee is some(shown)
    and shown.rate == handling.per_kg
    and shown.by_weight.units == weight_times_rate(query.shipment.weight_kg.units, handling.per_kg)
    and shown.price.units == fee_at(query, terminal)
}

// A leg's price, and the handling where it arrives, which is at a transfer or the destination.
pub spec fn leg_price_with_fee(query: Query, leg: Int) -> Int {
  opaque

  claim result >= 0

  departure = query.schedule.departures.get(leg) else return 0
  leg_price(query, leg) + fee_at(query, departure.to)
}

// The whole price: the handling at the origin, and each leg with the handling after it.
pub spec fn price_of(query: Query, route: [Size]) -> Int {
  fee_at(query, query.origin) + route.sum(leg => leg_price_with_fee(query, leg))
}

// What it would cost to send the shipment on each of the first `count` departures.
pub spec fn price_of_all(query: Query, count: Int) -> Int {
  fee_at(query, query.origin) + range_list(0, count).sum(leg => leg_price_with_fee(query, leg))
}

// Every leg's working fits in 64 bits, and so does the whole price of all of them together.
pub spec fn has_sane_prices(query: Query) -> Bool {
  price_of_all(query, query.schedule.departures.size) < 1 << 63
    and every departure in query.schedule.departures {
      tariff = query.schedule.carriers[departure.carrier].tariff
      fits(
        tariff,
        query.shipment.weight_kg,
        query.shipment.volume_m3,
        departure.rate,
        departure.breaks,
        query.surcharges[departure.carrier],
      )
    }
}

// A fee is part of the price of all the departures, so it fits if that does.
pub proof fn has_sane_fee(query: Query, leg: Size) {
  claim if has_sane_prices(query) and query.schedule.departures.get(leg) is some(departure) {
    fee_at(query, departure.to) < 1 << 63
  }
}

// At least as good on both price and arrival, and better on one.
pub spec fn beats(query: Query, route: [Size], other: [Size]) -> Bool {
  price_of(query, route) <= price_of(query, other)
    and arrival_of(query, route) <= arrival_of(query, other)
    and (price_of(query, route) < price_of(query, other)
      or arrival_of(query, route) < arrival_of(query, other))
}

pub spec fn ties(query: Query, route: [Size], other: [Size]) -> Bool {
  price_of(query, route) == price_of(query, other)
    and arrival_of(query, route) == arrival_of(query, other)
}

// No leg takes the cargo back to where it began.
pub spec fn avoids_origin(query: Query, route: [Size]) -> Bool {
  every leg in route {
    query.schedule.departures.get(leg) is some(departure) and departure.to != query.origin
  }
}

// The route is one of the ways to deliver at just this price and time.
pub spec fn is_tie(query: Query, route: [Size], price: Int, arrives: Int) -> Bool {
  is_workable(query, route)
    and avoids_origin(query, route)
    and price_of(query, route) == price
    and arrival_of(query, route) == arrives
}
