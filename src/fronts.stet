// Finds the cheapest way to be at each terminal by each time, in one pass over the departures.
//
// A terminal's front is a list of labels, in which arrivals get later as prices fall. Departures
// are taken in order of arrival. Whatever can feed one arrives before it does, so is already in a
// front, and the cheapest feed is the last label that makes the cutoff.
//
// Ties can multiply with each leg, so they're counted here and not listed. Labels with one price
// stand side by side, and `route_to` turns a number back into a route.
part proofs/fronts, proofs/ties

import ./local_time { UtcMinute }
import ./query { Query }
import ./rules {
  arrival_of, avoids_origin, is_tie, can_follow, can_start, connects, end_of, fee_at, leg_cost,
  has_sane_prices, may_carry, price_of, price_of_all,
}
import ./tariff { Price }

pub type Ways = Int where 1 <= it <= 1 << 32

// An arrival at a terminal, and the least that it costs.
pub data Label {
  departure: Size,  // The last leg.
  feed: Size?,      // A position in the front that this leg leaves from, or none at the origin.
  arrives: UtcMinute,
  price: Price,  // Of all the legs, and the handling up to and at this terminal.
  ways: Ways,    // How many routes have this price, through this label or one before it.
}

pub type Front = List<Label>

// Returns a front for each terminal. Ways are counted up to `max_ways`.
pub fn scan(query: Query, max_ways: Ways) -> List<Front> {
  claim if has_sane_prices(query) { succeeds }
  claim if succeeds { are_sound(query, result, query.schedule.departures.size) }
  claim if succeeds { are_counted(query, result, max_ways) }
  claim if succeeds {
    every route: List<Size> {
      covers(query, result, query.schedule.departures.size, max_ways, route)
    }
  }

  var fronts = List.filled(query.schedule.terminals.size, List<Label>())
  for at, departure in query.schedule.departures {
    invariant are_sound(query, fronts, at)
    invariant are_counted(query, fronts, max_ways)
    invariant every route: List<Size> { covers(query, fronts, at, max_ways, route) }

    found = cheapest_label(query, fronts, at)
    prove every route: List<Size> {
      if can_follow(query, route) and route[route.size - 1] == at and departure.to != query.origin {
        costs_at_most(found, price_of(query, route))
      }
    } by {
      beats_route(query, fronts, at, max_ways, found, route)
    }

    label = found else continue
    offer(edit fronts[departure.to], label, departure.to == query.destination, max_ways)
  }

  fronts
}

// Returns the cheapest way to travel on this departure, or none if the cargo can't.
fn cheapest_label(query: Query, fronts: [Front], at: Size) -> Label? {
  proved require at < query.schedule.departures.size and are_sound(query, fronts, at)
  claim if succeeds and result is some(label) {
    label.departure == at and is_fed(query, fronts, label)
  }

  claim if succeeds and result is some(label) {
    has_last_feed(query, fronts, label) and label.ways == own_ways(query, fronts, label)
  }

  claim if succeeds { is_cheapest(query, fronts, at, result) }
  claim if succeeds and result is some(label) { label.price.units <= price_of_all(query, at + 1) }
  claim if has_sane_prices(query) { succeeds }

  departure = query.schedule.departures[at]
  if departure.to == query.origin or query.refused_kinds[departure.carrier] is not none {
    return none
  }

  cutoff = departure.cutoff.utc()
  arrives = departure.arrives.utc()
  if departure.from == query.origin {
    if query.ready.utc() > cutoff { return none }
    price = add_leg(query, query.fee(query.origin, departure)?.price else 0, at)
    return Label { departure: at, feed: none, arrives, price, ways: 1 }
  }

  front = fronts[departure.from]
  transfer = query.schedule.terminals[departure.from].transfer_minutes
  in_time = front.partition_point(label => transfer <= cutoff - label.arrives)
  if in_time == 0 { return none }
  feed = front[in_time - 1]
  Label {
    departure: at,
    feed: in_time - 1,
    arrives,
    price: add_leg(query, feed.price, at),
    ways: feed.ways,
  }
}

// Adds a departure's price, and the handling where it arrives, to the price so far.
fn add_leg(query: Query, so_far: Price, at: Size) -> Price {
  proved require at < query.schedule.departures.size
  claim if succeeds { result.units == so_far.units + leg_cost(query, at) }
  claim if has_sane_prices(query) and so_far.units + leg_cost(query, at) < 1 << 63 { succeeds }

  departure = query.schedule.departures[at]
  fee = query.fee(departure.to, departure)?.price else 0
  with_leg = so_far.checked_add(query.charge(departure).price) else fail query.too_large(departure)
  with_leg.checked_add(fee) else fail query.too_large(departure)
}

// Adds a label, which arrives no earlier than any in the front, unless it adds nothing to them.
fn offer(edit front: Front, label: Label, is_destination: Bool, max_ways: Ways) {
  proved require is_ordered(front, is_destination)
  proved require every kept in front { kept.arrives <= label.arrives }
  claim is_ordered(front, is_destination)
  proved require label.ways <= max_ways and every kept in front { kept.ways <= max_ways }
  claim any kept in front {
    stands_for(kept, label.departure, label.arrives, label.price.units, is_destination, max_ways)
  }

  claim if front != old front {
    before = ways_before(front, front.size - 1)
    before < max_ways and front[front.size - 1].ways == min(before + label.ways, max_ways)
  }

  claim front == old front
    or front.size > 0 and front == old front + [Label { ..label, ways: front[front.size - 1].ways }]

  var ways = label.ways
  if front.last() is some(last) and last.price <= label.price {
    // A later arrival at the same price ties if it goes on to make the same connection. At the
    // destination, it's beaten.
    can_tie = last.price == label.price and (not is_destination or last.arrives == label.arrives)
    if not can_tie or last.ways >= max_ways { return }
    ways = min(ways + last.ways, max_ways)
  }

  front.push(Label { ..label, ways })
}

// Returns the departures of one of the ways that a label counts, from the origin on. They're
// numbered from 0, and those that reach the last terminal earlier come first.
pub fn route_to(
  query: Query,
  fronts: [Front],
  terminal: Size,
  position: Size,
  way: Size,
) -> List<Size> {
  proved require are_sound(query, fronts, query.schedule.departures.size)
  proved require are_numbered(query, fronts)
  proved require terminal < fronts.size and position < fronts[terminal].size
  proved require way < fronts[terminal][position].ways
  claim never panics
  claim terminates
  claim number_of(query, fronts, result) == way and avoids_origin(query, result)
  claim can_follow(query, result) and end_of(query, result) == terminal
  claim price_of(query, result) == fronts[terminal][position].price.units
  claim if terminal == query.destination {
    arrival_of(query, result) == fronts[terminal][position].arrives
  }

  var (label, rest) = pick(fronts[terminal], position, way)
  var backward: List<Size> = [label.departure]
  spec last_leg = label.departure
  while label.feed is some(feed) {
    decreases label.departure
    invariant is_fed(query, fronts, label)
    invariant rest < own_ways(query, fronts, label)
      and number_of(query, fronts, backward) + rest == way
    invariant avoids_origin(query, backward)
    invariant backward.size + label.departure <= query.schedule.departures.size
    invariant backward.size > 0
      and backward[0] == last_leg
      and backward[backward.size - 1] == label.departure
    invariant every leg in backward { may_carry(query, leg) }
    invariant every at in 1..backward.size { connects(query, backward[at], backward[at - 1]) }
    invariant price_of(query, backward) + label.price.units - leg_cost(query, label.departure)
      == fronts[terminal][position].price.units + fee_at(query, query.origin)

    (label, rest) = pick(fronts[query.schedule.departures[label.departure].from], feed, rest)
    backward.push(label.departure)
  }

  backward.reversed()
}

// Finds which label, of those with one price up to `position`, a way goes through. Returns it with
// the way's number among that label's own.
fn pick(front: [Label], position: Size, way: Size) -> (Label, Size) {
  proved require position < front.size and way < front[position].ways
  claim any at in 0..=position {
    result.0 == front[at] and result.1 == way - ways_before(front, at) and way < front[at].ways
  }

  claim result.0.price == front[position].price

  // Dearer labels come first, and among those with this price, the counts only rise.
  price = front[position].price
  at = front[..position].partition_point(label => label.price != price or label.ways <= way)
  before = if at > 0 and front[at - 1].price == price { front[at - 1].ways } else { 0 }
  (front[at], way - before)
}
