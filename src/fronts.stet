// Finds the cheapest way to be at each terminal by each time, in one pass over the departures.
//
// A terminal's front is a list of labels, in which arrivals get later as prices fall. Departures
// are taken in order of arrival. Whatever can feed one arrives before it does, so is already in a
// front, and the cheapest feed is the last label that makes the cutoff.
//
// A dearer or later arrival can still be the only way to make a short transfer to its own carrier.
// So a terminal with `same_carrier_minutes` also has a front for each carrier that reaches it,
// which feeds that carrier's departures. A departure's full front is its terminal's, which feeds it
// after the full transfer time. Its short front is its carrier's, which does after the shorter one.
//
// Ties can multiply with each leg, so they're counted here and not listed. Labels with one price
// stand side by side, and `route_to` turns a number back into a route.
part proofs/fronts, proofs/offers, proofs/ties

import ./local_time { UtcMinute }
import ./query { Query }
import ./rules {
  arrival_of, avoids_origin, can_follow, can_start, connects, last_terminal, fee_at,
  has_sane_prices, is_tie, leg_price_with_fee, may_carry, price_of, price_of_all,
}
import ./schedule { Departure }
import ./timetable { Minutes }
import ./units { Price }

pub type Ways = Int where 1 <= it <= 1 << 32

// An arrival at a terminal, and the least that it costs.
pub data Label {
  departure: Size,  // The last leg.
  feeds: Feeds?,    // None if that leg leaves the origin.
  arrives: UtcMinute,
  price: Price,  // Of all the legs, and the handling up to and at this terminal.
  ways: Ways,    // How many routes have this price, through this label or one before it.
}

// The cheapest ways to make a departure's cutoff. Each position is that of the last label that's in
// time, or none if no label at this price is.
pub data Feeds {
  price: Price,
  ways: Int,
  full: Size?,   // In the full front, with the full transfer time.
  short: Size?,  // In the short front, with the shorter time.
  both: Size?,   // In the short front, with the full time. `full` and `short` both count these.
}

pub type Front = List<Label>

// Whose arrivals a front holds: all those at a terminal, or just one carrier's.
pub data Place { terminal: Size, carrier: Size? = none }

pub data Fronts { of_terminals: List<Front>, of_carriers: Map<(Size, Size), Front> }

pub fn Fronts.at(self, place: Place) -> [Label] {
  if place.carrier is some(carrier) { return @of_carriers.get((place.terminal, carrier)) else [] }

  @of_terminals.get(place.terminal) else []
}

pub fn Fronts.at_destination(self, query: Query) -> [Label] {
  @at(Place { terminal: query.destination })
}

// Returns the front of every place. Ways are counted up to `max_ways`.
pub fn scan(query: Query, max_ways: Ways) -> Fronts {
  claim if has_sane_prices(query) { succeeds }
  claim if succeeds { are_complete(query, result, max_ways) }

  var fronts = Fronts {
    of_terminals: List.filled(query.schedule.terminals.size, List<Label>()),
    of_carriers: Map(),
  }

  for at, departure in query.schedule.departures {
    invariant are_sound(query, fronts, at)
    invariant are_counted(fronts, max_ways)
    invariant every route: List<Size> { covers(query, fronts, at, max_ways, route) }

    found = cheapest_label(query, fronts, at, max_ways)
    prove every route: List<Size> {
      if can_follow(query, route) and route[route.size - 1] == at and departure.to != query.origin {
        costs_at_most(found, price_of(query, route))
      }
    } by {
      beats_route(query, fronts, at, max_ways, found, route)
    }

    label = found else continue
    spec before = fronts
    keep(query, edit fronts, label, max_ways)
    proof stays_sound(query, before, fronts, label, max_ways)
    proof stays_counted(query, before, fronts, label, max_ways)
    prove every route: List<Size> { covers(query, fronts, at + 1, max_ways, route) } by {
      stays_covered(query, before, fronts, label, max_ways, route)
    }
  }

  fronts
}

// Offers a label to each front that it belongs in.
fn keep(query: Query, edit fronts: Fronts, label: Label, max_ways: Ways) {
  proved require label.departure < query.schedule.departures.size
  proved require fronts.of_terminals.size == query.schedule.terminals.size
  proved require label.ways <= max_ways
  claim is_kept(query, old fronts, fronts, label, max_ways)

  departure = query.schedule.departures[label.departure]
  is_destination = departure.to == query.destination
  offer(edit fronts.of_terminals[departure.to], label, is_destination, max_ways)
  if query.schedule.terminals[departure.to].same_carrier_minutes is not none {
    edit short_front = fronts.of_carriers.get_or_insert((departure.to, departure.carrier), [])
    offer(edit short_front, label, is_destination, max_ways)
  }
}

// Returns the cheapest way to travel on this departure, or none if the cargo can't.
fn cheapest_label(query: Query, fronts: Fronts, at: Size, max_ways: Ways) -> Label? {
  proved require at < query.schedule.departures.size and are_sound(query, fronts, at)
  claim if succeeds and result is some(label) {
    label.departure == at
      and is_fed(query, fronts, label)
      and label.ways == min(own_ways(label), max_ways)
  }

  claim if succeeds { is_cheapest(query, fronts, at, result) }
  claim if succeeds and result is some(label) { label.price.units <= price_of_all(query, at + 1) }
  claim if has_sane_prices(query) { succeeds }

  departure = query.schedule.departures[at]
  if departure.to == query.origin or query.refused_kinds[departure.carrier] is not none {
    return none
  }

  arrives = departure.arrives.utc()
  if departure.from == query.origin {
    if query.ready.utc() > departure.cutoff.utc() { return none }
    price = add_leg(query, query.fee(query.origin, departure)?.price else 0, at)
    return Label { departure: at, feeds: none, arrives, price, ways: 1 }
  }

  feeds = try cheapest_feeds(query, fronts, departure)
  Label {
    departure: at,
    feeds,
    arrives,
    price: add_leg(query, feeds.price, at),
    ways: min(feeds.ways, max_ways),
  }
}

// Returns none if no cargo can make the departure's cutoff.
fn cheapest_feeds(query: Query, fronts: Fronts, departure: Departure) -> Feeds? {
  spec is_destination = departure.from == query.destination

  proved require departure.from < query.schedule.terminals.size
  proved require is_ordered(fronts.at(full_place(departure)), is_destination)
  proved require is_ordered(fronts.at(short_place(departure)), is_destination)
  proved require includes(
    fronts.at(full_place(departure)),
    fronts.at(short_place(departure)),
    is_destination,
  )
  claim if result is some(feeds) { are_feeds_for(query, fronts, departure, feeds) }
  claim if result is none {
    (every label in fronts.at(full_place(departure)) {
      label.arrives > full_deadline(query, departure)
    })
      and every label in fronts.at(short_place(departure)) {
        label.arrives > short_deadline(query, departure)
      }
  }

  terminal = query.schedule.terminals[departure.from]
  full_time = terminal.transfer_minutes
  short_time = terminal.same_carrier_minutes else full_time
  cutoff = departure.cutoff.utc()
  full_front = fronts.at(Place { terminal: departure.from })
  short_front = fronts.at(Place { terminal: departure.from, carrier: departure.carrier })
  full_in_time = in_time(full_front, full_time, cutoff)
  short_in_time = in_time(short_front, short_time, cutoff)
  price = try least_price(full_in_time, short_in_time)

  full = last_at(full_in_time, price)
  short = last_at(short_in_time, price)
  both = last_at(in_time(short_front, full_time, cutoff), price)

  // The carrier's count may have stopped at the limit. The sum still reaches it then, since the
  // terminal's count makes up for all that's taken off.
  proof counts_both(
    full_front,
    short_front,
    is_destination,
    full,
    both,
    full_deadline(query, departure),
    price,
  )
  ways = ways_at(full_front, full) + ways_at(short_front, short) - ways_at(short_front, both)
  Feeds { price, ways, full, short, both }
}

// The labels that make the cutoff after this transfer time.
fn in_time(front: [Label], transfer: Minutes, cutoff: UtcMinute) -> [Label] {
  proved require is_ordered(front, false)
  claim result.size <= front.size and result == front[..result.size]
  claim every at, label in front { (at < result.size) == (label.arrives + transfer <= cutoff) }

  front[..front.partition_point(label => transfer <= cutoff - label.arrives)]
}

fn least_price(front: [Label], other: [Label]) -> Price? {
  last = front.last() else return other.last()?.price
  min(last.price, other.last()?.price else last.price)
}

// The position of the last label, if it has this price.
fn last_at(front: [Label], price: Price) -> Size? {
  if front.last()?.price == price { front.size - 1 } else { none }
}

fn ways_at(front: [Label], feed: Size?) -> Int {
  proved require if feed is some(position) { position < front.size }
  claim result == ways_of(front, feed)

  if feed is some(position) { front[position].ways } else { 0 }
}

// Adds a departure's price, and the handling where it arrives, to the price so far.
fn add_leg(query: Query, so_far: Price, at: Size) -> Price {
  proved require at < query.schedule.departures.size
  claim if succeeds { result.units == so_far.units + leg_price_with_fee(query, at) }
  claim if has_sane_prices(query) and so_far.units + leg_price_with_fee(query, at) < 1 << 63 {
    succeeds
  }

  departure = query.schedule.departures[at]
  fee = query.fee(departure.to, departure)?.price else 0
  with_leg = so_far.checked_add(query.charge(departure).price) else fail query.too_large(departure)
  with_leg.checked_add(fee) else fail query.too_large(departure)
}

// Adds a label, which arrives no earlier than any in the front, unless it adds nothing to them.
fn offer(edit front: Front, label: Label, is_destination: Bool, max_ways: Ways) {
  proved require label.ways <= max_ways
  claim is_offered(old front, front, label, is_destination, max_ways)

  var ways = label.ways
  if front.last() is some(last) and last.price <= label.price {
    // A later arrival at the same price ties if it goes on to make the same connection. At the
    // destination, it's beaten.
    can_tie = last.price == label.price and (not is_destination or last.arrives == label.arrives)
    if not can_tie or last.ways >= max_ways { return }
    ways = min(ways + last.ways, max_ways)
  }

  front.push(Label { ..label, ways })
}

// Returns the departures of one of the ways that a label at the destination counts, from the origin
// on. They're numbered from 0, and those that reach the last terminal earlier come first.
pub fn route_to(query: Query, fronts: Fronts, position: Size, way: Size) -> List<Size> {
  spec front = fronts.at_destination(query)

  proved require are_sound(query, fronts, query.schedule.departures.size)
  proved require are_numbered(fronts)
  proved require position < front.size and way < front[position].ways
  claim never panics
  claim terminates
  claim number_of(query, fronts, result) == way
  claim is_tie(query, result, front[position].price.units, front[position].arrives)

  var (label, rest) = pick(fronts.at_destination(query), position, way)
  var backward: List<Size> = [label.departure]
  spec last_leg = label.departure
  while label.feeds is some(feeds) {
    decreases label.departure
    invariant is_fed(query, fronts, label)
    invariant rest < own_ways(label)
      and ways_ahead_of(front, last_leg)
          + number_by_transfers(query, fronts, backward.reversed())
          + rest
        == way
    invariant avoids_origin(query, backward)
    invariant backward.size > 0
      and backward[0] == last_leg
      and backward[backward.size - 1] == label.departure
    invariant every leg in backward { may_carry(query, leg) }
    invariant every at in 1..backward.size { connects(query, backward[at], backward[at - 1]) }
    invariant price_of(query, backward)
        + label.price.units
        - leg_price_with_fee(query, label.departure)
      == front[position].price.units + fee_at(query, query.origin)

    (label, rest) = pick_feed(query, fronts, label.departure, feeds, rest)
    proof numbers_first_transfer(query, fronts, label.departure, backward.reversed())
    prove (backward + [label.departure]).reversed() == [label.departure] + backward.reversed()
    backward.push(label.departure)
  }

  backward.reversed()
}

// Finds the label before a departure, on one of the ways to make its cutoff. Those that have the
// full transfer time arrive earlier, so come first.
fn pick_feed(query: Query, fronts: Fronts, leg: Size, feeds: Feeds, way: Size) -> (Label, Size) {
  proved require are_sound(query, fronts, query.schedule.departures.size)
  proved require are_numbered(fronts)
  proved require leg < query.schedule.departures.size and way < feeds.ways
  proved require are_feeds_for(query, fronts, query.schedule.departures[leg], feeds)
  claim never panics
  claim is_fed(query, fronts, result.0) and result.0.price == feeds.price
  claim connects(query, result.0.departure, leg) and result.0.departure < leg
  claim result.1 < own_ways(result.0)
  claim ways_ahead_at_transfer(query, fronts, result.0.departure, leg) + result.1 == way

  departure = query.schedule.departures[leg]
  full_front = fronts.at(Place { terminal: departure.from })
  if feeds.full is some(full) and way < full_front[full].ways { return pick(full_front, full, way) }

  short_front = fronts.at(Place { terminal: departure.from, carrier: departure.carrier })
  short = feeds.short else panic("a way without the full time has the shorter one")
  pick(short_front, short, way - ways_at(full_front, feeds.full) + ways_at(short_front, feeds.both))
}

// Finds which label, of those with one price up to `position`, a way goes through. Returns it with
// the way's number among that label's own.
fn pick(front: [Label], position: Size, way: Size) -> (Label, Size) {
  proved require position < front.size and way < front[position].ways
  claim any at in 0..=position {
    result.0 == front[at] and result.1 == way - ways_before(front, at) and way < front[at].ways
  }

  claim result.0.price == front[position].price

  // Dearer labels come first, and among those with this price, the counts only rise.
  price = front[position].price
  at = front[..position].partition_point(label => label.price != price or label.ways <= way)
  before = if at > 0 and front[at - 1].price == price { front[at - 1].ways } else { 0 }
  (front[at], way - before)
}
