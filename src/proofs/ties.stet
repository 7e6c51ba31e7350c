// Why counting ties is as good as listing them: the routes that tie at a label each have a number
// of their own, below the label's `ways`.
part of fronts

// How many routes at this label's price go through the labels before it.
pub spec fn ways_before(front: [Label], position: Int) -> Int {
  if 0 < position < front.size and front[position - 1].price == front[position].price {
    front[position - 1].ways
  } else {
    0
  }
}

// How many routes go through this label itself.
spec fn own_ways(label: Label) -> Int { label.feeds?.ways else 1 }

spec fn is_counted(front: [Label], position: Int, max_ways: Int) -> Bool {
  label = front.get(position) else return false
  before = ways_before(front, position)
  before < max_ways and label.ways == min(before + own_ways(label), max_ways)
}

// No departure has two labels.
spec fn is_in_scan_order(front: [Label]) -> Bool {
  every later in 0..front.size {
    every earlier in 0..later { front[earlier].departure < front[later].departure }
  }
}

spec fn is_counted_front(front: [Label], max_ways: Int) -> Bool {
  is_in_scan_order(front)
    and every position in 0..front.size { is_counted(front, position, max_ways) }
}

pub spec fn are_counted(fronts: Fronts, max_ways: Int) -> Bool {
  opaque

  every place: Place { is_counted_front(fronts.at(place), max_ways) }
}

// All that's known of the fronts once the scan has ended.
pub spec fn are_complete(query: Query, fronts: Fronts, max_ways: Int) -> Bool {
  are_sound(query, fronts, query.schedule.departures.size)
    and are_counted(fronts, max_ways)
    and every route: List<Size> {
      covers(query, fronts, query.schedule.departures.size, max_ways, route)
    }
}

// Where this leg's label is in a front.
spec fn position_of(front: [Label], leg: Int) -> Int {
  front.find_where(label => label.departure == leg) else -1
}

// How many tied routes are numbered ahead of those that reach this front by this leg.
spec fn ways_ahead_of(front: [Label], leg: Int) -> Int {
  opaque

  claim result >= 0

  ways_before(front, position_of(front, leg))
}

// How many ways the front has at this price by this time.
spec fn ways_by(front: [Label], deadline: Int, price: Price) -> Int {
  opaque

  last = front.find_last_where(label => label.arrives <= deadline) else return 0
  if front[last].price == price { front[last].ways } else { 0 }
}

// How many of the tied routes to `next_leg` are numbered ahead of those that reach it by `leg`.
spec fn ways_ahead_at_transfer(query: Query, fronts: Fronts, leg: Int, next_leg: Int) -> Int {
  opaque

  inbound = query.schedule.departures.get(leg) else return 0
  outbound = query.schedule.departures.get(next_leg) else return 0
  full_front = fronts.at(full_place(outbound))
  deadline = full_deadline(query, outbound)
  if inbound.arrives.utc() <= deadline { return ways_ahead_of(full_front, leg) }

  short_front = fronts.at(short_place(outbound))
  label = short_front.get(position_of(short_front, leg)) else return 0
  ways_by(full_front, deadline, label.price)
    + ways_ahead_of(short_front, leg)
    - ways_by(short_front, deadline, label.price)
}

// The route's number among those that tie and have the same last leg.
spec fn number_by_transfers(query: Query, fronts: Fronts, route: [Size]) -> Int {
  if route.size < 2 { return 0 }
  number_by_transfers(query, fronts, route[..route.size - 1])
    + ways_ahead_at_transfer(query, fronts, route[route.size - 2], route[route.size - 1])
}

// `route_to` builds a route from its end.
proof fn numbers_first_transfer(query: Query, fronts: Fronts, leg: Size, route: [Size]) {
  require route.size > 0
  claim number_by_transfers(query, fronts, [leg] + route)
    == ways_ahead_at_transfer(query, fronts, leg, route[0])
      + number_by_transfers(query, fronts, route)
  decreases route.size

  if route.size > 1 {
    numbers_first_transfer(query, fronts, leg, route[..route.size - 1])
  }
}

// The route's number among those that tie at this place.
spec fn number_at(query: Query, fronts: Fronts, place: Place, route: [Size]) -> Int {
  leg = route.last() else return 0
  ways_ahead_of(fronts.at(place), leg) + number_by_transfers(query, fronts, route)
}

// The number that `route_to` turns into this route.
pub spec fn number_of(query: Query, fronts: Fronts, route: [Size]) -> Int {
  number_at(query, fronts, Place { terminal: query.destination }, route)
}

proof fn finds_label(front: [Label], max_ways: Int, position: Size) {
  require is_counted_front(front, max_ways), position < front.size
  claim position_of(front, front[position].departure) == position
  claim ways_ahead_of(front, front[position].departure) == ways_before(front, position)
  claim is_counted(front, position, max_ways)
}

spec fn is_numbered_front(front: [Label]) -> Bool {
  every position, label in front {
    before = ways_before(front, position)
    position_of(front, label.departure) == position
      and ways_ahead_of(front, label.departure) == before
      and label.ways <= before + own_ways(label)
  }
}

// What `route_to` needs of the counts, whatever their limit was.
pub spec fn are_numbered(fronts: Fronts) -> Bool {
  every place: Place { is_numbered_front(fronts.at(place)) }
}

pub proof fn numbers_all(query: Query, fronts: Fronts, max_ways: Int) {
  require are_complete(query, fronts, max_ways)
  claim are_numbered(fronts)

  prove every place: Place { is_numbered_front(fronts.at(place)) }
}

spec fn avoids_destination(query: Query, route: [Size]) -> Bool {
  every leg in route {
    query.schedule.departures.get(leg) is some(departure) and departure.from != query.destination
  }
}

// The route has this label's price, and arrives before any label after it.
spec fn ties_at(query: Query, fronts: Fronts, route: [Size], place: Place, position: Int) -> Bool {
  front = fronts.at(place)
  label = front.get(position) else return false
  can_follow(query, route)
    and avoids_origin(query, route)
    and avoids_destination(query, route)
    and arrives_at(query, route[route.size - 1], place)
    and price_of(query, route) == label.price.units
    and (if place.terminal == query.destination { arrival_of(query, route) == label.arrives })
    and every later in position + 1..front.size { front[later].arrives > arrival_of(query, route) }
}

// Unless the count reached its limit, a tied route's last leg has a label of its own.
proof fn has_own_label(
  query: Query,
  fronts: Fronts,
  max_ways: Int,
  route: List<Size>,
  place: Place,
  position: Size,
) {
  spec front = fronts.at(place)

  require are_complete(query, fronts, max_ways), ties_at(query, fronts, route, place, position)
  require front[position].ways < max_ways

  spec label_at = position_of(front, route[route.size - 1])
  claim 0 <= label_at <= position
    and front[label_at].departure == route[route.size - 1]
    and front[label_at].price == front[position].price
    and front[label_at].ways <= front[position].ways

  prove is_sound_at(query, fronts, query.schedule.departures.size, place)
  prove is_covered_by(query, front, max_ways, route)
  found = front.find_where(
    label => stands_for(
      label,
      route[route.size - 1],
      arrival_of(query, route),
      price_of(query, route),
      place.terminal == query.destination,
      max_ways,
    )
  )
  if found is some(at) { finds_label(front, max_ways, at) }
}

// A route that's in time at the feeds' price ties at the last label that's in time.
proof fn ties_at_last_feed(
  query: Query,
  fronts: Fronts,
  max_ways: Int,
  route: List<Size>,
  place: Place,
  feed: Size?,
  deadline: Int,
  price: Price,
) {
  require are_complete(query, fronts, max_ways)
  require can_follow(query, route), avoids_origin(query, route), avoids_destination(query, route)
  require arrives_at(query, route[route.size - 1], place), place.terminal != query.destination
  require is_last_feed(fronts.at(place), feed, deadline, price)
  require arrival_of(query, route) <= deadline, price_of(query, route) == price.units
  claim feed is some(position) and ties_at(query, fronts, route, place, position)

  prove is_covered_by(query, fronts.at(place), max_ways, route)
}

// The route's last transfer has the full time.
spec fn has_full_time(query: Query, route: [Size]) -> Bool {
  leg = route.last() else return false
  departure = query.schedule.departures.get(leg) else return false
  arrival_of(query, route[..route.size - 1]) <= full_deadline(query, departure)
}

// The front that feeds the route's last leg.
spec fn feed_place(query: Query, route: [Size]) -> Place {
  leg = route.last() else return Place { terminal: 0 }
  departure = query.schedule.departures.get(leg) else return Place { terminal: 0 }
  if has_full_time(query, route) { full_place(departure) } else { short_place(departure) }
}

spec fn feed_position(query: Query, route: [Size], feeds: Feeds) -> Size {
  (if has_full_time(query, route) { feeds.full } else { feeds.short }) else 0
}

// The route ends with this label's leg, at its price.
spec fn goes_through(query: Query, fronts: Fronts, route: [Size], label: Label) -> Bool {
  can_follow(query, route)
    and avoids_origin(query, route)
    and avoids_destination(query, route)
    and is_fed(query, fronts, label)
    and label.departure == route[route.size - 1]
    and label.price.units == price_of(query, route)
}

// Without its last leg, a tied route ties at one of the feeds of that leg's label.
proof fn ties_at_feed(
  query: Query,
  fronts: Fronts,
  max_ways: Int,
  route: List<Size>,
  label: Label,
) {
  require are_complete(query, fronts, max_ways), goes_through(query, fronts, route, label)

  spec departure = query.schedule.departures[label.departure]
  spec start = route[..route.size - 1]
  claim (label.feeds is none) == (route.size == 1)
  claim if label.feeds is some(feeds) {
    if has_full_time(query, route) {
      feeds.full is some(full) and ties_at(query, fronts, start, full_place(departure), full)
    } else {
      feeds.short is some(short) and ties_at(query, fronts, start, short_place(departure), short)
    }
  }

  if label.feeds is some(feeds) {
    if has_full_time(query, route) {
      (place, deadline) = (full_place(departure), full_deadline(query, departure))
      ties_at_last_feed(query, fronts, max_ways, start, place, feeds.full, deadline, feeds.price)
    } else {
      (place, deadline) = (short_place(departure), short_deadline(query, departure))
      ties_at_last_feed(query, fronts, max_ways, start, place, feeds.short, deadline, feeds.price)
    }
  }
}

// A label that's in time for a departure is numbered by its own front. If it lacks the full time,
// it comes after all that have it.
proof fn numbers_transfer(
  query: Query,
  fronts: Fronts,
  leg: Size,
  feeds: Feeds,
  is_full: Bool,
  position: Size,
) {
  require are_sound(query, fronts, query.schedule.departures.size), are_numbered(fronts)
  require leg < query.schedule.departures.size

  spec departure = query.schedule.departures[leg]
  spec place = if is_full { full_place(departure) } else { short_place(departure) }
  spec front = fronts.at(place)

  require are_feeds_for(query, fronts, departure, feeds)
  require position < front.size, front[position].price == feeds.price
  require is_full == (front[position].arrives <= full_deadline(query, departure))

  claim if not is_full { ways_of(front, feeds.both) <= ways_before(front, position) }
  claim ways_ahead_at_transfer(query, fronts, front[position].departure, leg)
    == ways_before(front, position)
      + if is_full {
        0
      } else {
        ways_of(fronts.at(full_place(departure)), feeds.full) - ways_of(front, feeds.both)
      }
}

// Where a tied route ties without its last leg, and how its number there gives its own.
proof fn numbers_by_feed(
  query: Query,
  fronts: Fronts,
  max_ways: Int,
  route: List<Size>,
  label: Label,
  feeds: Feeds,
) {
  require are_complete(query, fronts, max_ways), goes_through(query, fronts, route, label)
  require label.feeds == feeds, feeds.ways < max_ways

  spec departure = query.schedule.departures[label.departure]
  spec start = route[..route.size - 1]
  spec is_full = has_full_time(query, route)
  spec place = feed_place(query, route)
  spec front = fronts.at(place)
  spec feed = feed_position(query, route, feeds)
  spec full_ways = ways_of(fronts.at(full_place(departure)), feeds.full)
  spec shift = if is_full { 0 } else { full_ways - ways_of(front, feeds.both) }
  claim route.size > 1 and ties_at(query, fronts, start, place, feed)
  claim front[feed].ways < max_ways
  claim front[feed].ways + shift == if is_full { full_ways } else { feeds.ways }
  claim 0 <= full_ways <= feeds.ways
  claim if not is_full {
    ways_ahead_of(front, start[start.size - 1]) + shift >= full_ways
  }

  claim number_by_transfers(query, fronts, route) == number_at(query, fronts, place, start) + shift

  ties_at_feed(query, fronts, max_ways, route, label)
  has_own_label(query, fronts, max_ways, start, place, feed)
  numbers_all(query, fronts, max_ways)
  label_at = position_of(front, start[start.size - 1])
  prove is_sound_at(query, fronts, query.schedule.departures.size, place)
  numbers_transfer(query, fronts, label.departure, feeds, is_full, label_at)
}

// A tied route's number is among those that its last leg's label counts.
proof fn numbers_route(
  query: Query,
  fronts: Fronts,
  max_ways: Int,
  route: List<Size>,
  place: Place,
  position: Size,
) {
  spec front = fronts.at(place)

  require are_complete(query, fronts, max_ways), ties_at(query, fronts, route, place, position)
  require front[position].ways < max_ways

  spec label_at = position_of(front, route[route.size - 1])
  claim 0 <= label_at <= position
    and ways_before(front, label_at)
      <= number_at(query, fronts, place, route)
      < front[label_at].ways
      <= front[position].ways
  claim ways_ahead_of(front, route[route.size - 1]) == ways_before(front, label_at)
  claim goes_through(query, fronts, route, front[label_at]) and own_ways(front[label_at]) < max_ways

  decreases route.size

  has_own_label(query, fronts, max_ways, route, place, position)
  finds_label(front, max_ways, label_at)
  prove is_sound_at(query, fronts, query.schedule.departures.size, place)
  if front[label_at].feeds is some(feeds) {
    numbers_by_feed(query, fronts, max_ways, route, front[label_at], feeds)
    (start, feed) = (route[..route.size - 1], feed_position(query, route, feeds))
    numbers_route(query, fronts, max_ways, start, feed_place(query, route), feed)
  }
}

// No two routes that tie at a label have the same number.
proof fn has_own_number(
  query: Query,
  fronts: Fronts,
  max_ways: Int,
  route: List<Size>,
  other: List<Size>,
  place: Place,
  position: Size,
) {
  spec front = fronts.at(place)

  require are_complete(query, fronts, max_ways)
  require ties_at(query, fronts, route, place, position),
    ties_at(query, fronts, other, place, position)
  require front[position].ways < max_ways
  require number_at(query, fronts, place, route) == number_at(query, fronts, place, other)

  claim route == other

  decreases route.size

  has_own_label(query, fronts, max_ways, route, place, position)
  numbers_route(query, fronts, max_ways, route, place, position)
  numbers_route(query, fronts, max_ways, other, place, position)
  label_at = position_of(front, route[route.size - 1])
  other_label_at = position_of(front, other[other.size - 1])
  prove is_sound_at(query, fronts, query.schedule.departures.size, place)

  // Different labels have different ranges of numbers, so both routes end with the same leg.
  prove label_at == other_label_at
  ties_at_feed(query, fronts, max_ways, route, front[label_at])
  if front[label_at].feeds is some(feeds) {
    numbers_by_feed(query, fronts, max_ways, route, front[label_at], feeds)
    numbers_by_feed(query, fronts, max_ways, other, front[label_at], feeds)
    (start, other_start) = (route[..route.size - 1], other[..other.size - 1])
    (from, feed) = (feed_place(query, route), feed_position(query, route, feeds))
    other_feed = feed_position(query, other, feeds)
    numbers_route(query, fronts, max_ways, start, from, feed)
    numbers_route(query, fronts, max_ways, other_start, feed_place(query, other), other_feed)

    // So do the full and the shorter transfer, so both routes are fed from the same front.
    prove has_full_time(query, route) == has_full_time(query, other)
    has_own_number(query, fronts, max_ways, start, other_start, from, feed)
  }
}

// Each leg arrives later than the ones before it.
proof fn arrives_later(query: Query, route: [Size], earlier: Int, later: Int) {
  require can_follow(query, route), 0 <= earlier < later < route.size
  claim query.schedule.departures[route[earlier]].arrives.utc()
    < query.schedule.departures[route[later]].arrives.utc()
  decreases later

  if earlier < later - 1 { arrives_later(query, route, earlier, later - 1) }
}

// A route that left the destination again would be beaten by its own start.
proof fn stays_at_destination(
  query: Query,
  fronts: Fronts,
  max_ways: Int,
  route: List<Size>,
  position: Size,
  at: Size,
) {
  require are_complete(query, fronts, max_ways), position < fronts.at_destination(query).size

  spec label = fronts.at_destination(query)[position]

  require is_tie(query, route, label.price.units, label.arrives), at < route.size

  claim query.schedule.departures[route[at]].from != query.destination

  if at > 0 {
    arrives_later(query, route, at - 1, route.size - 1)
    prove price_of(query, route[..at]) <= price_of(query, route)
    prove covers(query, fronts, query.schedule.departures.size, max_ways, route[..at])
  }
}

// No label after this one arrives at the same time.
pub spec fn is_last_to_arrive(front: [Label], position: Size) -> Bool {
  position < front.size
    and every later in position + 1..front.size { front[later].arrives > front[position].arrives }
}

proof fn ties_at_destination(
  query: Query,
  fronts: Fronts,
  max_ways: Int,
  route: List<Size>,
  position: Size,
) {
  require are_complete(query, fronts, max_ways),
    is_last_to_arrive(fronts.at_destination(query), position)

  spec label = fronts.at_destination(query)[position]

  require is_tie(query, route, label.price.units, label.arrives)

  claim ties_at(query, fronts, route, Place { terminal: query.destination }, position)

  prove every at in 0..route.size {
    query.schedule.departures[route[at]].from != query.destination
  } by {
    stays_at_destination(query, fronts, max_ways, route, position, at)
  }
}

// If the count didn't reach its limit, a list that has a tie for each number has them all.
pub proof fn is_among(
  query: Query,
  fronts: Fronts,
  max_ways: Int,
  route: List<Size>,
  position: Size,
  listed: [List<Size>],
) {
  require are_complete(query, fronts, max_ways),
    is_last_to_arrive(fronts.at_destination(query), position)

  spec label = fronts.at_destination(query)[position]

  require is_tie(query, route, label.price.units, label.arrives)
  require listed.size == label.ways < max_ways
  require every way, tie in listed {
    is_tie(query, tie, label.price.units, label.arrives) and number_of(query, fronts, tie) == way
  }

  claim listed.has(route)

  ties_at_destination(query, fronts, max_ways, route, position)
  place = Place { terminal: query.destination }
  numbers_route(query, fronts, max_ways, route, place, position)
  tie = listed[number_of(query, fronts, route)]
  has_own_number(query, fronts, max_ways, route, tie, place, position)
}
