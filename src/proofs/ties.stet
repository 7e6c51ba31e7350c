// Why counting ties is as good as listing them: the routes that tie at a label each have a number
// of their own, below the label's `ways`.
part of fronts

// How many routes at this label's price go through the labels before it.
pub spec fn ways_before(front: [Label], position: Int) -> Int {
  if 0 < position < front.size and front[position - 1].price == front[position].price {
    front[position - 1].ways
  } else {
    0
  }
}

// How many routes go through this label itself.
spec fn own_ways(label: Label) -> Int { label.feeds?.ways else 1 }

spec fn is_counted(front: [Label], position: Int, max_ways: Int) -> Bool {
  label = front.get(position) else return false
  before = ways_before(front, position)
  before < max_ways and label.ways == min(before + own_ways(label), max_ways)
}

// No departure has two labels.
spec fn is_in_scan_order(front: [Label]) -> Bool {
  every later in 0..front.size {
    every earlier in 0..later { front[earlier].departure < front[later].departure }
  }
}

pub spec fn are_counted(query: Query, fronts: Fronts, max_ways: Int) -> Bool {
  opaque

  fronts.of_terminals.size == query.schedule.terminals.size
    and fronts.of_terminals[query.origin].size == 0
    and (every front in fronts.of_terminals { is_in_scan_order(front) })
    and every front in fronts.of_terminals {
      every position in 0..front.size { is_counted(front, position, max_ways) }
    }
}

// All that's known of the fronts once the scan has ended.
pub spec fn are_complete(query: Query, fronts: Fronts, max_ways: Int) -> Bool {
  are_sound(query, fronts, query.schedule.departures.size)
    and are_counted(query, fronts, max_ways)
    and every route: List<Size> {
      covers(query, fronts, query.schedule.departures.size, max_ways, route)
    }
}

// Where this leg's label is, in the front that it arrives at.
spec fn position_of(query: Query, fronts: Fronts, leg: Int) -> Int {
  departure = query.schedule.departures.get(leg) else return -1
  front = fronts.of_terminals.get(departure.to) else return -1
  front.find_where(label => label.departure == leg) else -1
}

// How many tied routes are numbered ahead of those that arrive by this leg.
spec fn ways_ahead_of(query: Query, fronts: Fronts, leg: Int) -> Int {
  opaque

  claim result >= 0

  departure = query.schedule.departures.get(leg) else return 0
  front = fronts.of_terminals.get(departure.to) else return 0
  ways_before(front, position_of(query, fronts, leg))
}

// The number that `route_to` turns into this route.
pub spec fn number_of(query: Query, fronts: Fronts, route: [Size]) -> Int {
  route.sum(leg => ways_ahead_of(query, fronts, leg))
}

proof fn finds_label(query: Query, fronts: Fronts, max_ways: Int, terminal: Size, position: Size) {
  require are_sound(query, fronts, query.schedule.departures.size),
    are_counted(query, fronts, max_ways)
  require terminal < fronts.of_terminals.size, position < fronts.of_terminals[terminal].size
  claim position_of(query, fronts, fronts.of_terminals[terminal][position].departure) == position
  claim ways_ahead_of(query, fronts, fronts.of_terminals[terminal][position].departure)
    == ways_before(fronts.of_terminals[terminal], position)
  claim is_counted(fronts.of_terminals[terminal], position, max_ways)
}

// What `route_to` needs of the counts, whatever their limit was.
pub spec fn are_numbered(query: Query, fronts: Fronts) -> Bool {
  every front in fronts.of_terminals {
    every position, label in front {
      before = ways_before(front, position)
      ways_ahead_of(query, fronts, label.departure) == before
        and label.ways <= before + own_ways(label)
        and avoids_origin(query, [label.departure])
    }
  }
}

pub proof fn numbers_all(query: Query, fronts: Fronts, max_ways: Int) {
  require are_complete(query, fronts, max_ways)
  claim are_numbered(query, fronts)
}

// Among labels with one price, each one's routes are numbered after those of the ones before it.
proof fn ways_add_up(
  query: Query,
  fronts: Fronts,
  max_ways: Int,
  terminal: Size,
  earlier: Size,
  later: Size,
) {
  require are_sound(query, fronts, query.schedule.departures.size),
    are_counted(query, fronts, max_ways)
  require terminal < fronts.of_terminals.size, earlier < later < fronts.of_terminals[terminal].size
  require fronts.of_terminals[terminal][earlier].price == fronts.of_terminals[terminal][later].price
  claim fronts.of_terminals[terminal][earlier].ways
    <= ways_before(fronts.of_terminals[terminal], later)
    < fronts.of_terminals[terminal][later].ways
  decreases later

  if earlier < later - 1 {
    ways_add_up(query, fronts, max_ways, terminal, earlier, later - 1)
  }
}

spec fn avoids_destination(query: Query, route: [Size]) -> Bool {
  every leg in route {
    query.schedule.departures.get(leg) is some(departure) and departure.from != query.destination
  }
}

// The route has this label's price, and arrives before any label after it.
spec fn ties_at(query: Query, fronts: Fronts, route: [Size], terminal: Int, position: Int) -> Bool {
  front = fronts.of_terminals.get(terminal) else return false
  label = front.get(position) else return false
  can_follow(query, route)
    and avoids_origin(query, route)
    and avoids_destination(query, route)
    and end_of(query, route) == terminal
    and price_of(query, route) == label.price.units
    and (if terminal == query.destination { arrival_of(query, route) == label.arrives })
    and every later in position + 1..front.size { front[later].arrives > arrival_of(query, route) }
}

// Unless the count reached its limit, a tied route's last leg has a label of its own.
proof fn has_own_label(
  query: Query,
  fronts: Fronts,
  max_ways: Int,
  route: List<Size>,
  terminal: Size,
  position: Size,
) {
  require are_complete(query, fronts, max_ways), ties_at(query, fronts, route, terminal, position)
  require fronts.of_terminals[terminal][position].ways < max_ways

  spec own = position_of(query, fronts, route[route.size - 1])
  claim 0 <= own <= position
    and fronts.of_terminals[terminal][own].departure == route[route.size - 1]
    and fronts.of_terminals[terminal][own].price == fronts.of_terminals[terminal][position].price
    and fronts.of_terminals[terminal][own].ways <= fronts.of_terminals[terminal][position].ways

  found = fronts.of_terminals[terminal].find_where(
    label => stands_for(
      label,
      route[route.size - 1],
      arrival_of(query, route),
      price_of(query, route),
      terminal == query.destination,
      max_ways,
    )
  )
  if found is some(at) {
    finds_label(query, fronts, max_ways, terminal, at)
    if at < position { ways_add_up(query, fronts, max_ways, terminal, at, position) }
  }
}

// Without its last leg, a tied route ties at the feed of that leg's label.
proof fn ties_at_feed(
  query: Query,
  fronts: Fronts,
  max_ways: Int,
  route: List<Size>,
  terminal: Size,
  own: Size,
) {
  require are_sound(query, fronts, query.schedule.departures.size),
    are_counted(query, fronts, max_ways)
  require can_follow(query, route), avoids_origin(query, route), avoids_destination(query, route)
  require terminal < fronts.of_terminals.size, own < fronts.of_terminals[terminal].size

  spec label = fronts.of_terminals[terminal][own]

  require label.departure == route[route.size - 1], label.price.units == price_of(query, route)

  spec from = query.schedule.departures[label.departure].from
  spec start = route[..route.size - 1]
  claim (label.feeds is none) == (route.size == 1)
  claim if label.feeds?.full is some(feed) { ties_at(query, fronts, start, from, feed) }
  claim number_of(query, fronts, route)
    == number_of(query, fronts, start) + ways_before(fronts.of_terminals[terminal], own)
  claim label.ways
    == min(ways_before(fronts.of_terminals[terminal], own) + own_ways(label), max_ways)

  finds_label(query, fronts, max_ways, terminal, own)
}

// A tied route's number is among those that its last leg's label counts.
proof fn is_numbered(
  query: Query,
  fronts: Fronts,
  max_ways: Int,
  route: List<Size>,
  terminal: Size,
  position: Size,
) {
  require are_complete(query, fronts, max_ways), ties_at(query, fronts, route, terminal, position)
  require fronts.of_terminals[terminal][position].ways < max_ways

  spec own = position_of(query, fronts, route[route.size - 1])
  claim 0 <= own <= position
    and ways_before(fronts.of_terminals[terminal], own)
      <= number_of(query, fronts, route)
      < fronts.of_terminals[terminal][own].ways
      <= fronts.of_terminals[terminal][position].ways

  decreases route.size

  has_own_label(query, fronts, max_ways, route, terminal, position)
  ties_at_feed(query, fronts, max_ways, route, terminal, own)
  label = fronts.of_terminals[terminal][own]
  if label.feeds?.full is some(feed) {
    from = query.schedule.departures[label.departure].from
    is_numbered(query, fronts, max_ways, route[..route.size - 1], from, feed)
  }
}

// No two routes that tie at a label have the same number.
proof fn has_own_number(
  query: Query,
  fronts: Fronts,
  max_ways: Int,
  route: List<Size>,
  other: List<Size>,
  terminal: Size,
  position: Size,
) {
  require are_complete(query, fronts, max_ways)
  require ties_at(query, fronts, route, terminal, position),
    ties_at(query, fronts, other, terminal, position)
  require fronts.of_terminals[terminal][position].ways < max_ways
  require number_of(query, fronts, route) == number_of(query, fronts, other)
  claim route == other
  decreases route.size

  has_own_label(query, fronts, max_ways, route, terminal, position)
  has_own_label(query, fronts, max_ways, other, terminal, position)
  is_numbered(query, fronts, max_ways, route, terminal, position)
  is_numbered(query, fronts, max_ways, other, terminal, position)
  own = position_of(query, fronts, route[route.size - 1])
  others = position_of(query, fronts, other[other.size - 1])
  if own != others {
    ways_add_up(query, fronts, max_ways, terminal, min(own, others), max(own, others))
  }

  // Different labels have different ranges of numbers, so both routes end with the same leg.
  prove own == others
  ties_at_feed(query, fronts, max_ways, route, terminal, own)
  ties_at_feed(query, fronts, max_ways, other, terminal, own)
  label = fronts.of_terminals[terminal][own]
  if label.feeds?.full is some(feed) {
    from = query.schedule.departures[label.departure].from
    has_own_number(
      query,
      fronts,
      max_ways,
      route[..route.size - 1],
      other[..other.size - 1],
      from,
      feed,
    )
  }
}

// Each leg arrives later than the ones before it.
proof fn arrives_later(query: Query, route: [Size], earlier: Int, later: Int) {
  require can_follow(query, route), 0 <= earlier < later < route.size
  claim query.schedule.departures[route[earlier]].arrives.utc()
    < query.schedule.departures[route[later]].arrives.utc()
  decreases later

  if earlier < later - 1 { arrives_later(query, route, earlier, later - 1) }
}

// A route that left the destination again would be beaten by its own start.
proof fn stays_at_destination(
  query: Query,
  fronts: Fronts,
  max_ways: Int,
  route: List<Size>,
  position: Size,
  at: Size,
) {
  require are_complete(query, fronts, max_ways), position < fronts.at_destination(query).size

  spec label = fronts.at_destination(query)[position]

  require is_tie(query, route, label.price.units, label.arrives), at < route.size

  claim query.schedule.departures[route[at]].from != query.destination

  if at > 0 {
    arrives_later(query, route, at - 1, route.size - 1)
    prove price_of(query, route[..at]) <= price_of(query, route)
    prove covers(query, fronts, query.schedule.departures.size, max_ways, route[..at])
  }
}

// No label after this one arrives at the same time.
pub spec fn is_last_to_arrive(front: [Label], position: Size) -> Bool {
  position < front.size
    and every later in position + 1..front.size { front[later].arrives > front[position].arrives }
}

proof fn ties_at_destination(
  query: Query,
  fronts: Fronts,
  max_ways: Int,
  route: List<Size>,
  position: Size,
) {
  require are_complete(query, fronts, max_ways),
    is_last_to_arrive(fronts.at_destination(query), position)

  spec label = fronts.at_destination(query)[position]

  require is_tie(query, route, label.price.units, label.arrives)

  claim ties_at(query, fronts, route, query.destination, position)

  prove every at in 0..route.size {
    query.schedule.departures[route[at]].from != query.destination
  } by {
    stays_at_destination(query, fronts, max_ways, route, position, at)
  }
}

// If the count didn't reach its limit, a list that has a tie for each number has them all.
pub proof fn is_among(
  query: Query,
  fronts: Fronts,
  max_ways: Int,
  route: List<Size>,
  position: Size,
  listed: [List<Size>],
) {
  require are_complete(query, fronts, max_ways),
    is_last_to_arrive(fronts.at_destination(query), position)

  spec label = fronts.at_destination(query)[position]

  require is_tie(query, route, label.price.units, label.arrives)
  require listed.size == label.ways < max_ways
  require every way, tie in listed {
    is_tie(query, tie, label.price.units, label.arrives) and number_of(query, fronts, tie) == way
  }

  claim listed.has(route)

  ties_at_destination(query, fronts, max_ways, route, position)
  is_numbered(query, fronts, max_ways, route, query.destination, position)
  tie = listed[number_of(query, fronts, route)]
  has_own_number(query, fronts, max_ways, route, tie, query.destination, position)
}
