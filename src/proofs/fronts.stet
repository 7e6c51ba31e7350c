// What's true of the fronts as the scan builds them.
part of fronts

// The front that feeds a departure after the full transfer time.
spec fn full_place(departure: Departure) -> Place { Place { terminal: departure.from } }

// The front that feeds it after the shorter time.
spec fn short_place(departure: Departure) -> Place {
  Place { terminal: departure.from, carrier: departure.carrier }
}

// The latest arrival that makes the cutoff after the full transfer time.
spec fn full_deadline(query: Query, departure: Departure) -> Int {
  terminal = query.schedule.terminals.get(departure.from) else return 0
  departure.cutoff.utc() - terminal.transfer_minutes
}

// The latest arrival by the departure's own carrier that makes it.
spec fn short_deadline(query: Query, departure: Departure) -> Int {
  terminal = query.schedule.terminals.get(departure.from) else return 0
  departure.cutoff.utc() - (terminal.same_carrier_minutes else terminal.transfer_minutes)
}

// The leg's arrival belongs in this place's front.
spec fn arrives_at(query: Query, leg: Int, place: Place) -> Bool {
  departure = query.schedule.departures.get(leg) else return false
  departure.to == place.terminal
    and if place.carrier is some(carrier) {
      departure.carrier == carrier
        and query.schedule.terminals[departure.to].same_carrier_minutes is not none
    }
}

// `feed` is the last label that's in time, and has this price. If it's none, any in time are
// dearer.
spec fn is_last_feed(front: [Label], feed: Size?, deadline: Int, price: Price) -> Bool {
  position = feed
    else return every label in front { label.arrives > deadline or label.price > price }
  position < front.size
    and front[position].arrives <= deadline
    and front[position].price == price
    and every later in position + 1..front.size { front[later].arrives > deadline }
}

spec fn ways_of(front: [Label], feed: Size?) -> Int {
  position = feed else return 0
  front.get(position)?.ways else 0
}

spec fn are_feeds_for(query: Query, fronts: Fronts, departure: Departure, feeds: Feeds) -> Bool {
  full_front = fronts.at(full_place(departure))
  short_front = fronts.at(short_place(departure))
  is_last_feed(full_front, feeds.full, full_deadline(query, departure), feeds.price)
    and is_last_feed(short_front, feeds.short, short_deadline(query, departure), feeds.price)
    and is_last_feed(short_front, feeds.both, full_deadline(query, departure), feeds.price)
    and feeds.ways
      == ways_of(full_front, feeds.full)
        + ways_of(short_front, feeds.short)
        - ways_of(short_front, feeds.both)
    and feeds.ways >= max(ways_of(full_front, feeds.full), 1)
    and if departure.from != query.destination { feeds.ways >= ways_of(short_front, feeds.short) }
}

// The label's leg can be taken, straight from the origin or after its feeds, for the label's price.
spec fn is_fed(query: Query, fronts: Fronts, label: Label) -> Bool {
  departure = query.schedule.departures.get(label.departure) else return false
  if not may_carry(query, label.departure)
      or label.arrives != departure.arrives.utc()
      or departure.to == query.origin {
    return false
  }

  own_price = leg_price_with_fee(query, label.departure)
  feeds = label.feeds
    else return can_start(query, label.departure)
      and label.price.units == fee_at(query, query.origin) + own_price
  departure.from != query.origin
    and are_feeds_for(query, fronts, departure, feeds)
    and label.price.units == feeds.price.units + own_price
}

// Arrivals never get earlier, and prices never rise. At the destination, later means cheaper.
// At one price, the counts rise.
pub spec fn is_ordered(front: [Label], is_destination: Bool) -> Bool {
  every later in 0..front.size {
    every earlier in 0..later {
      front[earlier].arrives <= front[later].arrives
        and front[earlier].price >= front[later].price
        and if front[earlier].price == front[later].price {
          front[earlier].ways < front[later].ways
            and if is_destination { front[earlier].arrives == front[later].arrives }
        }
    }
  }
}

// The terminal's front has a label that's as early and as cheap as one of a carrier's. If it's no
// cheaper, it counts as many ways, except at the destination, where later ties are dropped.
spec fn includes_label(kept: Label, label: Label, is_destination: Bool) -> Bool {
  kept.arrives <= label.arrives
    and kept.price <= label.price
    and if kept.price == label.price and not is_destination { kept.ways >= label.ways }
}

spec fn includes(full_front: [Label], short_front: [Label], is_destination: Bool) -> Bool {
  opaque

  every label in short_front {
    any kept in full_front { includes_label(kept, label, is_destination) }
  }
}

// The ways that are taken off for being counted twice really are in the terminal's count.
proof fn counts_both(
  full_front: [Label],
  short_front: [Label],
  is_destination: Bool,
  full: Size?,
  both: Size?,
  deadline: Int,
  price: Price,
) {
  require is_ordered(full_front, is_destination), includes(full_front, short_front, is_destination)
  require is_last_feed(full_front, full, deadline, price),
    is_last_feed(short_front, both, deadline, price)
  claim if both is not none { full is not none }
  claim if not is_destination { ways_of(short_front, both) <= ways_of(full_front, full) }
}

// Each label is a real way to reach this place, by one of the first `done` departures.
spec fn is_sound_at(query: Query, fronts: Fronts, done: Int, place: Place) -> Bool {
  front = fronts.at(place)
  is_destination = place.terminal == query.destination
  is_ordered(front, is_destination)
    and includes(fronts.at(Place { terminal: place.terminal }), front, is_destination)
    and every label in front {
      label.departure < done
        and label.price.units <= price_of_all(query, done)
        and is_fed(query, fronts, label)
        and arrives_at(query, label.departure, place)
    }
}

pub spec fn are_sound(query: Query, fronts: Fronts, done: Int) -> Bool {
  fronts.of_terminals.size == query.schedule.terminals.size
    and every place: Place { is_sound_at(query, fronts, done, place) }
}

// The label is at least as good as arriving by this leg at this price. Unless it's the leg's own
// label, it's either better, or has already counted as many ties as are wanted.
pub spec fn stands_for(
  label: Label,
  leg: Int,
  arrives: Int,
  price: Int,
  is_destination: Bool,
  max_ways: Int,
) -> Bool {
  label.arrives <= arrives
    and label.price.units <= price
    and (label.departure == leg
      or label.price.units < price
      or is_destination and label.arrives < arrives
      or label.ways == max_ways)
}

spec fn is_covered_by(query: Query, front: [Label], max_ways: Int, route: [Size]) -> Bool {
  route.size > 0 and any label in front {
    stands_for(
      label,
      route[route.size - 1],
      arrival_of(query, route),
      price_of(query, route),
      last_terminal(query, route) == query.destination,
      max_ways,
    )
  }
}

// If the cargo can follow this route, and it ends with one of the first `done` departures, then
// each front where it ends has a label that stands for it. The origin needs none.
pub spec fn covers(query: Query, fronts: Fronts, done: Int, max_ways: Int, route: [Size]) -> Bool {
  end = last_terminal(query, route)
  if can_follow(query, route) and route[route.size - 1] < done and end != query.origin {
    every place: Place {
      if arrives_at(query, route[route.size - 1], place) {
        is_covered_by(query, fronts.at(place), max_ways, route)
      }
    }
  }
}

// Time only moves forward along a route, so one that comes back to the origin gains nothing.
proof fn is_ready_for_each_leg(query: Query, route: [Size], at: Int) {
  require can_follow(query, route), 0 <= at < route.size
  claim query.ready.utc() <= query.schedule.departures[route[at]].cutoff.utc()
  decreases at

  if at > 0 { is_ready_for_each_leg(query, route, at - 1) }
}

// A route without its last leg is a route too, and ends with an earlier departure.
proof fn has_start(query: Query, route: [Size]) {
  require can_follow(query, route), route.size > 1
  claim can_follow(query, route[..route.size - 1])
  claim route[route.size - 2] < route[route.size - 1]
}

// Whenever the cargo can take this departure, straight from the origin or after a label, `found` is
// a way to take it that costs no more.
spec fn is_cheapest(query: Query, fronts: Fronts, leg: Size, found: Label?) -> Bool {
  departure = query.schedule.departures.get(leg) else return false
  if not may_carry(query, leg) or departure.to == query.origin { return true }
  if departure.from == query.origin {
    return if can_start(query, leg) {
      costs_at_most(found, fee_at(query, query.origin) + leg_price_with_fee(query, leg))
    }
  }

  (every feed in fronts.at(full_place(departure)) {
    if feed.arrives <= full_deadline(query, departure) {
      costs_at_most(found, feed.price.units + leg_price_with_fee(query, leg))
    }
  })
    and every feed in fronts.at(short_place(departure)) {
      if feed.arrives <= short_deadline(query, departure) {
        costs_at_most(found, feed.price.units + leg_price_with_fee(query, leg))
      }
    }
}

spec fn costs_at_most(found: Label?, price: Int) -> Bool {
  found is some(label) and label.price.units <= price
}

// The cheapest label for a departure is no dearer than any route that ends with it.
proof fn beats_route(
  query: Query,
  fronts: Fronts,
  leg: Size,
  max_ways: Int,
  found: Label?,
  route: [Size],
) {
  require can_follow(query, route), route[route.size - 1] == leg
  require last_terminal(query, route) != query.origin
  require is_cheapest(query, fronts, leg, found)
  require covers(query, fronts, leg, max_ways, route[..route.size - 1])
  claim costs_at_most(found, price_of(query, route))

  is_ready_for_each_leg(query, route, route.size - 1)

  // This is why one pass is enough: the scan has already covered the rest of the route.
  if route.size > 1 {
    has_start(query, route)
    departure = query.schedule.departures[leg]
    start = route[..route.size - 1]
    prove price_of(query, route) == price_of(query, start) + leg_price_with_fee(query, leg)
    prove arrives_at(query, start[start.size - 1], full_place(departure))
    prove arrival_of(query, start) <= full_deadline(query, departure)
      or arrival_of(query, start) <= short_deadline(query, departure)
        and arrives_at(query, start[start.size - 1], short_place(departure))
  }
}
