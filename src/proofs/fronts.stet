// What's true of the fronts as the scan builds them.
part of fronts

// The label's leg can be taken, straight from the origin or after its feed, for the label's price.
spec fn is_fed(query: Query, fronts: [Front], label: Label) -> Bool {
  departure = query.schedule.departures.get(label.departure) else return false
  if not may_carry(query, label.departure) or label.arrives != departure.arrives.utc() {
    return false
  }

  own_price = leg_cost(query, label.departure)
  position = label.feed
    else return can_start(query, label.departure)
      and label.price.units == fee_at(query, query.origin) + own_price
  departure.from < fronts.size
    and position < fronts[departure.from].size
    and connects(query, fronts[departure.from][position].departure, label.departure)
    and label.price.units == fronts[departure.from][position].price.units + own_price
}

// Arrivals never get earlier, and prices never rise. At the destination, later means cheaper.
pub spec fn is_ordered(front: [Label], is_destination: Bool) -> Bool {
  every later in 0..front.size {
    every earlier in 0..later {
      front[earlier].arrives <= front[later].arrives
        and front[earlier].price >= front[later].price
        and if is_destination and front[earlier].price == front[later].price {
          front[earlier].arrives == front[later].arrives
        }
    }
  }
}

// Each label is a real way to reach its terminal, by one of the first `done` departures.
pub spec fn are_sound(query: Query, fronts: [Front], done: Int) -> Bool {
  fronts.size == query.schedule.terminals.size
    and (every terminal in 0..fronts.size {
      is_ordered(fronts[terminal], terminal == query.destination)
    })
    and every terminal in 0..fronts.size {
      every label in fronts[terminal] {
        label.departure < done
          and label.price.units <= price_of_all(query, done)
          and is_fed(query, fronts, label)
          and query.schedule.departures[label.departure].to == terminal
      }
    }
}

// The label is at least as good as arriving by this leg at this price. Unless it's the leg's own
// label, it's either better, or has already counted as many ties as are wanted.
pub spec fn stands_for(
  label: Label,
  leg: Int,
  arrives: Int,
  price: Int,
  is_destination: Bool,
  max_ways: Int,
) -> Bool {
  label.arrives <= arrives
    and label.price.units <= price
    and (label.departure == leg
      or label.price.units < price
      or is_destination and label.arrives < arrives
      or label.ways == max_ways)
}

// If the cargo can follow this route, and it ends with one of the first `done` departures, then the
// front where it ends has a label that stands for it. The origin needs none.
pub spec fn covers(query: Query, fronts: [Front], done: Int, max_ways: Int, route: [Size]) -> Bool {
  end = end_of(query, route)
  if can_follow(query, route) and route[route.size - 1] < done and end != query.origin {
    0 <= end < fronts.size and any label in fronts[end] {
      stands_for(
        label,
        route[route.size - 1],
        arrival_of(query, route),
        price_of(query, route),
        end == query.destination,
        max_ways,
      )
    }
  }
}

// Time only moves forward along a route, so one that comes back to the origin gains nothing.
proof fn is_ready_for_each_leg(query: Query, route: [Size], at: Int) {
  require can_follow(query, route), 0 <= at < route.size
  claim query.ready.utc() <= query.schedule.departures[route[at]].cutoff.utc()
  decreases at

  if at > 0 { is_ready_for_each_leg(query, route, at - 1) }
}

// A route without its last leg is a route too, and ends with an earlier departure.
proof fn has_start(query: Query, route: [Size]) {
  require can_follow(query, route), route.size > 1
  claim can_follow(query, route[..route.size - 1])
  claim route[route.size - 2] < route[route.size - 1]
}

// Whenever the cargo can take this departure, straight from the origin or after a label, `found` is
// a way to take it that costs no more.
spec fn is_cheapest(query: Query, fronts: [Front], leg: Size, found: Label?) -> Bool {
  departure = query.schedule.departures.get(leg) else return false
  if not may_carry(query, leg) or departure.to == query.origin { return true }
  if departure.from == query.origin {
    return if can_start(query, leg) {
      costs_at_most(found, fee_at(query, query.origin) + leg_cost(query, leg))
    }
  }

  transfer = query.schedule.terminals[departure.from].transfer_minutes
  departure.from < fronts.size and every feed in fronts[departure.from] {
    if feed.arrives + transfer <= departure.cutoff.utc() {
      costs_at_most(found, feed.price.units + leg_cost(query, leg))
    }
  }
}

spec fn costs_at_most(found: Label?, price: Int) -> Bool {
  found is some(label) and label.price.units <= price
}

// The cheapest label for a departure is no dearer than any route that ends with it.
proof fn beats_route(
  query: Query,
  fronts: [Front],
  leg: Size,
  max_ways: Int,
  found: Label?,
  route: [Size],
) {
  require can_follow(query, route), route[route.size - 1] == leg
  require end_of(query, route) != query.origin
  require is_cheapest(query, fronts, leg, found)
  require covers(query, fronts, leg, max_ways, route[..route.size - 1])
  claim costs_at_most(found, price_of(query, route))

  is_ready_for_each_leg(query, route, route.size - 1)

  // This is why one pass is enough: the scan has already covered the rest of the route.
  if route.size > 1 { has_start(query, route) }
}
