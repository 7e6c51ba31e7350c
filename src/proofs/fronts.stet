// What's true of the fronts as the scan builds them.
part of fronts

// The label's leg can be taken, straight from the origin or after its feed, for the label's price.
spec fn is_fed(query: Query, fronts: [Front], label: Label) -> Bool {
  departure = query.schedule.departures.get(label.departure) else return false
  if not may_carry(query, label.departure) or label.arrives != departure.arrives.utc() {
    return false
  }

  own_price = leg_price(query, label.departure)
  position =
    label.feed else return can_start(query, label.departure) and label.price.units == own_price
  departure.from < fronts.size
    and position < fronts[departure.from].size
    and connects(query, fronts[departure.from][position].departure, label.departure)
    and label.price.units == fronts[departure.from][position].price.units + own_price
}

// Arrivals never get earlier, and prices never rise. At the destination, later means cheaper.
pub spec fn is_ordered(front: [Label], is_destination: Bool) -> Bool {
  every later in 0..front.size {
    every earlier in 0..later {
      front[earlier].arrives <= front[later].arrives
        and front[earlier].price >= front[later].price
        and if is_destination and front[earlier].price == front[later].price {
          front[earlier].arrives == front[later].arrives
        }
    }
  }
}

// Each label is a real way to reach its terminal, by one of the first `done` departures.
pub spec fn are_sound(query: Query, fronts: [Front], done: Int) -> Bool {
  fronts.size == query.schedule.terminals.size
    and (every terminal in 0..fronts.size {
      is_ordered(fronts[terminal], terminal == query.destination)
    })
    and every terminal in 0..fronts.size {
      every label in fronts[terminal] {
        label.departure < done
          and is_fed(query, fronts, label)
          and query.schedule.departures[label.departure].to == terminal
      }
    }
}
