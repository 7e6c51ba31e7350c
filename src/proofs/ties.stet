// Why counting ties is as good as listing them: the routes that tie at a label each have a number
// of their own, below the label's `ways`.
part of fronts

// How many routes at this label's price go through the labels before it.
pub spec fn ways_before(front: [Label], position: Int) -> Int {
  if 0 < position < front.size and front[position - 1].price == front[position].price {
    front[position - 1].ways
  } else {
    0
  }
}

// How many routes go through this label itself.
spec fn own_ways(query: Query, fronts: [Front], label: Label) -> Int {
  feed = label.feed else return 1
  departure = query.schedule.departures.get(label.departure) else return 1
  front = fronts.get(departure.from) else return 1
  if feed < front.size { front[feed].ways } else { 1 }
}

// The label is fed from the origin if it leaves there, or else by the last label that's in time.
spec fn has_last_feed(query: Query, fronts: [Front], label: Label) -> Bool {
  departure = query.schedule.departures.get(label.departure) else return false
  feed = label.feed else return departure.from == query.origin
  front = fronts.get(departure.from) else return false
  transfer = query.schedule.terminals[departure.from].transfer_minutes
  departure.from != query.origin and every later in feed + 1..front.size {
    front[later].arrives + transfer > departure.cutoff.utc()
  }
}

spec fn is_counted(
  query: Query,
  fronts: [Front],
  front: [Label],
  position: Int,
  max_ways: Int,
) -> Bool {
  label = front.get(position) else return false
  before = ways_before(front, position)
  has_last_feed(query, fronts, label)
    and before < max_ways
    and label.ways == min(before + own_ways(query, fronts, label), max_ways)
}

// No departure has two labels.
spec fn is_in_scan_order(front: [Label]) -> Bool {
  every later in 0..front.size {
    every earlier in 0..later { front[earlier].departure < front[later].departure }
  }
}

pub spec fn are_counted(query: Query, fronts: [Front], max_ways: Int) -> Bool {
  opaque

  fronts.size == query.schedule.terminals.size
    and fronts[query.origin].size == 0
    and (every front in fronts { is_in_scan_order(front) })
    and every front in fronts {
      every position in 0..front.size { is_counted(query, fronts, front, position, max_ways) }
    }
}
