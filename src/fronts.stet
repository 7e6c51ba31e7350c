// Finds the cheapest way to be at each terminal by each time, in one pass over the departures.
//
// A terminal's front is a list of labels, in which arrivals get later as prices fall. Departures
// are taken in order of arrival. Whatever can feed one arrives before it does, so is already in a
// front, and the cheapest feed is the last label that makes the cutoff.
//
// Ties can multiply with each leg, so they're counted here and not listed. Labels with one price
// stand side by side, and `route_to` turns a number back into a route.
import ./local_time { UtcMinute }
import ./query { Query }
import ./tariff { Price, TooLarge }

pub type Ways = Int where 1 <= it <= 1 << 32

// An arrival at a terminal, and the least that it costs.
pub data Label {
  departure: Size,  // The last leg.
  feed: Size?,      // A position in the front that this leg leaves from, or none at the origin.
  arrives: UtcMinute,
  price: Price,  // Of all the legs.
  ways: Ways,    // How many routes have this price, through this label or one before it.
}

pub type Front = List<Label>

// Returns a front for each terminal. Ways are counted up to `max_ways`.
pub fn scan(query: Query, max_ways: Ways) -> List<Front> {
  var fronts = List.filled(query.schedule.terminals.size, List<Label>())
  for at, departure in query.schedule.departures {
    label = cheapest_label(query, fronts, at) else continue
    offer(edit fronts[departure.to], label, departure.to == query.destination, max_ways)
  }

  fronts
}

// Returns the cheapest way to travel on this departure, or none if the cargo can't.
fn cheapest_label(query: Query, fronts: [Front], at: Size) -> Label? {
  departure = query.schedule.departures[at]
  if departure.to == query.origin or query.refused_kind(departure.carrier) is not none {
    return none
  }

  cutoff = departure.cutoff.utc()
  arrives = departure.arrives.utc()
  if departure.from == query.origin {
    if query.ready.utc() > cutoff { return none }
    return Label {
      departure: at,
      feed: none,
      arrives,
      price: query.charge(departure).price,
      ways: 1,
    }
  }

  front = fronts[departure.from]
  transfer = query.schedule.terminals[departure.from].transfer_minutes
  in_time = front.partition_point(label => transfer <= cutoff - label.arrives)
  if in_time == 0 { return none }
  feed = front[in_time - 1]
  price = feed.price.checked_add(query.charge(departure).price) else fail TooLarge {}
  Label { departure: at, feed: in_time - 1, arrives, price, ways: feed.ways }
}

// Adds a label, which arrives no earlier than any in the front, unless it adds nothing to them.
fn offer(edit front: Front, label: Label, is_destination: Bool, max_ways: Ways) {
  var ways = label.ways
  if front.last() is some(last) and last.price <= label.price {
    // A later arrival at the same price ties if it goes on to make the same connection. At the
    // destination, it's beaten.
    can_tie = last.price == label.price and (not is_destination or last.arrives == label.arrives)
    if not can_tie or last.ways >= max_ways { return }
    ways = min(ways + last.ways, max_ways)
  }

  front.push(Label { ..label, ways })
}

// Returns the departures of one of the ways that a label counts, from the origin on. They're
// numbered from 0, and those that reach the last terminal earlier come first.
pub fn route_to(
  query: Query,
  fronts: [Front],
  terminal: Size,
  position: Size,
  way: Size,
) -> List<Size> {
  var (label, rest) = pick(fronts[terminal], position, way)
  var backward: List<Size> = [label.departure]
  while label.feed is some(feed) {
    (label, rest) = pick(fronts[query.schedule.departures[label.departure].from], feed, rest)
    backward.push(label.departure)
  }

  backward.reversed()
}

// Finds which label, of those with one price up to `position`, a way goes through. Returns it with
// the way's number among that label's own.
fn pick(front: [Label], position: Size, way: Size) -> (Label, Size) {
  var at = position
  while at > 0 and front[at - 1].price == front[at].price {
    if way >= front[at - 1].ways { return (front[at], way - front[at - 1].ways) }
    at -= 1
  }

  (front[at], way)
}
