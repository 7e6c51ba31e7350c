// Finds the cheapest way to be at each terminal by each time, in one pass over the departures.
//
// A terminal's front is a list of labels, in which arrivals get later as prices fall. Departures
// are taken in order of arrival. Whatever can feed one arrives before it does, so is already in a
// front, and the cheapest feed is the last label that makes the cutoff.
import ./local_time { UtcMinute }
import ./query { Query }
import ./tariff { Price, TooLarge }

// One way to reach a terminal.
pub data Label {
  departure: Size,  // The last leg.
  feed: Size?,      // A position in the front that this leg leaves from, or none at the origin.
  arrives: UtcMinute,
  price: Price,  // Of all the legs.
}

pub type Front = List<Label>

// Returns a front for each terminal.
pub fn scan(query: Query) -> List<Front> {
  var fronts = List.filled(query.schedule.terminals.size, List<Label>())
  for at, departure in query.schedule.departures {
    if cheapest_label(query, fronts, at) is some(label) { offer(edit fronts[departure.to], label) }
  }

  fronts
}

// Returns the cheapest way to travel on this departure, or none if the cargo can't.
fn cheapest_label(query: Query, fronts: [Front], at: Size) -> Label? {
  departure = query.schedule.departures[at]
  if departure.to == query.origin or query.refused_kind(departure.carrier) is not none {
    return none
  }

  cutoff = departure.cutoff.utc()
  arrives = departure.arrives.utc()
  if departure.from == query.origin {
    if query.ready.utc() > cutoff { return none }
    return Label { departure: at, feed: none, arrives, price: query.charge(departure).price }
  }

  front = fronts[departure.from]
  transfer = query.schedule.terminals[departure.from].transfer_minutes
  in_time = front.partition_point(label => transfer <= cutoff - label.arrives)
  if in_time == 0 { return none }
  price = front[in_time - 1].price.checked_add(query.charge(departure).price) else fail TooLarge {}
  Label { departure: at, feed: in_time - 1, arrives, price }
}

// Keeps a label, which arrives no earlier than any in the front, if it's cheaper than them all.
fn offer(edit front: Front, label: Label) {
  if front.last() is some(last) and last.price <= label.price { return }
  front.push(label)
}

// Returns the departures that lead to a label, from the origin on.
pub fn route_to(query: Query, fronts: [Front], terminal: Size, position: Size) -> List<Size> {
  var label = fronts[terminal][position]
  var backward: List<Size> = [label.departure]
  while label.feed is some(feed) {
    label = fronts[query.schedule.departures[label.departure].from][feed]
    backward.push(label.departure)
  }

  backward.reversed()
}
