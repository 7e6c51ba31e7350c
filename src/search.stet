// Finds the itineraries that no other beats on price and arrival time.
import ./fronts { route_to, scan }
import ./local_time { ZonedTime }
import ./query { Query }
import ./tariff { Charge, Price }

// `departure` is a position in the schedule's departures.
pub data Leg { departure: Size, charge: Charge }

pub type Itinerary = List<Leg>

// A price and an arrival that nothing beats, and how to get them.
pub data Choice {
  price: Price,
  arrives: ZonedTime,
  itineraries: List<Itinerary>,  // These tie exactly.
  has_more_ties: Bool,           // Whether the limit on ties left any out.
}

// How many itineraries to list for one choice. The top of the range is more than memory could hold.
pub type TieLimit = Int where 1 <= it <= 1_000_000_000

pub const default_ties = 5

// Returns the choices from the earliest to the cheapest.
pub fn search(query: Query, max_ties: TieLimit = default_ties) -> List<Choice> {
  all_fronts = scan(query, max_ties + 1)  // The extra one shows whether any are left out.
  front = all_fronts[query.destination]
  var choices = List<Choice>()
  for position, label in front {
    // Of labels that arrive together, the last is the cheapest, and counts all its ties.
    if position + 1 < front.size and front[position + 1].arrives == label.arrives { continue }
    var itineraries = List<Itinerary>()
    for way in 0..min(label.ways, max_ties) {
      route = route_to(query, all_fronts, query.destination, position, way)
      itineraries.push(priced(query, route))
    }

    choices.push(Choice {
      price: label.price,
      arrives: query.schedule.departures[label.departure].arrives,
      itineraries,
      has_more_ties: label.ways > max_ties,
    })
  }

  choices
}

fn priced(query: Query, route: [Size]) -> Itinerary {
  route.map(at => Leg { departure: at, charge: query.charge(query.schedule.departures[at]) })
}
