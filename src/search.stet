// Finds the itineraries that no other beats on price and arrival time.
import ./fronts { route_to, scan }
import ./local_time { ZonedTime }
import ./query { Query }
import ./tariff { Charge, Price }

// `departure` is a position in the schedule's departures.
pub data Leg { departure: Size, charge: Charge }

pub type Itinerary = List<Leg>

// A price and an arrival that nothing beats, and how to get them.
pub data Choice { price: Price, arrives: ZonedTime, itinerary: Itinerary }

// Returns the choices from the earliest to the cheapest.
pub fn search(query: Query) -> List<Choice> {
  all_fronts = scan(query)
  front = all_fronts[query.destination]
  var choices = List<Choice>()
  for position, label in front {
    // Of labels that arrive together, the last is the cheapest.
    if position + 1 < front.size and front[position + 1].arrives == label.arrives { continue }
    choices.push(Choice {
      price: label.price,
      arrives: query.schedule.departures[label.departure].arrives,
      itinerary: priced(query, route_to(query, all_fronts, query.destination, position)),
    })
  }

  choices
}

fn priced(query: Query, route: [Size]) -> Itinerary {
  route.map(at => Leg { departure: at, charge: query.charge(query.schedule.departures[at]) })
}
