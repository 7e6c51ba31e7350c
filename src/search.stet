// Finds the itineraries that no other beats on price and arrival time.
import ./fronts { Front, are_sound, route_to, scan }
import ./local_time { ZonedTime }
import ./query { Query }
import ./rules { arrival_of, is_workable, leg_price, price_of }
import ./tariff { Charge, Price }

// `departure` is a position in the schedule's departures.
pub data Leg { departure: Size, charge: Charge }

pub type Itinerary = List<Leg>

// A price and an arrival that nothing beats, and how to get them.
pub data Choice {
  price: Price,
  arrives: ZonedTime,
  itineraries: List<Itinerary>,  // These tie exactly.
  has_more_ties: Bool,           // Whether the limit on ties left any out.
}

// How many itineraries to list for one choice. The top of the range is more than memory could hold.
pub type TieLimit = Int where 1 <= it <= 1_000_000_000

pub const default_ties = 5

pub spec fn route_of(legs: [Leg]) -> [Size] { legs.map(leg => leg.departure) }

// The itinerary is workable, and really has the choice's price and arrival.
pub spec fn delivers(query: Query, legs: [Leg], price: Price, arrives: Int) -> Bool {
  is_workable(query, route_of(legs))
    and price_of(query, route_of(legs)) == price.units
    and arrival_of(query, route_of(legs)) == arrives
    and every leg in legs { leg.charge.price.units == leg_price(query, leg.departure) }
}

pub spec fn is_real(query: Query, choice: Choice) -> Bool {
  choice.itineraries.size > 0 and every legs in choice.itineraries {
    delivers(query, legs, choice.price, choice.arrives.utc())
  }
}

// Returns the choices from the earliest to the cheapest.
pub fn search(query: Query, max_ties: TieLimit = default_ties) -> List<Choice> {
  claim if succeeds {
    every choice in result { is_real(query, choice) }
  }

  all_fronts = scan(query, max_ties + 1)  // The extra one shows whether any are left out.
  front = all_fronts[query.destination]
  var choices = List<Choice>()
  for position, label in front {
    invariant every choice in choices { is_real(query, choice) }

    // Of labels that arrive together, the last is the cheapest, and counts all its ties.
    if position + 1 < front.size and front[position + 1].arrives == label.arrives { continue }
    choices.push(choice_at(query, all_fronts, position, max_ties))
  }

  choices
}

// Spells out a label of the destination's front.
fn choice_at(query: Query, all_fronts: [Front], position: Size, max_ties: TieLimit) -> Choice {
  proved require are_sound(query, all_fronts, query.schedule.departures.size)
  proved require position < all_fronts[query.destination].size
  claim if succeeds {
    is_real(query, result)
      and result.price == all_fronts[query.destination][position].price
      and result.arrives.utc() == all_fronts[query.destination][position].arrives
  }

  label = all_fronts[query.destination][position]
  var itineraries = List<Itinerary>()
  for way in 0..min(label.ways, max_ties) {
    invariant itineraries.size == way
    invariant every legs in itineraries { delivers(query, legs, label.price, label.arrives) }

    route = route_to(query, all_fronts, query.destination, position, way)
    itineraries.push(priced(query, route))
  }

  Choice {
    price: label.price,
    arrives: query.schedule.departures[label.departure].arrives,
    itineraries,
    has_more_ties: label.ways > max_ties,
  }
}

fn priced(query: Query, route: [Size]) -> Itinerary {
  claim if succeeds { route_of(result) == route }
  claim if succeeds {
    every leg in result { leg.charge.price.units == leg_price(query, leg.departure) }
  }

  route.map(at => Leg { departure: at, charge: query.charge(query.schedule.departures[at]) })
}
