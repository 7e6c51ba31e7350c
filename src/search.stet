// Finds the itineraries that no other beats on price and arrival time.
part proofs/search

import ./fronts {
  Fronts, are_complete, is_among, is_last_to_arrive, number_of, numbers_all, route_to, scan,
}
import ./handling { Fee }
import ./local_time { ZonedTime }
import ./query { Query }
import ./rules {
  arrival_of, avoids_origin, beats, has_sane_fee, has_sane_prices, is_charge_for, is_fee_for,
  is_tie, is_workable, price_of, ties,
}
import ./tariff { Charge }
import ./units { Price }

pub data Leg {
  departure: Size,  // A position in the schedule's departures.
  charge: Charge,
  arrival_fee: Fee? = none,  // For handling where the leg ends. It isn't part of the leg's price.
}

pub type Itinerary = List<Leg>

// A price and an arrival that nothing beats, and how to get them.
pub data Choice {
  price: Price,  // The fee at the origin, and each leg's price and arrival fee.
  arrives: ZonedTime,
  itineraries: List<Itinerary>,  // These tie exactly.
  has_more_ties: Bool,           // Whether the limit on ties left any out.
  origin_fee: Fee? = none,       // For handling before the first leg, whichever that is.
}

// How many itineraries to list for one choice. The top of the range is more than memory could hold.
pub type TieLimit = Int where 1 <= it <= 1_000_000_000

pub const default_ties = 5

// Returns the choices from the earliest to the cheapest.
pub fn search(query: Query, max_ties: TieLimit) -> List<Choice> {
  claim never panics
  claim terminates
  claim if has_sane_prices(query) { succeeds }
  claim if succeeds {
    every choice in result { is_real(query, choice) }
  }

  claim if succeeds {
    every choice in result { lists_ties(query, choice, max_ties) }
  }

  claim if succeeds { are_trade_offs(result) }
  claim if succeeds {
    every route: List<Size> {
      if is_workable(query, route) {
        beats_none(query, route, result) and is_shown_or_beaten(query, route, result)
      }
    }
  }

  all_fronts = scan(query, max_ties + 1)  // The extra one shows whether any are left out.
  front = all_fronts.at_destination(query)
  var choices = List<Choice>()
  for position, label in front {
    invariant every choice in choices { is_real(query, choice) }
    invariant every choice in choices {
      every later in position..front.size {
        choice.arrives.utc() < front[later].arrives and choice.price > front[later].price
      }
    }

    invariant every done in 0..position {
      has_match(choices, front[done].arrives, front[done].price.units)
        or position < front.size and front[position].arrives == front[done].arrives
    }

    // Of labels that arrive together, the last is the cheapest, and counts all its ties.
    if position + 1 < front.size and front[position + 1].arrives == label.arrives { continue }
    choices.push(choice_at(query, all_fronts, position, max_ties))
  }

  prove every route: List<Size> {
    if is_workable(query, route) {
      beats_none(query, route, choices) and is_shown_or_beaten(query, route, choices)
    }
  } by {
    is_settled_by_match(query, route, choices)
  }

  choices
}

// Spells out a label of the destination's front.
fn choice_at(query: Query, all_fronts: Fronts, position: Size, max_ties: TieLimit) -> Choice {
  proved require are_complete(query, all_fronts, max_ties + 1)
  proved require is_last_to_arrive(all_fronts.at_destination(query), position)
  claim if has_sane_prices(query) { succeeds }
  claim if succeeds { lists_ties(query, result, max_ties) }
  claim if succeeds {
    is_real(query, result)
      and result.price == all_fronts.at_destination(query)[position].price
      and result.arrives.utc() == all_fronts.at_destination(query)[position].arrives
  }

  proof numbers_all(query, all_fronts, max_ties + 1)
  label = all_fronts.at_destination(query)[position]
  var itineraries = List<Itinerary>()
  for way in 0..min(label.ways, max_ties) {
    invariant every legs in itineraries { delivers(query, legs, label.price, label.arrives) }
    invariant itineraries.size == way

    // Each route stands at its own number, so no two of them are the same.
    invariant every number, legs in itineraries {
      number_of(query, all_fronts, route_of(legs)) == number
        and avoids_origin(query, route_of(legs))
    }

    route = route_to(query, all_fronts, position, way)
    itineraries.push(priced(query, route))
  }

  choice = Choice {
    price: label.price,
    arrives: query.schedule.departures[label.departure].arrives,
    itineraries,
    has_more_ties: label.ways > max_ties,
    origin_fee: query.fee(query.origin, query.schedule.departures[itineraries[0][0].departure]),
  }

  proof has_listed_ties(query, all_fronts, position, max_ties, choice)
  choice
}

internal fn priced(query: Query, route: [Size]) -> Itinerary {
  proved require every at in route { at < query.schedule.departures.size }
  claim never panics
  claim if has_sane_prices(query) { succeeds }
  claim if succeeds { route_of(result) == route }
  claim if succeeds {
    every leg in result { shows_working(query, leg) }
  }

  route.map(at => {
    departure = query.schedule.departures[at]
    proof has_sane_fee(query, at)
    Leg {
      departure: at,
      charge: query.charge(departure),
      arrival_fee: query.fee(departure.to, departure),
    }
  })
}
