// The terms of the search's claims.
part of search

pub spec fn route_of(legs: [Leg]) -> [Size] { legs.map(leg => leg.departure) }

// The leg has the working for its own price, and for the handling where it ends.
pub spec fn shows_working(query: Query, leg: Leg) -> Bool {
  departure = query.schedule.departures.get(leg.departure) else return false
  is_charge_for(query, leg.departure, leg.charge)
    and is_fee_for(query, departure.to, leg.arrival_fee)
}

// The itinerary is workable, really has the choice's price and arrival, and shows each leg's
// working.
pub spec fn delivers(query: Query, legs: [Leg], price: Price, arrives: Int) -> Bool {
  is_workable(query, route_of(legs))
    and price_of(query, route_of(legs)) == price.units
    and arrival_of(query, route_of(legs)) == arrives
    and every leg in legs { shows_working(query, leg) }
}

pub spec fn is_real(query: Query, choice: Choice) -> Bool {
  is_fee_for(query, query.origin, choice.origin_fee)
    and choice.itineraries.size > 0
    and every legs in choice.itineraries {
      delivers(query, legs, choice.price, choice.arrives.utc())
    }
}

pub spec fn is_in_choice(route: [Size], choice: Choice) -> Bool {
  any legs in choice.itineraries { route_of(legs) == route }
}

// The choice lists different routes, as many as there are or as the limit allows, and says that
// there are more just when there are. A route that goes back to the origin doesn't count.
pub spec fn lists_ties(query: Query, choice: Choice, max_ties: Int) -> Bool {
  opaque

  listed = choice.itineraries
  listed.all_distinct(legs => route_of(legs))
    and (every legs in listed { avoids_origin(query, route_of(legs)) })
    and listed.size <= max_ties
    and (if choice.has_more_ties { listed.size == max_ties })
    and choice.has_more_ties == any route: List<Size> {
      is_tie(query, route, choice.price.units, choice.arrives.utc())
        and not is_in_choice(route, choice)
    }
}

// Each choice is later and cheaper than those before it.
pub spec fn are_trade_offs(choices: [Choice]) -> Bool {
  every later in 0..choices.size {
    every earlier in 0..later {
      choices[earlier].arrives.utc() < choices[later].arrives.utc()
        and choices[earlier].price > choices[later].price
    }
  }
}

// Some choice is at least as good as this arrival and price.
pub spec fn has_match(choices: [Choice], arrives: Int, price: Int) -> Bool {
  any choice in choices {
    choice.arrives.utc() <= arrives and choice.price.units <= price
  }
}

// This route beats none of the itineraries that are shown.
pub spec fn beats_none(query: Query, route: [Size], choices: [Choice]) -> Bool {
  every choice in choices {
    every legs in choice.itineraries { not beats(query, route, route_of(legs)) }
  }
}

// An itinerary that's shown either beats this route, or has just its price and arrival.
pub spec fn is_shown_or_beaten(query: Query, route: [Size], choices: [Choice]) -> Bool {
  any choice in choices {
    choice.itineraries.size > 0
      and (beats(query, route_of(choice.itineraries[0]), route)
        or ties(query, route_of(choice.itineraries[0]), route))
  }
}

proof fn is_settled_by_match(query: Query, route: [Size], choices: [Choice]) {
  require are_trade_offs(choices), every choice in choices { is_real(query, choice) }
  require has_match(choices, arrival_of(query, route), price_of(query, route))
  claim beats_none(query, route, choices)
  claim is_shown_or_beaten(query, route, choices)
}

// Listing the routes by number, from 0 up to the limit, lists the ties.
proof fn has_listed_ties(
  query: Query,
  all_fronts: Fronts,
  position: Size,
  max_ties: TieLimit,
  choice: Choice,
) {
  require are_complete(query, all_fronts, max_ties + 1)
  require is_last_to_arrive(all_fronts.at_destination(query), position)

  spec label = all_fronts.at_destination(query)[position]

  require choice.price == label.price, choice.arrives.utc() == label.arrives
  require choice.itineraries.size == min(label.ways, max_ties),
    choice.has_more_ties == (label.ways > max_ties)
  require every number, legs in choice.itineraries {
    is_tie(query, route_of(legs), label.price.units, label.arrives)
      and number_of(query, all_fronts, route_of(legs)) == number
  }

  claim lists_ties(query, choice, max_ties)

  if choice.has_more_ties {
    numbers_all(query, all_fronts, max_ties + 1)
    next = route_to(query, all_fronts, position, max_ties)
    prove is_tie(query, next, choice.price.units, choice.arrives.utc())
      and not is_in_choice(next, choice)
  } else {
    prove every route: List<Size> {
      if is_tie(query, route, choice.price.units, choice.arrives.utc()) {
        is_in_choice(route, choice)
      }
    } by {
      is_among(
        query,
        all_fronts,
        max_ties + 1,
        route,
        position,
        choice.itineraries.map(legs => route_of(legs)),
      )
    }
  }
}
