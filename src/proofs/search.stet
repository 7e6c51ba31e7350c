// The terms of the search's claims.
part of search

pub spec fn route_of(legs: [Leg]) -> [Size] { legs.map(leg => leg.departure) }

// The itinerary is workable, really has the choice's price and arrival, and shows each leg's
// working.
pub spec fn delivers(query: Query, legs: [Leg], price: Price, arrives: Int) -> Bool {
  is_workable(query, route_of(legs))
    and price_of(query, route_of(legs)) == price.units
    and arrival_of(query, route_of(legs)) == arrives
    and every leg in legs { is_charge_for(query, leg.departure, leg.charge) }
}

pub spec fn is_real(query: Query, choice: Choice) -> Bool {
  choice.itineraries.size > 0 and every legs in choice.itineraries {
    delivers(query, legs, choice.price, choice.arrives.utc())
  }
}

// Each choice is later and cheaper than those before it.
pub spec fn are_trade_offs(choices: [Choice]) -> Bool {
  every later in 0..choices.size {
    every earlier in 0..later {
      choices[earlier].arrives.utc() < choices[later].arrives.utc()
        and choices[earlier].price > choices[later].price
    }
  }
}

// Some choice is at least as good as this arrival and price.
pub spec fn has_match(choices: [Choice], arrives: Int, price: Int) -> Bool {
  any choice in choices {
    choice.arrives.utc() <= arrives and choice.price.units <= price
  }
}

// This route beats none of the itineraries that are shown.
pub spec fn beats_none(query: Query, route: [Size], choices: [Choice]) -> Bool {
  every choice in choices {
    every legs in choice.itineraries { not beats(query, route, route_of(legs)) }
  }
}

// An itinerary that's shown either beats this route, or has just its price and arrival.
pub spec fn is_shown_or_beaten(query: Query, route: [Size], choices: [Choice]) -> Bool {
  any choice in choices {
    choice.itineraries.size > 0
      and (beats(query, route_of(choice.itineraries[0]), route)
        or ties(query, route_of(choice.itineraries[0]), route))
  }
}

proof fn is_settled_by_match(query: Query, route: [Size], choices: [Choice]) {
  require are_trade_offs(choices), every choice in choices { is_real(query, choice) }
  require has_match(choices, arrival_of(query, route), price_of(query, route))
  claim beats_none(query, route, choices)
  claim is_shown_or_beaten(query, route, choices)
}
