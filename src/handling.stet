// What a terminal charges each time that cargo passes through it.
import json { Json }
import ./arithmetic { price_by_weight, weight_times_rate }
import ./units { Price, Rate, Weight }

pub data Handling is Json {
  per_kg: Rate,  // On the actual weight.
  minimum_charge: Price = 0,
}

// The fee for one visit, with its working.
pub data Fee {
  rate: Rate,
  by_weight: Price,  // The actual weight times the rate.
  price: Price,      // After the terminal's minimum charge.
}

// A fee, in hundredths.
pub spec fn fee_for(handling: Handling, weight: Weight) -> Int {
  max(weight_times_rate(weight.units, handling.per_kg), handling.minimum_charge.units)
}

internal fn Handling.fee(self, weight: Weight) -> Fee {
  claim succeeds == (fee_for(self, weight) < 1 << 63)
  claim if succeeds {
    result.rate == @per_kg
      and result.by_weight.units == weight_times_rate(weight.units, @per_kg)
      and result.price.units == fee_for(self, weight)
  }

  by_weight = price_by_weight(weight, @per_kg)
  Fee { rate: @per_kg, by_weight, price: max(by_weight, @minimum_charge) }
}
