// A carrier's weight rules, and the price that they give for one leg.
//
// A leg's freight is its billed weight times its rate. Its base price is the freight, raised to the
// minimum charge, and its price is the base price plus its surcharges.
//
// All arithmetic is exact. A weight is rounded once, by the carrier's rule, and the freight and
// each surcharge are rounded once, to the nearest hundredth.
import json { Json }
import ./arithmetic {
  Overflow, Rounding, price_by_weight, weight_times_rate, narrow, round_to_step, stepped,
}
import ./surcharge { Surcharge, SurchargeLine, amount_for, are_lines_for }
import ./units { Divisor, Kg, MinimumWeight, Price, Rate, Volume, Weight }

pub data Tariff is Json {
  divisor: Divisor,  // The cubic centimeters that count as one kilogram, such as 6000 by air.
  rounding: Rounding,
  step_kg: Weight,  // The chargeable weight is rounded to a multiple of this.
  minimum_kg: MinimumWeight = 0,
  minimum_charge: Price = 0,  // For each leg.
}

// Another rate for a departure, from this weight up.
pub data WeightBreak is Json { from_kg: Weight, rate_per_kg: Rate }

// The price of one leg, with each step of its working.
pub data Charge {
  volume_weight: Kg,  // Cut to whole grams to be shown. The price comes from the exact weight.
  is_volume_weight_cut: Bool,
  is_by_volume: Bool,  // Whether the volume weight is above the actual weight.
  rounded_weight: Kg,  // The greater of those two, after the carrier's rounding.
  chargeable_weight: Kg,  // After the carrier's minimum weight, or one step in place of 0 kg.
  weight_break: WeightBreak?,  // The one whose rate is used, if any is.
  billed_weight: Kg,  // The chargeable weight, or a heavier break's if that makes the leg cheaper.
  saving: Price,  // What being billed at a heavier break saves, or else 0.
  rate: Rate,  // The break's, or else the departure's own.
  freight: Price,  // The billed weight times the rate.
  base_price: Price,  // The freight after the carrier's minimum charge.
  surcharges: List<SurchargeLine>,  // Those that apply, in the carrier's order.
  price: Price,  // The base price and the surcharges.
}

// The greater of the actual weight and the volume weight, after the carrier's rounding.
pub spec fn rounded_grams(tariff: Tariff, weight: Weight, volume: Volume) -> Int {
  if weight.units * tariff.divisor.units >= volume.units * 1_000_000 {
    stepped(weight.units, 1, tariff.step_kg.units, tariff.rounding)
  } else {
    stepped(volume.units * 1_000_000, tariff.divisor.units, tariff.step_kg.units, tariff.rounding)
  }
}

// A rounded weight after the carrier's minimum, or one step if that would still be nothing.
pub spec fn chargeable_grams(tariff: Tariff, rounded: Int) -> Int {
  raised = max(rounded, tariff.minimum_kg.units)
  if raised == 0 { tariff.step_kg.units } else { raised }
}

// What a leg would cost if it were billed as this weight at this rate, in hundredths.
pub spec fn price_at(tariff: Tariff, grams: Int, rate: Rate, surcharges: [Surcharge]) -> Int {
  opaque

  claim if grams >= 0 { result >= 0 }

  base = max(weight_times_rate(grams, rate), tariff.minimum_charge.units)
  base + surcharges.sum(surcharge => amount_for(surcharge.basis, grams, base))
}

// The last break that a weight reaches.
pub spec fn break_reached(breaks: [WeightBreak], grams: Int) -> WeightBreak? {
  breaks.last_where(listed => listed.from_kg.units <= grams)
}

// What a leg would cost if it were billed as its chargeable weight.
pub spec fn plain_price(
  tariff: Tariff,
  grams: Int,
  rate: Rate,
  breaks: [WeightBreak],
  surcharges: [Surcharge],
) -> Int {
  price_at(tariff, grams, break_reached(breaks, grams)?.rate_per_kg else rate, surcharges)
}

// The least of `plain` and the prices at the breaks that are heavier than `grams`.
pub spec fn lowest_price(
  tariff: Tariff,
  grams: Int,
  plain: Int,
  breaks: [WeightBreak],
  surcharges: [Surcharge],
) -> Int {
  claim min(plain, 0) <= result <= plain

  last = breaks.last() else return plain
  lowest = lowest_price(tariff, grams, plain, breaks[..breaks.size - 1], surcharges)
  if last.from_kg.units <= grams { return lowest }
  min(lowest, price_at(tariff, last.from_kg.units, last.rate_per_kg, surcharges))
}

// A leg's price, in hundredths.
pub spec fn billed_price(
  tariff: Tariff,
  weight: Weight,
  volume: Volume,
  rate: Rate,
  breaks: [WeightBreak],
  surcharges: [Surcharge],
) -> Int {
  opaque

  claim result >= 0

  chargeable = chargeable_grams(tariff, rounded_grams(tariff, weight, volume))
  plain = plain_price(tariff, chargeable, rate, breaks, surcharges)
  lowest_price(tariff, chargeable, plain, breaks, surcharges)
}

// Each break above the chargeable weight costs more than `price`, or as much for no less weight.
pub spec fn beats_breaks(
  billed: Kg,
  price: Price,
  chargeable: Kg,
  tariff: Tariff,
  breaks: [WeightBreak],
  surcharges: [Surcharge],
) -> Bool {
  every listed in breaks {
    if listed.from_kg > chargeable {
      other = price_at(tariff, listed.from_kg.units, listed.rate_per_kg, surcharges)
      other > price.units or other == price.units and listed.from_kg >= billed
    }
  }
}

// The leg is billed as its chargeable weight at the rate which that reaches, or else as a heavier
// break that makes it cheaper, and no other heavier break would be better.
pub spec fn is_best_billing(
  charge: Charge,
  tariff: Tariff,
  rate: Rate,
  breaks: [WeightBreak],
  surcharges: [Surcharge],
) -> Bool {
  chargeable = charge.chargeable_weight
  plain = plain_price(tariff, chargeable.units, rate, breaks, surcharges)
  charge.rate == (charge.weight_break?.rate_per_kg else rate)
    and charge.saving.units == plain - charge.price.units
    and (if charge.billed_weight == chargeable {
      charge.weight_break == break_reached(breaks, chargeable.units)
    } else {
      charge.weight_break is some(used)
        and breaks.has(used)
        and charge.billed_weight == used.from_kg > chargeable
        and charge.price.units < plain
    })
    and beats_breaks(charge.billed_weight, charge.price, chargeable, tariff, breaks, surcharges)
}

// Each figure of the charge follows from the shipment, the tariff and the figures before it.
pub spec fn follows_tariff(
  charge: Charge,
  tariff: Tariff,
  weight: Weight,
  volume: Volume,
  rate: Rate,
  breaks: [WeightBreak],
  surcharges: [Surcharge],
) -> Bool {
  opaque

  charge.volume_weight.units == volume.units * 1_000_000 / tariff.divisor.units
    and charge.is_volume_weight_cut == (volume.units * 1_000_000 % tariff.divisor.units != 0)
    and charge.is_by_volume == (volume.units * 1_000_000 > weight.units * tariff.divisor.units)
    and charge.rounded_weight.units == rounded_grams(tariff, weight, volume)
    and charge.chargeable_weight.units == chargeable_grams(tariff, charge.rounded_weight.units)
    and is_best_billing(charge, tariff, rate, breaks, surcharges)
    and charge.freight.units == weight_times_rate(charge.billed_weight.units, charge.rate)
    and charge.base_price == max(charge.freight, tariff.minimum_charge)
    and are_lines_for(
      charge.surcharges, surcharges, charge.billed_weight.units, charge.base_price.units,
    )
    and charge.price.units
      == charge.base_price.units + charge.surcharges.sum(line => line.amount.units)
}

// Each figure in a leg's working fits in 64 bits. The prices at heavier breaks needn't.
pub spec fn fits(
  tariff: Tariff,
  weight: Weight,
  volume: Volume,
  rate: Rate,
  breaks: [WeightBreak],
  surcharges: [Surcharge],
) -> Bool {
  opaque

  rounded = rounded_grams(tariff, weight, volume)
  volume.units * 1_000_000 / tariff.divisor.units < 1 << 63
    and rounded < 1 << 63
    and plain_price(tariff, chargeable_grams(tariff, rounded), rate, breaks, surcharges) < 1 << 63
}

// A Volume's units are cm³ and a Divisor's are thousandths, so this turns their ratio into grams.
const volume_scale = 1_000_000

// Each of `surcharges` is charged, so pass only those that apply to the cargo, as `Query.charge`
// does.
pub fn Tariff.charge(
  self,
  weight: Weight,
  volume: Volume,
  rate: Rate,
  breaks: [WeightBreak] = [],
  surcharges: [Surcharge] = [],
) -> Charge fails Overflow {
  claim succeeds == fits(self, weight, volume, rate, breaks, surcharges)
  claim if succeeds {
    result.price.units == billed_price(self, weight, volume, rate, breaks, surcharges)
  }

  claim if succeeds {
    follows_tariff(result, self, weight, volume, rate, breaks, surcharges)
  }

  // Whatever the tariff, nothing is billed as 0 kg.
  claim if succeeds { result.billed_weight >= result.chargeable_weight > 0 }

  // The volume weight that's shown is exact, unless it's marked as cut, and then it's under a gram
  // short.
  claim if succeeds {
    missing = volume.units * 1_000_000 - result.volume_weight.units * @divisor.units
    if result.is_volume_weight_cut { 0 < missing < @divisor.units } else { missing == 0 }
  }

  // A carrier that rounds up never bills less than the cargo weighs, by the scale or by volume.
  claim if succeeds and @rounding is :up {
    result.chargeable_weight >= weight
      and result.chargeable_weight.units * @divisor.units >= volume.units * 1_000_000
  }

  // One that rounds down, or to the nearest step, adds nothing or at most half a step to the
  // greater weight.
  claim if succeeds and @rounding is not :up {
    allowed = if @rounding is :nearest { @step_kg.units } else { 0 }
    doubled = 2 * result.rounded_weight.units - allowed
    doubled <= 2 * weight.units or doubled * @divisor.units <= 2 * volume.units * 1_000_000
  }

  // Unless the minimum applies, the chargeable weight isn't a whole step above the greater weight.
  claim if succeeds and result.chargeable_weight > @minimum_kg {
    spare = result.chargeable_weight.units - @step_kg.units
    spare < weight.units or spare * @divisor.units < volume.units * 1_000_000
  }

  // The volume weight in grams is the fraction `scaled_volume / divisor`.
  scaled_volume = i128(volume.units) * volume_scale
  divisor = @divisor.units
  is_by_volume = scaled_volume > i128(weight.units) * divisor
  (grams, per) = if is_by_volume { (scaled_volume, divisor) } else { (i128(weight.units), 1) }

  rounded_weight = Kg.units(narrow(round_to_step(grams, per, @step_kg.units, @rounding)))
  raised_weight = max(rounded_weight, @minimum_kg)
  chargeable_weight = if raised_weight > 0 { raised_weight } else { @step_kg }
  reached = breaks.last_where(listed => listed.from_kg <= chargeable_weight)
  plain = @bill(chargeable_weight, reached?.rate_per_kg else rate, reached, surcharges)
  best = @cheapest_bill(plain, breaks, surcharges)
  Charge {
    volume_weight: Kg.units(narrow(scaled_volume / divisor)),
    is_volume_weight_cut: scaled_volume % divisor != 0,
    is_by_volume,
    rounded_weight,
    chargeable_weight,
    weight_break: best.weight_break,
    billed_weight: best.weight,
    saving: plain.price - best.price,
    rate: best.rate,
    freight: best.freight,
    base_price: best.base_price,
    surcharges: @surcharge_lines(best, surcharges),
    price: best.price,
  }
}

// One way to bill a leg.
data Bill {
  weight: Weight,
  rate: Rate,
  weight_break: WeightBreak?,
  freight: Price,
  base_price: Price,
  price: Price,
}

// The bill's figures follow from its weight and its rate.
spec fn adds_up(bill: Bill, tariff: Tariff, surcharges: [Surcharge]) -> Bool {
  bill.freight.units == weight_times_rate(bill.weight.units, bill.rate)
    and bill.base_price == max(bill.freight, tariff.minimum_charge)
    and bill.price.units == price_at(tariff, bill.weight.units, bill.rate, surcharges)
}

fn Tariff.bill(
  self,
  weight: Weight,
  rate: Rate,
  weight_break: WeightBreak?,
  surcharges: [Surcharge],
) -> Bill {
  claim succeeds == (price_at(self, weight.units, rate, surcharges) < 1 << 63)
  claim if succeeds {
    result.weight == weight
      and result.rate == rate
      and result.weight_break == weight_break
      and adds_up(result, self, surcharges)
  }

  freight = price_by_weight(weight, rate)
  base_price = max(freight, @minimum_charge)
  var price = base_price
  for at, surcharge in surcharges {
    invariant price.units
      == base_price.units
        + surcharges[..at].sum(done => amount_for(done.basis, weight.units, base_price.units))

    price = price.checked_add(surcharge.basis.amount(weight, base_price)) else fail Overflow {}
  }

  Bill { weight, rate, weight_break, freight, base_price, price }
}

// The bill is for one of the breaks, which is heavier than `plain` and costs less.
spec fn is_cheaper_break(
  bill: Bill,
  plain: Bill,
  tariff: Tariff,
  breaks: [WeightBreak],
  surcharges: [Surcharge],
) -> Bool {
  bill.weight_break is some(used)
    and breaks.has(used)
    and bill.weight == used.from_kg > plain.weight
    and bill.rate == used.rate_per_kg
    and bill.price < plain.price
    and adds_up(bill, tariff, surcharges)
}

// Returns the cheapest of `plain` and the bills at heavier breaks, or of equal ones the lightest.
fn Tariff.cheapest_bill(self, plain: Bill, breaks: [WeightBreak], surcharges: [Surcharge]) -> Bill {
  claim result.price.units
    == lowest_price(self, plain.weight.units, plain.price.units, breaks, surcharges)
  claim result == plain or is_cheaper_break(result, plain, self, breaks, surcharges)
  claim beats_breaks(result.weight, result.price, plain.weight, self, breaks, surcharges)

  var best = plain
  for listed in breaks {
    if listed.from_kg <= plain.weight { continue }

    // A price that doesn't fit is above the plain one, which does.
    bill = @bill(listed.from_kg, listed.rate_per_kg, listed, surcharges) catch Overflow(_) {
      continue
    }

    if (bill.price, bill.weight) < (best.price, best.weight) { best = bill }
  }

  best
}

fn Tariff.surcharge_lines(self, bill: Bill, surcharges: [Surcharge]) -> List<SurchargeLine> {
  proved require adds_up(bill, self, surcharges)
  claim succeeds
  claim if succeeds {
    are_lines_for(result, surcharges, bill.weight.units, bill.base_price.units)
      and bill.price.units == bill.base_price.units + result.sum(line => line.amount.units)
  }

  surcharges.map(surcharge => SurchargeLine {
    name: surcharge.name,
    basis: surcharge.basis,
    amount: surcharge.basis.amount(bill.weight, bill.base_price),
  })
}
