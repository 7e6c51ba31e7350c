// The exact multiplying and rounding that tariffs, surcharges and handling share.
import ./units { Money, Price, Rate, Weight }

// `nearest` takes a weight that's exactly halfway to the step above.
pub type Rounding = up | nearest | down

// A weight or a price doesn't fit in 64 bits.
pub data Overflow {}

// The fraction `grams / per`, as a multiple of `step`.
pub spec fn stepped(grams: Int, per: Int, step: Int, rounding: Rounding) -> Int {
  unit = per * step
  if unit <= 0 { return 0 }
  match rounding {
    :up => (grams + unit - 1) / unit * step
    :nearest => (2 * grams + unit) / (2 * unit) * step
    :down => grams / unit * step
  }
}

// A weight times a rate, in hundredths.
pub spec fn weight_times_rate(grams: Int, rate: Rate) -> Int {
  stepped(grams * rate.units, 10_000_000, 1, :nearest)
}

// Rounds the fraction `grams / per` to a multiple of `step`.
internal fn round_to_step(grams: i128, per: Int, step: Int, rounding: Rounding) -> i128 {
  require 0 <= grams <= 1 << 100, per > 0, step > 0
  claim result == stepped(grams, per, step, rounding)

  unit = i128(per) * step
  left_over = grams % unit
  goes_up = match rounding {
    :up => left_over > 0
    :nearest => left_over >= unit - left_over
    :down => false
  }

  (grams / unit + if goes_up { 1 } else { 0 }) * step
}

// Grams times a Rate's millionths, divided by this, are hundredths.
const rate_scale = 10_000_000

// A weight times a rate, to the nearest hundredth.
internal fn price_by_weight(weight: Weight, rate: Rate) -> Price {
  claim succeeds == (weight_times_rate(weight.units, rate) < 1 << 63)
  claim if succeeds { result.units == weight_times_rate(weight.units, rate) }

  round_price(i128(weight.units) * rate.units, rate_scale)
}

// Rounds the fraction `hundredths / per`, with halves going up.
internal fn round_price(hundredths: i128, per: Int) -> Price {
  Money.units(narrow((hundredths + per / 2) / per))
}

internal fn narrow(units: i128) -> Int { Int.of(units) else fail Overflow {} }
