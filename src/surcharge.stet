// What a carrier adds to the base price of each of its legs.
import ./arithmetic { price_by_weight, weight_times_rate, round_price, stepped }
import ./name { Cargo, Name }
import ./units { Price, Rate, Weight }

pub type Percent = Decimal(3)
pub type Percentage = Percent where it >= 0, "can't be negative"

pub type Basis =
  | per_kg(Rate)         // On the weight that's billed.
  | percent(Percentage)  // Of the base price, which is the freight after the minimum charge.
  | flat(Price)

// With `cargo`, it only applies to a shipment that has any of those kinds.
pub data Surcharge { name: Name, basis: Basis, cargo: Cargo? }

// What one surcharge comes to on one leg.
pub data SurchargeLine { name: Name, basis: Basis, amount: Price }

pub spec fn applies(surcharge: Surcharge, cargo: [Name]) -> Bool {
  kinds = surcharge.cargo else return true
  any kind in kinds { cargo.has(kind) }
}

// A surcharge in hundredths, on a leg that's billed as `grams` and has the base price `base`.
pub spec fn amount_for(basis: Basis, grams: Int, base: Int) -> Int {
  opaque

  claim if grams >= 0 and base >= 0 { result >= 0 }

  match basis {
    :per_kg(rate) => weight_times_rate(grams, rate)
    :percent(percentage) => stepped(base * percentage.units, 100_000, 1, :nearest)
    :flat(amount) => amount.units
  }
}

// There's one line for each of the surcharges, in their order, and no other.
pub spec fn are_lines_for(
  lines: [SurchargeLine],
  surcharges: [Surcharge],
  grams: Int,
  base: Int,
) -> Bool {
  lines.size == surcharges.size and every at, line in lines {
    line.name == surcharges[at].name
      and line.basis == surcharges[at].basis
      and line.amount.units == amount_for(line.basis, grams, base)
  }
}

internal fn Surcharge.applies_to(self, cargo: Set<Name>) -> Bool {
  kinds = @cargo else return true
  kinds.any(kind => cargo.has(kind))
}

// Hundredths times a Percent's thousandths, divided by this, are hundredths.
const percent_scale = 100_000

internal fn Basis.amount(self, billed_weight: Weight, base_price: Price) -> Price {
  claim succeeds == (amount_for(self, billed_weight.units, base_price.units) < 1 << 63)
  claim if succeeds {
    result.units == amount_for(self, billed_weight.units, base_price.units)
  }

  match self {
    :per_kg(rate) => price_by_weight(billed_weight, rate)
    :percent(percentage) => round_price(i128(base_price.units) * percentage.units, percent_scale)
    :flat(amount) => amount
  }
}
