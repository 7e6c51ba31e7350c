import ./surcharge { Basis }
import ./units { Money }

const air = Tariff { divisor: 6000, rounding: :up, step_kg: 0.5 }

test "dense cargo is billed by its actual weight" {
  expect air.charge(100.2, 0.3, 2.5) == Charge {
    volume_weight: 50,
    is_volume_weight_cut: false,
    is_by_volume: false,
    rounded_weight: 100.5,
    chargeable_weight: 100.5,
    weight_break: none,
    billed_weight: 100.5,
    saving: 0,
    rate: 2.5,
    freight: 251.25,
    base_price: 251.25,
    surcharges: [],
    price: 251.25,
  }
}

test "bulky cargo is billed by its volume" {
  expect air.charge(100, 1, 2) == Charge {
    volume_weight: 166.666,
    is_volume_weight_cut: true,
    is_by_volume: true,
    rounded_weight: 167,
    chargeable_weight: 167,
    weight_break: none,
    billed_weight: 167,
    saving: 0,
    rate: 2,
    freight: 334,
    base_price: 334,
    surcharges: [],
    price: 334,
  }
}

test "the volume weight isn't rounded before the carrier's rounding" {
  expect air.charge(1, 0.6, 1).chargeable_weight == 100
  expect air.charge(1, 0.600001, 1).chargeable_weight == 100.5  // 100.00016 kg
}

test "a weight is rounded up, down or to the nearest step, as the tariff says" {
  nearest = Tariff { ..air, rounding: :nearest }
  expect nearest.charge(10.249, 0.001, 1).chargeable_weight == 10
  expect nearest.charge(10.25, 0.001, 1).chargeable_weight == 10.5
  expect Tariff { ..air, rounding: :down }.charge(10.499, 0.001, 1).chargeable_weight == 10
  expect air.charge(10.001, 0.001, 1).chargeable_weight == 10.5
}

test "the minimum weight applies after rounding, and the minimum charge last" {
  tariff = Tariff { ..air, minimum_kg: 45.2, minimum_charge: 75 }
  small = tariff.charge(3, 0.001, 1)
  expect small.chargeable_weight == 45.2 and small.freight == 45.2 and small.price == 75
  expect tariff.charge(3, 0.001, 2).price == 90.4
}

test "with no minimum, a shipment that rounds to 0 kg is billed for one step" {
  charge = Tariff { ..air, rounding: each(Rounding.down, :nearest) }.charge(0.249, 0.001, 9)
  expect charge.rounded_weight == 0 and charge.chargeable_weight == 0.5 and charge.price == 4.5
}

test "one step is still free at a rate of 0" {
  charge = Tariff { ..air, rounding: :down }.charge(0.2, 0.001, 0)
  expect charge.chargeable_weight == 0.5 and charge.price == 0
}

test "half a hundredth rounds up" {
  expect air.charge(1, 0.001, 0.004999).price == 0
  expect air.charge(1, 0.001, 0.005).price == 0.01
}

test "a figure that doesn't fit is refused" {
  expect air.charge(1_000_000_000_000, 1, 1_000_000) fails Overflow {}
  expect Tariff { ..air, divisor: 0.001 }.charge(1, 1_000_000_000, 0) fails Overflow {}
}

fn from(from_kg: Weight, rate_per_kg: Rate) -> WeightBreak { WeightBreak { from_kg, rate_per_kg } }

test "a break is reached by the chargeable weight, even if its rate is dearer" {
  breaks = [from(50, 3), from(100, 9)]
  expect air.charge(49.5, 0.001, 2, breaks).price == 99
  expect air.charge(49.501, 0.001, 2, breaks).price == 150
  expect air.charge(1, 0.6, 2, breaks).price == 900
  expect Tariff { ..air, minimum_kg: 100 }.charge(1, 0.001, 2, breaks).price == 900
}

test "a heavier break is billed as it's written, and can lie beyond a dearer one" {
  charge = air.charge(10, 0.001, 9, [from(20, 9), from(30.123, 1), from(40, 1)])
  expect charge.weight_break == from(30.123, 1) and charge.billed_weight == 30.123
  expect charge.price == 30.12 and charge.saving == 59.88
}

test "of equal prices, the lightest weight is billed" {
  expect air.charge(10, 0.001, 2, [from(20, 1)]).weight_break is none
  expect air.charge(10, 0.001, 3, [from(20, 1), from(40, 0.5)]).billed_weight == 20

  charge = Tariff { ..air, minimum_charge: 25 }.charge(10, 0.001, 3, [from(20, 1), from(40, 0)])
  expect charge.billed_weight == 20 and charge.price == 25 and charge.saving == 5
}

test "only the price at the chargeable weight has to fit" {
  huge: Rate = 999_999_999_999
  expect air.charge(10, 0.001, 2, [from(100_000, huge), from(200_000, 0)]).price == 0
  expect air.charge(100_000, 0.001, huge, [from(1, huge), from(2, 1)]).price == 100_000
  expect air.charge(100_000, 0.001, huge, [from(200_000, 1)]) fails Overflow {}
}

fn extras(bases: [Basis]) -> List<Surcharge> {
  bases.map(basis => Surcharge { name: "Extra", basis, cargo: none })
}

test "each surcharge is rounded by itself, and a percentage is of the base price alone" {
  charge = air.charge(1, 0.001, 1, surcharges: extras([
    :flat(100),
    :percent(0.5),
    :percent(0.5),
    :percent(0.499),
    :per_kg(0.005),
    :per_kg(0.004999),
    :percent(250),
  ]))
  expect charge.surcharges.map(line => line.amount) == [100, 0.01, 0.01, 0, 0.01, 0, 2.5]
  expect charge.price == 103.53
}

test "surcharges don't count toward the minimum charge" {
  charge = Tariff { ..air, minimum_charge: 50 }.charge(10, 0.001, 1, surcharges: extras([
    :flat(60),
    :percent(10),
  ]))
  expect charge.freight == 10 and charge.base_price == 50 and charge.price == 115
}

test "a surcharge that's too large is refused, unless it's on a heavier break" {
  most = Money.units(Int.max_value())
  expect air.charge(1, 0.001, 0, surcharges: extras([:flat(most)])).price == most

  basis = each(Basis.flat(most), :percent(999_999_999_999_999), :per_kg(999_999_999_999))
  expect air.charge(100_000, 0.001, 1, surcharges: extras([basis])) fails Overflow {}
  expect air.charge(1, 0.001, 0, [from(100_000, 1)], extras([basis])).weight_break is none
}

test "any numbers give a price or are refused" (
  tariff: Tariff,
  weight: Weight,
  volume: Volume,
  rate: Rate,
  breaks: List<WeightBreak>,
  surcharges: List<Surcharge>,
) {
  charge = tariff.charge(weight, volume, rate, breaks, surcharges) catch Overflow(_) { return }
  expect charge.price >= tariff.minimum_charge and charge.chargeable_weight >= tariff.minimum_kg
}
