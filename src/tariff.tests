const air = Tariff { divisor: 6000, rounding: :up, step_kg: 0.5 }

test "dense cargo is billed by its actual weight" {
  expect air.charge(100.2, 0.3, 2.5) == Charge {
    volume_weight: 50,
    is_volume_weight_cut: false,
    is_by_volume: false,
    rounded_weight: 100.5,
    chargeable_weight: 100.5,
    freight: 251.25,
    price: 251.25,
  }
}

test "bulky cargo is billed by its volume" {
  expect air.charge(100, 1, 2) == Charge {
    volume_weight: 166.666,
    is_volume_weight_cut: true,
    is_by_volume: true,
    rounded_weight: 167,
    chargeable_weight: 167,
    freight: 334,
    price: 334,
  }
}

test "the volume weight isn't rounded before the carrier's rounding" {
  expect air.charge(1, 0.6, 1).chargeable_weight == 100
  expect air.charge(1, 0.600001, 1).chargeable_weight == 100.5  // 100.00016 kg
}

test "each way of rounding" {
  nearest = Tariff { ..air, rounding: :nearest }
  expect nearest.charge(10.249, 0.001, 1).chargeable_weight == 10
  expect nearest.charge(10.25, 0.001, 1).chargeable_weight == 10.5
  expect Tariff { ..air, rounding: :down }.charge(10.499, 0.001, 1).chargeable_weight == 10
  expect air.charge(10.001, 0.001, 1).chargeable_weight == 10.5
}

test "the minimum weight applies after rounding, and the minimum charge last" {
  tariff = Tariff { ..air, minimum_kg: 45.2, minimum_charge: 75 }
  small = tariff.charge(3, 0.001, 1)
  expect small.chargeable_weight == 45.2 and small.freight == 45.2 and small.price == 75
  expect tariff.charge(3, 0.001, 2).price == 90.4
}

test "with no minimum, a shipment that rounds to 0 kg is billed for one step" {
  charge = Tariff { ..air, rounding: each(Rounding.down, :nearest) }.charge(0.249, 0.001, 9)
  expect charge.rounded_weight == 0 and charge.chargeable_weight == 0.5 and charge.price == 4.5
}

test "one step is still free at a rate of 0" {
  charge = Tariff { ..air, rounding: :down }.charge(0.2, 0.001, 0)
  expect charge.chargeable_weight == 0.5 and charge.price == 0
}

test "half a hundredth rounds up" {
  expect air.charge(1, 0.001, 0.004999).price == 0
  expect air.charge(1, 0.001, 0.005).price == 0.01
}

test "a figure that doesn't fit is refused" {
  expect air.charge(1_000_000_000_000, 1, 1_000_000) fails Overflow {}
  expect Tariff { ..air, divisor: 0.001 }.charge(1, 1_000_000_000, 0) fails Overflow {}
}

test "any numbers give a price or are refused" (
  tariff: Tariff,
  weight: Weight,
  volume: Volume,
  rate: Rate,
) {
  charge = tariff.charge(weight, volume, rate) catch Overflow(_) { return }
  expect charge.price >= tariff.minimum_charge and charge.chargeable_weight >= tariff.minimum_kg
}
