// The exact numbers that weights, volumes and money are given in.

pub type Kg = Decimal(3)
pub type CubicMeters = Decimal(6)
pub type Money = Decimal(2)
pub type CubicCmPerKg = Decimal(3)
pub type MoneyPerKg = Decimal(6)

pub type Weight = Kg where it > 0, "must be above 0"
pub type MinimumWeight = Kg where it >= 0, "can't be negative"
pub type Volume = CubicMeters where it > 0, "must be above 0"
pub type Price = Money where it >= 0, "can't be negative"
pub type Divisor = CubicCmPerKg where it > 0, "must be above 0"
pub type Rate = MoneyPerKg where it >= 0, "can't be negative"
