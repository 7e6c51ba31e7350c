// Finds every freight itinerary that no other beats on price and arrival time.
//
// This is what other projects import. The code, its comments and its proofs are in src/.
pub module

import ./src/arithmetic
import ./src/handling
import ./src/invalid
import ./src/local_time
import ./src/name
import ./src/query as queries
import ./src/recheck
import ./src/report
import ./src/schedule
import ./src/search as searching
import ./src/surcharge
import ./src/tariff
import ./src/timetable
import ./src/units

// What carriers offer, as it's given.
pub type Timetable = timetable.Timetable
pub type Terminal = timetable.Terminal
pub type ClockChange = timetable.ClockChange
pub type Handling = handling.Handling
pub type CarrierListing = timetable.CarrierListing
pub type DepartureListing = timetable.DepartureListing
pub type SurchargeListing = timetable.SurchargeListing
pub type Tariff = tariff.Tariff
pub type Rounding = arithmetic.Rounding
pub type WeightBreak = tariff.WeightBreak

// A timetable that has been checked, and a shipment to search it for.
pub type Schedule = schedule.Schedule
pub type Carrier = schedule.Carrier
pub type Departure = schedule.Departure
pub type Surcharge = surcharge.Surcharge
pub type Basis = surcharge.Basis
pub type Shipment = queries.Shipment
pub type Query = queries.Query

// What a search finds.
pub type Choice = searching.Choice
pub type Itinerary = searching.Itinerary
pub type Leg = searching.Leg
pub type Charge = tariff.Charge
pub type SurchargeLine = surcharge.SurchargeLine
pub type Fee = handling.Fee

// Why input is refused.
pub type Invalid = invalid.Invalid
pub type Problem = invalid.Problem
pub type TooLarge = queries.TooLarge
pub type WrongChoice = recheck.WrongChoice
pub type Overflow = arithmetic.Overflow  // From `Tariff.charge`, which has no departure to name.

// Single values.
pub type Name = name.Name
pub type Minutes = timetable.Minutes
pub type Cargo = name.Cargo
pub type TieLimit = searching.TieLimit
pub type LocalTime = local_time.LocalTime
pub type ZonedTime = local_time.ZonedTime
pub type UtcOffset = local_time.UtcOffset
pub type UtcMinute = local_time.UtcMinute
pub type MinuteOfDay = local_time.MinuteOfDay
pub type Weight = units.Weight
pub type MinimumWeight = units.MinimumWeight
pub type Volume = units.Volume
pub type Divisor = units.Divisor
pub type Rate = units.Rate
pub type Price = units.Price
pub type Percentage = surcharge.Percentage

// The units of those values.
pub type Kg = units.Kg
pub type CubicMeters = units.CubicMeters
pub type CubicCmPerKg = units.CubicCmPerKg
pub type Money = units.Money
pub type MoneyPerKg = units.MoneyPerKg
pub type Percent = surcharge.Percent

// Returns the choices from the earliest to the cheapest, each with up to `max_ties` itineraries.
pub fn search(query: Query, max_ties: TieLimit = searching.default_ties) -> List<Choice>
    fails TooLarge {
  claim same as searching.search

  searching.search(query, max_ties)
}

// Words the choices as the command does, and passes the text to `add` a piece at a time. Fails
// before any text if a choice isn't workable, or isn't rightly priced, for this query.
pub fn write_report<E>(query: Query, choices: [Choice], add: fn([u8]) fails E)
    fails E | WrongChoice {
  recheck.check_choices(query, choices)
  report.write(query, choices, add)
}
