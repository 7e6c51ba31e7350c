// Carriers' schedules as the user gives them, in JSON or in code. `Schedule.of` checks that the
// parts fit together.
//
// Apart from `clock_changes`, nothing that keeps cargo safe has a default, so a forgotten field is
// an error and not a guess.
import json { Json }
import ./handling { Handling }
import ./local_time { LocalTime, UtcOffset }
import ./name { Cargo, Name }
import ./surcharge { Percentage }
import ./tariff { Tariff, WeightBreak }
import ./units { Price, Rate }

pub type Minutes = Int where it >= 0, "can't be negative"

pub data Timetable is Json {
  currency: Name,           // Every rate and amount is in this one.
  cargo_kinds: List<Name>,  // Declared, so that a misspelled kind can't slip past a refusal.
  terminals: List<Terminal>,
  carriers: List<CarrierListing>,
}

pub data Terminal {
  code: Name,
  utc_offset: UtcOffset,      // Until the first change of the clocks.
  transfer_minutes: Minutes,  // From cargo's arrival until it can be handed in for another leg.
  clock_changes: List<ClockChange> = [],
  handling: Handling? = none,

  // Takes the place of `transfer_minutes` between two legs of one carrier, and can't be above it.
  same_carrier_minutes: Minutes? = none,
}

Terminal is Json { null_is_none = false }

pub data ClockChange is Json {
  at: LocalTime,          // On the clock that's in force before the change.
  utc_offset: UtcOffset,  // From that very instant until the next change.
}

pub data CarrierListing is Json {
  name: Name,
  tariff: Tariff,
  refuses: List<Name>,
  departures: List<DepartureListing>,
  surcharges: List<SurchargeListing> = [],
}

// It needs exactly one of the three amounts.
pub data SurchargeListing {
  name: Name,  // It needn't be unique.
  per_kg: Rate? = none,
  percent: Percentage? = none,
  flat: Price? = none,
  cargo: Cargo? = none,  // Without this, it applies to every shipment.
}

SurchargeListing is Json { null_is_none = false }

pub data DepartureListing is Json {
  service: Name,  // A flight or voyage number, which may recur at other times or terminals.
  from: Name,
  to: Name,
  cutoff: LocalTime,               // At `from`.
  departs: LocalTime,              // At `from`.
  arrives: LocalTime,              // At `to`.
  rate_per_kg: Rate,               // Below the first break.
  breaks: List<WeightBreak> = [],  // From the lightest to the heaviest.
}

pub fn Timetable.from_json(text: [u8]) -> Timetable fails json.Error {
  // Nothing is added to what std's strict reader finds, or dropped from it.
  claim if succeeds { result == json.decode_strict<Timetable>(text) }

  json.decode_strict<Timetable>(text)
}
