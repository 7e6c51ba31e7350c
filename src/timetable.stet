// Carriers' schedules as the user gives them, in JSON or in code. `Schedule.of` checks that the
// parts fit together.
//
// Apart from `clock_changes`, nothing that keeps cargo safe has a default, so a forgotten field is
// an error and not a guess.
import json { Json }
import unicode
import ./handling { Handling }
import ./local_time { LocalTime, UtcOffset }
import ./surcharge { Percentage }
import ./tariff { Price, Rate, Tariff, WeightBreak }

// Names are compared exactly, and printed as they are.
pub type Name = Text where is_name(it), "can't be blank or hold control characters"

pub fn is_name(text: Str) -> Bool {
  not text.is_blank() and not text.chars.any(char => char.is_unsafe_to_print())
}

// Two names have the same key if they differ only in case or spacing.
pub fn spelling_key(name: Str) -> Text {
  var joined = ""
  for char in name.chars {
    is_zero_width = char is '\u{200b}'..='\u{200d}' | '\u{2060}' | '\u{feff}'
    if not char.is_space() and not is_zero_width { joined.push_char(char) }
  }

  if joined.is_ascii() { return joined.lower_ascii() }  // The same key as below, but sooner.

  // Going by way of capitals pairs the Turkish ı with I, which name_key alone wouldn't.
  folded = unicode.name_key(unicode.upper(joined))

  // In capitals, an iota subscript becomes a full iota, and takes any accent that was typed after
  // it. So each iota is made a subscript, which `nfd` puts after the accents on both sides.
  without_own_dots(unicode.nfd(unicode.nfd(folded).replace("ι", "\u{345}")))
}

const dot_above = '\u{307}'

// Drops the dot that a change of case can add to an i or a j, from text in NFD. Turkish writes it
// on a capital İ, and Lithuanian on a small i or j that has an accent above.
fn without_own_dots(text: Str) -> Text {
  chars = text.char_list()
  var kept = "", beneath = ' '  // What a dot would sit on, if it came next.
  for at, char in chars {
    if char == dot_above {
      has_accent = chars.get(at + 1) is some(next) and unicode.category(next) is :nonspacing_mark
      if beneath == 'i' or beneath == 'j' and has_accent { continue }
    }

    kept.push_char(char)
    if beneath is not 'i' | 'j' or not leaves_top_free(char) { beneath = char }
  }

  kept
}

// NFD puts an accent ahead of a dot above just if it sits lower on the letter.
fn leaves_top_free(char: Char) -> Bool {
  not unicode.nfd("{dot_above}{char}").starts_with("{dot_above}")
}

pub type Cargo = List<Name> where it.size > 0, "must name at least one kind"

pub type Minutes = Int where it >= 0, "can't be negative"

pub data Timetable is Json {
  currency: Name,           // Every rate and amount is in this one.
  cargo_kinds: List<Name>,  // Declared, so that a misspelled kind can't slip past a refusal.
  terminals: List<Terminal>,
  carriers: List<CarrierListing>,
}

pub data Terminal {
  code: Name,
  utc_offset: UtcOffset,      // Until the first change of the clocks.
  transfer_minutes: Minutes,  // From cargo's arrival until it can be handed in for another leg.
  clock_changes: List<ClockChange> = [],
  handling: Handling? = none,

  // Takes the place of `transfer_minutes` between two legs of one carrier, and can't be above it.
  same_carrier_minutes: Minutes? = none,
}

Terminal is Json { null_is_none = false }

pub data ClockChange is Json {
  at: LocalTime,          // On the clock that's in force before the change.
  utc_offset: UtcOffset,  // From that very instant until the next change.
}

pub data CarrierListing is Json {
  name: Name,
  tariff: Tariff,
  refuses: List<Name>,
  departures: List<DepartureListing>,
  surcharges: List<SurchargeListing> = [],
}

// It needs exactly one of the three amounts.
pub data SurchargeListing {
  name: Name,  // It needn't be unique.
  per_kg: Rate? = none,
  percent: Percentage? = none,
  flat: Price? = none,
  cargo: Cargo? = none,  // Without this, it applies to every shipment.
}

SurchargeListing is Json { null_is_none = false }

pub data DepartureListing is Json {
  service: Name,  // A flight or voyage number, which may recur at other times or terminals.
  from: Name,
  to: Name,
  cutoff: LocalTime,               // At `from`.
  departs: LocalTime,              // At `from`.
  arrives: LocalTime,              // At `to`.
  rate_per_kg: Rate,               // Below the first break.
  breaks: List<WeightBreak> = [],  // From the lightest to the heaviest.
}

pub fn Timetable.from_json(text: [u8]) -> Timetable fails json.Error {
  // Nothing is added to what std's strict reader finds, or dropped from it.
  claim if succeeds { result == json.decode_strict<Timetable>(text) }

  json.decode_strict<Timetable>(text)
}
