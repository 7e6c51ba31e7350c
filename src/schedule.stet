// A timetable that has been checked and put in order, ready for any number of searches.
part checks/departures, checks/names, checks/surcharges, checks/terminals, proofs/schedule

import json
import ./clock { are_valid_changes, means, read_at, reading }
import ./invalid { Invalid }
import ./local_time { LocalTime, ZonedTime }
import ./name { Name }
import ./spelling { spelling_key }
import ./surcharge { Basis, Surcharge }
import ./tariff { Tariff, WeightBreak }
import ./timetable {
  CarrierListing, ClockChange, DepartureListing, SurchargeListing, Terminal, Timetable,
}
import ./units { Rate }

pub data Carrier {
  name: Name,
  tariff: Tariff,
  refuses: List<Name>,
  surcharges: List<Surcharge> = [],
}

// `carrier`, `from` and `to` are positions in the schedule's lists.
pub data Departure {
  carrier: Size,
  service: Name,
  from: Size,
  to: Size,
  cutoff: ZonedTime,
  departs: ZonedTime,
  arrives: ZonedTime,
  rate: Rate,
  breaks: List<WeightBreak> = [],
}

pub type Schedule {
  pub readonly currency: Name,
  pub readonly cargo_kinds: List<Name>,
  pub readonly terminals: List<Terminal>,
  pub readonly carriers: List<Carrier>,
  pub readonly departures: List<Departure>,
}
  claim @terminals.all_distinct(terminal => terminal.code)
  claim every terminal in @terminals { are_valid_changes(terminal.clock_changes) }
  claim every terminal in @terminals { has_valid_transfer(terminal) }
  claim every departure in @departures { is_sound(departure, @terminals.size, @carriers.size) }
  claim every later in 0..@departures.size {
    every earlier in 0..later {
      @departures[earlier].arrives.utc() <= @departures[later].arrives.utc()
    }
  }

pub spec fn is_sound(departure: Departure, terminal_count: Int, carrier_count: Int) -> Bool {
  departure.carrier < carrier_count
    and departure.from < terminal_count
    and departure.to < terminal_count
    and departure.from != departure.to
    and departure.cutoff.utc() <= departure.departs.utc() < departure.arrives.utc()
}

pub fn Schedule.from_json(text: [u8]) -> Schedule fails json.Error | Invalid {
  claim if succeeds { holds(result, Timetable.from_json(text)) }

  Schedule.of(Timetable.from_json(text))
}

pub fn Schedule.of(given: Timetable) -> Schedule fails Invalid {
  claim succeeds == is_valid(given)
  claim if succeeds { holds(result, given) }

  check_names(given)
  for at, terminal in given.terminals {
    check_changes(at, terminal.clock_changes)
    check_transfer(at, terminal)
  }

  declared = Set.of(given.cargo_kinds)
  terminal_at = positions_by_code(given.terminals)
  var carriers = List<Carrier>(), departures = List<Departure>()
  for at, carrier in given.carriers {
    invariant carriers.size == at
    invariant every done in given.carriers[..at] { is_valid_carrier(done, given) }
    invariant departures.size == given.carriers[..at].sum(done => done.departures.size)
    invariant every departure in departures { is_in_timetable(departure, given) }
    invariant has_listings(departures, given, at)

    prove if is_valid(given) { is_valid_carrier(carrier, given) }
    check_cargo("carriers[{at}].refuses", carrier.refuses, declared)
    surcharges = read_surcharges(at, carrier.surcharges, declared)
    carriers.push(Carrier {
      name: carrier.name,
      tariff: carrier.tariff,
      refuses: carrier.refuses,
      surcharges,
    })

    add_departures(edit departures, at, carrier.departures, given.terminals, terminal_at)
  }

  departures.sort_by_int(departure => departure.arrives.utc())
  Schedule {
    currency: given.currency,
    cargo_kinds: given.cargo_kinds,
    terminals: given.terminals,
    carriers,
    departures,
  }
}

fn positions_by_code(terminals: [Terminal]) -> Map<Str, Size> {
  proved require terminals.all_distinct(terminal => terminal.code)
  claim every at, terminal in terminals { result.get(terminal.code) == at }
  claim every code, at in result { at < terminals.size and terminals[at].code == code }

  var found = Map<Str, Size>()
  found.reserve(terminals.size)
  for at, terminal in terminals { found[terminal.code] = at }

  found
}
