// A timetable that has been checked and put in order, ready for any number of searches.
part proofs/schedule

import json
import ./clock { are_valid_changes, means, read_at, reading }
import ./invalid { Invalid }
import ./local_time { LocalTime, ZonedTime }
import ./spelling { spelling_key }
import ./surcharge { Basis, Surcharge }
import ./tariff { Rate, Tariff, WeightBreak }
import ./timetable {
  CarrierListing, ClockChange, DepartureListing, Name, SurchargeListing, Terminal, Timetable,
}

pub data Carrier {
  name: Name,
  tariff: Tariff,
  refuses: List<Name>,
  surcharges: List<Surcharge> = [],
}

// `carrier`, `from` and `to` are positions in the schedule's lists.
pub data Departure {
  carrier: Size,
  service: Name,
  from: Size,
  to: Size,
  cutoff: ZonedTime,
  departs: ZonedTime,
  arrives: ZonedTime,
  rate: Rate,
  breaks: List<WeightBreak> = [],
}

pub type Schedule {
  pub readonly currency: Name,
  pub readonly cargo_kinds: List<Name>,
  pub readonly terminals: List<Terminal>,
  pub readonly carriers: List<Carrier>,
  pub readonly departures: List<Departure>,
}
  claim @terminals.all_distinct(terminal => terminal.code)
  claim every terminal in @terminals { are_valid_changes(terminal.clock_changes) }
  claim every terminal in @terminals { has_valid_transfer(terminal) }
  claim every departure in @departures { is_sound(departure, @terminals.size, @carriers.size) }
  claim every later in 0..@departures.size {
    every earlier in 0..later {
      @departures[earlier].arrives.utc() <= @departures[later].arrives.utc()
    }
  }

pub spec fn is_sound(departure: Departure, terminal_count: Int, carrier_count: Int) -> Bool {
  departure.carrier < carrier_count
    and departure.from < terminal_count
    and departure.to < terminal_count
    and departure.from != departure.to
    and departure.cutoff.utc() <= departure.departs.utc() < departure.arrives.utc()
}

pub fn Schedule.from_json(text: [u8]) -> Schedule fails json.Error | Invalid {
  claim if succeeds { holds(result, Timetable.from_json(text)) }

  Schedule.of(Timetable.from_json(text))
}

pub fn Schedule.of(given: Timetable) -> Schedule fails Invalid {
  claim succeeds == is_valid(given)
  claim if succeeds { holds(result, given) }

  terminal_at = positions("terminals", given.terminals.map(terminal => terminal.code))
  _ = positions("carriers", given.carriers.map(carrier => carrier.name))
  check_spellings(given)
  declared = Set.of(given.cargo_kinds)
  for at, terminal in given.terminals {
    check_changes(at, terminal.clock_changes)
    check_transfer(at, terminal)
  }

  var carriers = List<Carrier>(), departures = List<Departure>()
  for at, carrier in given.carriers {
    invariant carriers.size == at
    invariant every done in given.carriers[..at] { is_valid_carrier(done, given) }
    invariant departures.size == given.carriers[..at].sum(done => done.departures.size)
    invariant every departure in departures { is_listed(departure, given) }
    invariant has_listings(departures, given, at)

    prove if is_valid(given) { is_valid_carrier(carrier, given) }
    check_cargo("carriers[{at}].refuses", carrier.refuses, declared)
    surcharges = read_surcharges(at, carrier.surcharges, declared)
    carriers.push(Carrier {
      name: carrier.name,
      tariff: carrier.tariff,
      refuses: carrier.refuses,
      surcharges,
    })

    add_departures(edit departures, at, carrier.departures, given.terminals, terminal_at)
  }

  departures.sort_by_int(departure => departure.arrives.utc())
  Schedule {
    currency: given.currency,
    cargo_kinds: given.cargo_kinds,
    terminals: given.terminals,
    carriers,
    departures,
  }
}

// Maps each name to its position, and fails if one is repeated.
fn positions(path: Str, names: [Name]) -> Map<Text, Size> {
  claim succeeds == names.all_distinct(name => name)
  claim if succeeds {
    every at, name in names { result.get(name) == at }
  }

  claim if succeeds {
    every name, at in result { at < names.size and names[at] == name }
  }

  var found = Map<Text, Size>()
  for at, name in names {
    invariant every seen, position in found { position < at and names[position] == seen }

    if found.has(name) {
      fail Invalid { path: "{path}[{at}]", problem: :repeated(name) }
    }

    found[name] = at
  }

  found
}

// Names are compared exactly from here on, so a second spelling of a kind or a carrier would slip
// past a refusal, and one of a terminal would hide connections.
fn check_spellings(given: Timetable) {
  claim succeeds == has_one_spelling_of_each(given)

  if second_spelling(given.cargo_kinds) is some((at, kind, earlier)) {
    fail Invalid { path: "cargo_kinds[{at}]", problem: :look_alike_cargo(kind, earlier) }
  }

  if second_spelling(given.terminals.map(terminal => terminal.code)) is some((at, code, earlier)) {
    fail Invalid { path: "terminals[{at}].code", problem: :look_alike_name(code, earlier) }
  }

  if second_spelling(given.carriers.map(carrier => carrier.name)) is some((at, name, earlier)) {
    fail Invalid { path: "carriers[{at}].name", problem: :look_alike_name(name, earlier) }
  }
}

// Finds the first name that differs from an earlier one only in case or spacing, and returns its
// position and both spellings.
fn second_spelling(names: [Name]) -> (Size, Name, Name)? {
  claim (result is none) == are_spelled_one_way(names)

  var first_at = Map<Text, Size>()
  for at, name in names {
    invariant every key, first in first_at { first < at and spelling_key(names[first]) == key }
    invariant every done in names[..at] {
      first_at.get(spelling_key(done)) is some(first) and names[first] == done
    }

    earlier = names[first_at.get_or_insert(spelling_key(name), at)]
    if name != earlier { return (at, name, earlier) }
  }

  none
}

// Fails unless each of `kinds` is declared.
pub fn check_cargo(path: Str, kinds: [Name], declared: Set<Name>) {
  claim succeeds == every kind in kinds { declared.has(kind) }

  for at, kind in kinds {
    if not declared.has(kind) {
      fail Invalid { path: "{path}[{at}]", problem: :unknown_cargo(kind) }
    }
  }
}

fn read_surcharges(
  carrier: Size,
  listings: [SurchargeListing],
  declared: Set<Name>,
) -> List<Surcharge> {
  claim succeeds == every listing in listings { is_valid_surcharge(listing, declared.keys()) }
  claim if succeeds { are_same_surcharges(result, listings) }

  var surcharges = List<Surcharge>()
  for row, listing in listings {
    path = "carriers[{carrier}].surcharges[{row}]"
    basis: Basis = match (listing.per_kg, listing.percent, listing.flat) {
      (some(rate), none, none) => :per_kg(rate)
      (none, some(percentage), none) => :percent(percentage)
      (none, none, some(amount)) => :flat(amount)
      else => fail Invalid { path, problem: :not_one_amount }
    }

    if listing.cargo is some(kinds) { check_cargo("{path}.cargo", kinds, declared) }
    surcharges.push(Surcharge { name: listing.name, basis, cargo: listing.cargo })
  }

  surcharges
}

const minutes_per_week = 7 * 24 * 60

fn check_changes(terminal: Size, changes: [ClockChange]) {
  claim succeeds == are_valid_changes(changes)

  for row, change in changes {
    path = "terminals[{terminal}].clock_changes[{row}].at"
    if change.at.offset is not none { fail Invalid { path, problem: :change_has_offset } }
    if row > 0 and reading(change.at) - reading(changes[row - 1].at) < minutes_per_week {
      fail Invalid { path, problem: :change_too_soon }
    }
  }
}

fn check_transfer(at: Size, terminal: Terminal) {
  claim succeeds == has_valid_transfer(terminal)

  if terminal.same_carrier_minutes is some(minutes) and minutes > terminal.transfer_minutes {
    fail Invalid { path: "terminals[{at}].same_carrier_minutes", problem: :same_carrier_too_long }
  }
}

fn check_breaks(breaks: [WeightBreak]) {
  claim succeeds == are_rising(breaks)

  for row in 1..breaks.size {
    if breaks[row].from_kg <= breaks[row - 1].from_kg {
      fail Invalid { path: "breaks[{row}].from_kg", problem: :break_not_heavier }
    }
  }
}

fn add_departures(
  edit departures: List<Departure>,
  carrier: Size,
  listings: [DepartureListing],
  terminals: [Terminal],
  terminal_at: Map<Text, Size>,
) {
  proved require every code, at in terminal_at {
    at < terminals.size and terminals[at].code == code
  }

  proved require every at, terminal in terminals { terminal_at.get(terminal.code) == at }
  proved require every terminal in terminals { are_valid_changes(terminal.clock_changes) }
  claim succeeds == are_valid_listings(listings, terminals)
  claim if succeeds {
    are_added(old departures, departures, carrier, listings, terminals)
  }

  start = departures.size
  for row, listing in listings {
    invariant are_added(old departures, departures, carrier, listings[..row], terminals)
    invariant every done in listings[..row] { is_valid_listing(done, terminals) }

    departure = resolve(listing, carrier, terminals, terminal_at) catch e {
      fail Invalid { ..e, path: "carriers[{carrier}].departures[{row}].{e.path}" }
    }

    departures.push(departure)
  }

  check_repeats(carrier, departures[start..])
}

// What tells one of a carrier's departures from its others.
fn identity(departure: Departure) -> (Str, Size, Size, Int) {
  (departure.service, departure.from, departure.to, departure.departs.utc())
}

// A second listing is often a correction, which would leave the first on offer.
fn check_repeats(carrier: Size, departures: [Departure]) {
  claim succeeds == departures.all_distinct(departure => identity(departure))

  var first_at = Map<(Str, Size, Size, Int), Size>()
  for row, departure in departures {
    invariant every key, first in first_at { first < row and identity(departures[first]) == key }
    invariant every done in 0..row { first_at.get(identity(departures[done])) == done }

    earlier = first_at.get_or_insert(identity(departure), row)
    if earlier != row {
      fail Invalid {
        path: "carriers[{carrier}].departures[{row}]",
        problem: :repeated_departure("carriers[{carrier}].departures[{earlier}]"),
      }
    }
  }
}

// Fails unless the time means exactly one instant at this terminal.
pub fn read_time(path: Str, written: LocalTime, terminal: Terminal) -> ZonedTime {
  proved require are_valid_changes(terminal.clock_changes)
  claim succeeds == any minute: Int { means(written, terminal, minute) }
  claim if succeeds { is_read_at(result, written, terminal) }

  read_at(written, terminal) catch e {
    fail Invalid {
      path,
      problem: match e {
        :skipped => :time_skipped
        :shown_twice => :time_shown_twice
      },
    }
  }
}

// Finds a departure's terminals, and reads each of its times on the clock where it happens.
fn resolve(
  listing: DepartureListing,
  carrier: Size,
  terminals: [Terminal],
  terminal_at: Map<Text, Size>,
) -> Departure {
  proved require every code, at in terminal_at {
    at < terminals.size and terminals[at].code == code
  }

  proved require every at, terminal in terminals { terminal_at.get(terminal.code) == at }
  proved require every terminal in terminals { are_valid_changes(terminal.clock_changes) }
  claim succeeds == is_valid_listing(listing, terminals)
  claim if succeeds {
    is_as_listed(result, listing, terminals) and result.carrier == carrier
  }

  claim if succeeds { is_sound(result, terminals.size, carrier + 1) }

  from = terminal_at.get(listing.from)
    else fail Invalid { path: "from", problem: :unknown_terminal(listing.from) }
  to = terminal_at.get(listing.to)
    else fail Invalid { path: "to", problem: :unknown_terminal(listing.to) }
  if from == to { fail Invalid { path: "to", problem: :same_terminal } }

  cutoff = read_time("cutoff", listing.cutoff, terminals[from])
  departs = read_time("departs", listing.departs, terminals[from])
  arrives = read_time("arrives", listing.arrives, terminals[to])
  if cutoff.utc() > departs.utc() {
    fail Invalid { path: "cutoff", problem: :cutoff_after_departure }
  }

  if arrives.utc() <= departs.utc() {
    fail Invalid { path: "arrives", problem: :arrival_not_after_departure }
  }

  check_breaks(listing.breaks)
  Departure {
    carrier,
    service: listing.service,
    from,
    to,
    cutoff,
    departs,
    arrives,
    rate: listing.rate_per_kg,
    breaks: listing.breaks,
  }
}
