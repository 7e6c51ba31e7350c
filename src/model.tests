// Compares the search with a slow model that tries every chain of departures. The model is written
// from the spec, works on the timetable as it was given, and calls none of the library's code.
import random
import time
import ./arithmetic { Rounding }
import ./handling { Handling }
import ./invalid { Invalid }
import ./local_time { LocalTime, UtcOffset }
import ./name { Name }
import ./query { Query, Shipment }
import ./schedule { Schedule }
import ./search { search }
import ./surcharge { Percent }
import ./tariff { Tariff, WeightBreak }
import ./timetable {
  CarrierListing, ClockChange, DepartureListing, SurchargeListing, Terminal, Timetable,
}
import ./units { CubicCmPerKg, CubicMeters, Kg, Money, MoneyPerKg }

// `fee_cents` has a fee for each visit to a terminal that has handling.
pub data Trip { services: List<Text>, leg_cents: List<Int>, fee_cents: List<Int>, arrives: Moment }

pub fn total_cents(trip: Trip) -> Int { trip.leg_cents.sum() + trip.fee_cents.sum() }

fn Trip.beats(self, other: Trip) -> Bool {
  price = total_cents(self)
  other_price = total_cents(other)
  price <= other_price
    and @arrives <= other.arrives
    and (price < other_price or @arrives < other.arrives)
}

pub fn terminal_named(given: Timetable, code: Str) -> Terminal {
  given.terminals.first_where(terminal => terminal.code == code) else panic("it's listed")
}

fn moment_of(local: LocalTime, offset: UtcOffset) -> Moment {
  local.date.start_of_day() + local.minute * 1m - offset.minutes * 1m
}

// Plays the terminal's changes of the clocks, up to this moment.
pub fn offset_in_force(terminal: Terminal, moment: Moment) -> UtcOffset {
  var offset = terminal.utc_offset
  for change in terminal.clock_changes {
    if moment < moment_of(change.at, offset) { break }
    offset = change.utc_offset
  }

  offset
}

// Tries every offset that the terminal ever has, and keeps those at which its clock shows the time.
fn offsets_showing(local: LocalTime, terminal: Terminal) -> List<UtcOffset> {
  Set.of(terminal.clock_changes.map(change => change.utc_offset) + [terminal.utc_offset])
    .keys()
    .filter(offset => offset_in_force(terminal, moment_of(local, offset)) == offset)
}

pub fn offset_of(local: LocalTime, terminal: Terminal) -> UtcOffset {
  if local.offset is some(own) { return own }
  [offset] = offsets_showing(local, terminal) else panic("an unclear time is drawn with an offset")
  offset
}

pub fn instant(local: LocalTime, terminal: Terminal) -> Moment {
  moment_of(local, offset_of(local, terminal))
}

// Counts up a step at a time to the weight `grams / per`.
pub fn count_up(grams: Int, per: Int, tariff: Tariff) -> Int {
  step = tariff.step_kg.units
  var below = 0
  while (below + step) * per <= grams { below += step }
  above = if below * per == grams { below } else { below + step }
  match tariff.rounding {
    :up => above
    :down => below
    :nearest => if grams - below * per < above * per - grams { below } else { above }
  }
}

pub fn times_rate(grams: Int, rate: MoneyPerKg) -> Int {
  grams.mul_div(rate.units, 10_000_000, :half_up) else panic("the numbers are small")
}

pub fn applying(carrier: CarrierListing, shipment: Shipment) -> List<SurchargeListing> {
  carrier.surcharges.filter(
    listed => shipment.cargo.any(kind => (listed.cargo else shipment.cargo).has(kind))
  )
}

pub fn surcharge_cents(listed: SurchargeListing, grams: Int, base_price: Int) -> Int {
  if listed.per_kg is some(rate) { return times_rate(grams, rate) }
  if listed.flat is some(amount) { return amount.units }
  percent = listed.percent else panic("it has one of the three amounts")
  base_price.mul_div(percent.units, 100 * 1000, :half_up) else panic("the numbers are small")
}

// `from_grams` is that of the break whose rate it is.
pub data Billing { grams: Int, rate: MoneyPerKg, from_grams: Int?, base_price: Int, cents: Int }

// Lists every way that the leg may be billed, starting with its chargeable weight.
pub fn billings(
  carrier: CarrierListing,
  shipment: Shipment,
  leg: DepartureListing,
) -> List<Billing> {
  tariff = carrier.tariff
  actual = count_up(shipment.weight_kg.units, 1, tariff)
  by_volume = count_up(shipment.volume_m3.units * 1_000_000, tariff.divisor.units, tariff)
  var grams = max(max(actual, by_volume), tariff.minimum_kg.units)
  if grams == 0 { grams = tariff.step_kg.units }
  heavier = leg.breaks.map(listed => listed.from_kg.units).filter(from => from > grams)
  ([grams] + heavier).map(billed => {
    var rate = leg.rate_per_kg, from_grams: Int? = none
    for listed in leg.breaks {
      if billed >= listed.from_kg.units {
        (rate, from_grams) = (listed.rate_per_kg, listed.from_kg.units)
      }
    }

    base_price = max(times_rate(billed, rate), tariff.minimum_charge.units)
    extra = applying(carrier, shipment).sum(listed => surcharge_cents(listed, billed, base_price))
    Billing { grams: billed, rate, from_grams, base_price, cents: base_price + extra }
  })
}

pub fn cheapest(ways: [Billing]) -> Billing { ways.sorted_by(way => (way.cents, way.grams))[0] }

fn fees_at(terminal: Terminal, shipment: Shipment) -> List<Int> {
  handling = terminal.handling else return []
  [max(times_rate(shipment.weight_kg.units, handling.per_kg), handling.minimum_charge.units)]
}

// The terminal's own time for a transfer between these two carriers, if it has one.
pub fn same_carrier_time(terminal: Terminal, arriving: Str, leaving: Str) -> Int? {
  if arriving != leaving { return none }
  Int(try terminal.same_carrier_minutes)
}

// Returns every workable way to finish `so_far`, for cargo that the carrier `brought_by` has left
// at `at`. At the start, no carrier has.
fn finish(
  given: Timetable,
  shipment: Shipment,
  so_far: Trip,
  at: Str,
  brought_by: Str?,
) -> List<Trip> {
  here = terminal_named(given, at)
  var trips = List<Trip>()
  if at == shipment.to { trips.push(so_far) }
  for carrier in given.carriers {
    if carrier.refuses.any(kind => shipment.cargo.has(kind)) { continue }
    var ready = so_far.arrives
    if brought_by is some(name) {
      ready += (same_carrier_time(here, name, carrier.name) else here.transfer_minutes) * 1m
    }

    for leg in carrier.departures {
      if leg.from != at or instant(leg.cutoff, here) < ready { continue }
      end = terminal_named(given, leg.to)
      longer = Trip {
        services: so_far.services + [leg.service],
        leg_cents: so_far.leg_cents + [cheapest(billings(carrier, shipment, leg)).cents],
        fee_cents: so_far.fee_cents + fees_at(end, shipment),
        arrives: instant(leg.arrives, end),
      }

      trips += finish(given, shipment, longer, leg.to, carrier.name)
    }
  }

  trips
}

fn returns_to_origin(given: Timetable, shipment: Shipment, trip: Trip) -> Bool {
  given.carriers.any(
    carrier => carrier.departures.any(
      leg => leg.to == shipment.from and trip.services.has(leg.service)
    )
  )
}

pub fn unbeaten(given: Timetable, shipment: Shipment) -> List<Trip> {
  origin = terminal_named(given, shipment.from)
  ready = instant(shipment.ready, origin)
  start = Trip { services: [], leg_cents: [], fee_cents: fees_at(origin, shipment), arrives: ready }
  trips = finish(given, shipment, start, shipment.from, none)
  trips.filter(
    trip => not trips.any(other => other.beats(trip))
      and not returns_to_origin(given, shipment, trip)
  )
}

// The drawn worlds use few values, so that ties and connections made to the minute are common.
const codes: List<Name> = ["A", "B", "C", "D"]
const kinds: List<Name> = ["general", "batteries", "chilled"]
const offsets: List<Int> = [-600, -210, 0, 345, 780]

fn one_of<T: Copy>(edit rng: random.Rng, values: [T]) -> T { values[rng.below(values.size)] }

// Times are drawn as minutes from the start of this day in UTC.
pub const eve = time.Date { year: 2027, month: 12, day: 31 }

// What a clock at this offset shows at such a time.
pub fn shown_at(minutes: Int, offset: UtcOffset) -> LocalTime {
  shown = minutes + offset.minutes
  date = eve.plus_days(shown.floor_div(1440)) else panic("it's within a few weeks")
  LocalTime { date, minute: shown.floor_mod(1440) }
}

// Writes a time as it's read at this terminal. It has an offset if it needs one, and at times
// anyway.
fn on_clock(edit rng: random.Rng, minutes: Int, terminal: Terminal) -> LocalTime {
  is_foreign = rng.below(8) == 0
  in_force = offset_in_force(terminal, eve.start_of_day() + minutes * 1m)
  offset = if is_foreign { UtcOffset { minutes: 120 } } else { in_force }
  local = shown_at(minutes, offset)
  if is_foreign or offsets_showing(local, terminal).size > 1 {
    LocalTime { ..local, offset }
  } else {
    local
  }
}

// Its clocks may change before the cargo sets out, while it's on its way, and afterwards.
fn draw_terminal(edit rng: random.Rng, code: Name) -> Terminal {
  utc_offset = UtcOffset { minutes: one_of(edit rng, offsets) }
  var clock_changes = List<ClockChange>(), offset = utc_offset
  for day in [-10, 0, 10] {
    if rng.below(2) == 0 { continue }
    at = shown_at(day * 1440 + rng.below(24) * 60, offset)
    offset.minutes += one_of(edit rng, [-180, -60, 0, 30, 60, 180])
    clock_changes.push(ClockChange { at, utc_offset: offset })
  }

  Terminal { code, utc_offset, transfer_minutes: one_of(edit rng, [0, 1, 120, 121]), clock_changes }
}

fn draw_carrier(edit rng: random.Rng, name: Name, terminals: [Terminal]) -> CarrierListing {
  var departures = List<DepartureListing>()
  for number in 0..rng.below(24) {
    from = rng.below(4)
    to = (from + one_of(edit rng, [1, 1, 1, 2, 3])) % 4
    cutoff = (from * 2 + rng.below(6)) * 120
    departs = cutoff + one_of(edit rng, [0, 60])
    arrives = cutoff + one_of(edit rng, [120, 120, 240])
    departures.push(DepartureListing {
      service: "{name}{number}",
      from: terminals[from].code,
      to: terminals[to].code,
      cutoff: on_clock(edit rng, cutoff, terminals[from]),
      departs: on_clock(edit rng, departs, terminals[from]),
      arrives: on_clock(edit rng, arrives, terminals[to]),
      rate_per_kg: MoneyPerKg.units(one_of(edit rng, [0, 500_000, 500_000, 1_000_000, 3_333_333])),
    })
  }

  tariff = Tariff {
    divisor: CubicCmPerKg(1000 * (1 + rng.below(6))),
    rounding: one_of(edit rng, Rounding.all),
    step_kg: Kg.units(one_of(edit rng, [333, 500, 1000, 25_000])),
    minimum_kg: Kg(one_of(edit rng, [0, 0, 20])),
    minimum_charge: Money(one_of(edit rng, [0, 0, 10])),
  }

  CarrierListing { name, tariff, refuses: kinds.filter(_ => rng.below(6) == 0), departures }
}

// Opens every leg and prices it only by where it goes, so that many itineraries tie.
fn level_prices(edit carriers: List<CarrierListing>) {
  for edit carrier in carriers {
    carrier.tariff = Tariff { divisor: 6000, rounding: :up, step_kg: 1 }
    carrier.refuses.clear()
    for edit leg in carrier.departures {
      leg.rate_per_kg = MoneyPerKg((Int(leg.to[0]) - leg.from[0]).pow(2))
    }
  }
}

// Some breaks are on a step and some aren't, and their rates may rise as well as fall.
fn add_breaks(edit rng: random.Rng, edit carrier: CarrierListing) {
  for edit leg in carrier.departures {
    for grams in [2000, 5000, 10_000, 12_345, 20_000, 25_000, 40_000] {
      if rng.below(5) > 0 { continue }
      rate = one_of(edit rng, [250_000, 500_000, 1_000_000, 2_000_000, 3_333_333])
      leg.breaks.push(WeightBreak { from_kg: Kg.units(grams), rate_per_kg: MoneyPerKg.units(rate) })
    }
  }
}

fn draw_surcharge(edit rng: random.Rng) -> SurchargeListing {
  var listed = SurchargeListing { name: one_of(edit rng, ["Fuel", "Security"]) }
  match rng.below(3) {
    0 => listed.per_kg = MoneyPerKg.units(one_of(edit rng, [0, 5000, 500_000, 1_234_567]))
    1 => listed.percent = Percent.units(one_of(edit rng, [0, 125, 18_500, 100_000]))
    else => listed.flat = Money.units(one_of(edit rng, [0, 1, 500]))
  }

  if rng.below(2) == 0 { listed.cargo = kinds[..1 + rng.below(3)] }
  listed
}

fn draw_handling(edit rng: random.Rng) -> Handling? {
  if rng.below(3) == 0 { return none }
  Handling {
    per_kg: MoneyPerKg.units(one_of(edit rng, [0, 0, 20_000, 500_000, 1_000_000])),
    minimum_charge: Money(one_of(edit rng, [0, 0, 5, 10])),
  }
}

// The full time may grow, so that there's room for several arrivals between the two.
fn add_same_carrier_time(edit rng: random.Rng, edit terminal: Terminal) {
  if rng.below(4) == 0 { return }
  usual = terminal.transfer_minutes
  terminal.same_carrier_minutes = one_of(edit rng, [0, usual])
  terminal.transfer_minutes += one_of(edit rng, [0, 120, 240])
}

pub fn draw_world(seed: Int) -> (Timetable, Shipment) {
  var rng = random.new(seed)
  var terminals = codes.map(code => draw_terminal(edit rng, code))
  var carriers = ["x", "y", "z"].map(name => draw_carrier(edit rng, name, terminals))
  if rng.below(2) == 0 { level_prices(edit carriers) }

  shipment = Shipment {
    from: "A",
    to: one_of(edit rng, ["C", "D", "D"]),
    ready: on_clock(edit rng, one_of(edit rng, [0, 0, 120, 121]), terminals[0]),
    weight_kg: Kg.units(250 * (1 + rng.below(80))),
    volume_m3: CubicMeters.units(1 + rng.below(60_000)),
    cargo: kinds[rng.below(3)..],
  }

  if rng.below(3) == 0 {
    for edit carrier in carriers { add_breaks(edit rng, edit carrier) }
  }

  if rng.below(3) == 0 {
    for edit carrier in carriers {
      for _ in 0..rng.below(4) { carrier.surcharges.push(draw_surcharge(edit rng)) }
    }
  }

  if rng.below(3) == 0 {
    for edit terminal in terminals { terminal.handling = draw_handling(edit rng) }
  }

  if rng.below(2) == 0 {
    for edit terminal in terminals { add_same_carrier_time(edit rng, edit terminal) }
  }

  (Timetable { currency: "USD", cargo_kinds: kinds, terminals, carriers }, shipment)
}

// Checks the search against the model in one world, and returns the size of each tie.
fn compare(seed: Int, max_ties: Int) -> List<Int> {
  (given, shipment) = draw_world(seed)
  groups = unbeaten(given, shipment).sorted_by(trip => trip.arrives).group_by(trip => trip.arrives)
  schedule = Schedule.of(given)
  choices = search(Query.of(schedule, shipment), max_ties)
  expect choices.size == groups.size

  for at, tied in groups.values() {
    choice = choices[at]
    shown = choice.itineraries.map(legs => Trip {
      services: legs.map(leg => schedule.departures[leg.departure].service),
      leg_cents: legs.map(leg => leg.charge.price.units),
      fee_cents: ([choice.origin_fee] + legs.map(leg => leg.arrival_fee)).filter_map(
        fee => fee?.price.units
      ),
      arrives: Moment.from_seconds(choice.arrives.utc() * 60),
    })

    expect choice.price.units == total_cents(tied[0])
    expect shown.size == min(tied.size, max_ties)
    expect shown.all(trip => tied.has(trip) and shown.count(other => other == trip) == 1)
    expect choice.has_more_ties == (tied.size > max_ties)

    // Ties that end with the same leg are listed by when they reach it.
    connecting = choice.itineraries.filter(legs => legs.size > 1)
    for _, sharing in connecting.group_by(legs => legs[legs.size - 1].departure) {
      expect sharing
        .map(legs => schedule.departures[legs[legs.size - 2].departure].arrives.utc())
        .is_sorted()
    }
  }

  groups.values().map(tied => tied.size)
}

test "the search finds just what the model does" (seed: Int) {
  for max_ties in [1, 3, 10_000] { _ = compare(seed, max_ties) }
}

test "a departure that's listed again is refused, however its time is written" (seed: Int) {
  var (given, _) = draw_world(seed)
  var rng = random.new(seed)
  at = rng.below(given.carriers.size)
  listed = copy given.carriers[at].departures
  if listed.is_empty() { return }

  row = rng.below(listed.size)
  from = terminal_named(given, listed[row].from)
  minutes = (instant(listed[row].departs, from) - eve.start_of_day()).seconds() / 60
  departs = on_clock(edit rng, minutes, from)
  other_row = rng.below(listed.size + 1)
  given.carriers[at].departures.insert(other_row, DepartureListing {
    ..listed[row],
    cutoff: departs,
    departs,
    rate_per_kg: 9,
    breaks: [],
  })

  (earlier, later) = if other_row <= row { (other_row, row + 1) } else { (row, other_row) }
  expect Schedule.of(given) fails Invalid {
    path: "carriers[{at}].departures[{later}]",
    problem: :repeated_departure("carriers[{at}].departures[{earlier}]"),
  }
}

test "the drawn worlds often have several choices and large ties" {
  worlds = List.filled_by(300, seed => compare(seed, 4))
  expect worlds.count(ties => ties.size >= 2) >= 60
  expect worlds.count(ties => ties.any(size => size > 4)) >= 10
}

test "the drawn worlds often have ties that make one departure by both transfer times" {
  worlds = List.filled_by(300, seed => {
    (given, shipment) = draw_world(seed)
    schedule = Schedule.of(given)
    search(Query.of(schedule, shipment), 20).any(choice => {
      transfers = choice.itineraries.flat_map(legs => List.filled_by(legs.size - 1, at => {
        inbound = schedule.departures[legs[at].departure]
        wait = schedule.departures[legs[at + 1].departure].cutoff.utc() - inbound.arrives.utc()
        (legs[at + 1].departure, wait < schedule.terminals[inbound.to].transfer_minutes)
      }))

      transfers.any(((leg, is_short)) => is_short and transfers.has((leg, false)))
    })
  })

  expect worlds.count(has_both => has_both) >= 10
}

test "the drawn worlds often show each kind of charge" {
  legs = List
    .filled_by(100, seed => {
      (given, shipment) = draw_world(seed)
      schedule = Schedule.of(given)
      search(Query.of(schedule, shipment), 1).flat_map(choice => choice.itineraries[0])
    })
    .flat_map(shown => shown)

  expect legs.count(leg => leg.charge.saving > 0) >= 5
  expect legs.count(leg => leg.charge.weight_break is not none and leg.charge.saving == 0) >= 5
  expect legs.count(leg => leg.charge.surcharges.size > 1) >= 5
  expect legs.count(leg => leg.arrival_fee is not none) >= 5
}
