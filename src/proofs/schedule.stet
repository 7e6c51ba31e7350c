// What it means for a timetable to be valid, and for a schedule to hold just what it says.
part of schedule

// Each of the listing's times means one instant, and those are in order.
spec fn has_valid_times(listing: DepartureListing, from: Terminal, to: Terminal) -> Bool {
  any cutoff: Int {
    any departs: Int {
      any arrives: Int {
        means(listing.cutoff, from, cutoff)
          and means(listing.departs, from, departs)
          and means(listing.arrives, to, arrives)
          and cutoff <= departs < arrives
      }
    }
  }
}

spec fn are_rising(breaks: [WeightBreak]) -> Bool {
  every row in 1..breaks.size { breaks[row - 1].from_kg < breaks[row].from_kg }
}

// The listing joins two different terminals, its times are valid there, and its breaks rise.
pub spec fn is_valid_listing(listing: DepartureListing, terminals: [Terminal]) -> Bool {
  listing.from != listing.to and are_rising(listing.breaks) and any from in terminals {
    any to in terminals {
      from.code == listing.from and to.code == listing.to and has_valid_times(listing, from, to)
    }
  }
}

// It has exactly one of the three amounts, and names only kinds of cargo that are declared.
spec fn is_valid_surcharge(listing: SurchargeListing, declared: [Name]) -> Bool {
  opaque

  [listing.per_kg is not none, listing.percent is not none, listing.flat is not none].count(
    has => has
  ) == 1
    and if listing.cargo is some(kinds) {
      every kind in kinds { declared.has(kind) }
    }
}

// The two have one service and the same terminals, and depart at the same instant.
spec fn is_repeat(
  listing: DepartureListing,
  other: DepartureListing,
  terminals: [Terminal],
) -> Bool {
  listing.service == other.service
    and listing.from == other.from
    and listing.to == other.to
    and any from in terminals {
      from.code == listing.from and any minute: Int {
        means(listing.departs, from, minute) and means(other.departs, from, minute)
      }
    }
}

spec fn has_no_repeats(listings: [DepartureListing], terminals: [Terminal]) -> Bool {
  opaque

  every later in 0..listings.size {
    every earlier in 0..later { not is_repeat(listings[later], listings[earlier], terminals) }
  }
}

pub spec fn are_valid_listings(listings: [DepartureListing], terminals: [Terminal]) -> Bool {
  opaque

  has_no_repeats(listings, terminals)
    and every listing in listings { is_valid_listing(listing, terminals) }
}

pub spec fn is_valid_carrier(carrier: CarrierListing, given: Timetable) -> Bool {
  (every kind in carrier.refuses { given.cargo_kinds.has(kind) })
    and (every listing in carrier.surcharges { is_valid_surcharge(listing, given.cargo_kinds) })
    and are_valid_listings(carrier.departures, given.terminals)
}

pub spec fn look_alike(name: Name, other: Name) -> Bool {
  spelling_key(name) == spelling_key(other)
}

// A name may be repeated, but only in the very same spelling.
pub spec fn are_spelled_one_way(names: [Name]) -> Bool {
  every name in names {
    every other in names {
      if look_alike(name, other) { name == other }
    }
  }
}

spec fn has_one_spelling_of_each(given: Timetable) -> Bool {
  are_spelled_one_way(given.cargo_kinds)
    and are_spelled_one_way(given.terminals.map(terminal => terminal.code))
    and are_spelled_one_way(given.carriers.map(carrier => carrier.name))
}

// Staying with one carrier never takes longer than changing to another.
spec fn has_valid_transfer(terminal: Terminal) -> Bool {
  if terminal.same_carrier_minutes is some(minutes) { minutes <= terminal.transfer_minutes }
}

pub spec fn is_valid(given: Timetable) -> Bool {
  has_one_spelling_of_each(given)
    and given.terminals.all_distinct(terminal => terminal.code)
    and (every terminal in given.terminals { are_valid_changes(terminal.clock_changes) })
    and (every terminal in given.terminals { has_valid_transfer(terminal) })
    and given.carriers.all_distinct(carrier => carrier.name)
    and every carrier in given.carriers { is_valid_carrier(carrier, given) }
}

// The time has the date and the clock reading that were written, and is the one instant that they
// mean at this terminal.
pub spec fn is_read_at(zoned: ZonedTime, written: LocalTime, terminal: Terminal) -> Bool {
  zoned.date == written.date
    and zoned.minute == written.minute
    and means(written, terminal, zoned.utc())
}

// The departure has all that the listing says, with each time read where it happens.
pub spec fn is_as_listed(
  departure: Departure,
  listing: DepartureListing,
  terminals: [Terminal],
) -> Bool {
  from = terminals.get(departure.from) else return false
  to = terminals.get(departure.to) else return false
  departure.service == listing.service
    and departure.rate == listing.rate_per_kg
    and departure.breaks == listing.breaks
    and from.code == listing.from
    and to.code == listing.to
    and is_read_at(departure.cutoff, listing.cutoff, from)
    and is_read_at(departure.departs, listing.departs, from)
    and is_read_at(departure.arrives, listing.arrives, to)
}

// There's one departure of this carrier's for each listing, in the same order.
spec fn are_read_from(
  departures: [Departure],
  carrier: Int,
  listings: [DepartureListing],
  terminals: [Terminal],
) -> Bool {
  departures.size == listings.size and every row, departure in departures {
    departure.carrier == carrier
      and is_as_listed(departure, listings[row], terminals)
      and is_sound(departure, terminals.size, carrier + 1)
  }
}

spec fn are_added(
  before: [Departure],
  after: [Departure],
  carrier: Int,
  listings: [DepartureListing],
  terminals: [Terminal],
) -> Bool {
  after.size >= before.size
    and after[..before.size] == before
    and are_read_from(after[before.size..], carrier, listings, terminals)
}

// The departure is one that its carrier lists.
pub spec fn is_in_timetable(departure: Departure, given: Timetable) -> Bool {
  carrier = given.carriers.get(departure.carrier) else return false
  any listing in carrier.departures { is_as_listed(departure, listing, given.terminals) }
}

// One of the departures is this listing of this carrier's.
pub spec fn has_listing(
  departures: [Departure],
  carrier: Int,
  listing: DepartureListing,
  terminals: [Terminal],
) -> Bool {
  any departure in departures {
    departure.carrier == carrier and is_as_listed(departure, listing, terminals)
  }
}

// Every listing of the first `count` carriers is among the departures.
pub spec fn has_listings(departures: [Departure], given: Timetable, count: Int) -> Bool {
  every at, carrier in given.carriers {
    if at < count {
      every listing in carrier.departures { has_listing(departures, at, listing, given.terminals) }
    }
  }
}

spec fn is_same_surcharge(surcharge: Surcharge, listing: SurchargeListing) -> Bool {
  surcharge.name == listing.name and surcharge.cargo == listing.cargo and match surcharge.basis {
    :per_kg(rate) => listing.per_kg == rate
    :percent(percentage) => listing.percent == percentage
    :flat(amount) => listing.flat == amount
  }
}

spec fn are_same_surcharges(surcharges: [Surcharge], listings: [SurchargeListing]) -> Bool {
  opaque

  surcharges.size == listings.size
    and every row, listing in listings { is_same_surcharge(surcharges[row], listing) }
}

pub spec fn is_same_carrier(carrier: Carrier, listing: CarrierListing) -> Bool {
  carrier.name == listing.name
    and carrier.tariff == listing.tariff
    and carrier.refuses == listing.refuses
    and are_same_surcharges(carrier.surcharges, listing.surcharges)
}

// The schedule has all that the timetable says, and nothing else.
pub spec fn holds(schedule: Schedule, given: Timetable) -> Bool {
  schedule.currency == given.currency
    and schedule.cargo_kinds == given.cargo_kinds
    and schedule.terminals == given.terminals
    and schedule.carriers.size == given.carriers.size
    and (every at, carrier in given.carriers { is_same_carrier(schedule.carriers[at], carrier) })
    and schedule.departures.size == given.carriers.sum(carrier => carrier.departures.size)
    and (every departure in schedule.departures { is_in_timetable(departure, given) })
    and has_listings(schedule.departures, given, given.carriers.size)
}
