// Checks a carrier's listings, and turns them into departures.
part of schedule

fn add_departures(
  edit departures: List<Departure>,
  carrier: Size,
  listings: [DepartureListing],
  terminals: [Terminal],
  terminal_at: Map<Str, Size>,
) {
  proved require every code, at in terminal_at {
    at < terminals.size and terminals[at].code == code
  }

  proved require every at, terminal in terminals { terminal_at.get(terminal.code) == at }
  proved require every terminal in terminals { are_valid_changes(terminal.clock_changes) }
  claim succeeds == are_valid_listings(listings, terminals)
  claim if succeeds {
    are_added(old departures, departures, carrier, listings, terminals)
  }

  start = departures.size
  for row, listing in listings {
    invariant are_added(old departures, departures, carrier, listings[..row], terminals)
    invariant every done in listings[..row] { is_valid_listing(done, terminals) }

    departure = resolve(listing, carrier, terminals, terminal_at) catch e {
      fail Invalid { ..e, path: "carriers[{carrier}].departures[{row}].{e.path}" }
    }

    departures.push(departure)
  }

  check_repeats(carrier, departures[start..])
}

// Finds a departure's terminals, and reads each of its times on the clock where it happens.
fn resolve(
  listing: DepartureListing,
  carrier: Size,
  terminals: [Terminal],
  terminal_at: Map<Str, Size>,
) -> Departure {
  proved require every code, at in terminal_at {
    at < terminals.size and terminals[at].code == code
  }

  proved require every at, terminal in terminals { terminal_at.get(terminal.code) == at }
  proved require every terminal in terminals { are_valid_changes(terminal.clock_changes) }
  claim succeeds == is_valid_listing(listing, terminals)
  claim if succeeds {
    is_as_listed(result, listing, terminals) and result.carrier == carrier
  }

  claim if succeeds { is_sound(result, terminals.size, carrier + 1) }

  from = terminal_at.get(listing.from)
    else fail Invalid { path: "from", problem: :unknown_terminal(listing.from) }
  to = terminal_at.get(listing.to)
    else fail Invalid { path: "to", problem: :unknown_terminal(listing.to) }
  if from == to { fail Invalid { path: "to", problem: :same_terminal } }

  cutoff = read_time("cutoff", listing.cutoff, terminals[from])
  departs = read_time("departs", listing.departs, terminals[from])
  arrives = read_time("arrives", listing.arrives, terminals[to])
  if cutoff.utc() > departs.utc() {
    fail Invalid { path: "cutoff", problem: :cutoff_after_departure }
  }

  if arrives.utc() <= departs.utc() {
    fail Invalid { path: "arrives", problem: :arrival_not_after_departure }
  }

  check_breaks(listing.breaks)
  Departure {
    carrier,
    service: listing.service,
    from,
    to,
    cutoff,
    departs,
    arrives,
    rate: listing.rate_per_kg,
    breaks: listing.breaks,
  }
}

fn check_breaks(breaks: [WeightBreak]) {
  claim succeeds == are_rising(breaks)

  for row in 1..breaks.size {
    if breaks[row].from_kg <= breaks[row - 1].from_kg {
      fail Invalid { path: "breaks[{row}].from_kg", problem: :break_not_heavier }
    }
  }
}

// What tells one of a carrier's departures from its others.
fn identity(departure: Departure) -> (Str, Size, Size, Int) {
  (departure.service, departure.from, departure.to, departure.departs.utc())
}

// A second listing is often a correction, which would leave the first on offer.
fn check_repeats(carrier: Size, departures: [Departure]) {
  claim succeeds == departures.all_distinct(departure => identity(departure))

  var first_at = Map<(Str, Size, Size, Int), Size>()
  for row, departure in departures {
    invariant every key, first in first_at { first < row and identity(departures[first]) == key }
    invariant every done in 0..row { first_at.get(identity(departures[done])) == done }

    earlier = first_at.get_or_insert(identity(departure), row)
    if earlier != row {
      fail Invalid {
        path: "carriers[{carrier}].departures[{row}]",
        problem: :repeated_departure("carriers[{carrier}].departures[{earlier}]"),
      }
    }
  }
}
