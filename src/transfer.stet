// The transfer between two given legs, for checking it and for wording it. The search doesn't pair
// legs off, so it chooses between a terminal's two times in its own way, in `cheapest_feeds`.
import ./schedule { Departure }
import ./timetable { Minutes, Terminal }

pub data Transfer {
  needed: Minutes,
  available: Int,  // The minutes from the arrival to the cutoff.
  is_short: Bool,  // Whether `needed` is the terminal's `same_carrier_minutes`.
}

pub fn transfer_at(terminal: Terminal, inbound: Departure, outbound: Departure) -> Transfer {
  short = if inbound.carrier == outbound.carrier { terminal.same_carrier_minutes } else { none }
  Transfer {
    needed: short else terminal.transfer_minutes,
    available: outbound.cutoff.utc() - inbound.arrives.utc(),
    is_short: short is not none,
  }
}
