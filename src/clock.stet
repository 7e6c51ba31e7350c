// Reads a time on a terminal's clock, through any changes that the terminal lists.
//
// The changes cut time into periods. Period 0 lasts until the first change, and period n begins
// with the nth.
import ./local_time { LocalTime, UtcOffset, instant }
import ./timetable { ClockChange, Terminal }

const utc = UtcOffset { minutes: 0 }

// No change is written with an offset, and each is 168 hours or more after those before it, as
// written.
pub spec fn are_valid_changes(changes: [ClockChange]) -> Bool {
  opaque

  (every change in changes { change.at.offset is none }) and every later in 0..changes.size {
    every earlier in 0..later {
      instant(changes[later].at, utc) - instant(changes[earlier].at, utc) >= 168 * 60
    }
  }
}

spec fn offset_in(terminal: Terminal, period: Int) -> UtcOffset {
  terminal.clock_changes.get(period - 1)?.utc_offset else terminal.utc_offset
}

// The minute in UTC is at or after the change that begins the period, and before the one that ends
// it.
spec fn is_during(terminal: Terminal, period: Int, minute: Int) -> Bool {
  (if terminal.clock_changes.get(period - 1) is some(start) {
    instant(start.at, offset_in(terminal, period - 1)) <= minute
  })
    and if terminal.clock_changes.get(period) is some(end) {
      minute < instant(end.at, offset_in(terminal, period))
    }
}

// The written time is this minute in UTC, by its own offset or else by the terminal's clock.
pub spec fn can_mean(written: LocalTime, terminal: Terminal, minute: Int) -> Bool {
  opaque

  if written.offset is some(own) { return instant(written, own) == minute }
  any period in 0..=terminal.clock_changes.size {
    is_during(terminal, period, minute) and instant(written, offset_in(terminal, period)) == minute
  }
}

// It can mean this minute, and no other.
pub spec fn means(written: LocalTime, terminal: Terminal, minute: Int) -> Bool {
  can_mean(written, terminal, minute) and every other: Int {
    if can_mean(written, terminal, other) { other == minute }
  }
}
