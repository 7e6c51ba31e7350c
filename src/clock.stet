// Reads a time on a terminal's clock, through any changes that the terminal lists.
//
// The changes cut time into periods. Period 0 lasts until the first change, and period n begins
// with the nth.
import ./local_time { LocalTime, UtcMinute, UtcOffset, ZonedTime, instant }
import ./timetable { ClockChange, Terminal }

const utc = UtcOffset { minutes: 0 }

// No change is written with an offset, and each is 168 hours or more after those before it, as
// written.
pub spec fn are_valid_changes(changes: [ClockChange]) -> Bool {
  opaque

  (every change in changes { change.at.offset is none }) and every later in 0..changes.size {
    every earlier in 0..later {
      instant(changes[later].at, utc) - instant(changes[earlier].at, utc) >= 168 * 60
    }
  }
}

spec fn offset_in(terminal: Terminal, period: Int) -> UtcOffset {
  terminal.clock_changes.get(period - 1)?.utc_offset else terminal.utc_offset
}

// The minute in UTC is at or after the change that begins the period, and before the one that ends
// it.
spec fn is_during(terminal: Terminal, period: Int, minute: Int) -> Bool {
  (if terminal.clock_changes.get(period - 1) is some(start) {
    instant(start.at, offset_in(terminal, period - 1)) <= minute
  })
    and if terminal.clock_changes.get(period) is some(end) {
      minute < instant(end.at, offset_in(terminal, period))
    }
}

// The written time is this minute in UTC, by its own offset or else by the terminal's clock.
pub spec fn can_mean(written: LocalTime, terminal: Terminal, minute: Int) -> Bool {
  opaque

  if written.offset is some(own) { return instant(written, own) == minute }
  any period in 0..=terminal.clock_changes.size {
    is_during(terminal, period, minute) and instant(written, offset_in(terminal, period)) == minute
  }
}

// It can mean this minute, and no other.
pub spec fn means(written: LocalTime, terminal: Terminal, minute: Int) -> Bool {
  can_mean(written, terminal, minute) and every other: Int {
    if can_mean(written, terminal, other) { other == minute }
  }
}

// The date and the clock reading as a number of minutes, whatever the offset.
pub fn reading(written: LocalTime) -> UtcMinute {
  written.date.day_number() * 1440 + written.minute
}

pub type UnclearTime = skipped | shown_twice

// Gives the time the offset that's in force when the terminal's clock shows it, unless it has its
// own.
pub fn read_at(written: LocalTime, terminal: Terminal) -> ZonedTime fails UnclearTime {
  proved require are_valid_changes(terminal.clock_changes)
  claim if succeeds {
    result.date == written.date
      and result.minute == written.minute
      and means(written, terminal, result.utc())
  }

  claim if fails :skipped {
    every minute: Int { not can_mean(written, terminal, minute) }
  }

  claim if fails :shown_twice {
    any first: Int {
      any second: Int {
        first < second
          and can_mean(written, terminal, first)
          and can_mean(written, terminal, second)
      }
    }
  }

  if written.offset is some(own) { return written.at(own) }

  // Earlier periods end before the clock gets this far. Changes are a week apart, and move it by
  // less than two days, so only this period and the next can show the time.
  changes = terminal.clock_changes
  period = changes.partition_point(change => reading(change.at) <= reading(written))
  zoned = written.at(offset_after(terminal, period))
  if period > 0 and zoned.utc() < period_end(terminal, period - 1) { fail UnclearTime.skipped }
  if period < changes.size
      and written.at(changes[period].utc_offset).utc() >= period_end(terminal, period) {
    prove can_mean(written, terminal, zoned.utc())
    prove can_mean(written, terminal, instant(written, offset_in(terminal, period + 1)))
    fail UnclearTime.shown_twice
  }

  zoned
}

fn offset_after(terminal: Terminal, change_count: Size) -> UtcOffset {
  if change_count == 0 {
    terminal.utc_offset
  } else {
    terminal.clock_changes[change_count - 1].utc_offset
  }
}

// Returns the instant of the change that ends this period.
fn period_end(terminal: Terminal, period: Size) -> UtcMinute {
  terminal.clock_changes[period].at.at(offset_after(terminal, period)).utc()
}
