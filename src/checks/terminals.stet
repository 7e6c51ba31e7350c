// Checks a terminal's clock changes and transfer times, and the times that are read on its clock.
part of schedule

const minutes_per_week = 7 * 24 * 60

fn check_changes(terminal: Size, changes: [ClockChange]) {
  claim succeeds == are_valid_changes(changes)

  for row, change in changes {
    path = "terminals[{terminal}].clock_changes[{row}].at"
    if change.at.offset is not none { fail Invalid { path, problem: :change_has_offset } }
    if row > 0 and reading(change.at) - reading(changes[row - 1].at) < minutes_per_week {
      fail Invalid { path, problem: :change_too_soon }
    }
  }
}

fn check_transfer(at: Size, terminal: Terminal) {
  claim succeeds == has_valid_transfer(terminal)

  if terminal.same_carrier_minutes is some(minutes) and minutes > terminal.transfer_minutes {
    fail Invalid { path: "terminals[{at}].same_carrier_minutes", problem: :same_carrier_too_long }
  }
}

// Fails unless the time means exactly one instant at this terminal.
pub fn read_time(path: Str, written: LocalTime, terminal: Terminal) -> ZonedTime {
  proved require are_valid_changes(terminal.clock_changes)
  claim succeeds == any minute: Int { means(written, terminal, minute) }
  claim if succeeds { is_read_at(result, written, terminal) }

  read_at(written, terminal) catch e {
    fail Invalid {
      path,
      problem: match e {
        :skipped => :time_skipped
        :shown_twice => :time_shown_twice
      },
    }
  }
}
