import ./model { eve, offset_in_force, shown_at }

// Lets the clock run for a few weeks, a minute at a time, and notes when it shows each reading.
fn expect_as_watched(offsets: [UtcOffset]) {
  week = 7 * 1440
  clock_changes = List.filled_by(offsets.size - 1, at => ClockChange {
    at: shown_at(at * week, utc),
    utc_offset: offsets[at + 1],
  })

  terminal = Terminal { code: "A", utc_offset: offsets[0], transfer_minutes: 0, clock_changes }

  end = clock_changes.size * week
  var seen = Map<Int, List<Int>>()
  for minute in -week..end {
    moment = eve.start_of_day() + minute * 1m
    seen.get_or_insert(minute + offset_in_force(terminal, moment).minutes, [])
      .push(moment.seconds() / 60)
  }

  for shown in 1440 - week..end - 1440 {
    written = shown_at(shown, utc)
    match seen.get(shown) {
      none => { expect read_at(written, terminal) fails :skipped }
      some([once]) => { expect read_at(written, terminal).utc() == once }
      some(_) => { expect read_at(written, terminal) fails :shown_twice }
    }
  }
}

test "each time is read as a watched clock shows it" (offsets: [UtcOffset; 4]) {
  set_time_limit(120s)
  expect_as_watched(offsets)
}

test "times are read rightly even if the clock moves as far as it can, or not at all, every week" {
  expect_as_watched([1439, -1439, 1439, 1439, 0, -1439, -1438, -1439].map(minutes => UtcOffset {
    minutes,
  }))
}
