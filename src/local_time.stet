// Times as schedules write them: a wall clock's reading, and that clock's offset from UTC.
import time

// Written as +08:00, -03:30 or Z. East of Greenwich is positive.
pub data UtcOffset { minutes: time.Offset }

pub UtcOffset is Shown {
  fn text(self) -> Text {
    sign = if @minutes < 0 { "-" } else { "+" }
    "{sign}{(@minutes.abs() / 60).zero_pad(2)}:{(@minutes.abs() % 60).zero_pad(2)}"
  }
}

pub UtcOffset is FromText {
  misfit = "must be an offset from UTC, such as +08:00 or -03:30"

  fn read(text: Str) -> UtcOffset? {
    if text == "Z" { return UtcOffset { minutes: 0 } }
    is_west = text.starts_with("-")
    size = try minutes_of(try text.strip_prefix(if is_west { "-" } else { "+" }))
    UtcOffset { minutes: if is_west { -size } else { size } }
  }
}

pub type MinuteOfDay = Int where 0 <= it < 1440

// Reads HH:MM.
fn minutes_of(text: [u8]) -> MinuteOfDay? {
  if text.size != 5 { return none }
  clock = try time.TimeOfDay.parse(text)
  clock.hour * 60 + clock.minute
}

// Written as 2027-03-01 18:00, or with a T in place of the space. It's read on its terminal's
// clock, unless it ends with an offset of its own.
pub data LocalTime { date: time.Date, minute: MinuteOfDay, offset: UtcOffset? = none }

pub LocalTime is Shown {
  fn text(self) -> Text {
    clock = "{@date} {(@minute / 60).zero_pad(2)}:{(@minute % 60).zero_pad(2)}"
    if @offset is some(offset) { "{clock}{offset}" } else { clock }
  }
}

pub LocalTime is FromText {
  misfit = "must be a local time, such as 2027-03-01 18:00"

  fn read(text: Str) -> LocalTime? {
    if text.size < 16 or text[10] is not ' ' | 'T' { return none }
    date = try time.Date.parse(text.bytes[..10])
    minute = try minutes_of(text.bytes[11..16])
    if text.size == 16 { return LocalTime { date, minute } }
    LocalTime { date, minute, offset: try UtcOffset.read(try text.bytes[16..].utf8()) }
  }
}

// Minutes since the start of 1970 in UTC. The range covers the years 0 to 9999, at any offset.
pub type UtcMinute = Int where -5_000_000_000 <= it <= 5_000_000_000

// A local time whose offset is known, so that it names one instant.
pub data ZonedTime { date: time.Date, minute: MinuteOfDay, offset: UtcOffset }

pub ZonedTime is Shown {
  fn text(self) -> Text {
    "{LocalTime { date: @date, minute: @minute, offset: @offset }}"
  }
}

// The minute in UTC that a written time means, on a clock that's then at `in_force`.
pub spec fn instant(written: LocalTime, in_force: UtcOffset) -> Int {
  ahead_of_utc = (written.offset else in_force).minutes
  time.epoch_day(written.date) * 24 * 60 + written.minute - ahead_of_utc
}

// Returns this time on a clock that's then at `in_force`.
pub fn LocalTime.at(self, in_force: UtcOffset) -> ZonedTime {
  claim result.utc() == instant(self, in_force)

  ZonedTime { date: @date, minute: @minute, offset: @offset else in_force }
}

// Times are only ever compared by this, and never by what their clocks show.
pub fn ZonedTime.utc(self) -> UtcMinute { @date.day_number() * 1440 + @minute - @offset.minutes }
