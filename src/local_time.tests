fn zoned(text: Str, usual: Str) -> ZonedTime {
  local = LocalTime.read(text) else panic("the test's time is valid")
  local.at(UtcOffset.read(usual) else panic("the test's offset is valid"))
}

test "one instant is on different dates across the date line" {
  expect zoned("2027-01-01 00:30", "+13:00").utc() == zoned("2026-12-31 01:30", "-10:00").utc()
}

test "a negative offset's minutes are negative too" {
  expect zoned("1970-01-01 00:00", "-03:30").utc() == 210
  expect zoned("1970-01-01 00:00", "-00:30").utc() == 30
}

test "a time's own offset replaces its terminal's" {
  summer = zoned("2027-03-28T03:00+02:00", "+01:00")
  expect summer.utc() - zoned("2027-03-28 01:59", "+01:00").utc() == 1
  expect "{summer}" == "2027-03-28 03:00+02:00"
  expect "{zoned("2027-03-28 03:00Z", "+01:00")}" == "2027-03-28 03:00+00:00"
}

test "what isn't a time is refused" {
  text = each(
    "",
    "2027-03-01",
    "2027-02-29 10:00",
    "2027-03-01 24:00",
    "2027-03-01 10:60",
    "2027-03-01 9:00",
    "2027-03-01 10:00:30",
    "2027-03-01 10:00+8",
    "2027-03-01 10:00 08:00",
    "2027-03-01 10:0é",
    "2027-03-01_10:00",
    "2027-03-01 10:00+08:00:30",
  )

  expect LocalTime.read(text) is none
}

test "what isn't an offset is refused" {
  expect UtcOffset.read(each("", "+", "08:00", "+8:00", "+0800", "+24:00", "+08:60", "+-8:00"))
    is none
}

test "every reading of a clock, and every offset, means what it says" {
  for hour in 0..24 {
    for minute in 0..60 {
      (text, total) = ("{hour.zero_pad(2)}:{minute.zero_pad(2)}", hour * 60 + minute)
      expect zoned("1970-01-01 {text}", "Z").utc() == total
      expect zoned("1970-01-01 00:00", "+{text}").utc() == -total
      expect zoned("1970-01-01 00:00-{text}", "+01:00").utc() == total
    }
  }
}

test "a time reads back as it's printed" (local: LocalTime) {
  expect LocalTime.read("{local}") == local
}

test "the instant agrees with the standard library's RFC 3339" (given: ZonedTime) {
  text = "{given}".replace(" ", "T")
  moment = time.parse("{text[..16]}:00{text[16..]}") else {
    // The library stops at the ends of its years, which an offset can cross.
    expect given.date.year is 0 | 9999
    return
  }

  expect moment.seconds() == given.utc() * 60
}
