test "RFC 3339's forms are accepted" {
  text = each(
    "1985-04-12T23:20:50.52Z",
    "1996-12-19t16:39:57-08:00",
    "1990-12-31T15:59:60-08:00",
    "2024-02-29T00:00:00z",
    "0000-01-01T00:00:00+23:59",
    "9999-12-31T23:59:59.9999999999999-23:59",
  )

  expect parse(text) is not none
}

test "other forms, and times that don't exist, are refused" {
  text = each(
    "",
    "2026-01-01",
    "2026-01-01T00:00:00",
    "2026-01-01 00:00:00Z",
    "2026-01-01T00:00:00+01",
    "2026-01-01T00:00:00+0100",
    "2026-01-01T00:00:00+24:00",
    "2026-01-01T00:00:00.Z",
    "2026-01-01T00:00:00Z ",
    "2026-01-01T00:00:+0Z",
    "2026-01-01T24:00:00Z",
    "2026-01-01T12:00:60Z",
    "2026-02-29T00:00:00Z",
    "2026-01-0éT00:00:00Z",
  )

  expect parse(text) is none
}

test "instants compare by time, and not by spelling" {
  expect parse("2026-01-01T01:00:00.50+01:00") == parse("2026-01-01T00:00:00.5Z")
  expect (try parse("2026-01-02T00:30:00+02:00")) < try parse("2026-01-01T23:00:00Z")
  expect (try parse("2026-01-01T00:00:00.09Z")) < try parse("2026-01-01T00:00:00.1Z")
  expect (try parse("2016-12-31T23:59:60.5Z")) < try parse("2017-01-01T00:00:00Z")
}

test "the order agrees with std/time" (a: u32, b: u32) {
  first = time.format(Moment.from_ms(Int(a) * 999))
  second = time.format(Moment.from_ms(Int(b) * 999))
  expect ((try parse(first)) < try parse(second)) == (a < b)
}
