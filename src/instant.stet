// RFC 3339 timestamps. std/time takes spellings that RFC 3339 doesn't, such as an offset of +01,
// and rounds the fraction, so only its dates are used here.
import time

// Instants compare as the times that they stand for, whatever offsets they were written with.
pub data Instant {
  minute: Int,    // since 1970, in UTC
  second: Int,    // 60 for a leap second
  fraction: Str,  // the digits after the point, without trailing zeros
}

Instant is Ordered

const digits = ascii_set("0123456789")
const minutes_per_day = 24 * 60

pub fn parse(text: Str) -> Instant? {
  if not text.is_ascii() or text.size < "2026-01-01T00:00:00Z".size { return none }
  if text[10] is not 'T' | 't' or text[16] != ':' { return none }
  date = try time.Date.parse(text[..10])
  second = try two_digits(text[17..19], 60)

  var fraction: Str = "", zone = text[19..]
  if zone.strip_prefix(".") is some(rest) {
    end = rest.skip(0, digits)
    if end == 0 { return none }
    fraction = rest[..end]
    zone = rest[end..]
  }

  while fraction.strip_suffix("0") is some(shorter) { fraction = shorter }

  local_minute = date.day_number() * minutes_per_day + try clock_minutes(text[11..16])
  minute = local_minute - try offset_minutes(zone)
  is_last_minute_of_day = (minute + 1) % minutes_per_day == 0
  if second == 60 and not is_last_minute_of_day { return none }
  Instant { minute, second, fraction }
}

fn offset_minutes(zone: Str) -> Int? {
  if zone is "Z" | "z" { return 0 }
  if zone.strip_prefix("+") is some(ahead) { return clock_minutes(ahead) }
  -(try clock_minutes(try zone.strip_prefix("-")))
}

// Reads hh:mm.
fn clock_minutes(text: Str) -> Int? {
  (hours, minutes) = text.cut(':')
  (try two_digits(hours, 23)) * 60 + try two_digits(try minutes, 59)
}

fn two_digits(text: Str, highest: Int) -> Int? {
  if text.size != 2 { return none }
  number = Int(try text.parse_digits(10))
  if number <= highest { number } else { none }
}
