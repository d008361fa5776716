// Reads the times that people write.
import time
import ./spans { Instant }

pub table Flaw | message: Str {
  not_a_time   | "isn't a time such as 2027-01-07T09:30:00Z"
  too_fine     | "is finer than a microsecond"
  leap_second  | "is in a leap second"
}

pub fn parse(text: Str) -> Instant {
  moment = time.parse(text) else fail Flaw.not_a_time

  // Rounding could make two records that overlap touch instead.
  if is_finer_than_microseconds(text) { fail Flaw.too_fine }

  // A leap second is parsed as the second after it, so records that are apart could overlap.
  if is_in_leap_second(text) { fail Flaw.leap_second }

  Instant.of(moment.micros()) else panic("a parsed time is in the years 0 to 9999")
}

fn is_finer_than_microseconds(timestamp: [u8]) -> Bool {
  (_, some(fraction)) = timestamp.cut('.') else return false
  digit_count = fraction.find_where(byte => not byte.is_digit()) else fraction.size
  digit_count > 6 and fraction[6..digit_count].any(digit => digit != '0')
}

fn is_in_leap_second(timestamp: [u8]) -> Bool {
  timestamp["YYYY-MM-DDThh:mm:".size..].starts_with("60")
}

expect parse("1970-01-01T01:00:00.5+01:00") == 500_000
expect parse("1970-01-01T00:00:00") fails :not_a_time
expect parse("0000-01-01T00:00:00+01:00") fails :not_a_time
expect parse("1970-01-01T00:00:00.0000001Z") fails :too_fine
expect parse("2016-12-31T23:59:60Z") fails :leap_second
