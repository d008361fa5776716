// Spans of time, and what it means for them to overlap.
import time

// Microseconds since 1970. The range is that of RFC 3339, the years 0 to 9999.
pub type Instant = Int where first_instant <= it <= end_of_time

const first_instant = -62_167_219_200_000_000
const end_of_time = 253_402_300_800_000_000

// The shortest window that counts, in microseconds. It's never 0, since touching isn't overlapping.
pub type MinLength = Int where it >= 1

// A span includes its start and excludes its end.
pub data Span { start: Instant, end: Instant } where start <= end

pub const all_time = Span { start: first_instant, end: end_of_time }

pub fn timestamp(instant: Instant) -> time.Timestamp {
  time.Timestamp.of(Moment.checked_from_micros(instant) else panic("every Instant is a Moment"))
}

pub fn Span.has(self, instant: Int) -> Bool { @start <= instant < @end }

// The time that two spans have in common, if there is any.
pub fn Span.shared_with(self, other: Span) -> Span? {
  claim every instant: Int {
    (@has(instant) and other.has(instant)) == (result is some(shared) and shared.has(instant))
  }

  claim if result is some(shared) { shared.start < shared.end }

  // Spans that merely touch have nothing in common.
  claim if @end == other.start or other.end == @start { result is none }

  start = max(@start, other.start)
  end = min(@end, other.end)
  if start < end { Span { start, end } } else { none }
}

// A record's reach is the instants at which a long enough window could start inside it. A record
// that's too short has none. The join places and matches records by their reach, which turns "these
// overlap for long enough" into "these have an instant in common".
pub fn Span.reach(self, min_length: MinLength) -> Span? {
  claim every instant: Int {
    (@start <= instant and instant + min_length <= @end)
      == (result is some(reach) and reach.has(instant))
  }

  claim if result is some(reach) { reach.start < reach.end }

  if @end - @start < min_length { return none }
  Span { start: @start, end: @end - min_length + 1 }
}
