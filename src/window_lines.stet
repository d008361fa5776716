// Picks windows out of the lines of CSV that a join saved. Each begins with its window's two times.
import time
import ./spans { Instant, Span }

// The lines whose windows share some time with the period, or none if `text` isn't such lines.
pub fn during(text: [u8], period: Span) -> List<u8>? {
  var kept = List<u8>()
  for line in try split(text) {
    window = try window_of(line)
    if window.shared_with(period) is not none { kept.extend(line) }
  }

  kept
}

// Each line keeps its line break. A break inside a quoted cell doesn't end the line.
fn split(text: [u8]) -> List<[u8]>? {
  var lines = List<[u8]>(), start = 0, is_quoted = false
  for at, byte in text {
    if byte == '"' { is_quoted = not is_quoted }
    if byte == '\n' and not is_quoted {
      lines.push(text[start..at + 1])
      start = at + 1
    }
  }

  if start == text.size { lines } else { none }
}

fn window_of(line: [u8]) -> Span? {
  (first_cell, some(rest)) = line.cut(',') else return none
  start = try instant_in(first_cell)
  end = try instant_in(rest.cut(',').0)
  if start < end { Span { start, end } } else { none }
}

fn instant_in(cell: [u8]) -> Instant? { Instant.of((try time.parse(cell)).micros()) }
