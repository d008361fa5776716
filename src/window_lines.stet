// Picks windows out of the lines of CSV that a join saved. Each begins with its window's two times.
import time
import ./spans { Instant, Span }

// The lines whose windows share some time with the period, or none if `text` isn't such lines.
pub fn during(text: [u8], period: Span) -> List<u8>? {
  claim (result is not none)
    == (split(text) is some(all) and every line in all { window_of(line) is not none })

  claim if result is some(kept) { split(text) is some(all) and kept == open_lines(all, period) }

  var kept = List<u8>()
  lines = try split(text)
  for at, line in lines {
    invariant kept == open_lines(lines[..at], period)

    window = try window_of(line)
    if window.shared_with(period) is not none { kept.extend(line) }
  }

  kept
}

spec fn open_lines(lines: [[u8]], period: Span) -> [u8] {
  lines.filter(line => is_open(line, period)).flat_map(line => line)
}

spec fn is_open(line: [u8], period: Span) -> Bool {
  window_of(line) is some(window)
    and period.start < period.end
    and window.start < period.end
    and period.start < window.end
}

// Whether there's a line break at `at` that isn't inside a quoted cell.
spec fn is_line_end(text: [u8], at: Int) -> Bool {
  0 <= at < text.size and text[at] == '\n' and text[..at].count(byte => byte == '"') % 2 == 0
}

spec fn is_one_line(text: [u8]) -> Bool {
  is_line_end(text, text.size - 1) and every at in 0..text.size - 1 { not is_line_end(text, at) }
}

// Each line keeps its line break. A break inside a quoted cell doesn't end the line.
fn split(text: [u8]) -> List<[u8]>? {
  claim (result is not none) == (text.is_empty() or is_line_end(text, text.size - 1))
  claim if result is some(lines) {
    lines.flat_map(line => line) == text and every line in lines { is_one_line(line) }
  }

  var lines = List<[u8]>(), start = 0, is_quoted = false
  for at, byte in text {
    invariant 0 <= start <= at and lines.flat_map(line => line) == text[..start]
    invariant is_quoted == (text[start..at].count(other => other == '"') % 2 == 1)
    invariant start == 0 or is_line_end(text, start - 1)
    invariant every line in lines { is_one_line(line) }
    invariant every i in 0..at - start { not is_line_end(text[start..], i) }

    if byte == '"' { is_quoted = not is_quoted }
    if byte == '\n' and not is_quoted {
      lines.push(text[start..at + 1])
      start = at + 1
    }
  }

  if start == text.size { lines } else { none }
}

fn window_of(line: [u8]) -> Span? {
  (first_cell, some(rest)) = line.cut(',') else return none
  start = try instant_in(first_cell)
  end = try instant_in(rest.cut(',').0)
  if start < end { Span { start, end } } else { none }
}

fn instant_in(cell: [u8]) -> Instant? { Instant.of((try time.parse(cell)).micros()) }
