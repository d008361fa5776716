// A set of instants, kept as the spans that make it up.
import ./spans { Span }

// The spans are in order of time, and none is empty or overlaps another.
pub type Periods { spans: List<Span> }

// The instants that any of the spans has.
pub fn Periods.of(take spans: List<Span>) -> Periods {
  spans.sort_by_int(span => span.start)
  var merged = List<Span>()
  for span in spans {
    if span.start == span.end { continue }
    if merged.last() is some(last) and span.start <= last.end {
      merged[merged.size - 1] = Span { start: last.start, end: max(last.end, span.end) }
    } else {
      merged.push(span)
    }
  }

  Periods { spans: merged }
}

// Whether any instant of the span is in the set.
pub fn Periods.meets(self, span: Span) -> Bool {
  next = @spans.partition_point(period => period.end <= span.start)
  @spans.get(next) is some(period) and period.shared_with(span) is not none
}

// The instants that are in both sets.
pub fn Periods.shared_with(self, other: Periods) -> Periods {
  var shared = List<Span>(), i = 0, j = 0
  while i < @spans.size and j < other.spans.size {
    if @spans[i].shared_with(other.spans[j]) is some(both) { shared.push(both) }
    if @spans[i].end < other.spans[j].end { i += 1 } else { j += 1 }
  }

  Periods { spans: shared }
}
