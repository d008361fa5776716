// A set of instants, kept as the spans that make it up.
import ./spans { Span }

// The spans are in order of time, and none is empty or overlaps another.
pub type InstantSet { spans: List<Span> }

// The instants that any of the spans has.
pub fn InstantSet.of(take spans: List<Span>) -> InstantSet {
  spans.sort_by_int(span => span.start)
  var merged = List<Span>()
  for span in spans {
    if span.start == span.end { continue }
    if merged.last() is some(last) and span.start <= last.end {
      merged[merged.size - 1] = Span { start: last.start, end: max(last.end, span.end) }
    } else {
      merged.push(span)
    }
  }

  InstantSet { spans: merged }
}

// Whether any instant of the span is in the set.
pub fn InstantSet.overlaps(self, span: Span) -> Bool {
  next = @spans.partition_point(held => held.end <= span.start)
  @spans.get(next) is some(held) and held.shared_with(span) is not none
}

// The instants that are in both sets.
pub fn InstantSet.shared_with(self, other: InstantSet) -> InstantSet {
  var shared = List<Span>(), i = 0, j = 0
  while i < @spans.size and j < other.spans.size {
    if @spans[i].shared_with(other.spans[j]) is some(both) { shared.push(both) }
    if @spans[i].end < other.spans[j].end { i += 1 } else { j += 1 }
  }

  InstantSet { spans: shared }
}
