import ./model { Interval }

fn span_of(interval: Interval) -> Span {
  Span { start: 2 * interval.start, end: 2 * interval.start + interval.length / 3 }
}

test "a span overlaps what two sets share if one of its instants is in a span of each" (
  first: List<Interval>,
  second: List<Interval>,
) {
  (a, b) = (first.map(row => span_of(row)), second.map(row => span_of(row)))
  shared = InstantSet.of(a).shared_with(InstantSet.of(b))
  in_both = List.filled_by(64, at => a.any(span => span.has(at)) and b.any(span => span.has(at)))
  for start in 0..60 {
    for end in start..start + 4 {
      expect shared.overlaps(Span { start, end }) == in_both[start..end].has(true)
    }
  }
}
