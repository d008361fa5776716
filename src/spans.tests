fn span(start: Instant, end: Instant) -> Span {
  require start <= end

  Span { start, end }
}

test "spans share the time that's in both" {
  expect span(0, 10).shared_with(span(5, 20)) == span(5, 10)
  expect span(0, 10).shared_with(span(2, 3)) == span(2, 3)
  expect span(0, 10).shared_with(span(9, 20)) == span(9, 10)
}

test "spans that touch, lie apart or are empty share nothing" {
  expect span(0, 10).shared_with(span(10, 20)) is none
  expect span(10, 20).shared_with(span(0, 10)) is none
  expect span(0, 10).shared_with(span(11, 20)) is none
  expect span(0, 10).shared_with(span(5, 5)) is none
}

test "a reach stops where too little of the span is left" {
  expect span(0, 10).reach(1) == span(0, 10)
  expect span(0, 10).reach(4) == span(0, 7)
  expect span(0, 10).reach(10) == span(0, 1)
  expect span(0, 10).reach(11) is none
  expect all_time.reach(Int.max_value()) is none
}
