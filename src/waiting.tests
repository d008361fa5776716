// A table whose only column is matched. Row i starts at i.
data Column { spans: List<Span> = [], text: Text = "", bounds: List<Size> = [0] }

fn Column.add(edit self, length: Int, cell: Str) {
  @spans.push(Span { start: @spans.size, end: @spans.size + length })
  @text.add(cell)
  @bounds.push(@text.size)
}

fn with_all_added(column: Column, check: fn(edit Waiting)) {
  cells = Rows { text: column.text, bounds: column.bounds, positions: [0] }
  var waiting = Waiting(column.spans, cells, 1)
  for row in 0..column.spans.size { waiting.add(row, [Values.of(cells.cell(row, 0))]) }
  check(edit waiting)
}

fn Waiting.found(edit self, cell: Str, now: Instant) -> List<Size> {
  @select([Values.of(cell)], now)
  @candidates().list()
}

test "a search gives the rows with its values or *, once each and in order of arrival" {
  var column = Column {}
  for cell in ["b", "a;b", "*", "a"] { column.add(100, cell) }
  column.add(1, "a")
  for _ in 0..20 { column.add(100, "c") }
  with_all_added(column, (edit waiting) => {
    expect waiting.found("a", 25) == [1, 2, 3]
    expect waiting.found("a;b", 25) == [0, 1, 2, 3]
    expect waiting.found("*", 25).size == 24
  })
}

test "a value that no row has is ruled out without reading any" {
  var column = Column {}
  column.add(100, "a")
  with_all_added(column, (edit waiting) => {
    expect waiting.may_agree([Values.of("a")]) and not waiting.may_agree([Values.of("b")])
  })
}

test "a value is ruled out once a search has found that its rows have ended" {
  var column = Column {}
  column.add(100, "b")
  for _ in 0..3 { column.add(1, "a") }
  with_all_added(column, (edit waiting) => {
    expect waiting.found("a", 50).is_empty() and not waiting.may_agree([Values.of("a")])
  })
}

test "the index keeps little more than the rows that are in reach" {
  var column = Column {}
  for row in 0..5000 { column.add(10, "{row}") }
  with_all_added(column, (edit waiting) => {
    expect waiting.rows.size < 300 and waiting.buckets.size < 300
    for row in 4990..5000 { expect waiting.found("{row}", 4999).has(row) }
  })
}

test "rows that the index has no room for are still found" {
  var column = Column {}
  for row in 0..500 {
    column.add(1000, List.filled_by(100, i => "{100 * row + i}").join(";"))
  }

  column.add(1000, List.filled_by(2000, i => "x{i}").join(";"))
  with_all_added(column, (edit waiting) => {
    expect waiting.buckets.has(unfiled)
    expect waiting.buckets.values().sum(rows => rows.size)
      <= min_entries + column.text.size / bytes_per_entry + 500
    for row in 0..500 { expect waiting.found("{100 * row + 99}", 500).has(row) }
    expect waiting.found("x0", 500).has(500) and waiting.found("x0", 500).size < 100
  })
}
