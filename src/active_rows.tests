import ./csv_lines { CsvLines }
import ./sample_cells { values_of }

// A table whose only column is matched. Row i starts at i.
data Column { spans: List<Span> = [], lines: CsvLines = CsvLines() }

fn Column.add(edit self, length: Int, cell: Str) {
  @spans.push(Span { start: @spans.size, end: @spans.size + length })
  @lines.add(cell)
}

fn with_all_added(column: Column, check: fn(edit ActiveRows)) {
  cells = MatchedCells { lines: column.lines, positions: [0] }
  var active = ActiveRows(column.spans, cells, 1)
  for row in 0..column.spans.size { active.add(row, [values_of(cells.cell(row, 0))]) }
  check(edit active)
}

fn ActiveRows.found(edit self, cell: Str, now: Instant) -> List<Size> {
  @select([values_of(cell)], now)
  @candidates().list()
}

test "a search gives the rows with its values or *, once each and in order of arrival" {
  var column = Column {}
  for cell in ["b", "a;b", "*", "a"] { column.add(100, cell) }
  column.add(1, "a")
  for _ in 0..20 { column.add(100, "c") }
  with_all_added(column, (edit active) => {
    expect active.found("a", 25) == [1, 2, 3]
    expect active.found("a;b", 25) == [0, 1, 2, 3]
    expect active.found("*", 25).size == 24
  })
}

test "a value that no row has is ruled out without reading any" {
  var column = Column {}
  column.add(100, "a")
  with_all_added(column, (edit active) => {
    expect active.may_agree([values_of("a")]) and not active.may_agree([values_of("b")])
  })
}

test "a value is ruled out once a search has found that its rows have ended" {
  var column = Column {}
  column.add(100, "b")
  for _ in 0..3 { column.add(1, "a") }
  with_all_added(column, (edit active) => {
    expect active.found("a", 50).is_empty() and not active.may_agree([values_of("a")])
  })
}

test "the index keeps little more than the rows that are in reach" {
  var column = Column {}
  for row in 0..5000 { column.add(10, "{row}") }
  with_all_added(column, (edit active) => {
    expect active.rows.size < 300 and active.buckets.size < 300
    for row in 4990..5000 { expect active.found("{row}", 4999).has(row) }
  })
}

test "rows that the index has no room for are still found" {
  var column = Column {}
  for row in 0..500 {
    column.add(1000, List.filled_by(100, i => "{100 * row + i}").join(";"))
  }

  column.add(1000, List.filled_by(2000, i => "x{i}").join(";"))
  with_all_added(column, (edit active) => {
    expect active.rows_of(bucket_for(0, wildcard, active.hash_count)).has(500)
    expect active.buckets.values().sum(rows => rows.size)
      <= min_entries + column.lines.byte_count() / bytes_per_entry + 500
    for row in 0..500 { expect active.found("{100 * row + 99}", 500).has(row) }
    expect active.found("x0", 500).has(500) and active.found("x0", 500).size < 100
  })
}

test "rows that the index has no room for in any column are still found" {
  (row_count, column_count) = (4000, 20)
  line = List.filled(column_count, "a").join(",")
  spans = List.filled(row_count, Span { start: 0, end: 1 })
  var lines = CsvLines()
  for _ in 0..row_count { lines.add(line) }
  cells = MatchedCells { lines, positions: List.filled_by(column_count, at => some(Size(at))) }

  values = List.filled(column_count, values_of("a"))
  var active = ActiveRows(spans, cells, 1)
  for row in 0..row_count { active.add(row, values) }

  expect active.buckets.has(unfiled)
  expect active.buckets.values().sum(rows => rows.size)
    <= 3 * (min_entries + lines.byte_count() / bytes_per_entry) / 2 + row_count
  active.select(values, 0)
  expect active.candidates().size == row_count
}

// Rows that each list `value_count` values in one column, and have one of 50 sites in each of the
// others. A row starts on one of `days`, and lasts until the next.
data Lists { row_count: Size, value_count: Size, days: Size, list_at: Size, column_count: Size }

// The most rows that a search has to check, whenever a day's rows have all arrived. It gives a
// site or a listed value, and leaves the other columns open.
fn Lists.most_checked(self, column: Size) -> Size {
  var spans = List<Span>(), lines = CsvLines()
  for row in 0..@days * @row_count {
    spans.push(Span { start: row / @row_count, end: row / @row_count + 1 })
    list = List.filled_by(@value_count, i => "{row * @value_count + i}").join(";")
    lines.add(
      List
        .filled_by(@column_count, at => if at == @list_at { list } else { "{row % 50}" })
        .join(",")
    )
  }

  cells = MatchedCells { lines, positions: List.filled_by(@column_count, at => some(Size(at))) }

  wanted = List.filled_by(@column_count, at => values_of(if at == column { "7" } else { "*" }))
  var active = ActiveRows(spans, cells, 1), most = Size(0)
  for row, span in spans {
    active.add(row, cells.all_values(row, Values.everything()) else panic("no cell is blank"))
    if (row + 1) % @row_count != 0 { continue }
    active.select(wanted, span.start)
    most = max(most, active.candidates().size)
  }

  most
}

test "lists that are too long for the index don't keep a row's other cells out of it" {
  (row_count, value_count) = each((200, 1000), (500, 200), (4000, 20))
  (list_at, column_count) = each((0, 2), (1, 2), (1, 4))
  lists = Lists { row_count, value_count, days: 2, list_at, column_count }
  expect lists.most_checked(if list_at == 0 { 1 } else { 0 }) <= 2 * row_count / 50
}

test "rows that have ended don't keep those in progress out of the index" {
  days = each(2, 3, 4)
  value_count = each(120, 160, 200)
  lists = Lists { row_count: 200, value_count, days, list_at: 0, column_count: 1 }
  expect lists.most_checked(0) <= 25
}
