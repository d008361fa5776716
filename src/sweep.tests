import random
import ./commands { random_cells, random_tables }
import ./csv_lines { CsvLines }
import ./model { Cells, Interval, Tick, Window }
import ./piles { Intervals }

type UpToFourTables = List<Intervals> where 2 <= it.size <= 4

// One table's cells, as lines of CSV.
data Stored { lines: CsvLines = CsvLines(), positions: List<Size?> = [] }

fn store_cells(columns: [Cells], table: Size, row_count: Size) -> Stored {
  var stored = Stored {}
  for column, cells in columns {
    stored.positions.push(if cells[table] is none { none } else { column })
  }

  for row in 0..row_count {
    var line = ""
    for cells in columns {
      line.add(if cells[table] is some(all) { "{all[row]}," } else { "," })
    }

    stored.lines.add(line)
  }

  stored
}

fn swept(
  tables: [List<Interval>],
  slice: Span,
  min_length: MinLength,
  columns: [Cells] = [],
) -> List<Window> {
  stored = List.filled_by(tables.size, table => store_cells(columns, table, tables[table].size))
  cells = stored.map(each => MatchedCells { lines: each.lines, positions: each.positions })
  as_spans =
    tables.map(table => table.map(row => Span { start: row.start, end: row.start + row.length }))
  var found = List<Window>()
  _ = each_window(as_spans.map(table => table[..]), cells, slice, min_length, (window, rows) => {
    found.push(Window { start: window.start, end: window.end, rows: rows.map(row => Int(row)) })
  })

  found
}

fn in_order(windows: [Window]) -> List<Window> { windows.sorted_by(window => copy window.rows) }

test "two slices together report what the model does, each in order of start" (
  generated: UpToFourTables,
  cut: Tick,
  extra_length: Tick,
) {
  tables = generated.map(table => table.map(row => row))
  min_length = 1 + extra_length / 4
  before = swept(tables, Span { start: 0, end: cut }, min_length)
  after = swept(tables, Span { start: cut, end: 100 }, min_length)
  expect in_order(before + after) == in_order(model.windows(tables, min_length))
  expect (before + after).map(window => window.start).is_sorted()
}

test "records that start together are combined once" {
  same = Interval { start: 3, length: 2 }
  expect swept([[same, same], [same], [same]], spans.all_time, 2)
    == [Window { start: 3, end: 5, rows: [0, 0, 0] }, Window { start: 3, end: 5, rows: [1, 0, 0] }]
}

test "it isn't enough that each pair overlaps with a third" {
  early = Interval { start: 0, length: 5 }
  late = Interval { start: 5, length: 5 }
  whole = Interval { start: 0, length: 10 }
  expect swept([[early], [whole], [late]], spans.all_time, 1).is_empty()
}

test "two crowded tables cost little while the third has nothing" {
  crowd = List.filled(50_000, Interval { start: 0, length: 5 })
  expect swept([crowd, crowd, [Interval { start: 5, length: 1 }]], spans.all_time, 1).is_empty()
}

test "matching leaves out just the windows whose records disagree, and keeps the order" (
  seed: Int,
  from: Tick,
  extra_length: Tick,
) {
  tables = random_tables(seed, each(2, 3, 4), 12)
  var rng = random.new(seed)
  columns = List.filled_by(each(1, 2), _ => random_cells(edit rng, tables))
  slice = Span { start: from / 2, end: 100 }
  min_length = 1 + extra_length / 12
  expect swept(tables, slice, min_length, columns)
    == model.agreeing(swept(tables, slice, min_length), columns)
}

test "records that have several values in common are combined once" {
  once: List<Interval> = [Interval { start: 3, length: 2 }]
  cells: Cells = [["a;b;a"], ["b;a;*"], ["b;a"]]
  expect swept([once, once, once], spans.all_time, 1, [cells, cells]).size == 1
}

test "crowded tables cost little where their values differ, or a third has none of them" {
  crowd = List.filled(20_000, Interval { start: 0, length: 5 })
  first: List<Interval> = [Interval { start: 0, length: 5 }]
  here: List<Text> = crowd.map(_ => "here")
  there: List<Text> = crowd.map(_ => "there")
  expect swept([crowd, crowd], spans.all_time, 1, [[here, here], [here, there]]).is_empty()

  late = crowd.map(_ => Interval { start: 1, length: 5 })
  expect swept([late, late, first], spans.all_time, 1, [[here, here, ["there"]]]).is_empty()
}

test "looking ahead leaves out no window, and keeps the order" (seed: Int) {
  // One table is crowded enough to look past, and the values are many enough to rule rows out.
  var rng = random.new(seed), tables = List<List<Interval>>(), columns = List<Cells>()
  for row_count in [24, 10, 5, 3] {
    tables.push(List.filled_by(row_count, _ => Interval { start: rng.between(0, 3), length: 6 }))
  }

  rng.shuffle(edit tables)
  for _ in 0..rng.between(1, 4) {
    var cells: Cells = tables.map(table => some(table.map(_ => match rng.below(12) {
      0 => "*"
      1 => "{rng.below(6)};{rng.below(6)}"
      else => "{rng.below(6)}"
    })))

    for _ in 0..2 { cells[rng.below(tables.size)] = none }
    columns.push(cells)
  }

  expect swept(tables, spans.all_time, 1, columns)
    == model.agreeing(swept(tables, spans.all_time, 1), columns)
}
