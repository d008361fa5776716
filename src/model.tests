// The spec's join, done the slow and obvious way. It calls none of the engine's code.

// Times are few, so that generated intervals often touch, tie and nest.
pub type Tick = Int where 0 <= it <= 24
pub data Interval { start: Tick, length: Tick }
pub data Window { start: Int, end: Int, rows: List<Int> }

// Tries every combination of one row from each table.
pub fn windows(tables: [List<Interval>], min_length: Int) -> List<Window> {
  var partial = [Window { start: -1000, end: 1000, rows: [] }].map(window => window)
  for table in tables {
    var longer = List<Window>()
    for window in partial {
      for row, interval in table {
        longer.push(Window {
          start: max(window.start, interval.start),
          end: min(window.end, interval.start + interval.length),
          rows: window.rows + [row],
        })
      }
    }

    partial = longer
  }

  partial.filter(window => window.start < window.end and window.end - window.start >= min_length)
}

fn values_in(cell: Str) -> List<Text> {
  var values = List<Text>()
  for part in cell.split(';') {
    var value = part
    while value.strip_prefix(" ") is some(rest) { value = rest }
    while value.strip_suffix(" ") is some(rest) { value = rest }
    if value != "" { values.push("{value}") }
  }

  values
}

// Whether there's one value that all the cells have. If there is, one of them lists it.
pub fn agree(cells: [Text]) -> Bool {
  lists = cells.map(cell => values_in(cell))
  lists.flatten().any(value => lists.all(list => list.has(value) or list.has("*")))
}

// One column's cells, by table and then by row. A table that doesn't have the column has none.
pub type Cells = List<List<Text>?>

// The windows whose records agree on every one of the columns.
pub fn agreeing(found: [Window], columns: [Cells]) -> List<Window> {
  found.filter(window => columns.all(column => {
    var cells = List<Text>()
    for table, row in window.rows {
      if column[table] is some(all) { cells.push(all[row]) }
    }

    agree(cells)
  }))
}

// Whether some minute of the window is in the period, which may be open at either end.
pub fn is_open_during(start: Int, end: Int, from: Int?, until: Int?) -> Bool {
  any tick in start..end {
    not (from is some(first) and tick < first) and not (until is some(last) and tick >= last)
  }
}
