// The join of one slice's records, in memory.
import ./spans { Instant, MinLength, Span }

data Arrival { reach: Span, table: Size, row: Size }

// The rows of one table that have arrived and may still be in reach.
type Waiting { rows: List<Size> = [], until: Instant = spans.all_time.start }

// Calls `report` for each combination of one span from every table whose window is long enough and
// starts in `slice`, in order of that start. It passes the window, and a row for each table.
//
// A window starts in just one slice, so no other slice reports it. Here it's found just once, when
// the last of its records arrives.
pub fn each_window<E>(
  tables: [[Span]],
  slice: Span,
  min_length: MinLength,
  report: fn(Span, [Size]) fails E,
) {
  var waiting = tables.map(_ => Waiting {}), rows = List.filled(tables.size, Size(0))
  for arrival in arrivals(tables, min_length) {
    now = arrival.reach.start
    if slice.has(now) and has_partners(waiting, arrival) {
      // Lists are pruned only when there's output to pay for it, or the sweep could be quadratic.
      prune(edit waiting, tables, arrival, min_length)
      rows[arrival.table] = arrival.row
      window = tables[arrival.table][arrival.row]
      each_choice(tables, waiting, arrival.table, 0, window, edit rows, report)
    }

    edit own = waiting[arrival.table]
    own.rows.push(arrival.row)
    own.until = max(own.until, arrival.reach.end)
  }
}

fn arrivals(tables: [[Span]], min_length: MinLength) -> List<Arrival> {
  var found = List<Arrival>()
  found.reserve(tables.sum(rows => rows.size))  // Growing it would add to the join's peak memory.
  for table, rows in tables {
    for row, span in rows {
      if span.reach(min_length) is some(reach) { found.push(Arrival { reach, table, row }) }
    }
  }

  found.sort_by_int(arrival => arrival.reach.start)
  found
}

// Whether every other table has a record in reach as this one arrives.
fn has_partners(waiting: [Waiting], arrival: Arrival) -> Bool {
  every table in 0..waiting.size {
    table == arrival.table or waiting[table].until > arrival.reach.start
  }
}

// Lets go of the other tables' rows that end too soon to share a window with this arrival.
fn prune(edit waiting: [Waiting], tables: [[Span]], arrival: Arrival, min_length: MinLength) {
  for table, records in tables {
    if table != arrival.table {
      waiting[table].rows.retain(row => records[row].end - arrival.reach.start >= min_length)
    }
  }
}

// Reports each way to choose a waiting row of every table from `first` on, apart from `fixed`.
// `rows` has the other tables' rows already, and `window` is the time that those share.
fn each_choice<E>(
  tables: [[Span]],
  waiting: [Waiting],
  fixed: Size,
  first: Size,
  window: Span,
  edit rows: [Size],
  report: fn(Span, [Size]) fails E,
) {
  table = if first == fixed { first + 1 } else { first }
  if table == tables.size { return report(window, rows) }
  for row in waiting[table].rows {
    rows[table] = row
    shared = Span { start: window.start, end: min(window.end, tables[table][row].end) }
    each_choice(tables, waiting, fixed, table + 1, shared, edit rows, report)
  }
}
