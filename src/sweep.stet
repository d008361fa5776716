// The join of one slice's records, in memory.
import ./spans { Instant, MinLength, Span }

data Arrival { reach: Span, table: Size, row: Size }

// The rows of one table that have arrived and may still be in reach.
type Waiting { rows: List<Size> = [], until: Instant = spans.all_time.start }

// Calls `report` for each combination of one span from every table whose window is long enough and
// starts in `slice`, in order of that start. It passes the window, and a row for each table.
//
// A window starts in just one slice, so no other slice reports it. Here it's found just once, when
// the last of its records arrives.
pub fn each_window<E>(
  tables: [[Span]],
  slice: Span,
  min_length: MinLength,
  report: fn(Span, [Size]) fails E,
) {
  var waiting = tables.map(_ => Waiting {})
  var positions = List.filled(tables.size, Size(0)), rows = List.filled(tables.size, Size(0))
  for arrival in arrivals(tables, min_length) {
    now = arrival.reach.start
    if slice.has(now) and has_partners(waiting, arrival) {
      // Lists are pruned only when there's output to pay for it, or the sweep could be quadratic.
      for table in 0..tables.size {
        if table != arrival.table {
          waiting[table].rows.retain(row => tables[table][row].end - now >= min_length)
        }
      }

      loop {
        var end = spans.all_time.end
        for table, position in positions {
          row = if table == arrival.table { arrival.row } else { waiting[table].rows[position] }

          rows[table] = row
          end = min(end, tables[table][row].end)
        }

        report(Span { start: now, end }, rows)
        if not advance(edit positions, waiting, arrival.table) { break }
      }
    }

    edit own = waiting[arrival.table]
    own.rows.push(arrival.row)
    own.until = max(own.until, arrival.reach.end)
  }
}

fn arrivals(tables: [[Span]], min_length: MinLength) -> List<Arrival> {
  var found = List<Arrival>()
  found.reserve(tables.sum(rows => rows.size))  // Growing it would add to the join's peak memory.
  for table, rows in tables {
    for row, span in rows {
      if span.reach(min_length) is some(reach) { found.push(Arrival { reach, table, row }) }
    }
  }

  found.sort_by_int(arrival => arrival.reach.start)
  found
}

// Whether every other table has a record in reach as this one arrives.
fn has_partners(waiting: [Waiting], arrival: Arrival) -> Bool {
  every table in 0..waiting.size {
    table == arrival.table or waiting[table].until > arrival.reach.start
  }
}

// Moves to the next choice of partners, as an odometer does. After the last, it returns false and
// leaves every position at 0.
fn advance(edit positions: [Size], waiting: [Waiting], fixed_table: Size) -> Bool {
  for table in reverse 0..positions.size {
    if table == fixed_table { continue }
    positions[table] += 1
    if positions[table] < waiting[table].rows.size { return true }
    positions[table] = 0
  }

  false
}
