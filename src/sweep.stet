// The join of one slice's records, in memory.
part proofs/sweep

import ./matching { Rows, Values }
import ./spans { Instant, MinLength, Span }

data Arrival { reach: Span, table: Size, row: Size }

// The rows of one table that have arrived and may still be in reach.
type Waiting { rows: List<Size> = [], until: Instant = spans.all_time.start }

// One call of `report`. Only proofs keep these.
pub spec data Report { window: Span, rows: List<Size> }

// Whether `rows` has one row of every table.
pub spec fn is_combination(tables: [[Span]], rows: [Size]) -> Bool {
  rows.size == tables.size and every table in 0..tables.size { rows[table] < tables[table].size }
}

// Whether `window` runs from the latest start of the combination's spans to their earliest end.
pub spec fn is_window_of(tables: [[Span]], rows: [Size], window: Span) -> Bool {
  is_combination(tables, rows)
    and (every table in 0..tables.size {
      tables[table][rows[table]].start <= window.start
        and window.end <= tables[table][rows[table]].end
    })
    and (any table in 0..tables.size { tables[table][rows[table]].start == window.start })
    and (any table in 0..tables.size { tables[table][rows[table]].end == window.end })
}

pub spec fn times_reported(reports: [Report], rows: [Size]) -> Int {
  reports.count(report => report.rows == rows)
}

// A combination has only one window, and so belongs to only one slice. Every record of it reaches
// that window's start, so a slice needs just the records that reach it.
pub proof fn window_starts_in_every_reach(
  tables: [[Span]],
  rows: [Size],
  window: Span,
  min_length: MinLength,
) {
  require is_window_of(tables, rows, window), window.end - window.start >= min_length

  claim every other: Span {
    if is_window_of(tables, rows, other) { other == window }
  }

  claim every table, row in rows {
    tables[table][row].reach(min_length) is some(reach) and reach.has(window.start)
  }
}

// Calls `report` for each combination of one span from every table whose window is long enough and
// starts in `slice`, and whose `cells` agree, in order of that start. It passes the window, and a
// row for each table. The result lists those calls, for the claims.
//
// A window starts in just one slice, so no other slice reports it. Here it's found just once, when
// the last of its records arrives.
pub fn each_window<E>(
  tables: [[Span]],
  cells: [Rows],
  slice: Span,
  min_length: MinLength,
  report: fn(Span, [Size]) fails E,
) -> ProofOnly<List<Report>> {
  // Nothing is reported but a combination's own window, if it's long enough and starts in the
  // slice.
  claim if succeeds {
    every made in result {
      is_window_of(tables, made.rows, made.window)
        and made.window.end - made.window.start >= min_length
        and slice.start <= made.window.start < slice.end
    }
  }

  // Records that merely touch are never combined.
  claim if succeeds {
    every made in result {
      every a, a_row in made.rows {
        every b, b_row in made.rows { tables[a][a_row].end != tables[b][b_row].start }
      }
    }
  }

  // Every combination that has such a window is reported exactly once.
  claim if succeeds {
    every rows: List<Size> {
      every window: Span {
        if is_window_of(tables, rows, window)
            and window.end - window.start >= min_length
            and slice.start <= window.start < slice.end {
          times_reported(result, rows) == 1
        }
      }
    }
  }

  // They come in order of start.
  claim if succeeds {
    every i in 1..result.size { result[i - 1].window.start <= result[i].window.start }
  }

  var waiting = tables.map(_ => Waiting {}), rows = List.filled(tables.size, Size(0))
  var reports: ProofOnly<List<Report>> = proof_only([])
  all = arrivals(tables, min_length)
  spec var swept_to: Int = spans.all_time.start
  for at, arrival in all {
    invariant every later in at..all.size { swept_to <= all[later].reach.start }
    invariant are_waiting(tables, waiting, all[..at], swept_to, min_length)
    invariant are_windows(tables, reports, swept_to)
    invariant are_reported(tables, reports, slice, min_length, all[..at])

    now = arrival.reach.start
    spec swept_to = now
    spec arrived = all[..at]
    own_values = cells[arrival.table].all_values(arrival.row)
    if own_values is some(values) and slice.has(now) and has_partners(waiting, arrival) {
      // Lists are pruned only when there's output to pay for it, or the sweep could be quadratic.
      prune(edit waiting, tables, arrival, min_length)
      rows[arrival.table] = arrival.row
      proof choices_become_due(tables, waiting, arrived, arrival, slice, min_length, rows)
      window = tables[arrival.table][arrival.row]
      each_choice(
        tables,
        cells,
        waiting,
        arrival.table,
        0,
        window,
        values,
        edit rows,
        edit reports,
        report,
      )
    } else {
      proof nothing_becomes_due(tables, waiting, arrived, arrival, slice, min_length)
    }

    spec before = waiting
    edit own = waiting[arrival.table]
    own.rows.push(arrival.row)
    own.until = max(own.until, arrival.reach.end)
    proof arrival_waits(tables, before, waiting, arrived, arrival, min_length)
  }

  prove every other: List<Size> {
    is_due(tables, other, slice, min_length, all) == qualifies(tables, other, slice, min_length)
  }

  prove every made in reports {
    made.window.end - made.window.start >= min_length
      and slice.start <= made.window.start < slice.end
  } by {
    prove times_reported(reports, made.rows) > 0
    window_decides(tables, made.rows, made.window, slice, min_length)
  }

  reports
}

fn arrivals(tables: [[Span]], min_length: MinLength) -> List<Arrival> {
  claim every arrival in result { is_arrival(tables, arrival, min_length) }
  claim every table in 0..tables.size {
    every row in 0..tables[table].size {
      times_arrived(result, table, row) == Int(lasts(tables[table][row], min_length))
    }
  }

  claim every j in 0..result.size {
    every i in 0..j { result[i].reach.start <= result[j].reach.start }
  }

  var found = List<Arrival>()
  found.reserve(tables.sum(rows => rows.size))  // Growing it would add to the join's peak memory.
  for table, rows in tables {
    for row, span in rows {
      invariant every t in 0..tables.size {
        every r in 0..tables[t].size {
          times_arrived(found, t, r)
            == Int((t < table or (t == table and r < row)) and lasts(tables[t][r], min_length))
        }
      }

      if span.reach(min_length) is some(reach) { found.push(Arrival { reach, table, row }) }
    }
  }

  found.sort_by_int(arrival => arrival.reach.start)
  found
}

// Whether every other table has a record in reach as this one arrives.
fn has_partners(waiting: [Waiting], arrival: Arrival) -> Bool {
  every table in 0..waiting.size {
    table == arrival.table or waiting[table].until > arrival.reach.start
  }
}

// Lets go of the other tables' rows that end too soon to share a window with this arrival.
fn prune(edit waiting: [Waiting], tables: [[Span]], arrival: Arrival, min_length: MinLength) {
  proved require all_have_begun(tables, waiting, arrival.reach.start)
  claim every table in 0..tables.size {
    is_pruning_of(tables, table, old waiting, waiting, arrival, min_length)
  }

  for table, records in tables {
    if table != arrival.table {
      waiting[table].rows.retain(row => records[row].end - arrival.reach.start >= min_length)
    }
  }
}

// Reports each way to choose a waiting row of every table from `first` on, apart from `fixed`.
// `rows` has the other tables' rows already. Those share the time `window` and the values `common`.
fn each_choice<E>(
  tables: [[Span]],
  cells: [Rows],
  waiting: [Waiting],
  fixed: Size,
  first: Size,
  window: Span,
  common: [Values],
  edit rows: [Size],
  edit reports: ProofOnly<List<Report>>,
  report: fn(Span, [Size]) fails E,
) {
  proved require first <= tables.size, is_window_so_far(tables, rows, fixed, first, window)
  proved require all_have_begun(tables, waiting, window.start)
  proved require are_windows(tables, reports, window.start)

  claim every table in 0..rows.size {
    if table < first or table == fixed { rows[table] == (old rows)[table] }
  }

  claim if succeeds { are_windows(tables, reports, window.start) }
  claim if succeeds {
    every other: List<Size> {
      times_reported(reports, other)
        == times_reported(old reports, other)
          + Int(is_choice(waiting, fixed, first, old rows, other))
    }
  }

  table = if first == fixed { first + 1 } else { first }
  if table == tables.size {
    // The claims are about `reports`, so this has to stay the only call of `report`.
    report(window, rows)
    reports = proof_only(reports + [Report { window, rows }])
    return
  }

  for at, row in waiting[table].rows {
    invariant every t in 0..rows.size {
      if t < first or t == fixed { rows[t] == (old rows)[t] }
    }

    invariant every other: List<Size> {
      times_reported(reports, other)
        == times_reported(old reports, other) + Int(
          is_choice(waiting, fixed, first, old rows, other)
            and waiting[table].rows[..at].has(other[table])
        )
    }

    left = cells[table].narrow(row, common) else continue
    rows[table] = row
    shared = Span { start: window.start, end: min(window.end, tables[table][row].end) }

    each_choice(
      tables,
      cells,
      waiting,
      fixed,
      table + 1,
      shared,
      left,
      edit rows,
      edit reports,
      report,
    )
  }
}
