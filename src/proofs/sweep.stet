// Why the sweep reports each combination once: after each arrival, it has reported just those that
// qualify and whose records have all arrived.
part of sweep

spec fn is_arrival(tables: [[Span]], arrival: Arrival, min_length: Int) -> Bool {
  arrival.table < tables.size
    and arrival.row < tables[arrival.table].size
    and arrival.reach.start == tables[arrival.table][arrival.row].start
    and arrival.reach.end == tables[arrival.table][arrival.row].end - min_length + 1
    and arrival.reach.start < arrival.reach.end
}

spec fn lasts(span: Span, min_length: Int) -> Bool { span.end - span.start >= min_length }

spec fn times_arrived(arrived: [Arrival], table: Int, row: Int) -> Int {
  arrived.count(arrival => arrival.table == table and arrival.row == row)
}

// The rows have arrived by `now`, and none is listed twice.
spec fn have_begun(records: [Span], rows: [Size], now: Int) -> Bool {
  (every row in rows { row < records.size and records[row].start <= now })
    and every j in 0..rows.size {
      every i in 0..j { rows[i] != rows[j] }
    }
}

spec fn all_have_begun(tables: [[Span]], waiting: [Waiting], now: Int) -> Bool {
  waiting.size == tables.size
    and every table in 0..tables.size { have_begun(tables[table], waiting[table].rows, now) }
}

// Each report has its combination's window, and they're in order of start, up to `now`.
spec fn are_windows(tables: [[Span]], reports: [Report], now: Int) -> Bool {
  (every made in reports {
    is_window_of(tables, made.rows, made.window) and made.window.start <= now
  }) and every i in 1..reports.size { reports[i - 1].window.start <= reports[i].window.start }
}

// `window` is what the rows of `fixed` and of the tables before `first` share.
spec fn is_window_so_far(
  tables: [[Span]],
  rows: [Size],
  fixed: Size,
  first: Int,
  window: Span,
) -> Bool {
  rows.size == tables.size
    and fixed < tables.size
    and (every table in 0..tables.size {
      if table < first or table == fixed {
        rows[table] < tables[table].size
          and tables[table][rows[table]].start <= window.start
          and window.end <= tables[table][rows[table]].end
      }
    })
    and tables[fixed][rows[fixed]].start == window.start
    and any table in 0..tables.size {
      (table < first or table == fixed) and tables[table][rows[table]].end == window.end
    }
}

// `rows` agrees with `given` for `fixed` and the tables before `first`, and the rest are waiting.
spec fn is_choice(
  waiting: [Waiting],
  fixed: Size,
  first: Int,
  given: [Size],
  rows: [Size],
) -> Bool {
  rows.size == waiting.size and given.size == waiting.size and every table in 0..waiting.size {
    if table < first or table == fixed {
      rows[table] == given[table]
    } else {
      waiting[table].rows.has(rows[table])
    }
  }
}

// Only rows that have arrived are waiting, and so are all of those that are still in reach `now`.
spec fn are_waiting(
  tables: [[Span]],
  waiting: [Waiting],
  arrived: [Arrival],
  now: Int,
  min_length: Int,
) -> Bool {
  all_have_begun(tables, waiting, now) and every table in 0..tables.size {
    every row in 0..tables[table].size {
      if times_arrived(arrived, table, row) == 0 {
        not waiting[table].rows.has(row)
      } else {
        tables[table][row].start <= now
          and if tables[table][row].end - now >= min_length {
            waiting[table].rows.has(row)
              and waiting[table].until > tables[table][row].end - min_length
          }
      }
    }
  }
}

// The combination has a long enough window that starts in the slice. This doesn't name the window.
spec fn qualifies(tables: [[Span]], rows: [Size], slice: Span, min_length: Int) -> Bool {
  is_combination(tables, rows)
    and (every a in 0..tables.size {
      every b in 0..tables.size {
        tables[a][rows[a]].end - tables[b][rows[b]].start >= min_length
      }
    })
    and (every table in 0..tables.size { tables[table][rows[table]].start < slice.end })
    and any table in 0..tables.size { tables[table][rows[table]].start >= slice.start }
}

// It qualifies, and all its records have arrived.
spec fn is_due(
  tables: [[Span]],
  rows: [Size],
  slice: Span,
  min_length: Int,
  arrived: [Arrival],
) -> Bool {
  qualifies(tables, rows, slice, min_length)
    and every table in 0..rows.size { times_arrived(arrived, table, rows[table]) > 0 }
}

proof fn window_decides(
  tables: [[Span]],
  rows: [Size],
  window: Span,
  slice: Span,
  min_length: Int,
) {
  require is_window_of(tables, rows, window)

  claim qualifies(tables, rows, slice, min_length)
    == (window.end - window.start >= min_length and slice.start <= window.start < slice.end)
}

// A combination that this arrival makes due starts now, and has its other rows waiting.
proof fn newly_due_is_waiting(
  tables: [[Span]],
  waiting: [Waiting],
  arrived: [Arrival],
  arrival: Arrival,
  slice: Span,
  min_length: Int,
  rows: [Size],
) {
  require are_waiting(tables, waiting, arrived, arrival.reach.start, min_length)
  require is_arrival(tables, arrival, min_length)
  require is_due(tables, rows, slice, min_length, arrived + [arrival])
  require not is_due(tables, rows, slice, min_length, arrived)

  claim rows[arrival.table] == arrival.row and slice.has(arrival.reach.start)
  claim every table in 0..tables.size {
    table == arrival.table
      or (waiting[table].rows.has(rows[table]) and waiting[table].until > arrival.reach.start)
  }

  prove every table in 0..tables.size {
    times_arrived(arrived + [arrival], table, rows[table])
      == times_arrived(arrived, table, rows[table])
        + if table == arrival.table and rows[table] == arrival.row { 1 } else { 0 }
  }
}

// Each combination that's due has been reported once, and no other has.
spec fn are_reported(
  tables: [[Span]],
  reports: [Report],
  slice: Span,
  min_length: Int,
  arrived: [Arrival],
) -> Bool {
  every rows: List<Size> {
    times_reported(reports, rows) == Int(is_due(tables, rows, slice, min_length, arrived))
  }
}

spec fn are_pruned(
  tables: [[Span]],
  waiting: [Waiting],
  arrival: Arrival,
  min_length: Int,
) -> Bool {
  waiting.size == tables.size and every table in 0..tables.size {
    table == arrival.table or every row in waiting[table].rows {
      row < tables[table].size and tables[table][row].end - arrival.reach.start >= min_length
    }
  }
}

// Once the lists are pruned, the choices are just the combinations that this arrival makes due.
proof fn choices_are_newly_due(
  tables: [[Span]],
  waiting: [Waiting],
  arrived: [Arrival],
  arrival: Arrival,
  slice: Span,
  min_length: Int,
  given: [Size],
  rows: [Size],
) {
  require are_waiting(tables, waiting, arrived, arrival.reach.start, min_length)
  require is_arrival(tables, arrival, min_length), are_pruned(tables, waiting, arrival, min_length)
  require times_arrived(arrived, arrival.table, arrival.row) == 0, slice.has(arrival.reach.start)
  require given.size == tables.size, given[arrival.table] == arrival.row

  claim is_choice(waiting, arrival.table, 0, given, rows)
    == (is_due(tables, rows, slice, min_length, arrived + [arrival])
      and not is_due(tables, rows, slice, min_length, arrived))
}

proof fn choices_become_due(
  tables: [[Span]],
  waiting: [Waiting],
  arrived: [Arrival],
  arrival: Arrival,
  slice: Span,
  min_length: Int,
  given: [Size],
) {
  require are_waiting(tables, waiting, arrived, arrival.reach.start, min_length)
  require is_arrival(tables, arrival, min_length), are_pruned(tables, waiting, arrival, min_length)
  require times_arrived(arrived, arrival.table, arrival.row) == 0, slice.has(arrival.reach.start)
  require given.size == tables.size, given[arrival.table] == arrival.row

  claim every rows: List<Size> {
    Int(is_due(tables, rows, slice, min_length, arrived + [arrival]))
      == Int(is_due(tables, rows, slice, min_length, arrived))
        + Int(is_choice(waiting, arrival.table, 0, given, rows))
  } by {
    choices_are_newly_due(tables, waiting, arrived, arrival, slice, min_length, given, rows)
  }
}

proof fn nothing_becomes_due(
  tables: [[Span]],
  waiting: [Waiting],
  arrived: [Arrival],
  arrival: Arrival,
  slice: Span,
  min_length: Int,
) {
  require are_waiting(tables, waiting, arrived, arrival.reach.start, min_length)
  require is_arrival(tables, arrival, min_length)
  require not (slice.has(arrival.reach.start) and has_partners(waiting, arrival))

  claim every rows: List<Size> {
    is_due(tables, rows, slice, min_length, arrived + [arrival])
      == is_due(tables, rows, slice, min_length, arrived)
  } by {
    if is_due(tables, rows, slice, min_length, arrived + [arrival])
        and not is_due(tables, rows, slice, min_length, arrived) {
      newly_due_is_waiting(tables, waiting, arrived, arrival, slice, min_length, rows)
    }
  }
}

// Of this table's rows, just those that end too soon have gone, and none if it's the arrival's own.
spec fn is_pruning_of(
  tables: [[Span]],
  table: Int,
  before: [Waiting],
  after: [Waiting],
  arrival: Arrival,
  min_length: Int,
) -> Bool {
  require 0 <= table < tables.size, before.size == tables.size, after.size == tables.size

  now = arrival.reach.start
  after[table].until == before[table].until
    and have_begun(tables[table], after[table].rows, now)
    and every row, span in tables[table] {
      after[table].rows.has(row)
        == (before[table].rows.has(row)
          and (table == arrival.table or span.end - now >= min_length))
    }
}

proof fn arrival_waits(
  tables: [[Span]],
  before: [Waiting],
  after: [Waiting],
  arrived: [Arrival],
  arrival: Arrival,
  min_length: Int,
) {
  require are_waiting(tables, before, arrived, arrival.reach.start, min_length),
    after.size == before.size
  require is_arrival(tables, arrival, min_length),
    times_arrived(arrived, arrival.table, arrival.row) == 0
  require every table in 0..tables.size { table == arrival.table or after[table] == before[table] }
  require after[arrival.table].rows == before[arrival.table].rows + [arrival.row]
  require after[arrival.table].until >= max(before[arrival.table].until, arrival.reach.end)

  claim are_waiting(tables, after, arrived + [arrival], arrival.reach.start, min_length)
}
