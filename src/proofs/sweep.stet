// Why the sweep reports each combination once: after each arrival, it has reported just those that
// qualify and agree, and whose records have all arrived.
part of sweep

spec fn is_arrival(tables: [[Span]], arrival: Arrival, min_length: Int) -> Bool {
  arrival.table < tables.size
    and arrival.row < tables[arrival.table].size
    and lasts(tables[arrival.table][arrival.row], min_length)
}

spec fn lasts(span: Span, min_length: Int) -> Bool { span.end - span.start >= min_length }

spec fn times_arrived(arrived: [Arrival], table: Int, row: Int) -> Int {
  arrived.count(arrival => arrival.table == table and arrival.row == row)
}

// Each report has its combination's window, and they're in order of start, up to `now`.
spec fn are_windows(tables: [[Span]], reports: [Report], now: Int) -> Bool {
  (every made in reports {
    is_window_of(tables, made.rows, made.window) and made.window.start <= now
  }) and every i in 1..reports.size { reports[i - 1].window.start <= reports[i].window.start }
}

// `window` is what the rows of `fixed` and of the tables before `first` share.
spec fn is_window_so_far(
  tables: [[Span]],
  rows: [Size],
  fixed: Size,
  first: Int,
  window: Span,
) -> Bool {
  rows.size == tables.size
    and fixed < tables.size
    and (every table in 0..tables.size {
      if table < first or table == fixed {
        rows[table] < tables[table].size
          and tables[table][rows[table]].start <= window.start
          and window.end <= tables[table][rows[table]].end
      }
    })
    and tables[fixed][rows[fixed]].start == window.start
    and any table in 0..tables.size {
      (table < first or table == fixed) and tables[table][rows[table]].end == window.end
    }
}

// `common` are values that the rows of `fixed` and of the tables before `first` all have, and
// there's at least one in every column.
spec fn are_common(
  cells: [MatchedCells],
  rows: [Size],
  fixed: Size,
  first: Int,
  common: [Values],
) -> Bool {
  opaque
  common.size == cells[0].positions.size and every column in 0..common.size {
    not common[column].listed.is_empty() and every value: List<u8> {
      if common[column].has(value) { all_have(cells, rows, fixed, first, column, value) }
    }
  }
}

spec fn all_have(
  cells: [MatchedCells],
  rows: [Size],
  fixed: Size,
  first: Int,
  column: Size,
  value: [u8],
) -> Bool {
  every table in 0..cells.size {
    if table < first or table == fixed { cells[table].has(rows[table], column, value) }
  }
}

// `rows` agree. They're as `given` for `fixed` and the tables before `first`, and the rest have
// arrived and are still in reach.
spec fn is_choice(
  tables: [[Span]],
  cells: [MatchedCells],
  arrived: [Arrival],
  now: Int,
  min_length: Int,
  fixed: Size,
  first: Int,
  given: [Size],
  rows: [Size],
) -> Bool {
  is_combination(tables, rows)
    and given.size == tables.size
    and agree(cells, rows)
    and every table in 0..tables.size {
      if table < first or table == fixed {
        rows[table] == given[table]
      } else {
        times_arrived(arrived, table, rows[table]) > 0
          and tables[table][rows[table]].end - now >= min_length
      }
    }
}

// `values` has every value that the rows of a choice share.
spec fn suit_choices(
  tables: [[Span]],
  cells: [MatchedCells],
  arrived: [Arrival],
  now: Int,
  min_length: Int,
  fixed: Size,
  first: Int,
  given: [Size],
  values: [Values],
) -> Bool {
  values.size == cells[0].positions.size and every rows: List<Size> {
    if is_choice(tables, cells, arrived, now, min_length, fixed, first, given, rows) {
      keeps_shared(values, cells, rows)
    }
  }
}

// The rows that have been added are those that have arrived, apart from any with a blank cell.
spec fn are_active(
  tables: [[Span]],
  cells: [MatchedCells],
  active: [ActiveRows],
  arrived: [Arrival],
  now: Int,
  min_length: Int,
) -> Bool {
  active.size == tables.size and cells.size == tables.size and every table in 0..tables.size {
    active[table].is_of(tables[table], cells[table], min_length)
      and active[table].is_intact(now)
      and every row in 0..tables[table].size {
        if times_arrived(arrived, table, row) == 0 {
          not active[table].added.has(row)
        } else {
          tables[table][row].start <= now
            and (active[table].added.has(row) or cells[table].has_blank(row))
        }
      }
  }
}

// The combination has a long enough window that starts in the slice. This doesn't name the window.
spec fn qualifies(tables: [[Span]], rows: [Size], slice: Span, min_length: Int) -> Bool {
  is_combination(tables, rows)
    and (every a in 0..tables.size {
      every b in 0..tables.size {
        tables[a][rows[a]].end - tables[b][rows[b]].start >= min_length
      }
    })
    and (every table in 0..tables.size { tables[table][rows[table]].start < slice.end })
    and any table in 0..tables.size { tables[table][rows[table]].start >= slice.start }
}

// It qualifies and agrees, and all its records have arrived.
spec fn is_due(
  tables: [[Span]],
  cells: [MatchedCells],
  rows: [Size],
  slice: Span,
  min_length: Int,
  arrived: [Arrival],
) -> Bool {
  qualifies(tables, rows, slice, min_length)
    and agree(cells, rows)
    and every table in 0..rows.size { times_arrived(arrived, table, rows[table]) > 0 }
}

proof fn time_passes(
  tables: [[Span]],
  cells: [MatchedCells],
  active: [ActiveRows],
  arrived: [Arrival],
  now: Int,
  later: Int,
  min_length: Int,
) {
  require are_active(tables, cells, active, arrived, now, min_length), now <= later

  claim are_active(tables, cells, active, arrived, later, min_length)
}

proof fn agreeing_rows_have_no_blank(
  tables: [[Span]],
  cells: [MatchedCells],
  rows: [Size],
  table: Size,
) {
  require have_same_columns(tables, cells),
    rows.size == tables.size,
    table < tables.size,
    agree(cells, rows)

  claim not cells[table].has_blank(rows[table])
}

// A combination that this arrival makes due starts now, and has its other rows active.
proof fn newly_due_is_active(
  tables: [[Span]],
  cells: [MatchedCells],
  active: [ActiveRows],
  arrived: [Arrival],
  arrival: Arrival,
  slice: Span,
  min_length: Int,
  rows: [Size],
) {
  require have_same_columns(tables, cells), is_arrival(tables, arrival, min_length)
  require are_active(tables, cells, active, arrived, start_of(tables, arrival), min_length)
  require is_due(tables, cells, rows, slice, min_length, arrived + [arrival])
  require not is_due(tables, cells, rows, slice, min_length, arrived)

  claim rows[arrival.table] == arrival.row and slice.has(start_of(tables, arrival))
  claim every table in 0..tables.size {
    table == arrival.table or active[table].last_end - start_of(tables, arrival) >= min_length
  } by {
    agreeing_rows_have_no_blank(tables, cells, rows, table)
  }
}

// Each combination that's due has been reported once, and no other has.
spec fn are_reported(
  tables: [[Span]],
  cells: [MatchedCells],
  reports: [Report],
  slice: Span,
  min_length: Int,
  arrived: [Arrival],
) -> Bool {
  every rows: List<Size> {
    times_reported(reports, rows) == Int(is_due(tables, cells, rows, slice, min_length, arrived))
  }
}

// The choices are just the combinations that this arrival makes due.
proof fn choices_are_newly_due(
  tables: [[Span]],
  cells: [MatchedCells],
  active: [ActiveRows],
  arrived: [Arrival],
  arrival: Arrival,
  slice: Span,
  min_length: Int,
  given: [Size],
  rows: [Size],
) {
  require have_same_columns(tables, cells), is_arrival(tables, arrival, min_length)
  require are_active(tables, cells, active, arrived, start_of(tables, arrival), min_length)
  require times_arrived(arrived, arrival.table, arrival.row) == 0,
    slice.has(start_of(tables, arrival))
  require given.size == tables.size, given[arrival.table] == arrival.row

  claim is_choice(
    tables,
    cells,
    arrived,
    start_of(tables, arrival),
    min_length,
    arrival.table,
    0,
    given,
    rows,
  )
    == (is_due(tables, cells, rows, slice, min_length, arrived + [arrival])
      and not is_due(tables, cells, rows, slice, min_length, arrived))
}

proof fn choices_become_due(
  tables: [[Span]],
  cells: [MatchedCells],
  active: [ActiveRows],
  arrived: [Arrival],
  arrival: Arrival,
  slice: Span,
  min_length: Int,
  given: [Size],
) {
  require have_same_columns(tables, cells), is_arrival(tables, arrival, min_length)
  require are_active(tables, cells, active, arrived, start_of(tables, arrival), min_length)
  require times_arrived(arrived, arrival.table, arrival.row) == 0,
    slice.has(start_of(tables, arrival))
  require given.size == tables.size, given[arrival.table] == arrival.row

  claim every rows: List<Size> {
    Int(is_due(tables, cells, rows, slice, min_length, arrived + [arrival]))
      == Int(is_due(tables, cells, rows, slice, min_length, arrived)) + Int(
        is_choice(
          tables,
          cells,
          arrived,
          start_of(tables, arrival),
          min_length,
          arrival.table,
          0,
          given,
          rows,
        )
      )
  } by {
    choices_are_newly_due(tables, cells, active, arrived, arrival, slice, min_length, given, rows)
  }
}

proof fn nothing_becomes_due(
  tables: [[Span]],
  cells: [MatchedCells],
  active: [ActiveRows],
  arrived: [Arrival],
  arrival: Arrival,
  slice: Span,
  min_length: MinLength,
) {
  require have_same_columns(tables, cells), is_arrival(tables, arrival, min_length)
  require are_active(tables, cells, active, arrived, start_of(tables, arrival), min_length)
  require cells[arrival.table].has_blank(arrival.row)
    or not (slice.has(start_of(tables, arrival))
      and has_partners(active, arrival.table, start_of(tables, arrival), min_length))

  claim every rows: List<Size> {
    is_due(tables, cells, rows, slice, min_length, arrived + [arrival])
      == is_due(tables, cells, rows, slice, min_length, arrived)
  } by {
    if is_due(tables, cells, rows, slice, min_length, arrived + [arrival])
        and not is_due(tables, cells, rows, slice, min_length, arrived) {
      newly_due_is_active(tables, cells, active, arrived, arrival, slice, min_length, rows)
      agreeing_rows_have_no_blank(tables, cells, rows, arrival.table)
    }
  }
}

proof fn blank_changes_nothing(
  tables: [[Span]],
  cells: [MatchedCells],
  active: [ActiveRows],
  arrived: [Arrival],
  arrival: Arrival,
  slice: Span,
  min_length: MinLength,
) {
  require have_same_columns(tables, cells), is_arrival(tables, arrival, min_length)
  require are_active(tables, cells, active, arrived, start_of(tables, arrival), min_length)
  require cells[arrival.table].has_blank(arrival.row)

  claim are_active(
    tables,
    cells,
    active,
    arrived + [arrival],
    start_of(tables, arrival),
    min_length,
  )
  claim every rows: List<Size> {
    is_due(tables, cells, rows, slice, min_length, arrived + [arrival])
      == is_due(tables, cells, rows, slice, min_length, arrived)
  }

  nothing_becomes_due(tables, cells, active, arrived, arrival, slice, min_length)
}

proof fn arrival_becomes_active(
  tables: [[Span]],
  cells: [MatchedCells],
  before: [ActiveRows],
  after: [ActiveRows],
  arrived: [Arrival],
  arrival: Arrival,
  min_length: Int,
) {
  require is_arrival(tables, arrival, min_length), after.size == before.size
  require are_active(tables, cells, before, arrived, start_of(tables, arrival), min_length)
  require every table in 0..tables.size {
    table == arrival.table or identical(after[table], before[table])
  }

  require after[arrival.table].is_of(tables[arrival.table], cells[arrival.table], min_length)
  require after[arrival.table].is_intact(start_of(tables, arrival))
  require after[arrival.table].added == before[arrival.table].added + [arrival.row]

  claim are_active(tables, cells, after, arrived + [arrival], start_of(tables, arrival), min_length)
}

proof fn own_values_are_common(
  tables: [[Span]],
  cells: [MatchedCells],
  arrived: [Arrival],
  now: Int,
  min_length: Int,
  rows: [Size],
  fixed: Size,
  own: [Values],
) {
  require have_same_columns(tables, cells), rows.size == tables.size, fixed < tables.size
  require cells[fixed].has_just(rows[fixed], own),
    every values in own { not values.listed.is_empty() }

  claim are_common(cells, rows, fixed, 0, own)
  claim suit_choices(tables, cells, arrived, now, min_length, fixed, 0, rows, own)
}

proof fn common_narrows(
  cells: [MatchedCells],
  given: [Size],
  rows: [Size],
  fixed: Size,
  first: Size,
  table: Size,
  common: [Values],
  wanted: [Values],
  left: [Values],
) {
  require given.size == cells.size, rows.size == cells.size, table < cells.size
  require table == if first == fixed { first + 1 } else { first }
  require are_common(cells, given, fixed, first, common)
  require every t in 0..cells.size {
    if t < first or t == fixed { rows[t] == given[t] }
  }

  require are_within(wanted, common), cells[table].leaves(rows[table], wanted, left)

  claim are_common(cells, rows, fixed, table + 1, left)
}

// Once every table has its row, that's the one choice.
proof fn only_choice(
  tables: [[Span]],
  cells: [MatchedCells],
  arrived: [Arrival],
  now: Int,
  min_length: Int,
  fixed: Size,
  first: Size,
  given: [Size],
  common: [Values],
) {
  require have_same_columns(tables, cells), is_combination(tables, given), fixed < tables.size
  require tables.size == if first == fixed { first + 1 } else { first }
  require are_common(cells, given, fixed, first, common)

  claim every rows: List<Size> {
    is_choice(tables, cells, arrived, now, min_length, fixed, first, given, rows) == (rows == given)
  }

  prove every column in 0..common.size {
    any value: List<u8> { all_have(cells, given, fixed, first, column, value) }
  } by {
    prove common[column].has(common[column].listed.key_at(0))
  }
}

// So a search for the common values misses no choice.
proof fn choices_fit(
  tables: [[Span]],
  cells: [MatchedCells],
  active: [ActiveRows],
  arrived: [Arrival],
  now: Int,
  min_length: Int,
  fixed: Size,
  first: Size,
  given: [Size],
  common: [Values],
) {
  require have_same_columns(tables, cells), given.size == tables.size, fixed < tables.size
  require suit_choices(tables, cells, arrived, now, min_length, fixed, first, given, common)
  require are_active(tables, cells, active, arrived, now, min_length)

  claim every rows: List<Size> {
    every table in first..tables.size {
      if table != fixed
          and is_choice(tables, cells, arrived, now, min_length, fixed, first, given, rows) {
        active[table].added.has(rows[table])
          and active[table].is_in_reach(rows[table], now)
          and cells[table].fits(rows[table], common)
      }
    }
  } by {
    matching.agreeing_rows_fit(cells, rows, common, table)
  }
}

// The choices that are left once `table` has its row are those that had that row.
proof fn choices_split(
  tables: [[Span]],
  cells: [MatchedCells],
  arrived: [Arrival],
  now: Int,
  min_length: Int,
  fixed: Size,
  first: Size,
  table: Size,
  given: [Size],
  chosen: [Size],
) {
  require have_same_columns(tables, cells)
  require given.size == tables.size, chosen.size == tables.size, table < tables.size
  require table == if first == fixed { first + 1 } else { first }
  require every t in 0..tables.size {
    if t < first or t == fixed { chosen[t] == given[t] }
  }

  require chosen[table] < tables[table].size, times_arrived(arrived, table, chosen[table]) > 0
  require tables[table][chosen[table]].end - now >= min_length

  claim every rows: List<Size> {
    is_choice(tables, cells, arrived, now, min_length, fixed, table + 1, chosen, rows)
      == (is_choice(tables, cells, arrived, now, min_length, fixed, first, given, rows)
        and rows[table] == chosen[table])
  }
}

proof fn left_suit_choices(
  tables: [[Span]],
  cells: [MatchedCells],
  arrived: [Arrival],
  now: Int,
  min_length: Int,
  fixed: Size,
  first: Size,
  table: Size,
  given: [Size],
  chosen: [Size],
  wanted: [Values],
  left: [Values],
) {
  require have_same_columns(tables, cells), chosen.size == tables.size, table < tables.size
  require suit_choices(tables, cells, arrived, now, min_length, fixed, first, given, wanted)
  require cells[table].leaves(chosen[table], wanted, left)
  require every rows: List<Size> {
    if is_choice(tables, cells, arrived, now, min_length, fixed, table + 1, chosen, rows) {
      is_choice(tables, cells, arrived, now, min_length, fixed, first, given, rows)
    }
  }

  claim suit_choices(tables, cells, arrived, now, min_length, fixed, table + 1, chosen, left)
}
