// The join of one slice's records, in memory.
part proofs/sweep

import ./active_rows { ActiveRows }
import ./looking_ahead { Cost, dead_end_waste, no_waste }
import ./matching { MatchedCells, Values, agree, are_within, keeps_shared }
import ./spans { Instant, MinLength, Span }
import ./turns { Turn }

// Sorting these is most of a sweep's memory, so they don't hold their times.
data Arrival { table: Size, row: Size }

// One call of `report`. Only proofs keep these.
pub spec data Report { window: Span, rows: List<Size> }

// Whether `rows` has one row of every table.
pub spec fn is_combination(tables: [[Span]], rows: [Size]) -> Bool {
  rows.size == tables.size and every table in 0..tables.size { rows[table] < tables[table].size }
}

// Whether `window` runs from the latest start of the combination's spans to their earliest end.
pub spec fn is_window_of(tables: [[Span]], rows: [Size], window: Span) -> Bool {
  is_combination(tables, rows)
    and (every table in 0..tables.size {
      tables[table][rows[table]].start <= window.start
        and window.end <= tables[table][rows[table]].end
    })
    and (any table in 0..tables.size { tables[table][rows[table]].start == window.start })
    and (any table in 0..tables.size { tables[table][rows[table]].end == window.end })
}

pub spec fn times_reported(reports: [Report], rows: [Size]) -> Int {
  reports.count(report => report.rows == rows)
}

// A combination has only one window, and so belongs to only one slice. Every record of it reaches
// that window's start, so a slice needs just the records that reach it.
pub proof fn window_starts_in_every_reach(
  tables: [[Span]],
  rows: [Size],
  window: Span,
  min_length: MinLength,
) {
  require is_window_of(tables, rows, window), window.end - window.start >= min_length

  claim every other: Span {
    if is_window_of(tables, rows, other) { other == window }
  }

  claim every table, row in rows {
    tables[table][row].reach(min_length) is some(reach) and reach.has(window.start)
  }
}

// Calls `report` for each combination of one span from every table whose window is long enough and
// starts in `slice`, and whose `cells` agree, in order of that start. It passes the window, and a
// row for each table. The result lists those calls, for the claims.
//
// A window starts in just one slice, so no other slice reports it. Here it's found just once, when
// the last of its records arrives.
pub fn each_window<E>(
  tables: [[Span]],
  cells: [MatchedCells],
  slice: Span,
  min_length: MinLength,
  report: fn(Span, [Size]) fails E,
) -> ProofOnly<List<Report>> {
  require have_same_columns(tables, cells)

  // Nothing is reported but a combination's own window, if it's long enough and starts in the
  // slice, and its records agree.
  claim if succeeds {
    every made in result {
      is_window_of(tables, made.rows, made.window)
        and made.window.end - made.window.start >= min_length
        and slice.start <= made.window.start < slice.end
        and agree(cells, made.rows)
    }
  }

  // Records that merely touch are never combined.
  claim if succeeds {
    every made in result {
      every a, a_row in made.rows {
        every b, b_row in made.rows { tables[a][a_row].end != tables[b][b_row].start }
      }
    }
  }

  // Every such combination is reported exactly once, however many values its records share.
  claim if succeeds {
    every rows: List<Size> {
      every window: Span {
        if is_window_of(tables, rows, window)
            and window.end - window.start >= min_length
            and slice.start <= window.start < slice.end
            and agree(cells, rows) {
          times_reported(result, rows) == 1
        }
      }
    }
  }

  // They come in order of start.
  claim if succeeds {
    every i in 1..result.size { result[i - 1].window.start <= result[i].window.start }
  }

  all = arrivals(tables, min_length)
  var active =
    List.filled_by(tables.size, table => ActiveRows(tables[table], cells[table], min_length))
  var rows = List.filled(tables.size, Size(0))
  everything = Values.everything()
  var reports: ProofOnly<List<Report>> = proof_only([])
  spec var swept_to: Int = spans.all_time.start
  for at, arrival in all {
    // The rows that have arrived are active, and the combinations of them have been reported.
    invariant every later in at..all.size { swept_to <= start_of(tables, all[later]) }
    invariant are_active(tables, cells, active, all[..at], swept_to, min_length)
    invariant are_windows(tables, reports, swept_to)  // Not needed, but it's why they're in order.
    invariant are_reported(tables, cells, reports, slice, min_length, all[..at])

    window = tables[arrival.table][arrival.row]
    spec arrived = all[..at]
    prove all[..at + 1] == arrived + [arrival]
    proof time_passes(tables, cells, active, arrived, swept_to, window.start, min_length)
    spec swept_to = window.start
    values = cells[arrival.table].all_values(arrival.row, everything) else {
      proof blank_changes_nothing(tables, cells, active, arrived, arrival, slice, min_length)
      continue
    }

    if slice.has(window.start) and has_partners(active, arrival.table, window.start, min_length) {
      rows[arrival.table] = arrival.row
      proof choices_become_due(tables, cells, active, arrived, arrival, slice, min_length, rows)
      proof own_values_are_common(
        tables, cells, arrived, window.start, min_length, rows, arrival.table, values,
      )
      wasted = each_choice(
        tables,
        cells,
        min_length,
        proof_only(arrived),
        edit active,
        arrival.table,
        0,
        window,
        values,
        edit rows,
        edit reports,
        report,
      )

      looking_ahead.tidy_after_waste(edit active, wasted, window.start)
    } else {
      proof nothing_becomes_due(tables, cells, active, arrived, arrival, slice, min_length)
    }

    spec before = active
    active[arrival.table].add(arrival.row, values)
    proof arrival_becomes_active(tables, cells, before, active, arrived, arrival, min_length)
  }

  prove every other: List<Size> {
    is_due(tables, cells, other, slice, min_length, all)
      == (qualifies(tables, other, slice, min_length) and agree(cells, other))
  }

  prove every made in reports {
    made.window.end - made.window.start >= min_length
      and slice.start <= made.window.start < slice.end
      and agree(cells, made.rows)
  } by {
    prove times_reported(reports, made.rows) > 0
  }

  reports
}

fn have_same_columns(tables: [[Span]], cells: [MatchedCells]) -> Bool {
  cells.size == tables.size
    and every table in 0..cells.size { cells[table].positions.size == cells[0].positions.size }
}

fn start_of(tables: [[Span]], arrival: Arrival) -> Instant {
  tables[arrival.table][arrival.row].start
}

fn arrivals(tables: [[Span]], min_length: MinLength) -> List<Arrival> {
  claim every arrival in result { is_arrival(tables, arrival, min_length) }
  claim every table in 0..tables.size {
    every row in 0..tables[table].size {
      times_arrived(result, table, row) == Int(lasts(tables[table][row], min_length))
    }
  }

  claim every j in 0..result.size {
    every i in 0..j { start_of(tables, result[i]) <= start_of(tables, result[j]) }
  }

  var found = List<Arrival>()
  found.reserve(tables.sum(rows => rows.size))  // Growing it would add to the join's peak memory.
  for table, rows in tables {
    for row, span in rows {
      invariant every t in 0..tables.size {
        every r in 0..tables[t].size {
          times_arrived(found, t, r)
            == Int((t < table or (t == table and r < row)) and lasts(tables[t][r], min_length))
        }
      }

      if span.reach(min_length) is not none { found.push(Arrival { table, row }) }
    }
  }

  found.sort_by_int(arrival => start_of(tables, arrival))
  found
}

// Whether every other table has a record in reach as one of `own` arrives.
fn has_partners(active: [ActiveRows], own: Size, now: Instant, min_length: MinLength) -> Bool {
  every table in 0..active.size { table == own or active[table].last_end - now >= min_length }
}

// Reports each way to choose a active row of every table from `first` on, apart from `fixed`, so
// that they all agree. `rows` has the other tables' rows already. Those share the time `window` and
// the values `common`, which may lack some that no choice has. Returns roughly what it spent on
// rows that led to nothing.
//
// The tables are gone through in the join's order, since that's the order of windows that start
// together. So where that's costly, it first has the later tables narrow down the values.
fn each_choice<E>(
  tables: [[Span]],
  cells: [MatchedCells],
  min_length: MinLength,
  arrived: ProofOnly<List<Arrival>>,
  edit active: [ActiveRows],
  fixed: Size,
  first: Size,
  window: Span,
  common: [Values],
  edit rows: [Size],
  edit reports: ProofOnly<List<Report>>,
  report: fn(Span, [Size]) fails E,
) -> Cost {
  proved require have_same_columns(tables, cells), first <= tables.size
  proved require is_window_so_far(tables, rows, fixed, first, window)
  proved require are_common(cells, rows, fixed, first, common)
  proved require suit_choices(
    tables, cells, arrived, window.start, min_length, fixed, first, rows, common,
  )
  proved require are_active(tables, cells, active, arrived, window.start, min_length)
  proved require are_windows(tables, reports, window.start)

  claim every table in 0..rows.size {
    if table < first or table == fixed {
      rows[table] == (old rows)[table] and identical(active[table], (old active)[table])
    }
  }

  claim if succeeds {
    are_active(tables, cells, active, arrived, window.start, min_length)
  }

  claim if succeeds { are_windows(tables, reports, window.start) }
  claim if succeeds {
    every other: List<Size> {
      times_reported(reports, other)
        == times_reported(old reports, other) + Int(
          is_choice(tables, cells, arrived, window.start, min_length, fixed, first, old rows, other)
        )
    }
  }

  now = window.start
  spec given = rows
  table = if first == fixed { first + 1 } else { first }
  if table == tables.size {
    proof only_choice(tables, cells, arrived, now, min_length, fixed, first, rows, common)

    // The claims are about `reports`, so this has to stay the only call of `report`.
    report(window, rows)
    reports = proof_only(reports + [Report { window, rows }])
    return no_waste
  }

  proof choices_fit(tables, cells, active, arrived, now, min_length, fixed, first, rows, common)

  turn = Turn { table, fixed, now }
  if looking_ahead.is_dead_end(active, turn, common) { return dead_end_waste }
  var ahead = looking_ahead.begin_turn(cells, edit active, turn, common)
  proof choices_fit(
    tables, cells, active, arrived, now, min_length, fixed, first, rows, ahead.wanted,
  )

  row_count = active[table].candidates().size
  spec selected = active[table]
  spec found = selected.candidates()
  prove every other: List<Size> {
    if is_choice(tables, cells, arrived, now, min_length, fixed, first, rows, other) {
      found.has(other[table])
    }
  }

  for at in 0..row_count {
    invariant identical(active[table], selected)
    invariant are_active(tables, cells, active, arrived, now, min_length)
    invariant are_within(ahead.wanted, common)
    invariant suit_choices(
      tables, cells, arrived, now, min_length, fixed, first, given, ahead.wanted,
    )
    invariant every other: List<Size> {
      times_reported(reports, other)
        == times_reported(old reports, other) + Int(
          is_choice(tables, cells, arrived, now, min_length, fixed, first, given, other)
            and found[..at].has(other[table])
        )
    }

    ahead.look_again_if_due(cells, edit active, at)
    proof choices_fit(
      tables, cells, active, arrived, now, min_length, fixed, first, given, ahead.wanted,
    )
    row = active[table].candidates()[at]
    prove row == found[at] and not found[..at].has(row)
    prove selected.added.has(row) and selected.is_in_reach(row, now)
    prove times_arrived(arrived, table, row) > 0 and tables[table][row].start <= now
    left = cells[table].values_left(row, ahead.wanted) else {
      ahead.count_disagreeing_row()
      continue
    }

    rows[table] = row
    proof common_narrows(cells, given, rows, fixed, first, table, common, ahead.wanted, left)
    proof choices_split(tables, cells, arrived, now, min_length, fixed, first, table, given, rows)
    proof left_suit_choices(
      tables, cells, arrived, now, min_length, fixed, first, table, given, rows, ahead.wanted, left,
    )
    shared = Span { start: now, end: min(window.end, tables[table][row].end) }
    waste = each_choice(
      tables,
      cells,
      min_length,
      arrived,
      edit active,
      fixed,
      table + 1,
      shared,
      left,
      edit rows,
      edit reports,
      report,
    )
    ahead.count_later_waste(waste)
  }

  ahead.waste(row_count)
}
