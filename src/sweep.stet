// The join of one slice's records, in memory.
part proofs/sweep

import ./active_rows { ActiveRows }
import ./looking_ahead { Cost, dead_end_waste, no_waste }
import ./matching { MatchedCells, Values, agree, are_within, keeps_shared }
import ./spans { Instant, MinLength, Span }
import ./turns { Turn }

// Sorting these is most of a sweep's memory, so they don't hold their times.
data Arrival { table: Size, row: Size }

// What a sweep is given. A record's row is its position in its table here.
data Input { tables: [[Span]], cells: [MatchedCells], slice: Span, min_length: MinLength }
  where have_same_columns(tables, cells)

// A sweep that's under way. `rows` is the combination that's being chosen.
type Sweep {
  input: Input,
  active: List<ActiveRows>,
  rows: List<Size>,
  arrived: ProofOnly<List<Arrival>> = proof_only([]),
  reports: ProofOnly<List<Report>> = proof_only([]),
}

// One call of `report`. Only proofs keep these.
pub spec data Report { window: Span, rows: List<Size> }

// Whether `rows` has one row of every table.
pub spec fn is_combination(tables: [[Span]], rows: [Size]) -> Bool {
  rows.size == tables.size and every table in 0..tables.size { rows[table] < tables[table].size }
}

// Whether `window` runs from the latest start of the combination's spans to their earliest end.
pub spec fn is_window_of(tables: [[Span]], rows: [Size], window: Span) -> Bool {
  is_combination(tables, rows)
    and (every table in 0..tables.size {
      tables[table][rows[table]].start <= window.start
        and window.end <= tables[table][rows[table]].end
    })
    and (any table in 0..tables.size { tables[table][rows[table]].start == window.start })
    and (any table in 0..tables.size { tables[table][rows[table]].end == window.end })
}

pub spec fn times_reported(reports: [Report], rows: [Size]) -> Int {
  reports.count(report => report.rows == rows)
}

// A combination has only one window, and so belongs to only one slice. Every record of it reaches
// that window's start, so a slice needs just the records that reach it.
pub proof fn window_starts_in_every_reach(
  tables: [[Span]],
  rows: [Size],
  window: Span,
  min_length: MinLength,
) {
  require is_window_of(tables, rows, window), window.end - window.start >= min_length

  claim every other: Span {
    if is_window_of(tables, rows, other) { other == window }
  }

  claim every table, row in rows {
    tables[table][row].reach(min_length) is some(reach) and reach.has(window.start)
  }
}

// Calls `report` for each combination of one span from every table whose window is long enough and
// starts in `slice`, and whose `cells` agree, in order of that start. It passes the window, and a
// row for each table. The result lists those calls, for the claims.
//
// A window starts in just one slice, so no other slice reports it. Here it's found just once, when
// the last of its records arrives.
pub fn each_window<E>(
  tables: [[Span]],
  cells: [MatchedCells],
  slice: Span,
  min_length: MinLength,
  report: fn(Span, [Size]) fails E,
) -> ProofOnly<List<Report>> {
  require have_same_columns(tables, cells)

  // Nothing is reported but a combination's own window, if it's long enough and starts in the
  // slice, and its records agree.
  claim if succeeds {
    every made in result {
      is_window_of(tables, made.rows, made.window)
        and made.window.end - made.window.start >= min_length
        and slice.start <= made.window.start < slice.end
        and agree(cells, made.rows)
    }
  }

  // Records that merely touch are never combined.
  claim if succeeds {
    every made in result {
      every a, a_row in made.rows {
        every b, b_row in made.rows { tables[a][a_row].end != tables[b][b_row].start }
      }
    }
  }

  // Every such combination is reported exactly once, however many values its records share.
  claim if succeeds {
    every rows: List<Size> {
      every window: Span {
        if is_window_of(tables, rows, window)
            and window.end - window.start >= min_length
            and slice.start <= window.start < slice.end
            and agree(cells, rows) {
          times_reported(result, rows) == 1
        }
      }
    }
  }

  // They come in order of start.
  claim if succeeds {
    every i in 1..result.size { result[i - 1].window.start <= result[i].window.start }
  }

  all = arrivals(tables, min_length)
  input = Input { tables, cells, slice, min_length }
  var sweep = Sweep {
    input,
    active: List.filled_by(
      tables.size,
      table => ActiveRows(tables[table], cells[table], min_length),
    ),
    rows: List.filled(tables.size, Size(0)),
  }

  everything = Values.everything()
  spec var swept_to: Int = spans.all_time.start
  for at, arrival in all {
    // The rows that have arrived are active, and the combinations of them have been reported.
    invariant identical(sweep.input, input) and sweep.rows.size == tables.size
    invariant every later in at..all.size { swept_to <= start_of(tables, all[later]) }
    invariant input.are_active(sweep.active, all[..at], swept_to)
    invariant input.are_reported(sweep.reports, all[..at])
    invariant are_windows(tables, sweep.reports, swept_to)  // This is why they're in order.

    span = tables[arrival.table][arrival.row]
    now = span.start
    sweep.arrived = proof_only(all[..at])
    spec step = Step { input, active: sweep.active, arrived: all[..at], arrival }
    prove all[..at + 1] == step.arrived + [arrival]
    proof time_moves_on(step, swept_to)
    spec swept_to = now
    values = cells[arrival.table].all_values(arrival.row, everything) else {
      proof blank_changes_nothing(step)
      continue
    }

    if slice.has(now) and has_partners(sweep.active, arrival.table, now, min_length) {
      sweep.rows[arrival.table] = arrival.row
      turn = Turn.first(arrival.table, now)
      proof choices_become_due(step, sweep.choices(turn))
      proof own_values_are_common(sweep.choices(turn), values)
      waste = sweep.each_choice(turn, span.end, values, report)
      looking_ahead.tidy_after_waste(edit sweep.active, waste, now)
    } else {
      proof nothing_becomes_due(step)
    }

    spec before = sweep.active
    sweep.active[arrival.table].add(arrival.row, values)
    proof arrival_becomes_active(Step { ..step, active: before }, sweep.active)
  }

  reports = sweep.reports
  prove every other: List<Size> {
    input.is_due(other, all) == (input.qualifies(other) and agree(cells, other))
  }

  prove every made in reports {
    made.window.end - made.window.start >= min_length
      and slice.start <= made.window.start < slice.end
      and agree(cells, made.rows)
  } by {
    prove times_reported(reports, made.rows) > 0
  }

  reports
}

fn have_same_columns(tables: [[Span]], cells: [MatchedCells]) -> Bool {
  cells.size == tables.size
    and every table in 0..cells.size { cells[table].positions.size == cells[0].positions.size }
}

fn start_of(tables: [[Span]], arrival: Arrival) -> Instant {
  tables[arrival.table][arrival.row].start
}

fn arrivals(tables: [[Span]], min_length: MinLength) -> List<Arrival> {
  claim every arrival in result { is_arrival(tables, arrival, min_length) }
  claim every table in 0..tables.size {
    every row in 0..tables[table].size {
      times_arrived(result, table, row) == Int(lasts(tables[table][row], min_length))
    }
  }

  claim every j in 0..result.size {
    every i in 0..j { start_of(tables, result[i]) <= start_of(tables, result[j]) }
  }

  var found = List<Arrival>()
  found.reserve(tables.sum(rows => rows.size))  // Growing it would add to the join's peak memory.
  for table, rows in tables {
    for row, span in rows {
      invariant every t in 0..tables.size {
        every r in 0..tables[t].size {
          times_arrived(found, t, r)
            == Int((t < table or (t == table and r < row)) and lasts(tables[t][r], min_length))
        }
      }

      if span.reach(min_length) is not none { found.push(Arrival { table, row }) }
    }
  }

  found.sort_by_int(arrival => start_of(tables, arrival))
  found
}

// Whether every other table has a record in reach as one of `own` arrives.
fn has_partners(active: [ActiveRows], own: Size, now: Instant, min_length: MinLength) -> Bool {
  every table in 0..active.size { table == own or active[table].last_end - now >= min_length }
}

// Reports each way to choose an active row in this turn and the later ones, so that they all agree.
// The rows that are already chosen share the time until `end`, and the values `common`, which may
// lack some that no choice has.
//
// What it returns, and all that it asks of looking_ahead, is only for speed.
fn Sweep.each_choice<E>(
  edit self,
  turn: Turn,
  end: Instant,
  common: [Values],
  report: fn(Span, [Size]) fails E,
) -> Cost {
  spec choices = (old self).choices(turn)
  proved require @is_sound(turn.now), choices.share_time_until(end)
  proved require choices.share(common), choices.share_no_more_than(common)

  claim @rows.size == (old @rows).size and @active.size == (old @active).size
  claim every table in 0..@rows.size {
    if turn.has_chosen(table) {
      @rows[table] == (old @rows)[table] and identical(@active[table], (old @active)[table])
    }
  }

  claim if succeeds { @is_sound(turn.now) }
  claim if succeeds {
    every other: List<Size> {
      times_reported(@reports, other)
        == times_reported(old @reports, other) + Int(choices.has(other))
    }
  }

  table = turn.table
  cells = @input.cells
  if table == @input.tables.size {
    proof only_choice(choices, common)
    window = Span { start: turn.now, end }

    // The claims are about `reports`, so this has to stay the only call of `report`.
    report(window, @rows)
    @reports = proof_only(@reports + [Report { window, rows: @rows }])
    return no_waste
  }

  proof choices_fit(choices, @active, common)
  if looking_ahead.is_dead_end(@active, turn, common) { return dead_end_waste }
  var ahead = looking_ahead.begin_turn(cells, edit @active, turn, common)
  proof choices_fit(choices, @active, ahead.wanted)

  row_count = @active[table].candidates().size
  spec selected = @active[table]
  spec found = selected.candidates()
  prove every other: List<Size> {
    if choices.has(other) { found.has(other[table]) }
  }

  for at in 0..row_count {
    invariant identical(@active[table], selected) and @is_sound(turn.now)
    invariant ahead.turn == turn and selected.has_selected(ahead.wanted, turn.now)
    invariant are_within(ahead.wanted, common) and choices.share_no_more_than(ahead.wanted)
    invariant every other: List<Size> {
      times_reported(@reports, other)
        == times_reported(old @reports, other)
          + Int(choices.has(other) and found[..at].has(other[table]))
    }

    spec active_before = @active
    spec wanted_before = ahead.wanted
    ahead.look_again_if_due(cells, edit @active, at)
    proof choices_survive(choices, active_before, wanted_before, ahead.wanted)
    proof choices_fit(choices, @active, ahead.wanted)

    row = @active[table].candidates()[at]
    prove row == found[at] and not found[..at].has(row)
    prove selected.has(row, turn.now)
    prove times_arrived(@arrived, table, row) > 0 and @input.tables[table][row].start <= turn.now
    left = cells[table].values_left(row, ahead.wanted) else {
      ahead.count_disagreeing_row()
      continue
    }

    @rows[table] = row
    proof choices_split(choices, @choices(turn.next()))
    proof common_narrows(choices, @choices(turn.next()), common, ahead.wanted, left)
    waste = @each_choice(turn.next(), min(end, @input.tables[table][row].end), left, report)
    ahead.count_later_waste(waste)
  }

  ahead.waste(row_count)
}
