// Why the sweep reports each combination once: after each arrival, it has reported just those that
// qualify and agree, and whose records have all arrived.
part of sweep

spec fn is_arrival(tables: [[Span]], arrival: Arrival, min_length: Int) -> Bool {
  arrival.table < tables.size
    and arrival.row < tables[arrival.table].size
    and lasts(tables[arrival.table][arrival.row], min_length)
}

spec fn lasts(span: Span, min_length: Int) -> Bool { span.end - span.start >= min_length }

spec fn times_arrived(arrived: [Arrival], table: Int, row: Int) -> Int {
  arrived.count(arrival => arrival.table == table and arrival.row == row)
}

// Each report has its combination's window, and they're in order of start, up to `now`.
spec fn are_windows(tables: [[Span]], reports: [Report], now: Int) -> Bool {
  (every made in reports {
    is_window_of(tables, made.rows, made.window) and made.window.start <= now
  }) and every i in 1..reports.size { reports[i - 1].window.start <= reports[i].window.start }
}

// The rows that have been added are those that have arrived, apart from any with a blank cell.
spec fn Input.are_active(self, active: [ActiveRows], arrived: [Arrival], now: Int) -> Bool {
  active.size == @tables.size and every table in 0..@tables.size {
    active[table].is_of(@tables[table], @cells[table], @min_length)
      and active[table].is_intact(now)
      and every row in 0..@tables[table].size {
        if times_arrived(arrived, table, row) == 0 {
          not active[table].added.has(row)
        } else {
          @tables[table][row].start <= now
            and (active[table].added.has(row) or @cells[table].has_blank(row))
        }
      }
  }
}

// The combination has a long enough window that starts in the slice. This doesn't name the window.
spec fn Input.qualifies(self, rows: [Size]) -> Bool {
  is_combination(@tables, rows)
    and (every a in 0..@tables.size {
      every b in 0..@tables.size {
        @tables[a][rows[a]].end - @tables[b][rows[b]].start >= @min_length
      }
    })
    and (every table in 0..@tables.size { @tables[table][rows[table]].start < @slice.end })
    and any table in 0..@tables.size { @tables[table][rows[table]].start >= @slice.start }
}

// It qualifies and agrees, and all its records have arrived.
spec fn Input.is_due(self, rows: [Size], arrived: [Arrival]) -> Bool {
  @qualifies(rows)
    and agree(@cells, rows)
    and every table in 0..rows.size { times_arrived(arrived, table, rows[table]) > 0 }
}

// Each combination that's due has been reported once, and no other has.
spec fn Input.are_reported(self, reports: [Report], arrived: [Arrival]) -> Bool {
  every rows: List<Size> { times_reported(reports, rows) == Int(@is_due(rows, arrived)) }
}

spec fn Sweep.is_sound(self, now: Int) -> Bool {
  @input.are_active(@active, @arrived, now) and are_windows(@input.tables, @reports, now)
}

// The sweep as it comes to `arrival`.
spec data Step { input: Input, active: List<ActiveRows>, arrived: List<Arrival>, arrival: Arrival }
  where is_arrival(input.tables, arrival, input.min_length)

spec fn Step.now(self) -> Instant { start_of(@input.tables, @arrival) }

spec fn Step.is_ready(self) -> Bool { @input.are_active(@active, @arrived, @now()) }

spec fn Step.was_due(self, rows: [Size]) -> Bool { @input.is_due(rows, @arrived) }

spec fn Step.will_be_due(self, rows: [Size]) -> Bool { @input.is_due(rows, @arrived + [@arrival]) }

proof fn time_moves_on(step: Step, earlier: Int) {
  require step.input.are_active(step.active, step.arrived, earlier), earlier <= step.now()

  claim step.is_ready()
}

proof fn agreeing_rows_have_no_blank(input: Input, rows: [Size], table: Size) {
  require rows.size == input.tables.size, table < input.tables.size, agree(input.cells, rows)

  claim not input.cells[table].has_blank(rows[table])
}

// A combination that this arrival makes due starts now, and has its other rows active.
proof fn newly_due_is_active(step: Step, rows: [Size]) {
  require step.is_ready(), step.will_be_due(rows), not step.was_due(rows)

  claim rows[step.arrival.table] == step.arrival.row and step.input.slice.has(step.now())
  claim every table in 0..step.active.size {
    table == step.arrival.table or step.active[table].last_end - step.now() >= step.input.min_length
  } by {
    agreeing_rows_have_no_blank(step.input, rows, table)
  }
}

proof fn nothing_becomes_due(step: Step) {
  require step.is_ready()
  require step.input.cells[step.arrival.table].has_blank(step.arrival.row)
    or not step.input.slice.has(step.now())
    or not has_partners(step.active, step.arrival.table, step.now(), step.input.min_length)

  claim every rows: List<Size> { step.will_be_due(rows) == step.was_due(rows) } by {
    if step.will_be_due(rows) and not step.was_due(rows) { newly_due_is_active(step, rows) }
  }
}

proof fn blank_changes_nothing(step: Step) {
  require step.is_ready(), step.input.cells[step.arrival.table].has_blank(step.arrival.row)

  claim step.input.are_active(step.active, step.arrived + [step.arrival], step.now())
  claim every rows: List<Size> { step.will_be_due(rows) == step.was_due(rows) }

  nothing_becomes_due(step)
}

proof fn arrival_becomes_active(step: Step, after: [ActiveRows]) {
  spec own = step.arrival.table

  require step.is_ready(), after.size == step.active.size
  require every table in 0..after.size {
    table == own or identical(after[table], step.active[table])
  }

  require after[own].is_of(step.input.tables[own], step.input.cells[own], step.input.min_length)
  require after[own].is_intact(step.now())
  require after[own].added == step.active[own].added + [step.arrival.row]

  claim step.input.are_active(after, step.arrived + [step.arrival], step.now())
}

// The combinations that a turn has to report. `given` has the rows that are already chosen.
spec data Choices { input: Input, arrived: List<Arrival>, turn: Turn, given: List<Size> }

spec fn Sweep.choices(self, turn: Turn) -> Choices {
  Choices { input: @input, arrived: @arrived, turn, given: @rows }
}

spec fn Choices.are_in_range(self) -> Bool {
  @given.size == @input.tables.size and @turn.fixed < @given.size and @turn.table <= @given.size
}

// `rows` agree. They have the rows that are already chosen, and the rest have arrived and are still
// in reach.
spec fn Choices.has(self, rows: [Size]) -> Bool {
  is_combination(@input.tables, rows)
    and @given.size == rows.size
    and agree(@input.cells, rows)
    and every table in 0..rows.size {
      if @turn.has_chosen(table) {
        rows[table] == @given[table]
      } else {
        @may_use(table, rows[table])
      }
    }
}

spec fn Choices.may_use(self, table: Size, row: Size) -> Bool {
  table < @input.tables.size
    and row < @input.tables[table].size
    and times_arrived(@arrived, table, row) > 0
    and @input.tables[table][row].end - @turn.now >= @input.min_length
}

// The rows that are already chosen share just the time from now until `end`.
spec fn Choices.share_time_until(self, end: Int) -> Bool {
  tables = @input.tables
  @are_in_range()
    and (every table in 0..tables.size {
      if @turn.has_chosen(table) {
        @given[table] < tables[table].size
          and tables[table][@given[table]].start <= @turn.now
          and end <= tables[table][@given[table]].end
      }
    })
    and tables[@turn.fixed][@given[@turn.fixed]].start == @turn.now
    and any table in 0..tables.size {
      @turn.has_chosen(table) and tables[table][@given[table]].end == end
    }
}

// The rows that are already chosen all have the values, and there's at least one in every column.
spec fn Choices.share(self, common: [Values]) -> Bool {
  opaque
  common.size == @input.cells[0].positions.size and every column in 0..common.size {
    not common[column].listed.is_empty() and every value: List<u8> {
      if common[column].has(value) { @chosen_rows_have(column, value) }
    }
  }
}

spec fn Choices.chosen_rows_have(self, column: Size, value: [u8]) -> Bool {
  every table in 0..@input.cells.size {
    if @turn.has_chosen(table) { @input.cells[table].has(@given[table], column, value) }
  }
}

// `values` has every value that the rows of a choice share.
spec fn Choices.share_no_more_than(self, values: [Values]) -> Bool {
  values.size == @input.cells[0].positions.size and every rows: List<Size> {
    if @has(rows) { keeps_shared(values, @input.cells, rows) }
  }
}

// Whether these are the choices of the step's first turn.
spec fn Step.begins(self, choices: Choices) -> Bool {
  identical(choices.input, @input)
    and choices.arrived == @arrived
    and choices.turn == Turn.first(@arrival.table, @now())
    and choices.are_in_range()
    and choices.given[@arrival.table] == @arrival.row
    and times_arrived(@arrived, @arrival.table, @arrival.row) == 0
    and @input.slice.has(@now())
}

// The choices are just the combinations that this arrival makes due.
proof fn choices_are_newly_due(step: Step, choices: Choices, rows: [Size]) {
  require step.is_ready(), step.begins(choices)

  claim choices.has(rows) == (step.will_be_due(rows) and not step.was_due(rows))
}

proof fn choices_become_due(step: Step, choices: Choices) {
  require step.is_ready(), step.begins(choices)

  claim every rows: List<Size> {
    Int(step.will_be_due(rows)) == Int(step.was_due(rows)) + Int(choices.has(rows))
  } by {
    choices_are_newly_due(step, choices, rows)
  }
}

proof fn own_values_are_common(choices: Choices, own: [Values]) {
  spec fixed = choices.turn.fixed

  require choices.are_in_range(), choices.turn == Turn.first(fixed, choices.turn.now)
  require choices.input.cells[fixed].has_just(choices.given[fixed], own)
  require every values in own { not values.listed.is_empty() }

  claim choices.share(own)
  claim choices.share_no_more_than(own)
}

// Once every table has its row, that's the one choice.
proof fn only_choice(choices: Choices, common: [Values]) {
  require choices.are_in_range(), is_combination(choices.input.tables, choices.given)
  require choices.turn.table == choices.given.size, choices.share(common)

  claim every rows: List<Size> { choices.has(rows) == (rows == choices.given) }

  prove every column in 0..common.size {
    any value: List<u8> { choices.chosen_rows_have(column, value) }
  } by {
    prove common[column].has(common[column].listed.key_at(0))
  }
}

// So a search for the values misses no choice.
proof fn choices_fit(choices: Choices, active: [ActiveRows], values: [Values]) {
  require choices.are_in_range(), choices.share_no_more_than(values)
  require choices.input.are_active(active, choices.arrived, choices.turn.now)

  claim every rows: List<Size> {
    every table in choices.turn.table..active.size {
      if table != choices.turn.fixed and choices.has(rows) {
        active[table].has(rows[table], choices.turn.now)
          and choices.input.cells[table].fits(rows[table], values)
      }
    }
  } by {
    matching.agreeing_rows_fit(choices.input.cells, rows, values, table)
  }
}

// Looking ahead rules out no choice.
proof fn choices_survive(
  choices: Choices,
  active: [ActiveRows],
  before: [Values],
  after: [Values],
) {
  require choices.are_in_range(), choices.share_no_more_than(before)
  require choices.input.are_active(active, choices.arrived, choices.turn.now)
  require looking_ahead.loses_nothing(choices.input.cells, active, choices.turn, before, after)

  claim choices.share_no_more_than(after)

  choices_fit(choices, active, before)
}

// Whether `next` are the next turn's choices, once this turn's table has a row.
spec fn Choices.lead_to(self, next: Choices) -> Bool {
  @are_in_range()
    and identical(next, Choices { ..self, turn: @turn.next(), given: next.given })
    and next.are_in_range()
    and @may_use(@turn.table, next.given[@turn.table])
    and every table in 0..@given.size {
      if @turn.has_chosen(table) { next.given[table] == @given[table] }
    }
}

// The choices that are left once a table has its row are those that had that row.
proof fn choices_split(choices: Choices, next: Choices) {
  spec table = choices.turn.table

  require choices.lead_to(next)

  claim every rows: List<Size> {
    next.has(rows) == (choices.has(rows) and rows[table] == next.given[table])
  }
}

proof fn common_narrows(
  choices: Choices,
  next: Choices,
  common: [Values],
  wanted: [Values],
  left: [Values],
) {
  spec table = choices.turn.table

  require choices.lead_to(next), choices.share(common), choices.share_no_more_than(wanted)
  require are_within(wanted, common)
  require choices.input.cells[table].leaves(next.given[table], wanted, left)

  claim next.share(left)
  claim next.share_no_more_than(left)
}
