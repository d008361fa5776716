// Keeps the order of a join's tables from mattering much to the sweep's speed.
//
// Where a table's turn is costly, this first has the later tables narrow down the values that are
// wanted. The costs here decide only when it does that, and never which windows are found.
import ./active_rows { ActiveRows }
import ./gathering { gather }
import ./matching { MatchedCells, Values, agree, are_within, keeps_shared }
import ./spans { Instant }
import ./turns { Turn }

// A rough amount of work, as in `ActiveRows.cost_of`. It's waste if it led to no window.
pub type Cost = Int

pub const no_waste: Cost = 0

// A turn with no rows to try still wastes this, so that many of them add up to a reason to look.
pub const dead_end_waste: Cost = 1

// It isn't worth looking ahead to save less than this.
const small_cost: Cost = 8

// A look may gain nothing, so what it could save has to be this many times what it costs.
const min_payoff = 2

// Before it thinks of looking again, the waste has to reach this many times all that the turn has
// cost so far. So looks that gain nothing get rarer and rarer.
const backoff = 2

// Waste counts towards tidying the tables, but only at this rate, since that may gain nothing too.
const waste_per_tidying = 64

// One turn's looking ahead. `wanted` is the values that haven't been ruled out.
pub type LookAhead {
  pub readonly turn: Turn,
  pub readonly wanted: List<Values>,
  row_cost: Cost,
  wasted_here: Cost,       // On looking ahead, and on this table's rows that disagreed.
  wasted_later: Cost = 0,  // In the later tables' turns, which is what another look could save.
  look_again_at: Cost,     // A value of `wasted_later`.
}

// Whether every table's active rows can be searched for the values.
pub spec fn can_search(
  cells: [MatchedCells],
  active: [ActiveRows],
  turn: Turn,
  values: [Values],
) -> Bool {
  turn.table < active.size and cells.size == active.size and every table in 0..active.size {
    active[table].is_intact(turn.now)
      and identical(active[table].cells, cells[table])
      and cells[table].positions.size == values.size
  }
}

// Whether the tables from `first` on have at most been searched, and the rest and the fixed one
// left alone.
pub spec fn are_only_searched(
  before: [ActiveRows],
  after: [ActiveRows],
  turn: Turn,
  first: Int,
) -> Bool {
  after.size == before.size and every table in 0..after.size {
    after[table].is_intact(turn.now)
      and after[table].has_same_rows(before[table])
      and if table < first or table == turn.fixed { identical(after[table], before[table]) }
  }
}

// Whether the combination's rows in the later tables are active.
pub spec fn are_ahead(active: [ActiveRows], turn: Turn, rows: [Size]) -> Bool {
  rows.size == active.size and every table in 0..active.size {
    if turn.is_before(table) { active[table].has(rows[table], turn.now) }
  }
}

// Whether `after` are among the values `before`, and lack none that an agreeing combination shares
// if its rows in the turn's table and the later ones are active.
pub spec fn loses_nothing(
  cells: [MatchedCells],
  active: [ActiveRows],
  turn: Turn,
  before: [Values],
  after: [Values],
) -> Bool {
  turn.table < active.size and are_within(after, before) and every rows: List<Size> {
    if are_ahead(active, turn, rows)
        and active[turn.table].has(rows[turn.table], turn.now)
        and agree(cells, rows)
        and keeps_shared(before, cells, rows) {
      keeps_shared(after, cells, rows)
    }
  }
}

// Whether it's plain, without reading any rows, that a later table has none with the values.
// Without this, crowded tables would be combined before a later one was found to have nothing.
pub inline fn is_dead_end(active: [ActiveRows], turn: Turn, common: [Values]) -> Bool {
  proved require every table in 0..active.size {
    active[table].is_intact(turn.now) and active[table].cells.positions.size == common.size
  }

  claim if result {
    any table in 0..active.size {
      turn.is_before(table) and every row: Size {
        not (active[table].has(row, turn.now) and active[table].cells.fits(row, common))
      }
    }
  }

  for later in turn.table + 1..active.size {
    if later != turn.fixed and not active[later].may_agree(common) { return true }
  }

  false
}

// Looks ahead if that's cheap, and then selects the rows for the turn to try.
pub inline fn begin_turn(
  cells: [MatchedCells],
  edit active: [ActiveRows],
  turn: Turn,
  common: [Values],
) -> LookAhead {
  proved require can_search(cells, active, turn, common)

  claim result.turn == turn and loses_nothing(cells, old active, turn, common, result.wanted)
  claim are_only_searched(old active, active, turn, turn.table)
  claim active[turn.table].has_selected(result.wanted, turn.now)

  var wanted = common.list()
  cost = read_later_tables(edit wanted, cells, edit active, turn, expected_waste: no_waste)
  active[turn.table].select(wanted, turn.now)
  row_cost = active[turn.table].row_cost()

  // Another look would read all these rows, so first they have to waste as much as that costs.
  look_again_at = max(active[turn.table].candidates().size * row_cost, small_cost)
  LookAhead { turn, wanted, row_cost, wasted_here: cost, look_again_at }
}

pub fn LookAhead.count_disagreeing_row(edit self) { @wasted_here += @row_cost }

pub fn LookAhead.count_later_waste(edit self, waste: Cost) { @wasted_later += waste }

// What the turn wasted in all, given how many rows it had to try.
pub fn LookAhead.waste(self, row_count: Size) -> Cost {
  @wasted_here + if row_count == 0 { dead_end_waste } else { @wasted_later }
}

// If the rows that have been tried have wasted a lot, costlier tables may be worth reading after
// all.
pub inline fn LookAhead.look_again_if_due(
  edit self,
  cells: [MatchedCells],
  edit active: [ActiveRows],
  tried_count: Size,
) {
  proved require can_search(cells, active, @turn, @wanted)
  proved require active[@turn.table].has_selected(@wanted, @turn.now)

  claim loses_nothing(cells, old active, @turn, old @wanted, @wanted)
  claim are_only_searched(old active, active, @turn, @turn.table + 1)
  claim active[@turn.table].has_selected(@wanted, @turn.now)

  if @wasted_later < @look_again_at { return }
  rows = active[@turn.table].candidates()
  reading_cost = rows.size * @row_cost
  expected_waste = @wasted_later / tried_count * (rows.size - tried_count)
  if expected_waste > min_payoff * reading_cost {
    // This table's own values make the later tables that are linked to it cheaper to read.
    left = gather(cells[@turn.table], rows, @wanted)
    proof gathering_keeps_shared(cells, active, @turn.table, @turn.now, @wanted, left)
    @wanted = left
    @wasted_here += reading_cost
      + read_later_tables(edit @wanted, cells, edit active, @turn, expected_waste)
  }

  @look_again_at = backoff * (@wasted_here + @wasted_later)
}

// Leaves out of `wanted` some values that the later tables rule out, and returns what that cost. It
// reads the cheapest of them first, which makes those that are linked to it cheaper.
//
// It reads only tables that cost much less than the turn's own does, or that between them cost less
// than the waste that's expected without it.
fn read_later_tables(
  edit wanted: List<Values>,
  cells: [MatchedCells],
  edit active: [ActiveRows],
  turn: Turn,
  expected_waste: Cost,
) -> Cost {
  proved require can_search(cells, active, turn, wanted)

  // No value is lost that the rows of an agreeing combination share.
  claim are_within(wanted, old wanted)
  claim every rows: List<Size> {
    if are_ahead(old active, turn, rows)
        and agree(cells, rows)
        and keeps_shared(old wanted, cells, rows) {
      keeps_shared(wanted, cells, rows)
    }
  }

  claim are_only_searched(old active, active, turn, turn.table + 1)

  var unread = List<Size>(), spent = 0
  for later in turn.table + 1..active.size {
    if later != turn.fixed and active[later].is_matched() { unread.push(later) }
  }

  while not unread.is_empty() {
    invariant every later in unread { turn.is_before(later) and later < active.size }

    allowed = max(expected_waste - spent, active[turn.table].cost_of(wanted) / min_payoff)
    if allowed < small_cost { break }
    costs = unread.map(later => active[later].cost_of(wanted))
    cheapest = costs.find_min_by(cost => cost) else panic("there's a table")
    if costs[cheapest] > allowed { break }
    later = unread.remove(cheapest)
    active[later].select(wanted, turn.now)
    left = gather(cells[later], active[later].candidates(), wanted)
    proof gathering_keeps_shared(cells, active, later, turn.now, wanted, left)
    wanted = left
    spent += costs[cheapest]
  }

  spent
}

// Rows that have ended could make a table seem too costly to look ahead to, for good.
pub inline fn tidy_after_waste(edit active: [ActiveRows], waste: Cost, now: Instant) {
  proved require every table in 0..active.size { active[table].is_intact(now) }

  claim every table in 0..active.size {
    active[table].is_intact(now) and active[table].has_same_rows((old active)[table])
  }

  if waste < waste_per_tidying { return }
  for edit table in active { table.tidy_if_due(waste / waste_per_tidying, now) }
}

proof fn gathering_keeps_shared(
  cells: [MatchedCells],
  active: [ActiveRows],
  table: Size,
  now: Int,
  wanted: [Values],
  left: [Values],
) {
  require table < active.size, cells.size == active.size, left.size == wanted.size
  require identical(active[table].cells, cells[table]), wanted.size == cells[0].positions.size
  require active[table].has_selected(wanted, now)
  require gathering.leave_no_more(cells[table], active[table].candidates(), wanted, left)

  claim every rows: List<Size> {
    if rows.size == active.size
        and active[table].has(rows[table], now)
        and agree(cells, rows)
        and keeps_shared(wanted, cells, rows) {
      keeps_shared(left, cells, rows)
    }
  } by {
    matching.agreeing_rows_fit(cells, rows, wanted, table)
  }
}
