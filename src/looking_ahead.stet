// Narrows down the values that a combination can have, by tables whose rows are yet to be chosen.
import ./gathering
import ./matching { MatchedCells, Values, agree, are_within, keeps_shared }
import ./spans { Instant }
import ./active_rows { ActiveRows }

// It isn't worth looking ahead to save less than this. Costs are as in `ActiveRows.cost_of`.
pub const small_cost = 8

// Whether the rows of the tables after `table`, apart from `fixed`, are active and in reach.
pub spec fn are_ahead(
  active: [ActiveRows],
  fixed: Size,
  table: Size,
  rows: [Size],
  now: Int,
) -> Bool {
  rows.size == active.size and every later in table + 1..active.size {
    later == fixed
      or (active[later].added.has(rows[later]) and active[later].is_in_reach(rows[later], now))
  }
}

// Leaves out of `wanted` some values that the tables after `table` rule out, and returns what that
// cost. It reads the cheapest of them first, which makes those that are linked to it cheaper.
//
// This may gain nothing. So it reads only tables that cost much less than `table` does, or that
// between them cost less than the waste that's expected without it.
pub fn narrow(
  edit wanted: List<Values>,
  cells: [MatchedCells],
  edit active: [ActiveRows],
  fixed: Size,
  table: Size,
  now: Instant,
  expected_waste: Int = 0,
) -> Int {
  proved require table < active.size, cells.size == active.size
  proved require every t in 0..active.size {
    active[t].is_intact(now)
      and identical(active[t].cells, cells[t])
      and cells[t].positions.size == wanted.size
  }

  // No value is lost that the rows of an agreeing combination share.
  claim are_within(wanted, old wanted)
  claim every rows: List<Size> {
    if are_ahead(old active, fixed, table, rows, now)
        and agree(cells, rows)
        and keeps_shared(old wanted, cells, rows) {
      keeps_shared(wanted, cells, rows)
    }
  }

  claim every t in 0..active.size {
    active[t].is_intact(now)
      and active[t].has_same_rows((old active)[t])
      and if t <= table or t == fixed { identical(active[t], (old active)[t]) }
  }

  var unread = List<Size>(), spent = 0
  for later in table + 1..active.size {
    if later != fixed and active[later].is_matched() { unread.push(later) }
  }

  while not unread.is_empty() {
    invariant every later in unread { table < later < active.size and later != fixed }

    allowed = max(expected_waste - spent, active[table].cost_of(wanted) / 2)
    if allowed < small_cost { break }
    costs = unread.map(later => active[later].cost_of(wanted))
    cheapest = costs.find_min_by(cost => cost) else panic("there's a table")
    if costs[cheapest] > allowed { break }
    later = unread.remove(cheapest)
    active[later].select(wanted, now)
    left = gathering.gather(cells[later], active[later].candidates(), wanted)
    prove every rows: List<Size> {
      if are_ahead(old active, fixed, table, rows, now)
          and agree(cells, rows)
          and keeps_shared(wanted, cells, rows) {
        keeps_shared(left, cells, rows)
      }
    } by {
      matching.agreeing_rows_fit(cells, rows, wanted, later)
      gathering.shared_values_stay(cells, rows, wanted, later, active[later].candidates(), left)
    }

    wanted = left
    spent += costs[cheapest]
  }

  spent
}
