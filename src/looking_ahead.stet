// Narrows down the values that a combination can have, by tables whose rows are yet to be chosen.
import ./matching { Rows, Values, agree, are_within, keeps_shared }
import ./spans { Instant }
import ./waiting { Waiting }

// It isn't worth looking ahead to save less than this. Costs are as in `Waiting.cost_of`.
pub const small_cost = 8

// Whether the rows of the tables after `table`, apart from `fixed`, are waiting and in reach.
pub spec fn are_ahead(
  waiting: [Waiting],
  fixed: Size,
  table: Size,
  rows: [Size],
  now: Int,
) -> Bool {
  rows.size == waiting.size and every later in table + 1..waiting.size {
    later == fixed
      or (waiting[later].added.has(rows[later]) and waiting[later].is_in_reach(rows[later], now))
  }
}

// Leaves out of `wanted` some values that the tables after `table` rule out, and returns what that
// cost. It reads the cheapest of them first, which makes those that are linked to it cheaper.
//
// This may gain nothing. So it reads only tables that cost much less than `table` does, or that
// between them cost less than the waste that's expected without it.
pub fn narrow(
  edit wanted: List<Values>,
  cells: [Rows],
  edit waiting: [Waiting],
  fixed: Size,
  table: Size,
  now: Instant,
  expected_waste: Int = 0,
) -> Int {
  proved require table < waiting.size, cells.size == waiting.size
  proved require every t in 0..waiting.size {
    waiting[t].is_intact(now)
      and identical(waiting[t].cells, cells[t])
      and cells[t].positions.size == wanted.size
  }

  // No value is lost that the rows of an agreeing combination share.
  claim are_within(wanted, old wanted)
  claim every rows: List<Size> {
    if are_ahead(old waiting, fixed, table, rows, now)
        and agree(cells, rows)
        and keeps_shared(old wanted, cells, rows) {
      keeps_shared(wanted, cells, rows)
    }
  }

  claim every t in 0..waiting.size {
    waiting[t].is_intact(now)
      and waiting[t].has_same_rows((old waiting)[t])
      and if t <= table or t == fixed { identical(waiting[t], (old waiting)[t]) }
  }

  var unread = List<Size>(), spent = 0
  for later in table + 1..waiting.size {
    if later != fixed and waiting[later].is_matched() { unread.push(later) }
  }

  while not unread.is_empty() {
    invariant every later in unread { table < later < waiting.size and later != fixed }

    allowed = max(expected_waste - spent, waiting[table].cost_of(wanted) / 2)
    if allowed < small_cost { break }
    costs = unread.map(later => waiting[later].cost_of(wanted))
    cheapest = costs.find_min_by(cost => cost) else panic("there's a table")
    if costs[cheapest] > allowed { break }
    later = unread.remove(cheapest)
    waiting[later].select(wanted, now)
    left = cells[later].narrow_by_any(waiting[later].candidates(), wanted)
    prove every rows: List<Size> {
      if are_ahead(old waiting, fixed, table, rows, now)
          and agree(cells, rows)
          and keeps_shared(wanted, cells, rows) {
        keeps_shared(left, cells, rows)
      }
    } by {
      matching.agreeing_rows_fit(cells, rows, wanted, later)
      matching.shared_values_stay(cells, rows, wanted, later, waiting[later].candidates(), left)
    }

    wanted = left
    spent += costs[cheapest]
  }

  spent
}
