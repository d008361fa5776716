// The order in which a sweep chooses the rows of a combination.
import ./spans { Instant }

// A row of the table `fixed` has arrived `now`, and the other tables take turns to have a row
// chosen to go with it. It's the turn of `table`, which is past the last table once they all have a
// row. They go in the join's order, since that's the order of windows that start together.
pub data Turn { table: Size, fixed: Size, now: Instant } where table != fixed

pub fn Turn.first(fixed: Size, now: Instant) -> Turn {
  Turn { table: if fixed == 0 { 1 } else { 0 }, fixed, now }
}

pub fn Turn.next(self) -> Turn {
  Turn { ..self, table: if @table + 1 == @fixed { @table + 2 } else { @table + 1 } }
}

// Whether that table's row is already chosen.
pub spec fn Turn.has_chosen(self, table: Int) -> Bool { table < @table or table == @fixed }

// Whether that table's turn comes after this one.
pub spec fn Turn.is_before(self, table: Int) -> Bool { table > @table and table != @fixed }
