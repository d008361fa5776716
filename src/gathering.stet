// Gathers the values that any of a table's rows allow, for looking ahead.
import ./matching { MatchedCells, Values, are_within, wildcard }

// This limits the memory that `gather` takes, over all the columns.
const max_gathered_values = 1 << 14

// Whether none of the rows that fit the `common` values leaves one that isn't in `left`.
pub spec fn leave_no_more(
  cells: MatchedCells,
  rows: [Size],
  common: [Values],
  left: [Values],
) -> Bool {
  every row in rows {
    if cells.fits(row, common) {
      every column in 0..common.size {
        every value: List<u8> {
          if common[column].has(value) and cells.has(row, column, value) { left[column].has(value) }
        }
      }
    }
  }
}

// What's left of the `common` values once some one of the rows joins in. A column may keep more
// than that, as it does if the rows have too many values to hold.
pub fn gather(cells: MatchedCells, rows: [Size], common: [Values]) -> List<Values> {
  proved require common.size == cells.positions.size

  claim are_within(result, common) and leave_no_more(cells, rows, common, result)

  var gathered = common.map(_ => some(Set<List<u8>>()))
  for at, row in rows {
    invariant every column in 0..common.size {
      are_gathered(cells, rows[..at], common, column, gathered[column])
    }

    if not cells.may_fit(row, common) { continue }
    for column, values in common {
      invariant every c in 0..common.size {
        are_gathered(cells, rows[..if c < column { at + 1 } else { at }], common, c, gathered[c])
      }

      edit listed = gathered[column] else continue
      is_narrower = values.add_listed(cells.cell(row, column), edit listed)
        and listed.size <= max_gathered_values / common.size
        and (values.is_everything() or listed.size < values.listed.size)
      if not is_narrower { gathered[column] = none }
    }

    if gathered.all(listed => listed is none) { return common.list() }
  }

  spec all = gathered
  var narrowed = List<Values>()
  for column, found in take gathered {
    invariant narrowed.size == column and every done in 0..column {
      if all[done] is some(listed) {
        narrowed[done].listed.value == listed
      } else {
        identical(narrowed[done], common[done])
      }
    }

    narrowed.push(if take found is some(listed) { Values(listed) } else { common[column] })
  }

  narrowed
}

spec fn are_gathered(
  cells: MatchedCells,
  rows: [Size],
  common: [Values],
  column: Size,
  gathered: Set<List<u8>>?,
) -> Bool {
  if gathered is some(listed) {
    (every value: List<u8> {
      if listed.has(value) { common[column].has(value) and value != wildcard }
    })
      and every row in rows {
        if cells.fits(row, common) {
          every value: List<u8> {
            if common[column].has(value) and cells.has(row, column, value) { listed.has(value) }
          }
        }
      }
  } else {
    true
  }
}
