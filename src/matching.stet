// What it means for records to agree on the matched columns.
import ./csv_lines { CsvLines }

const separator = ';'
const space = ascii_set(" ")

const min_searched_size = 64
const max_searches = 8

// The value that stands for every value.
pub const wildcard: [u8] = "*"

// The values that a cell lists, or that several records have in common. They're shared, since many
// rows can leave them as they are.
pub type Values { pub readonly listed: Frozen<Set<List<u8>>>, has_wildcard: Bool }
  claim @has_wildcard == @listed.has(wildcard)

// Whether the value is one of those that the cell separates, without the spaces around it.
pub spec fn lists(cell: [u8], value: [u8]) -> Bool { is_among(cell.parts(';'), value) }

pub spec fn is_among(parts: [[u8]], value: [u8]) -> Bool {
  value.size > 0 and any part in parts { part.trim_chars(ascii_set(" ")) == value }
}

pub spec fn cell_has(cell: [u8], value: [u8]) -> Bool { lists(cell, value) or lists(cell, "*") }

pub spec fn Values.has(self, value: [u8]) -> Bool { @listed.has(value) or @listed.has(wildcard) }

// Goes through the values that a cell lists.
type ValueReader { unread: [u8] }

fn values_in(cell: [u8]) -> ValueReader { ValueReader { unread: cell } }

ValueReader is Iterator {
  fn next(edit self) -> [u8]? {
    claim every value: List<u8> {
      lists(old @unread, value)
        == (result is some(next) and (value == next or lists(@unread, value)))
    }

    while not @unread.is_empty() {
      invariant every other: List<u8> { lists(@unread, other) == lists(old @unread, other) }

      (part, rest) = @unread.cut(separator)
      proof first_or_later(@unread, part, rest else [])
      @unread = rest else []
      value = part.trim_chars(space)
      if not value.is_empty() { return value }
    }

    none
  }
}

pub fn Values.new(take listed: Set<List<u8>>) -> Values {
  Values { has_wildcard: listed.has(wildcard), listed: Frozen.of(listed) }
}

pub fn Values.everything() -> Values { Values(Set.of([wildcard.list()])) }

pub fn Values.is_everything(self) -> Bool { @has_wildcard }

// Those of the values that the cell has too.
pub fn Values.shared_with(self, cell: [u8]) -> Values {
  claim every value: List<u8> { result.has(value) == (@has(value) and cell_has(cell, value)) }

  var listed = Set<List<u8>>()
  if @add_listed(cell, edit listed) { Values(listed) } else { self }
}

// Adds those of the values that the cell lists to `listed`. Returns false if it stopped at a `*`.
pub fn Values.add_listed(self, cell: [u8], edit listed: Set<List<u8>>) -> Bool {
  claim result == not lists(cell, "*")
  claim if result {
    every value: List<u8> {
      listed.has(value) == ((old listed).has(value) or (@has(value) and lists(cell, value)))
    }
  }

  is_everything = @is_everything()
  spec var passed: List<List<u8>> = []
  for value in values_in(cell) {
    invariant every other: List<u8> {
      lists(cell, other) == (passed.has(other) or lists(_rest.unread, other))
    }

    invariant not passed.has(wildcard)
    invariant every other: List<u8> {
      listed.has(other) == ((old listed).has(other) or (@has(other) and passed.has(other)))
    }

    spec passed += [value]
    if value == wildcard { return false }
    if is_everything or @listed.has(value) { listed.add(value) }
  }

  true
}

// Whether these have any of the cell's values. That's seldom so, and this allocates nothing.
fn Values.has_any_of(self, cell: [u8]) -> Bool {
  proved require not @is_everything()

  claim result == any value: List<u8> { @has(value) and cell_has(cell, value) }

  if @listed.is_empty() or @are_missing_from(cell) { return false }
  for value in values_in(cell) {
    invariant every other: List<u8> {
      if other == wildcard or @has(other) { lists(cell, other) == lists(_rest.unread, other) }
    }

    if value == wildcard or @listed.has(value) {
      spec shared = if value == wildcard { @listed.key_at(0) } else { value }
      prove @has(shared) and cell_has(cell, shared)
      return true
    }
  }

  false
}

// True only if the cell has none of the values. It's much quicker to search a long cell for a few
// values than to split it.
fn Values.are_missing_from(self, cell: [u8]) -> Bool {
  proved require not @is_everything()

  claim if result {
    every value: List<u8> { not (@has(value) and cell_has(cell, value)) }
  }

  prove every value: List<u8> {
    if lists(cell, value) { cell.contains(value) }
  } by {
    listed_value_appears(cell, value)
  }

  cell.size >= min_searched_size
    and @listed.size <= max_searches
    and not @listed.any(value => cell.contains(value))
    and not cell.contains(wildcard)
}

proof fn first_or_later(cell: [u8], first: [u8], rest: [u8]) {
  require first == cell[..cell.find_or_end(';')], rest == cell[min(first.size + 1, cell.size)..]

  claim every value: List<u8> {
    lists(cell, value)
      == ((value.size > 0 and value == first.trim_chars(space)) or lists(rest, value))
  }

  prove cell.parts(';')[0] == first
}

proof fn listed_value_appears(cell: [u8], value: [u8]) {
  decreases cell.size

  claim if lists(cell, value) { cell.contains(value) }

  end = cell.find_or_end(';')
  first = cell[..end]
  if first.trim_chars(space) == value {
    prove appears_at(cell, value, first.trim_end_chars(space).size - value.size)
  } else if end < cell.size {
    rest = cell[end + 1..]
    listed_value_appears(rest, value)
  }
}

// One table's cells in the matched columns. `positions` says where in a line each of those columns
// is, if the table has it.
pub data MatchedCells { lines: read CsvLines, positions: [Size?] }

// A table that doesn't have the column takes no part in it, just as if its cells were all `*`.
// Cells are read as they're needed, since parsed values take many times the memory of their text.
pub fn MatchedCells.cell(self, row: Size, column: Size) -> [u8] {
  position = @positions[column] else return wildcard
  @lines.cell(row, position)
}

pub spec fn MatchedCells.has(self, row: Size, column: Size, value: [u8]) -> Bool {
  cell_has(@cell(row, column), value)
}

// Whether, in every matched column, there's one value that all the rows have. There's a row for
// each table.
pub spec fn agree(tables: [MatchedCells], rows: [Size]) -> Bool {
  opaque
  every column in 0..tables[0].positions.size {
    any value: List<u8> {
      every table in 0..tables.size { tables[table].has(rows[table], column, value) }
    }
  }
}

// Whether `values` has every value that all the rows share.
pub spec fn keeps_shared(values: [Values], tables: [MatchedCells], rows: [Size]) -> Bool {
  opaque
  every column in 0..values.size {
    every value: List<u8> {
      if every table in 0..tables.size { tables[table].has(rows[table], column, value) } {
        values[column].has(value)
      }
    }
  }
}

pub spec fn are_within(part: [Values], whole: [Values]) -> Bool {
  part.size == whole.size and every column in 0..whole.size {
    every value: List<u8> {
      if part[column].has(value) { whole[column].has(value) }
    }
  }
}

pub proof fn agreeing_rows_fit(
  tables: [MatchedCells],
  rows: [Size],
  values: [Values],
  table: Size,
) {
  require rows.size == tables.size, table < tables.size, values.size == tables[0].positions.size
  require agree(tables, rows), keeps_shared(values, tables, rows)

  claim tables[table].fits(rows[table], values)
}

// Two records that each name one site are never put together unless it's the same site.
pub proof fn plain_cells_share_only_themselves(a: [u8], b: [u8], value: [u8]) {
  require every byte in a + b { byte != ';' and byte != ' ' and byte != '*' }

  claim (cell_has(a, value) and cell_has(b, value))
    == (a == value and b == value and value.size > 0)
}

// Whether the row has one of the `common` values in every column.
pub spec fn MatchedCells.fits(self, row: Size, common: [Values]) -> Bool {
  every column in 0..common.size {
    any value: List<u8> { common[column].has(value) and @has(row, column, value) }
  }
}

// Whether one of the row's matched cells has no value.
pub spec fn MatchedCells.has_blank(self, row: Size) -> Bool {
  any column in 0..@positions.size {
    every value: List<u8> { not @has(row, column, value) }
  }
}

// Whether `all` are just the row's values, column by column.
pub spec fn MatchedCells.has_just(self, row: Size, all: [Values]) -> Bool {
  all.size == @positions.size and every column in 0..all.size {
    every value: List<u8> { all[column].has(value) == @has(row, column, value) }
  }
}

// The row's values in each matched column, or none if it has a cell with no value.
pub inline fn MatchedCells.all_values(self, row: Size, everything: Values) -> List<Values>? {
  proved require everything.is_everything()

  claim if result is none { @has_blank(row) }
  claim if result is some(all) {
    @has_just(row, all) and every values in all { not values.listed.is_empty() }
  }

  var all = List<Values>()
  for column in 0..@positions.size {
    values = everything.shared_with(@cell(row, column))
    if values.listed.is_empty() { return none }
    all.push(values)
  }

  all
}

// Whether `left` are just the `common` values that the row has, with one or more in each column.
pub spec fn MatchedCells.leaves(self, row: Size, common: [Values], left: [Values]) -> Bool {
  left.size == common.size and every column in 0..common.size {
    not left[column].listed.is_empty() and every value: List<u8> {
      left[column].has(value) == (common[column].has(value) and @has(row, column, value))
    }
  }
}

// What's left of the `common` values of each column once the row joins in, or none if it disagrees.
pub inline fn MatchedCells.values_left(self, row: Size, common: [Values]) -> List<Values>? {
  proved require common.size == @positions.size

  claim if result is none { not @fits(row, common) }
  claim if result is some(left) { @leaves(row, common, left) }

  if not @may_fit(row, common) { return none }
  var left = List<Values>()
  left.reserve(common.size)
  for column, values in common {
    invariant @leaves(row, common[..column], left)

    is_settled =
      @positions[column] is none or (values.listed.size == 1 and not values.is_everything())
    shared = if is_settled { values } else { values.shared_with(@cell(row, column)) }
    prove @may_fit_column(row, column, values)
    prove every value: List<u8> {
      shared.has(value) == (values.has(value) and @has(row, column, value))
    } by {
      cases is_settled
      cases @positions[column] is none
    }

    if shared.listed.is_empty() { return none }
    left.push(shared)
  }

  left
}

// A quick test that's true of every row that `fits`. It reads only the cells that could lack the
// `common` values, so it misses a blank one in a column where any value would do.
pub fn MatchedCells.may_fit(self, row: Size, common: [Values]) -> Bool {
  proved require common.size == @positions.size

  claim result == every column in 0..common.size { @may_fit_column(row, column, common[column]) }

  for column, values in common {
    if @positions[column] is none or values.is_everything() { continue }
    if not values.has_any_of(@cell(row, column)) { return false }
  }

  true
}

pub spec fn MatchedCells.may_fit_column(self, row: Size, column: Size, values: Values) -> Bool {
  @positions[column] is none
    or values.listed.has(wildcard)
    or any value: List<u8> { values.has(value) and @has(row, column, value) }
}
