// What it means for records to agree on the matched columns.

const separator = ';'
const space = ascii_set(" ")

// The value that stands for every value.
pub const wildcard: [u8] = "*"

// The values that a cell lists, or that several records have in common.
pub type Values { pub readonly listed: Set<[u8]> }

pub fn Values.everything() -> Values { Values { listed: Set.of([wildcard]) } }

pub fn Values.of(cell: [u8]) -> Values { Values.everything().shared_with(cell) }

pub fn Values.is_everything(self) -> Bool { @listed.has(wildcard) }

// Those of the values that the cell has too.
pub fn Values.shared_with(self, cell: [u8]) -> Values {
  var listed = Set<[u8]>()
  is_everything = @is_everything()
  for part in cell.split(separator) {
    value = part.trim_chars(space)
    if value == wildcard { return self }
    if not value.is_empty() and (is_everything or @listed.has(value)) { listed.add(value) }
  }

  Values { listed }
}

// One table's rows, as the lines of CSV that `load` stored. Each runs from one of the `bounds` to
// the next. `positions` says where each matched column is, if the table has it.
pub data Rows { text: [u8], bounds: [Size], positions: [Size?] }

// A table that doesn't have the column takes no part in it, just as if its cells were all `*`.
// Cells are read as they're needed, since parsed values take many times the memory of their text.
pub fn Rows.cell(self, row: Size, column: Size) -> [u8] {
  position = @positions[column] else return wildcard
  cell_at(@text[@bounds[row]..@bounds[row + 1]], position)
}

// The row's values in each matched column, or none if it has a cell with no value.
pub inline fn Rows.all_values(self, row: Size) -> List<Values>? {
  var all = List<Values>()
  for column in 0..@positions.size {
    values = Values.of(@cell(row, column))
    if values.listed.is_empty() { return none }
    all.push(values)
  }

  all
}

// What's left of the `common` values of each column once the row joins in, or none if it disagrees.
pub inline fn Rows.narrow(self, row: Size, common: [Values]) -> List<Values>? {
  var left = List<Values>()
  for column, values in common {
    shared = values.shared_with(@cell(row, column))
    if shared.listed.is_empty() { return none }
    left.push(shared)
  }

  left
}

// A quote inside the cell is left doubled. Every stored cell is written that way, so two values are
// still equal just if they were when they were loaded.
fn cell_at(line: [u8], position: Size) -> [u8] {
  var rest = line
  for _ in 0..position { rest = rest[first_cell_size(rest) + 1..] }
  cell = rest[..first_cell_size(rest)]
  if cell.starts_with("\"") { cell[1..cell.size - 1] } else { cell }
}

fn first_cell_size(line: [u8]) -> Size {
  if not line.starts_with("\"") { return line.find_or_end(',') }
  var is_quoted = false
  for at, byte in line {
    if byte == '"' { is_quoted = not is_quoted }
    if byte == ',' and not is_quoted { return at }
  }

  line.size
}
