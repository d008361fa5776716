// Lines of CSV in memory, as `load` stored them, and how to find a cell in one.

const mark_spacing = 128

// The lines lie end to end, so that each needs no allocation. A line's row is its position here.
pub type CsvLines { text: List<u8> = [], bounds: List<Size> = [0], marks: List<Mark> = [] }

// Where in its line a cell begins. These are in order, and there are just enough that no cell that
// will be asked for is `mark_spacing` bytes past the last mark or the line's start. Short lines
// need none.
data Mark { row: Size, position: Size, offset: Size }

pub fn CsvLines.new() -> CsvLines { CsvLines {} }

// The cells at `positions` will be quick to find, however long the line is.
pub fn CsvLines.add(edit self, line: [u8], positions: [Size?] = []) {
  if line.size >= mark_spacing { @add_marks(@bounds.size - 1, line, positions) }
  @text.extend(line)
  @bounds.push(@text.size)
}

fn CsvLines.add_marks(edit self, row: Size, line: [u8], positions: [Size?]) {
  var passed = Size(0), offset = Size(0), marked = Size(0)
  for position in positions.filter_map(position => position).sorted() {
    offset += cells_size(line[offset..], position - passed)
    passed = position
    if offset - marked < mark_spacing { continue }
    @marks.push(Mark { row, position, offset })
    marked = offset
  }
}

pub fn CsvLines.byte_count(self) -> Size { @text.size }

pub fn CsvLines.line(self, row: Size) -> [u8] { @text[@bounds[row]..@bounds[row + 1]] }

pub fn CsvLines.cell(self, row: Size, position: Size) -> [u8] {
  line = @line(row)
  if line.size >= mark_spacing and @mark_before(row, position) is some(mark) {
    return cell_at(line[mark.offset..], position - mark.position)
  }

  cell_at(line, position)
}

// The row's last mark that isn't past the cell at `position`.
fn CsvLines.mark_before(self, row: Size, position: Size) -> Mark? {
  count = @marks.partition_point(mark => (mark.row, mark.position) <= (row, position))
  mark = try @marks[..count].last()
  if mark.row == row { mark } else { none }
}

// A quote inside the cell is left doubled. Every stored cell is written that way, so two values are
// still equal just if they were when they were loaded.
fn cell_at(line: [u8], position: Size) -> [u8] {
  rest = line[cells_size(line, position)..]
  cell = rest[..first_cell_size(rest)]
  if cell.starts_with("\"") { cell[1..cell.size - 1] } else { cell }
}

// The bytes that the first `count` cells take, with the comma after each.
fn cells_size(line: [u8], count: Size) -> Size {
  var size = Size(0)
  for _ in 0..count { size += first_cell_size(line[size..]) + 1 }
  size
}

fn first_cell_size(line: [u8]) -> Size {
  if not line.starts_with("\"") { return line.find_or_end(',') }

  // It ends at the first quote and comma that leave no quote open.
  var size = Size(0), quote_count = 0
  while line[size..].find_bytes("\",") is some(at) {
    quote_count += line[size..size + at + 1].count(byte => byte == '"')
    size += at + 1
    if quote_count % 2 == 0 { return size }
  }

  line.size
}
