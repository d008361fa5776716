import ./sample_cells { Cell, stored_line, text_of }

type Width = Int where 0 <= it <= 200
type WideCells = [(Cell, Width); 5]
type Position = Int where 0 <= it < 5

test "marks lead to the same cells as reading each line from its start, and are few" (
  rows: [WideCells; 3],
  matched: [Position?; 3],
) {
  positions = matched.map(position => position.map(at => Size(at)))
  var marked = CsvLines(), unmarked = CsvLines()
  for cells in rows {
    line = stored_line(cells.map(((cell, width)) => text_of(cell) + "x".repeat(width)))
    marked.add(line, positions)
    unmarked.add(line)
  }

  expect marked.marks.size <= marked.byte_count() / mark_spacing and unmarked.marks.is_empty()
  for row in 0..rows.size {
    for position in positions.filter_map(position => position) {
      expect marked.cell(row, position) == unmarked.cell(row, position)
    }
  }
}
