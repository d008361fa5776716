import ./csv_lines { CsvLines }

test "rows narrow down a column only if their values are few enough to hold" {
  (row_count, is_held) = each((max_gathered_values, true), (max_gathered_values + 1, false))
  var lines = CsvLines()
  for row in 0..row_count { lines.add("{row}") }
  all = List.filled_by(row_count, row => Size(row))
  left = gather(MatchedCells { lines, positions: [0] }, all, [Values.everything()])
  expect if is_held { left[0].listed.size == row_count } else { left[0].is_everything() }
}
