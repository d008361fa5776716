// Helpers for the tests that make cells.
import csv
import ./matching { Values }

// Generated cells are mostly the characters that mean something to CSV or to matching.
pub table Piece | text: Str {
  a             | "a"
  b             | "b"
  separator     | ";"
  star          | "*"
  space         | " "
  quote         | "\""
  comma         | ","
  line_break    | "\n"
  order_mark    | "\u{feff}"
}

pub type Cell = List<Piece> where it.size <= 5

pub fn text_of(cell: Cell) -> Text { cell.map(piece => "{piece.text}").join("") }

pub fn values_of(cell: [u8]) -> Values { Values.everything().shared_with(cell) }

// The cells as `load` would store them.
pub fn stored_line(cells: [Text]) -> Text {
  var line = ""
  csv.add_exact_row(edit line, cells, ',', line_ending: :lf)
  "{line.trim_suffix("\n")}"
}
