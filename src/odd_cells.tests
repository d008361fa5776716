// Generated cells, made of the characters that mean something to CSV or to matching.
import csv

pub table Piece | text: Str {
  a             | "a"
  b             | "b"
  separator     | ";"
  star          | "*"
  space         | " "
  quote         | "\""
  comma         | ","
  line_break    | "\n"
  order_mark    | "\u{feff}"
}

pub type Cell = List<Piece> where it.size <= 5

pub fn text_of(cell: Cell) -> Text { cell.map(piece => "{piece.text}").join("") }

// The cells as `load` would store them.
pub fn stored_line(cells: [Text]) -> Text {
  var line = ""
  csv.add_exact_row(edit line, cells, ',', line_ending: :lf)
  "{line.trim_suffix("\n")}"
}
