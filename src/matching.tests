import ./model
import ./sample_cells { Cell, stored_line, text_of, values_of }

// The cell at `position` of a line that's been stored as `load` would store it.
fn with_stored<R: Owned>(cells: [Text], position: Size, use: fn([u8]) -> R) -> R {
  var lines = CsvLines()
  lines.add(stored_line(cells))
  use(MatchedCells { lines, positions: [position] }.cell(0, 0))
}

fn cells_agree(cells: [Text]) -> Bool {
  var shared = Values.everything()
  for cell in cells { shared = shared.shared_with(cell) }
  not shared.listed.is_empty()
}

test "records agree if there's one value that all of them have" {
  expect cells_agree(["S;X", "X", "*"]) and cells_agree(["*", "*"]) and cells_agree(["S;*", "X"])
  expect not cells_agree(["a;b", "b;c", "a;c"])
}

test "spaces around a value and empty values are ignored, and nothing else is" {
  expect cells_agree([" a b ;;", "c;a b"]) and cells_agree([" * ", "a"])
  expect not cells_agree(["a", each("A", "a\t", "a\u{a0}", "a*", "**", "a,b", "a b")])
  expect not cells_agree(["a;", "b;"])
}

test "a cell with no value agrees with nothing" {
  empty: Text = each("", " ", " ; ;")
  other: Text = each("", "*", "a")
  expect not cells_agree([empty, other]) and not cells_agree([other, empty])
}

test "cells agree just when the model says so" (a: Cell, b: Cell, c: Cell) {
  cells = [a, b, c].map(cell => text_of(cell))
  expect cells_agree(cells) == model.agree(cells)
}

test "stored cells agree as they did when loaded, whatever is quoted around them" (
  a: Cell,
  b: Cell,
  neighbor: Cell,
) {
  // The same values are in a cell that needs quotes and in one that may not.
  first = text_of(a)
  second = each(text_of(b), "{first};,")
  agrees = with_stored([first, text_of(neighbor)], 0, left => {
    with_stored([text_of(neighbor), "", second], 2, right => {
      not values_of(left).shared_with(right).listed.is_empty()
    })
  })

  expect agrees == model.agree([first, second])
}

test "a table without the column agrees with any value" {
  var lines = CsvLines()
  lines.add("a")
  expect values_of(MatchedCells { lines, positions: [none] }.cell(0, 0)).is_everything()
}

test "a long cell agrees just when the model says so" (a: Cell, b: Cell) {
  padding = ";".repeat(min_searched_size)
  cells = [text_of(a), each("{padding}{text_of(b)}", "{text_of(b)}{padding}")]
  expect cells_agree(cells) == model.agree(cells)
}
