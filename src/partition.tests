// Where a reach goes among five parts, of ten microseconds each.
fn shelves(start: Instant, end: Instant) -> List<Shelf> {
  partition = Partition.new(Span { start: 0, end: 50 }, [10, 20, 30, 40])
  var found = List<Shelf>()
  partition.route(Span { start, end }).each_shelf(shelf => found.push(shelf))
  found
}

test "a short record goes to the one or two parts that it's in" {
  expect shelves(10, 20) == [:own(1)]
  expect shelves(10, 21) == [:own(1), :own(2)]
}

test "a long record is stored once for all the parts that it crosses" {
  expect shelves(5, 45) == [:own(0), :long(1, 3), :own(4)]
  expect shelves(9, 21) == [:own(0), :long(1, 1), :own(2)]
}

test "a record may begin or end outside the slice" {
  expect shelves(-5, 15) == [:long(0, 0), :own(1)]
  expect shelves(35, 99) == [:own(3), :long(4, 4)]
  expect shelves(-5, 0).is_empty() and shelves(50, 60).is_empty()
}
