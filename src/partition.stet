// The parts that a slice is cut into, and which of them get each record.
import ./spans { Instant, Span }

// Part i runs from bounds[i] to bounds[i + 1].
pub type Partition { pub readonly bounds: List<Instant> }
  claim @bounds.size >= 2
  claim every i in 0..@bounds.size {
    every j in i + 1..@bounds.size { @bounds[i] < @bounds[j] }
  }

// A stored copy of a record. An own copy is for one part, and a long one for all of first..=last.
pub type Shelf = own(Size) | long(first: Size, last: Size)

// However long a record is, a split stores it at most three times: in the part where it begins, in
// the part where it ends, and once for all the parts between them.
pub data Route { head: Shelf?, middle: Shelf?, tail: Shelf? }

pub fn Partition.new(whole: Span, cuts: [Instant]) -> Partition {
  require whole.start < whole.end
  require every cut in cuts { whole.start < cut < whole.end }
  require every i in 0..cuts.size {
    every j in i + 1..cuts.size { cuts[i] < cuts[j] }
  }

  var bounds: List<Instant> = [whole.start]
  bounds.extend(cuts)
  bounds.push(whole.end)
  Partition { bounds }
}

pub fn Partition.count(self) -> Size { @bounds.size - 1 }

pub fn Partition.part(self, index: Size) -> Span {
  require index < @count()

  Span { start: @bounds[index], end: @bounds[index + 1] }
}

// The part that has this instant. That's -1 before the first part, and `count` after the last.
fn Partition.locate(self, instant: Int) -> Int {
  claim -1 <= result <= @count()
  claim every i in 0..@bounds.size { (@bounds[i] <= instant) == (i <= result) }

  @bounds.partition_point(bound => bound <= instant) - 1
}

pub fn Partition.route(self, reach: Span) -> Route {
  require reach.start < reach.end

  // Each part that the record reaches gets it exactly once, and no other part gets it.
  claim every index in 0..@count() {
    copies_for(result.head, index)
        + copies_for(result.middle, index)
        + copies_for(result.tail, index)
      == if reach.start < @bounds[index + 1] and @bounds[index] < reach.end { 1 } else { 0 }
  }

  // A part that the record runs right across never has a copy of its own.
  claim every index in 0..@count() {
    if reach.start < @bounds[index] and @bounds[index + 1] < reach.end {
      result.middle is some(:long(first, last)) and first <= index <= last
    }
  }

  first = @locate(reach.start)
  last = @locate(reach.end - 1)
  Route {
    head: if 0 <= first < @count() { :own(first) } else { none },
    middle: if last - first >= 2 { :long(first + 1, last - 1) } else { none },
    tail: if first < last < @count() { :own(last) } else { none },
  }
}

spec fn copies_for(shelf: Shelf?, index: Int) -> Int {
  match shelf {
    some(:own(part)) if part == index => 1
    some(:long(first, last)) if first <= index <= last => 1
    else => 0
  }
}

pub fn Route.each_shelf<E>(self, handle: fn(Shelf) fails E) {
  for stop in [@head, @middle, @tail] {
    if stop is some(shelf) { handle(shelf) }
  }
}
