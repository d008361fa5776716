fn extent(file: FileNumber) -> Extent { Extent { file, offset: 0, size: 10 } }

fn outcome_in(file: FileNumber) -> Outcome {
  Outcome { own_load: 0, long_load: 0, pass_count: 1, window_count: 2, windows: extent(file) }
}

test "a finished join holds on to its windows, and not its tables" {
  var progress =
    Progress.new([Pile { table: 0, records: extent(1) }, Pile { table: 1, records: extent(2) }])
  expect progress.next_work().load() == 20 and progress.files_in_use() == [1, 2]

  progress.finish_next(outcome_in(3))
  expect progress.is_finished() and progress.window_count() == 2
  expect progress.files_in_use() == [3]
}

fn pile(file: FileNumber, size: Size) -> Pile {
  Pile { table: 0, records: Extent { file, offset: 0, size } }
}

// Three parts, with a long pile across the second.
fn split_with(own_sizes: [Size; 3], long_size: Size) -> Split {
  bounds = [spans.all_time.start, 0, 10, spans.all_time.end]
  parts = List.filled_by(3, i => Slice {
    span: Span { start: bounds[i], end: bounds[i + 1] },
    own: [pile(2, own_sizes[i])],
  })

  Split { parts, long_piles: [LongPile { span: parts[1].span, pile: pile(3, long_size) }] }
}

fn is_split(load: Size, split: Split, slice_size: SliceSize) -> Bool {
  var progress = Progress.new([pile(1, load)])
  progress.try_split_next(split, slice_size)
}

test "a slice is split only if it's overfull and every part is clearly lighter" {
  expect is_split(101, split_with([40, 40, 40], 0), 100)
  expect not is_split(100, split_with([40, 40, 40], 0), 100)
  expect is_split(1000, split_with([1, 1, 974], 0), 100)
  expect not is_split(1000, split_with([1, 1, 975], 0), 100)
}

test "long records count toward a part's load" {
  expect not is_split(1000, split_with([500, 500, 500], 500), 100)
}

test "a long pile is read by the slices that it crosses, and then let go" {
  var progress = Progress.new([pile(1, 1000)]), loads = List<Int>(), is_held = List<Bool>()
  expect progress.try_split_next(split_with([1, 2, 3], 100), 100)
  while not progress.is_finished() {
    loads.push(progress.next_work().load())
    progress.finish_next(outcome_in(4))
    is_held.push(progress.files_in_use().has(3))
  }

  expect loads == [1, 102, 3] and is_held == [true, false, false]
}

test "a long pile is read by each slice that it crosses, even one that's split again" {
  var progress = Progress.new([pile(1, 1000)]), loads = List<Int>()
  expect progress.try_split_next(split_with([1, 500, 3], 100), 100)
  progress.finish_next(outcome_in(4))
  parts = [Span { start: 0, end: 4 }, Span { start: 4, end: 5 }, Span { start: 5, end: 10 }]
  expect progress.try_split_next(
    Split { parts: parts.map(span => Slice { span, own: [] }), long_piles: [] },
    100,
  )
  while not progress.is_finished() {
    loads.push(progress.next_work().load())
    progress.finish_next(outcome_in(4))
  }

  expect loads == [100, 100, 100, 3]
}

test "the windows before an instant are known once the slices that start before it are finished" {
  var progress = Progress.new([pile(1, 1000)])
  expect progress.try_split_next(split_with([1, 2, 3], 100), 100)
  expect progress.outcomes_before(spans.all_time.start)?.size == 0
  for finished, end in [0, 10] {
    expect progress.outcomes_before(end) is none
    progress.finish_next(outcome_in(4 + finished))
    expect progress.outcomes_before(end) == progress.outcomes[..]
    expect progress.outcomes_before(end + 1) is none
  }

  progress.finish_next(outcome_in(6))
  expect progress.outcomes_before(0) == progress.outcomes[..1]
  expect progress.outcomes_before(spans.all_time.end) == progress.outcomes[..]
}
