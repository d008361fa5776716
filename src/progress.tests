fn extent(file: FileNumber) -> Extent { Extent { file, offset: 0, size: 10 } }

fn outcome_in(file: FileNumber) -> Outcome {
  Outcome { own_load: 0, long_load: 0, window_count: 2, windows: extent(file) }
}

test "a finished join holds on to its windows, and not its tables" {
  var progress =
    Progress.new([Pile { table: 0, records: extent(1) }, Pile { table: 1, records: extent(2) }])
  expect progress.next_work().load() == 20 and progress.files_in_use() == [1, 2]

  progress.finish_next(outcome_in(3))
  expect progress.is_finished() and progress.window_count() == 2
  expect progress.files_in_use() == [3]
}
