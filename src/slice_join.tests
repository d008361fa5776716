import system { FakeDisk }
import ./commands { random_tables }
import ./model { Interval, Tick }
import ./piles { Tables, with_data_folder, write_piles }
import ./progress { Pile }

with Fs, Disk, FileInfo, FileControl = FakeDisk.new()

const record_size = 22  // With a line of one letter.

fn join_by_time(work: Work, query: Query, slice_size: SliceSize, files: DataFolder) -> Outcome {
  join(work, query, query.tables.map(_ => List<Size?>()), slice_size, files, 99)
}

// A table of `count` records over the same span, whose lines are a, b, c and so on.
data Crowd { count: u8, span: Span = Span { start: 0, end: 10 } }

// Returns the number of sweeps, and each window's records, such as "ab".
fn joined(crowds: [Crowd], slice_size: SliceSize) -> (Size, List<Text>) {
  with_data_folder(files => {
    var own = List<Pile>(), body = List<u8>(), found = List<Text>()
    for table, crowd in crowds {
      var writer = files.create(NewFile(table))
      for id in 0..crowd.count {
        Record { span: crowd.span, line: ['a' + u8(id)] }.encode(edit body)
        writer.add_frame(body)
      }

      own.push(Pile { table, records: files.finish(writer)[0] })
    }

    query = Query { tables: crowds.map(_ => "t"), min_length: 1 }
    outcome = join_by_time(Work { span: spans.all_time, own, long: [] }, query, slice_size, files)
    files.each_frame(outcome.windows, frame => {
      for line in frame.utf8_lossy().lines() { found.push(line.split(',').list()[2..].join("")) }
    })

    (outcome.pass_count, found.sorted())
  })
}

test "each combination is found once, whatever the number of sweeps" {
  (records_that_fit, pass_count) = each((6, 1), (5, 2), (4, 2), (3, 4), (2, 8), (1, 8))
  expect joined([Crowd { count: 4 }, Crowd { count: 2 }], records_that_fit * record_size)
    == (pass_count, ["aa", "ab", "ba", "bb", "ca", "cb", "da", "db"])
}

test "crowded tables take no sweeps when a third has nothing for them" {
  crowd = Crowd { count: 20 }
  third = each(Crowd { count: 0 }, Crowd { count: 1, span: Span { start: 10, end: 20 } })
  expect joined([crowd, crowd, third], 3 * record_size) == (0, [])
}

fn outcome_of(tables: [List<Interval>], min_length: MinLength, slice_size: SliceSize) -> Outcome {
  with_data_folder(files => {
    work = Work { span: spans.all_time, own: write_piles(files, tables), long: [] }
    join_by_time(work, Query { tables: tables.map(_ => "t"), min_length }, slice_size, files)
  })
}

test "crowded tables take no sweeps when a third has records only on either side of them" {
  crowd = List.filled(20, Interval { start: 10, length: 2 })
  around: List<Interval> = [Interval { start: 0, length: 1 }, Interval { start: 20, length: 1 }]
  expect outcome_of([crowd, crowd, crowd, around], 1, 8 * record_size).pass_count == 0
}

// This slice has all of time. In another, a sweep may find only windows that began in an earlier
// one.
test "an overfull slice takes no more sweeps than it has windows" (
  seed: Int,
  extra_length: Tick,
  slice_size: u8,
) {
  tables = random_tables(seed, each(2, 3, 4), 8)
  outcome = outcome_of(tables, 1 + extra_length / 8, 1 + Int(slice_size))
  is_overfull = outcome.own_load > 1 + Int(slice_size)
  expect outcome.pass_count <= if is_overfull { outcome.window_count } else { 1 }
}

// Returns the frames of windows that start in `span`. The first table's records count as long.
fn frames_of(
  tables: [List<Interval>],
  span: Span,
  min_length: MinLength,
  slice_size: SliceSize,
) -> List<Text> {
  with_data_folder(files => {
    piles = write_piles(files, tables)
    query = Query { tables: tables.map(_ => "t"), min_length }
    outcome =
      join_by_time(Work { span, own: piles[1..], long: piles[..1] }, query, slice_size, files)
    var found = List<Text>()
    files.each_frame(outcome.windows, frame => found.push(frame.utf8_lossy()))
    expect outcome.window_count == found.sum(frame => frame.count("\n"))
    found
  })
}

fn expect_model_lines(frames: [Text], windows: [model.Window]) {
  expected = windows.map(window => {
    "{timestamp(window.start)},{timestamp(window.end)},{window.rows.map(row => "{row}").join(",")}"
  })

  all = frames.join("")
  expect all.lines().map(line => "{line}").sorted() == expected.sorted()
}

test "a slice's sweeps match the model, to the microsecond" (
  generated: Tables,
  ends: (Tick, Tick),
  extra_length: Tick,
  slice_size: u8,
) {
  tables = generated.map(table => table.map(row => row))
  min_length = 1 + extra_length / 8
  span = Span { start: min(ends.0, ends.1), end: max(ends.0, ends.1) + 1 }
  expect_model_lines(
    frames_of(tables, span, min_length, 1 + Int(slice_size)),
    model.windows(tables, min_length).filter(window => span.start <= window.start < span.end),
  )
}

test "many windows are saved a frame at a time, and none is lost between frames" {
  crowd = List.filled(60, Interval { start: 0, length: 10 })
  frames = frames_of([crowd, crowd], spans.all_time, 1, 1 << 20)
  expect_model_lines(frames, model.windows([crowd, crowd], 1))
  expect frames.size >= 3 and frames.all(frame => frame.size < frame_bytes + 100)
}
