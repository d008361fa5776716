import io
import system { FakeDisk }
import ./progress { Pile }

with Fs, Disk, FileInfo, FileControl = FakeDisk.new()

const record_size = 22  // With a row of one letter.

// A table of `count` records over the same span, whose rows are a, b, c and so on.
data Crowd { count: u8, span: Span = Span { start: 0, end: 10 } }

// Returns the number of passes, and each window's rows, such as "ab".
fn joined(crowds: [Crowd], slice_size: SliceSize) -> (Size, List<Text>) {
  io.make_folders("data")
  files = DataFolder { path: "data" }
  var own = List<Pile>(), body = List<u8>(), found = List<Text>()
  for table, crowd in crowds {
    var writer = files.create(table)
    for id in 0..crowd.count {
      Record { span: crowd.span, row: ['a' + u8(id)] }.encode(edit body)
      writer.add_frame(body)
    }

    own.push(Pile { table, records: files.finish(writer)[0] })
  }

  query = Query { tables: crowds.map(_ => "t"), min_length: 1 }
  outcome = join(Work { span: spans.all_time, own, long: [] }, query, slice_size, files, 99)
  files.each_frame(outcome.windows, frame => {
    for line in frame.utf8_lossy().lines() { found.push(line.split(',').list()[2..].join("")) }
  })

  (outcome.pass_count, found.sorted())
}

test "each combination is found once, whatever the number of passes" {
  (records_that_fit, pass_count) = each((6, 1), (5, 2), (4, 2), (3, 4), (2, 8), (1, 8))
  expect joined([Crowd { count: 4 }, Crowd { count: 2 }], records_that_fit * record_size)
    == (pass_count, ["aa", "ab", "ba", "bb", "ca", "cb", "da", "db"])
}

test "crowded tables take no passes when a third has nothing for them" {
  crowd = Crowd { count: 20 }
  third = each(Crowd { count: 0 }, Crowd { count: 1, span: Span { start: 10, end: 20 } })
  expect joined([crowd, crowd, third], 3 * record_size) == (0, [])
}
