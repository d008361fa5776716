import system { FakeDisk }
import ./model { Tick }
import ./piles { Tables, with_data_folder, write_piles }

with Fs, Disk, FileInfo, FileControl = FakeDisk.new()

// The table and line of each record in the piles.
fn contents(files: DataFolder, piles: [Pile]) -> List<Text> {
  var found = List<Text>()
  for pile in piles {
    records.each_record(
      files,
      pile.records,
      record => found.push("{pile.table}:{record.line.utf8_lossy()}"),
    )
  }

  found.sorted()
}

test "each part reads back just the records in which a window could start there" (
  generated: Tables,
  slice_start: Tick,
  extra_length: Tick,
  slice_size: u8,
) {
  tables = generated.map(table => table.map(row => row))
  with_data_folder(files => {
    min_length = 1 + extra_length / 8
    work = Work {
      span: Span { start: slice_start / 2, end: 30 },
      own: write_piles(files, tables),
      long: [],
    }

    planned = plan(work, min_length, 1 + Int(slice_size), files, 99)
    planned.write(work, min_length, files)

    split = planned.split()
    for part in split.parts {
      var expected = List<Text>()
      for table, intervals in tables {
        for row, interval in intervals {
          earliest = max(interval.start, part.span.start)
          if earliest < part.span.end
              and earliest + min_length <= interval.start + interval.length {
            expected.push("{table}:{row}")
          }
        }
      }

      long = split.long_piles.filter(long => long.span.has(part.span.start)).map(long => long.pile)
      expect contents(files, part.own + long) == expected.sorted()
    }

    stored = contents(
      files,
      split.parts.flat_map(part => part.own) + split.long_piles.map(long => long.pile),
    )
    expect stored.all(record => stored.count(other => other == record) <= 3)
  })
}
