// Helpers for the tests that put the model's intervals on disk, with a microsecond for each tick.
import io
import ./data_files { DataFolder, NewFile }
import ./model { Interval }
import ./progress { Pile }
import ./records { Record }
import ./spans { Span }
import ./store_folder { StoreFolder }

pub type Intervals = List<Interval> where it.size <= 8
pub type Tables = List<Intervals> where 2 <= it.size <= 3

pub fn with_data_folder<R: Owned, E>(use: fn(DataFolder) -> R fails E) -> R {
  io.make_folders("data")
  var store = StoreFolder(".", io.Folder.open_to_edit("."))
  store.with_data(use)
}

// Each table gets a file, and each record's line is its position in its table.
pub fn write_piles(files: DataFolder, tables: [List<Interval>]) -> List<Pile> {
  var piles = List<Pile>(), body = List<u8>()
  for table, intervals in tables {
    var writer = files.create(NewFile(table))
    for row, interval in intervals {
      span = Span { start: interval.start, end: interval.start + interval.length }
      Record { span, line: "{row}" }.encode(edit body)
      writer.add_frame(body)
    }

    piles.push(Pile { table, records: files.finish(writer)[0] })
  }

  piles
}
