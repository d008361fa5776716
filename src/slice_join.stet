// Joins one slice, from its records on disk to a file of windows.
import time
import ./catalog { Query }
import ./data_files { DataFolder, FileNumber }
import ./progress { Outcome, Work, load_of }
import ./records { Record }
import ./spans { Instant, Span }
import ./sweep

// Windows are saved as lines of CSV, with about this many bytes in a frame.
const frame_bytes = 64 << 10

// One table's records, in memory. The rows lie end to end, so that each needs no allocation.
type Batch { spans: List<Span> = [], rows: List<u8> = [], row_bounds: List<Size> = [0] }

fn Batch.add(edit self, record: Record) {
  @spans.push(record.span)
  @rows.extend(record.row)
  @row_bounds.push(@rows.size)
}

fn Batch.row(self, index: Size) -> [u8] { @rows[@row_bounds[index]..@row_bounds[index + 1]] }

type Output { writer: data_files.Writer, lines: List<u8> = [], window_count: Size = 0 }

fn Output.add(edit self, window: Span, batches: [Batch], rows: [Size]) {
  @lines.extend("{timestamp(window.start)},{timestamp(window.end)}")
  for table, row in rows {
    @lines.push(',')
    @lines.extend(batches[table].row(row))
  }

  @lines.push('\n')
  @window_count += 1
  if @lines.size >= frame_bytes { @end_frame() }
}

fn Output.end_frame(edit self) {
  if not @lines.is_empty() { @writer.add_frame(@lines) }
  @lines.clear()
}

pub fn timestamp(instant: Instant) -> time.Timestamp {
  time.Timestamp.of(Moment.checked_from_micros(instant) else panic("every Instant is a Moment"))
}

// Writes the windows that start in the slice to a new file.
pub fn join(work: Work, query: Query, files: DataFolder, file: FileNumber) -> Outcome {
  var batches = query.tables.map(_ => Batch {})
  for pile in work.own + work.long {
    records.each_record(files, pile.records, record => batches[pile.table].add(record))
  }

  var output = Output { writer: files.create(file) }
  sweep.each_window(
    batches.map(batch => batch.spans),
    work.span,
    query.min_length,
    (window, rows) => { output.add(window, batches, rows) },
  )

  output.end_frame()
  Outcome {
    own_load: load_of(work.own),
    long_load: load_of(work.long),
    window_count: output.window_count,
    windows: files.finish(take output.writer)[0],
  }
}
