// Joins one slice, from its records on disk to a file of windows.
//
// A slice that's overfull and can't be split is joined in several sweeps. Each table is read in
// batches that fit, and each choice of one batch from every table is swept once. A record is in one
// batch, so a combination is in one sweep. A batch leaves out the records that can't share a window
// with the batches before it, so crowded tables aren't swept against each other for nothing.
import ./catalog { Query }
import ./csv_lines { CsvLines }
import ./data_files { DataFolder, FileNumber, NewFile }
import ./matching { MatchedCells }
import ./instant_sets { InstantSet }
import ./progress { Outcome, SliceSize, Work, load_of }
import ./records { Record }
import ./spans { MinLength, Span, timestamp }
import ./sweep

// Windows are saved as lines of CSV. A frame has about this many bytes of them, in whole lines.
const frame_bytes = 64 << 10

// One table's records, in memory. A record's row is its position here.
type Batch { spans: List<Span> = [], lines: CsvLines = CsvLines(), load: Int = 0 }

fn Batch.add(edit self, record: Record, positions: [Size?]) {
  @spans.push(record.span)
  @lines.add(record.line, positions)
  @load += record.stored_size()
}

// The instants of `starts` that some record of the batch reaches.
fn Batch.reach_within(self, starts: InstantSet, min_length: MinLength) -> InstantSet {
  starts.shared_with(InstantSet.of(@spans.filter_map(span => span.reach(min_length))))
}

type Output { writer: data_files.Writer, lines: List<u8> = [], window_count: Size = 0 }

fn Output.add(edit self, window: Span, batches: [Batch], rows: [Size]) {
  @lines.extend("{timestamp(window.start)},{timestamp(window.end)}")
  for table, row in rows {
    @lines.push(',')
    @lines.extend(batches[table].lines.line(row))
  }

  @lines.push('\n')
  @window_count += 1
  if @lines.size >= frame_bytes { @end_frame() }
}

fn Output.end_frame(edit self) {
  if not @lines.is_empty() { @writer.add_frame(@lines) }
  @lines.clear()
}

type SliceJoin {
  work: Work,
  is_overfull: Bool,
  min_length: MinLength,
  positions: [List<Size?>],
  files: DataFolder,
  batches: List<Batch>,
  output: Output,
  sweep_count: Size = 0,
}

// Finds the windows for the batches in memory and every batch of the `unread` tables. Those have
// `room` bytes between them, or one record each if that's more. No window of the batches in
// memory starts outside `starts`.
fn SliceJoin.run(edit self, unread: [Size], starts: InstantSet, room: Int) {
  table = unread[0]
  share = room / unread.size
  files = copy @files
  for pile in @work.piles_of(table) {
    records.each_record(files, pile.records, record => {
      reach = record.span.reach(@min_length) else return
      if not starts.overlaps(reach) { return }
      if @batches[table].load + record.stored_size() > share {
        @use_batch(unread, starts, room, share)
      }

      @batches[table].add(record, @positions[table])
    })
  }

  @use_batch(unread, starts, room, share)
}

// Joins the first unread table's batch with the other tables, and then empties it.
fn SliceJoin.use_batch(edit self, unread: [Size], starts: InstantSet, room: Int, share: Int) {
  table = unread[0]
  if @batches[table].spans.is_empty() { return }
  if unread.size == 1 {
    @sweep_batches()
  } else {
    // A slice that fits takes one sweep anyway, so there this would only cost time and memory.
    narrowed = if @is_overfull { @batches[table].reach_within(starts, @min_length) } else { starts }
    @run(unread[1..], narrowed, room - min(@batches[table].load, share))
  }

  @batches[table] = Batch {}
}

fn SliceJoin.sweep_batches(edit self) {
  @sweep_count += 1
  tables = @batches.map(batch => batch.spans[..])
  cells = List.filled_by(@batches.size, table => MatchedCells {
    lines: @batches[table].lines,
    positions: @positions[table],
  })

  _ = sweep.each_window(
    tables,
    cells,
    @work.span,
    @min_length,
    (window, rows) => @output.add(window, @batches, rows),
  )
}

// Writes the windows that start in the slice to a new file. `positions` says where each table has
// each matched column.
pub fn join(
  work: Work,
  query: Query,
  positions: [List<Size?>],
  slice_size: SliceSize,
  files: DataFolder,
  file: FileNumber,
) -> Outcome {
  var joining = SliceJoin {
    work,
    is_overfull: work.load() > slice_size,
    min_length: query.min_length,
    positions,
    files,
    batches: query.tables.map(_ => Batch {}),
    output: Output { writer: files.create(NewFile(file)) },
  }

  // Each table leaves the room that it doesn't need to those after it. So with the lightest first,
  // a slice that isn't overfull takes one sweep.
  tables = List.filled_by(query.tables.size, table => Size(table))
  lightest_first = tables.sorted_by(table => load_of(work.piles_of(table)))
  joining.run(lightest_first, InstantSet.of([work.span]), slice_size)
  joining.output.end_frame()
  Outcome {
    own_load: load_of(work.own),
    long_load: load_of(work.long),
    pass_count: joining.sweep_count,
    window_count: joining.output.window_count,
    windows: files.finish(take joining.output.writer)[0],
  }
}
