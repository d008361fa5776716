// How far a join has got: its slices in order of time, and the outcomes of those that are finished.
import bytes { Bytes }
import ./data_files { Extent, FileNumber }
import ./spans { Span }

// The bytes of records that a slice should hold. One with more is overfull.
pub type SliceSize = Int where it >= 1

// Some records of one table. `table` is its position in the query.
pub data Pile { table: Size, records: Extent }

// A slice's own records are those whose reach begins or ends in it.
pub data Slice { span: Span, own: List<Pile> }

// Records that run right across `span`, which is one or more whole slices. They're stored once, and
// each of those slices reads them.
pub data LongPile { span: Span, pile: Pile }

// Loads are the bytes of records that the slice had.
pub data Outcome {
  own_load: Size,
  long_load: Size,
  pass_count: Size,
  window_count: Size,
  windows: Extent,
}

// What would take the place of one slice.
pub data Split { parts: List<Slice>, long_piles: List<LongPile> }

// All that a slice is joined from.
pub data Work { span: Span, own: List<Pile>, long: List<Pile> }

pub type Progress {
  pub readonly slices: List<Slice>,
  pub readonly outcomes: List<Outcome> = [],  // One for each of the first slices.
  long_piles: List<LongPile> = [],
}
  claim tiles(@slices, spans.all_time)
  claim @outcomes.size <= @slices.size
  // A finished slice is never redone, dropped or moved.
  claim every method {
    @outcomes.size >= old @outcomes.size and every i in 0..old @outcomes.size {
      @outcomes[i] == (old @outcomes)[i] and @slices[i].span == (old @slices)[i].span
    }
  }

pub Progress is Bytes

// Whether the slices cover `whole`, with no gap and no overlap.
fn tiles(slices: [Slice], whole: Span) -> Bool {
  slices.size > 0
    and slices[0].span.start == whole.start
    and slices[slices.size - 1].span.end == whole.end
    and every i in 1..slices.size { slices[i - 1].span.end == slices[i].span.start }
}

// Whatever instant a window starts at, exactly one slice has it.
pub proof fn each_instant_is_in_one_slice(progress: Progress, instant: Int) {
  require spans.all_time.has(instant)

  claim progress.slices.count(slice => slice.span.has(instant)) == 1

  count_in_first(progress, progress.slices.size, instant)
}

proof fn count_in_first(progress: Progress, n: Int, instant: Int) {
  require 1 <= n <= progress.slices.size, spans.all_time.has(instant)

  claim progress.slices[..n].count(slice => slice.span.has(instant))
    == if instant < progress.slices[n - 1].span.end { 1 } else { 0 }

  if n > 1 { count_in_first(progress, n - 1, instant) }
}

// A join begins as one slice that has all of time, and the tables themselves as its records.
pub fn Progress.new(take tables: List<Pile>) -> Progress {
  Progress { slices: [Slice { span: spans.all_time, own: tables }] }
}

pub fn Progress.is_finished(self) -> Bool { @outcomes.size == @slices.size }

pub fn Progress.next_work(self) -> Work {
  require not @is_finished()

  work_for(@slices[@outcomes.size], @long_piles)
}

fn work_for(slice: Slice, long_piles: [LongPile]) -> Work {
  crossing = long_piles.filter(long => long.span.has(slice.span.start))
  Work { span: slice.span, own: slice.own, long: crossing.map(long => long.pile) }
}

// Puts the split's parts in place of the next slice, if that's worth it, and says whether it did.
pub fn Progress.try_split_next(edit self, split: Split, slice_size: SliceSize) -> Bool {
  require not @is_finished(), tiles(split.parts, @slices[@outcomes.size].span)

  // A slice is split only if it's overfull, and each of its parts will have less to read.
  claim if result {
    (old self).next_work().load() > slice_size and every part in split.parts {
      work_for(part, @long_piles).load() < (old self).next_work().load()
    }
  }

  claim if not result { identical(self, old self) }

  load = @next_work().load()
  if load <= slice_size { return false }

  long_piles = @long_piles + split.long_piles
  for part in split.parts {
    if not is_relief(load, work_for(part, long_piles).load(), slice_size) { return false }
  }

  next = @outcomes.size
  @slices = @slices[..next] + split.parts + @slices[next + 1..]
  @long_piles = long_piles
  true
}

// A smaller saving than a quarter of a slice doesn't count. Otherwise nested records would be split
// down to single instants, each of which would read nearly all of them again.
fn is_relief(load: Size, part_load: Size, slice_size: SliceSize) -> Bool {
  load - part_load > slice_size / 4
}

// Records the next slice's outcome, and lets go of the records that no later slice needs.
pub fn Progress.finish_next(edit self, outcome: Outcome) {
  require not @is_finished()

  claim @outcomes == old @outcomes + [outcome]

  edit slice = @slices[@outcomes.size]
  slice.own = []
  finished_until = slice.span.end
  @long_piles.retain(long => long.span.end > finished_until)
  @outcomes.push(outcome)
}

pub fn Progress.window_count(self) -> Int { @outcomes.sum(outcome => outcome.window_count) }

pub fn Progress.files_in_use(self) -> List<FileNumber> {
  @outcomes.map(outcome => outcome.windows.file)
    + @slices.flat_map(slice => slice.own.map(pile => pile.records.file))
    + @long_piles.map(long => long.pile.records.file)
}

pub fn load_of(piles: [Pile]) -> Size { piles.sum(pile => pile.records.size) }

pub fn Work.load(self) -> Size { load_of(@own) + load_of(@long) }

pub fn Work.piles_of(self, table: Size) -> List<Pile> {
  (@own + @long).filter(pile => pile.table == table)
}

// A slice in which some table has no records has no windows, however full it is.
pub fn Work.has_every_table(self, table_count: Size) -> Bool {
  every table in 0..table_count { load_of(@piles_of(table)) > 0 }
}
