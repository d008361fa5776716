// How far a join has got: its slices in order of time, and the outcomes of those that are finished.
import bytes { Bytes }
import ./data_files { Extent, FileNumber }
import ./spans { Instant, Span }

// The bytes of records that a slice should hold. One with more is overfull.
pub type SliceSize = Int where it >= 1

// Some records of one table. `table` is its position in the query.
pub data Pile { table: Size, records: Extent }

// A slice's own records are those whose reach begins or ends in it.
pub data Slice { span: Span, own: List<Pile> }

// Records that run right across `span`, which is one or more whole slices. They're stored once, and
// each of those slices reads them.
pub data LongPile { span: Span, pile: Pile }

// Loads are the bytes of records that the slice had.
pub data Outcome {
  own_load: Size,
  long_load: Size,
  pass_count: Size,  // The number of sweeps, which `explain` prints as "passes".
  window_count: Size,
  windows: Extent,
}

// What would take the place of one slice.
pub data Split { parts: List<Slice>, long_piles: List<LongPile> }

// All that a slice is joined from.
pub data Work { span: Span, own: List<Pile>, long: List<Pile> }

pub type Progress {
  pub readonly slices: List<Slice>,
  pub readonly outcomes: List<Outcome> = [],  // One for each of the first slices.
  long_piles: List<LongPile> = [],
}
  claim tiles(@slices, spans.all_time)
  claim @outcomes.size <= @slices.size
  claim are_aligned(@long_piles, @slices)
  // A finished slice is never redone, dropped or moved.
  claim every method {
    @outcomes.size >= old @outcomes.size and every i in 0..old @outcomes.size {
      @outcomes[i] == (old @outcomes)[i] and @slices[i].span == (old @slices)[i].span
    }
  }
  // A long pile is kept until the last slice that it crosses is finished.
  claim every method {
    every long in old @long_piles {
      @long_piles.has(long)
        or every i in @outcomes.size..@slices.size { long.span.end <= @slices[i].span.start }
    }
  }

pub Progress is Bytes

// Whether the slices cover `whole`, with no gap and no overlap.
fn tiles(slices: [Slice], whole: Span) -> Bool {
  slices.size > 0
    and slices[0].span.start == whole.start
    and slices[slices.size - 1].span.end == whole.end
    and every i in 1..slices.size { slices[i - 1].span.end == slices[i].span.start }
}

// Whether no long pile begins or ends partway through a slice.
fn are_aligned(long_piles: [LongPile], slices: [Slice]) -> Bool {
  long_piles.all(long => {
    slices.all(slice => {
      not (slice.span.start < long.span.start < slice.span.end)
        and not (slice.span.start < long.span.end < slice.span.end)
    })
  })
}

// The long piles whose records run across this instant.
pub spec fn long_piles_at(long_piles: [LongPile], instant: Int) -> [Pile] {
  long_piles.filter(long => long.span.start <= instant < long.span.end).map(long => long.pile)
}

proof fn tiles_are_in_order(slices: [Slice], whole: Span, at: Int) {
  require tiles(slices, whole), 0 <= at < slices.size

  claim every i in 0..at { slices[i].span.end <= slices[at].span.start }
  claim every i in at + 1..slices.size { slices[at].span.end <= slices[i].span.start }
  claim whole.start <= slices[at].span.start and slices[at].span.end <= whole.end
}

proof fn ended_piles_are_not_missed(long_piles: [LongPile], until: Int) {
  claim every instant: Int {
    if instant >= until {
      long_piles_at(long_piles.filter(long => long.span.end > until), instant)
        == long_piles_at(long_piles, instant)
    }
  }

  if long_piles.size > 0 {
    ended_piles_are_not_missed(long_piles[..long_piles.size - 1], until)
  }
}

// Whatever instant a window starts at, exactly one slice has it.
pub proof fn each_instant_is_in_one_slice(progress: Progress, instant: Int) {
  require spans.all_time.has(instant)

  claim progress.slices.count(slice => slice.span.has(instant)) == 1

  count_in_first(progress, progress.slices.size, instant)
}

proof fn count_in_first(progress: Progress, n: Int, instant: Int) {
  require 1 <= n <= progress.slices.size, spans.all_time.has(instant)

  claim progress.slices[..n].count(slice => slice.span.has(instant))
    == if instant < progress.slices[n - 1].span.end { 1 } else { 0 }

  if n > 1 { count_in_first(progress, n - 1, instant) }
}

// A join begins as one slice that has all of time, and the tables themselves as its records.
pub fn Progress.new(take tables: List<Pile>) -> Progress {
  Progress { slices: [Slice { span: spans.all_time, own: tables }] }
}

pub fn Progress.is_finished(self) -> Bool { @outcomes.size == @slices.size }

// The outcomes that have every window that starts before `until`, or none if one is still to come.
// They go back to the first slice, since a window is kept where it starts, however long it lasts.
pub fn Progress.outcomes_before(self, until: Instant) -> [Outcome]? {
  claim (result is none) == any i in @outcomes.size..@slices.size { @slices[i].span.start < until }

  claim if result is some(found) {
    found.size <= @outcomes.size
      and found == @outcomes[..found.size]
      and every i in 0..@slices.size { (i < found.size) == (@slices[i].span.start < until) }
  }

  count = @slices.find_where(slice => slice.span.start >= until) else @slices.size
  if count <= @outcomes.size { @outcomes[..count] } else { none }
}

// However long before the period a window began, the slice that it starts in is among those given.
pub proof fn no_open_window_is_missed(progress: Progress, period: Span, window: Span, at: Size) {
  require window.shared_with(period) is not none
  require at < progress.slices.size and progress.slices[at].span.has(window.start)

  claim if progress.outcomes_before(period.end) is some(found) {
    at < found.size and found[at] == progress.outcomes[at]
  }
}

pub fn Progress.next_work(self) -> Work {
  require not @is_finished()

  claim result.span == @slices[@outcomes.size].span and result.own == @slices[@outcomes.size].own

  // The slice gets every long pile that crosses any instant of it, once, and no other.
  claim every instant: Int {
    if result.span.has(instant) { result.long == long_piles_at(@long_piles, instant) }
  }

  work_for(@slices[@outcomes.size], @long_piles)
}

fn work_for(slice: Slice, long_piles: [LongPile]) -> Work {
  crossing = long_piles.filter(long => long.span.has(slice.span.start))
  Work { span: slice.span, own: slice.own, long: crossing.map(long => long.pile) }
}

// Puts the split's parts in place of the next slice, if that's worth it, and says whether it did.
pub fn Progress.try_split_next(edit self, split: Split, slice_size: SliceSize) -> Bool {
  require not @is_finished(), tiles(split.parts, @slices[@outcomes.size].span)
  require are_aligned(split.long_piles, split.parts)
  require every long in split.long_piles {
    @slices[@outcomes.size].span.start <= long.span.start
      and long.span.end <= @slices[@outcomes.size].span.end
  }

  // A slice is split only if it's overfull, and each of its parts will have less to read.
  claim if result {
    (old self).next_work().load() > slice_size and every part in split.parts {
      work_for(part, @long_piles).load() < (old self).next_work().load()
    }
  }

  // One that saves more than a quarter of a slice in every part is never turned down.
  claim if not result {
    (old self).next_work().load() <= slice_size or any part in split.parts {
      4 * ((old self).next_work().load() - work_for(part, @long_piles + split.long_piles).load())
        <= slice_size
    }
  }

  // The parts get their own piles and the new long ones, and no other slice gains or loses any.
  claim if result {
    @slices == (old @slices)[..@outcomes.size] + split.parts + (old @slices)[@outcomes.size + 1..]
      and @long_piles == old @long_piles + split.long_piles
  }

  claim if not result { identical(self, old self) }

  load = @next_work().load()
  if load <= slice_size { return false }

  long_piles = @long_piles + split.long_piles
  for part in split.parts {
    if not is_relief(load, work_for(part, long_piles).load(), slice_size) { return false }
  }

  next = @outcomes.size
  proof tiles_are_in_order(@slices, spans.all_time, next)
  prove every i in 0..split.parts.size {
    @slices[next].span.start <= split.parts[i].span.start
      and split.parts[i].span.end <= @slices[next].span.end
  } by {
    tiles_are_in_order(split.parts, @slices[next].span, i)
  }

  @slices = @slices[..next] + split.parts + @slices[next + 1..]
  @long_piles = long_piles
  true
}

// A smaller saving than a quarter of a slice doesn't count. Otherwise nested records would be split
// down to single instants, each of which would read nearly all of them again.
fn is_relief(load: Size, part_load: Size, slice_size: SliceSize) -> Bool {
  load - part_load > slice_size / 4
}

// Records the next slice's outcome, and lets go of the records that no later slice needs.
pub fn Progress.finish_next(edit self, outcome: Outcome) {
  require not @is_finished()

  claim @outcomes == old @outcomes + [outcome]

  // The later slices will be given just what they would have been before.
  claim @slices[@outcomes.size..] == (old @slices)[@outcomes.size..]
  claim every instant: Int {
    if instant >= @slices[@outcomes.size - 1].span.end {
      long_piles_at(@long_piles, instant) == long_piles_at(old @long_piles, instant)
    }
  }

  edit slice = @slices[@outcomes.size]
  slice.own = []
  finished_until = slice.span.end
  proof ended_piles_are_not_missed(@long_piles, finished_until)
  @long_piles.retain(long => long.span.end > finished_until)
  @outcomes.push(outcome)
}

pub fn Progress.window_count(self) -> Int { @outcomes.sum(outcome => outcome.window_count) }

// Whether the file has windows that were found, or records that some slice has yet to read.
pub spec fn Progress.needs(self, file: FileNumber) -> Bool {
  (any outcome in @outcomes { outcome.windows.file == file })
    or (any slice in @slices {
      any pile in slice.own { pile.records.file == file }
    })
    or any long in @long_piles { long.pile.records.file == file }
}

// Whatever a slice is given to read is in a file that's kept.
pub proof fn next_work_is_needed(progress: Progress) {
  require not progress.is_finished()

  claim every pile in progress.next_work().own + progress.next_work().long {
    progress.needs(pile.records.file)
  }
}

pub fn Progress.files_in_use(self) -> List<FileNumber> {
  claim every file: FileNumber { result.has(file) == @needs(file) }

  @outcomes.map(outcome => outcome.windows.file)
    + @slices.flat_map(slice => slice.own.map(pile => pile.records.file))
    + @long_piles.map(long => long.pile.records.file)
}

pub fn load_of(piles: [Pile]) -> Size { piles.sum(pile => pile.records.size) }

pub fn Work.load(self) -> Size {
  claim result == (@own + @long).sum(pile => pile.records.size)

  load_of(@own) + load_of(@long)
}

pub fn Work.piles_of(self, table: Size) -> List<Pile> {
  claim every pile: Pile {
    result.count_of(pile)
      == if pile.table == table { @own.count_of(pile) + @long.count_of(pile) } else { 0 }
  }

  (@own + @long).filter(pile => pile.table == table)
}

// A slice in which some table has no records has no windows, however full it is.
pub fn Work.has_every_table(self, table_count: Size) -> Bool {
  every table in 0..table_count { load_of(@piles_of(table)) > 0 }
}
