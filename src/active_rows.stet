// The rows of one table that a sweep has passed the start of, indexed by their matched values.
part proofs/active_rows

import crc
import ./matching { MatchedCells, Values, wildcard }
import ./spans { Instant, MinLength, Span }

// Values share buckets by their hash, so that a million different ones don't take a million lists.
const min_buckets = 4096
const bytes_per_bucket = 768

// The index has room for this many entries, and for one more for every so many bytes of lines.
// Cells that take only one entry have half as much again, so that long lists can't crowd them out.
const min_entries = 1 << 15
const bytes_per_entry = 16

// `may_agree` is asked often, so it looks up no more values than this in a column.
const few_values = 8

// A row is filed under each of its values. A list that there's no room for is filed as `*`, and a
// row that there's no room for at all as unfiled.
data Bucket { column: Int, hash: Int }

const unfiled = Bucket { column: -1, hash: 0 }

type HashCount = Int where it >= 1

// Some buckets, and the number of entries in them.
data Search { buckets: List<Bucket>, size: Int }

// Rows that are out of reach stay until a search or a tidying meets them.
pub type ActiveRows {
  pub readonly spans: [Span],
  pub readonly cells: MatchedCells,
  pub readonly min_length: MinLength,
  pub readonly added: ProofOnly<List<Size>> = proof_only([]),
  hash_count: HashCount,
  rows: List<Size> = [],
  pub readonly last_end: Instant = spans.all_time.start,
  buckets: Map<Bucket, List<Size>> = Map(),
  entry_count: Int = 0,  // Searches don't lower this, but tidying does.
  row_count: Int = 0,    // These two count all that were ever added.
  value_count: Int = 0,
  until_tidy: Int = 1,           // The work to be done before another tidying is worth its cost.
  selected: List<Size>? = none,  // With none, all the rows are.
}

// Whether the row could still be in a window that starts now.
pub spec fn ActiveRows.is_in_reach(self, row: Size, now: Int) -> Bool {
  row < @spans.size and @spans[row].end - now >= @min_length
}

pub spec fn ActiveRows.has(self, row: Size, now: Int) -> Bool {
  @added.has(row) and @is_in_reach(row, now)
}

// Whether it holds only rows that were added, and a search can find all those that are in reach.
pub spec fn ActiveRows.is_intact(self, now: Int) -> Bool {
  opaque
  @has_rows(now) and @has_index(now)
}

pub spec fn ActiveRows.is_of(self, records: [Span], cells: MatchedCells, min_length: Int) -> Bool {
  @spans == records and identical(@cells, cells) and @min_length == min_length
}

pub spec fn ActiveRows.has_same_rows(self, other: ActiveRows) -> Bool {
  @is_of(other.spans, other.cells, other.min_length) and @added == other.added
}

pub fn ActiveRows.new(records: [Span], cells: MatchedCells, min_length: MinLength) -> ActiveRows {
  claim result.is_of(records, cells, min_length) and result.added.size == 0
  claim every now: Int { result.is_intact(now) }

  bucket_count = min_buckets + cells.lines.byte_count() / bytes_per_bucket
  hash_count = 1 + bucket_count / max(cells.positions.size, 1)
  ActiveRows { spans: records, cells, min_length, hash_count }
}

fn bucket_for(column: Int, value: [u8], hash_count: HashCount) -> Bucket {
  Bucket { column, hash: Int(crc.crc32c(0, value)) % hash_count }
}

// Adds a row as the sweep comes to its start. `values` are its own.
pub inline fn ActiveRows.add(edit self, row: Size, values: [Values]) {
  proved require row < @spans.size, @is_intact(@spans[row].start), not @added.has(row)
  proved require @cells.has_just(row, values)

  claim @is_intact(@spans[row].start) and @added == old @added + [row]

  value_count = values.sum(cell => cell.listed.size)
  @tidy_if_due(value_count, @spans[row].start)
  @row_count += 1
  @value_count += value_count
  @rows.push(row)
  @added = proof_only(@added + [row])
  @last_end = max(@last_end, @spans[row].end)
  if not values.is_empty() { @index(row, values) }
}

fn ActiveRows.room(self) -> Int { min_entries + @cells.lines.byte_count() / bytes_per_entry }

fn ActiveRows.index(edit self, row: Size, values: [Values]) {
  proved require @cells.has_just(row, values)

  claim gains_only(old @buckets, @buckets, row) and is_filed(@buckets, @cells, @hash_count, row)

  room = @room()
  if @entry_count + values.size > room + room / 2 { return @file(row, unfiled) }
  for column, cell in values {
    invariant every done in 0..column { is_filed_in(@buckets, @cells, @hash_count, row, done) }

    if @cells.positions[column] is none { continue }
    if cell.listed.size > 1 and @entry_count + cell.listed.size > room {
      @file(row, bucket_for(column, wildcard, @hash_count))
      continue
    }

    spec before = @buckets
    for value in cell.listed {
      invariant gains_only(before, @buckets, row)
      invariant every done: List<u8> {
        if cell.listed.has(done) and not _rest.has(done) {
          holds(@buckets, bucket_for(column, done, @hash_count), row)
        }
      }

      @file(row, bucket_for(column, value, @hash_count))
    }
  }
}

fn ActiveRows.file(edit self, row: Size, bucket: Bucket) {
  claim gains_only(old @buckets, @buckets, row) and holds(@buckets, bucket, row)

  @buckets.get_or_insert(bucket, []).push(row)
  @entry_count += 1
}

// Lets go of the rows that end too soon to share a window that starts now.
fn prune(edit rows: List<Size>, records: [Span], now: Instant, min_length: MinLength) {
  claim every row: Size {
    rows.has(row)
      == ((old rows).has(row) and row < records.size and records[row].end - now >= min_length)
  }

  claim if are_distinct(old rows) { are_distinct(rows) }

  rows.retain(row => records[row].end - now >= min_length)
}

// Tidies once enough work has been done that it adds little.
pub fn ActiveRows.tidy_if_due(edit self, work: Int, now: Instant) {
  proved require @is_intact(now)

  claim @is_intact(now)

  if @until_tidy <= 0 { @tidy(now) }
  @until_tidy -= work
}

// Frees room in the index, and keeps its buckets' sizes near enough to choose between them.
fn ActiveRows.tidy(edit self, now: Instant) {
  proved require @is_intact(now)

  claim @is_intact(now)

  prune(edit @rows, @spans, now, @min_length)
  @entry_count = 0
  for _, edit rows in @buckets {
    size_before = rows.size
    prune(edit rows, @spans, now, @min_length)
    if 2 * rows.size < size_before { rows.shrink_to_fit() }
    @entry_count += rows.size
  }

  prove loses_only_ended(old @buckets, @buckets, @spans, now, @min_length)
  @buckets.retain((_, rows) => not rows.is_empty())
  prove loses_only_ended(old @buckets, @buckets, @spans, now, @min_length)

  // So rows that have ended since never hold more than an eighth of the room.
  @until_tidy = min(max(@entry_count, @rows.size) + 16, @room() / 8)
}

// Buckets that between them have every row that could agree with the values, or none if the values
// rule no row out. Any one column's would do, so this takes the column with the fewest entries. It
// passes over one that has more than `max_values`, or whose values would cost more to look up than
// they could save.
fn ActiveRows.search_for(self, common: [Values], max_values: Int = Int.max_value()) -> Search? {
  proved require common.size == @cells.positions.size

  claim if result is some(search) { @is_covered(search, common) }

  var best: Search? = none
  for column in common.sorted_indexes((a, b) => a.listed.size < b.listed.size) {
    invariant if best is some(search) { @is_covered(search, common) }

    values = common[column]
    if values.is_everything() or @cells.positions[column] is none { continue }
    if values.listed.size > min(max_values, @row_cost() * (best?.size else @rows.size)) { break }
    var buckets: List<Bucket> = [unfiled, bucket_for(column, wildcard, @hash_count)]
    for value in values.listed { buckets.push(bucket_for(column, value, @hash_count)) }
    prove @has_buckets_for(buckets, column, values)
    size = buckets.sum(bucket => @rows_of(bucket).size)
    if best is some(other) and other.size <= size { continue }
    best = Search { buckets, size }
  }

  best
}

fn ActiveRows.rows_of(self, bucket: Bucket) -> [Size] {
  if @buckets.get(bucket) is some(rows) { rows } else { [] }
}

pub fn ActiveRows.is_matched(self) -> Bool {
  @cells.positions.any(position => position is not none)
}

// Roughly what it costs to check a row, which is 1 if its cells each have one value.
pub fn ActiveRows.row_cost(self) -> Int {
  max(1, @value_count / max(1, @row_count * @cells.positions.size))
}

// Roughly what it would cost to check the rows that `select` would pick out.
pub fn ActiveRows.cost_of(self, common: [Values]) -> Int {
  proved require common.size == @cells.positions.size

  @row_cost() * min(@search_for(common)?.size else @rows.size, @rows.size)
}

// False if it's plain, without reading any rows, that none agrees with the values.
pub inline fn ActiveRows.may_agree(self, common: [Values]) -> Bool {
  proved require common.size == @cells.positions.size

  claim every now: Int {
    if @is_intact(now) and not result {
      every row in @added { not (@is_in_reach(row, now) and @cells.fits(row, common)) }
    }
  }

  common.is_empty() or not (@search_for(common, few_values) is some(search) and search.size == 0)
}

// Whether `found` are different rows in reach, among which are all those that fit the values.
pub spec fn ActiveRows.are_candidates(self, found: [Size], common: [Values], now: Int) -> Bool {
  are_distinct(found)
    and (every row in found { @added.has(row) and @is_in_reach(row, now) })
    and every row in @added {
      if @is_in_reach(row, now) and @cells.fits(row, common) { found.has(row) }
    }
}

pub spec fn ActiveRows.has_selected(self, common: [Values], now: Int) -> Bool {
  @are_candidates(@candidates(), common, now)
}

pub spec fn are_distinct(rows: [Size]) -> Bool {
  every j in 0..rows.size {
    every i in 0..j { rows[i] != rows[j] }
  }
}

// Picks out the rows in reach that may agree with the values, for `candidates` to give.
pub inline fn ActiveRows.select(edit self, common: [Values], now: Instant) {
  proved require @is_intact(now), common.size == @cells.positions.size

  claim @is_intact(now) and @has_selected(common, now)

  @selected = if common.is_empty() { none } else { @look_up(common, now) }
  if @selected is none { prune(edit @rows, @spans, now, @min_length) }
}

// The rows that were last selected, once each, in the order that they arrived.
pub fn ActiveRows.candidates(self) -> [Size] {
  if @selected is some(rows) { rows } else { @rows }
}

// None if the index rules out so few rows that it's cheaper to go through them all.
fn ActiveRows.look_up(edit self, common: [Values], now: Instant) -> List<Size>? {
  proved require @is_intact(now), common.size == @cells.positions.size

  claim loses_only_ended(old @buckets, @buckets, @spans, now, @min_length)
  claim if result is some(found) { @are_candidates(found, common, now) }

  search = try @search_for(common)
  var found = List<Size>()
  for at, bucket in search.buckets {
    invariant loses_only_ended(old @buckets, @buckets, @spans, now, @min_length)
    invariant every row in found { @added.has(row) and @is_in_reach(row, now) }
    invariant every done in 0..at {
      every row: Size {
        if holds(old @buckets, search.buckets[done], row) and @is_in_reach(row, now) {
          found.has(row)
        }
      }
    }

    edit rows = @buckets.get(bucket) else continue
    prune(edit rows, @spans, now, @min_length)
    if 2 * (found.size + rows.size) > @rows.size { return none }
    found.extend(rows)
  }

  prove every row in @added {
    if @is_in_reach(row, now) and @cells.fits(row, common) { found.has(row) }
  } by {
    prove is_filed(old @buckets, @cells, @hash_count, row)
    prove any bucket in search.buckets { holds(old @buckets, bucket, row) }
  }

  spec gathered = found
  found.sort()
  found.dedup()
  prove every row: Size { found.has(row) == gathered.has(row) }
  found.sort_by_int(row => @spans[row].start)
  prove every row: Size { found.has(row) == gathered.has(row) }
  found
}
