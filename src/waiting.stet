// The rows of one table that a sweep has passed the start of, indexed by their matched values.
import crc
import ./matching { Rows, Values, wildcard }
import ./spans { Instant, MinLength, Span }

// Values share buckets by their hash, so that a million different ones don't take a million lists.
const min_buckets = 4096
const rows_per_bucket = 16

// The index has room for this many entries, and for one more for every so many bytes of rows.
const min_entries = 1 << 15
const bytes_per_entry = 16

// A row is filed under each of its values, or as unfiled if the index had no room for them.
data Bucket { column: Int, hash: Int }

const unfiled = Bucket { column: -1, hash: 0 }

// Some buckets, and the number of entries in them.
data Search { buckets: List<Bucket>, size: Int }

// Rows that are out of reach stay until a search or a tidying meets them.
pub type Waiting {
  spans: [Span],
  cells: Rows,
  min_length: MinLength,
  hash_count: Int,
  rows: List<Size> = [],
  pub readonly last_end: Instant = spans.all_time.start,
  buckets: Map<Bucket, List<Size>> = Map(),
  entry_count: Int = 0,  // Searches don't lower this, but tidying does.
  tidy_at: Int = 1,
  selected: List<Size>? = none,  // With none, all the rows are.
}

pub fn Waiting.new(records: [Span], cells: Rows, min_length: MinLength) -> Waiting {
  bucket_count = min_buckets + records.size / rows_per_bucket
  hash_count = 1 + bucket_count / max(cells.positions.size, 1)
  Waiting { spans: records, cells, min_length, hash_count }
}

fn Waiting.bucket_for(self, column: Int, value: [u8]) -> Bucket {
  Bucket { column, hash: Int(crc.crc32c(0, value)) % @hash_count }
}

// Adds a row as the sweep comes to its start. `values` are its own.
pub inline fn Waiting.add(edit self, row: Size, values: [Values]) {
  if @entry_count >= @tidy_at { @tidy(@spans[row].start) }
  @rows.push(row)
  @last_end = max(@last_end, @spans[row].end)
  if not values.is_empty() { @index(row, values) }
}

fn Waiting.index(edit self, row: Size, values: [Values]) {
  room = min_entries + @cells.text.size / bytes_per_entry
  if @entry_count + values.sum(cell => cell.listed.size) > room { return @file(row, unfiled) }
  for column, cell in values {
    if @cells.positions[column] is none { continue }
    for value in cell.listed { @file(row, @bucket_for(column, value)) }
  }
}

fn Waiting.file(edit self, row: Size, bucket: Bucket) {
  @buckets.get_or_insert(bucket, []).push(row)
  @entry_count += 1
}

// Lets go of the rows that end too soon to share a window that starts now.
fn prune(edit rows: List<Size>, records: [Span], now: Instant, min_length: MinLength) {
  rows.retain(row => records[row].end - now >= min_length)
}

// Frees room in the index, and keeps its buckets' sizes near enough to choose between them.
fn Waiting.tidy(edit self, now: Instant) {
  prune(edit @rows, @spans, now, @min_length)
  @entry_count = 0
  for _, edit rows in @buckets {
    size_before = rows.size
    prune(edit rows, @spans, now, @min_length)
    if 2 * rows.size < size_before { rows.shrink_to_fit() }
    @entry_count += rows.size
  }

  @buckets.retain((_, rows) => not rows.is_empty())
  @tidy_at = 2 * @entry_count + 256
}

// Buckets that between them have every row that could agree with the values, or none if the values
// rule no row out. Any one column's would do, so this takes the column with the fewest entries.
fn Waiting.search_for(self, common: [Values]) -> Search? {
  var best: Search? = none
  for column, values in common {
    if values.is_everything() or @cells.positions[column] is none { continue }
    var buckets: List<Bucket> = [unfiled, @bucket_for(column, wildcard)]
    for value in values.listed { buckets.push(@bucket_for(column, value)) }
    size = buckets.sum(bucket => @rows_of(bucket).size)
    if best is some(other) and other.size <= size { continue }
    best = Search { buckets, size }
  }

  best
}

fn Waiting.rows_of(self, bucket: Bucket) -> [Size] {
  if @buckets.get(bucket) is some(rows) { rows } else { [] }
}

// False if it's plain, without reading any rows, that none agrees with the values.
pub inline fn Waiting.may_agree(self, common: [Values]) -> Bool {
  common.is_empty() or not (@search_for(common) is some(search) and search.size == 0)
}

// Picks out the rows in reach that may agree with the values, for `candidates` to give.
pub inline fn Waiting.select(edit self, common: [Values], now: Instant) {
  @selected = if common.is_empty() { none } else { @look_up(common, now) }
  if @selected is none { prune(edit @rows, @spans, now, @min_length) }
}

// The rows that were last selected, once each, in the order that they arrived.
pub fn Waiting.candidates(self) -> [Size] {
  if @selected is some(rows) { rows } else { @rows }
}

// None if the index rules out so few rows that it's cheaper to go through them all.
fn Waiting.look_up(edit self, common: [Values], now: Instant) -> List<Size>? {
  search = try @search_for(common)
  var found = List<Size>()
  for bucket in search.buckets {
    edit rows = @buckets.get(bucket) else continue
    prune(edit rows, @spans, now, @min_length)
    if 2 * (found.size + rows.size) > @rows.size { return none }
    found.extend(rows)
  }

  found.sort()
  found.dedup()
  found.sort_by_int(row => @spans[row].start)
  found
}
