// Why a search misses no row: each that's in reach is filed under all its values, or as unfiled.
part of active_rows

spec fn holds(buckets: Map<Bucket, List<Size>>, bucket: Bucket, row: Size) -> Bool {
  buckets.get(bucket) is some(rows) and rows.has(row)
}

spec fn is_filed_in(
  buckets: Map<Bucket, List<Size>>,
  cells: MatchedCells,
  hash_count: HashCount,
  row: Size,
  column: Size,
) -> Bool {
  cells.positions[column] is none
    or holds(buckets, bucket_for(column, wildcard, hash_count), row)
    or every value: List<u8> {
      if cells.has(row, column, value) {
        holds(buckets, bucket_for(column, value, hash_count), row)
      }
    }
}

spec fn is_filed(
  buckets: Map<Bucket, List<Size>>,
  cells: MatchedCells,
  hash_count: HashCount,
  row: Size,
) -> Bool {
  holds(buckets, unfiled, row) or every column in 0..cells.positions.size {
    is_filed_in(buckets, cells, hash_count, row, column)
  }
}

spec fn ActiveRows.has_rows(self, now: Int) -> Bool {
  are_distinct(@rows) and (every row in @rows { @added.has(row) }) and every row in @added {
    row < @spans.size
      and @spans[row].end <= @last_end
      and if @is_in_reach(row, now) { @rows.has(row) }
  }
}

spec fn ActiveRows.has_index(self, now: Int) -> Bool {
  (every bucket: Bucket {
    every row: Size {
      if holds(@buckets, bucket, row) { @added.has(row) }
    }
  })
    and every row in @added {
      if @is_in_reach(row, now) { is_filed(@buckets, @cells, @hash_count, row) }
    }
}

spec fn gains_only(
  before: Map<Bucket, List<Size>>,
  after: Map<Bucket, List<Size>>,
  gained: Size,
) -> Bool {
  every bucket: Bucket {
    every row: Size {
      (if holds(before, bucket, row) { holds(after, bucket, row) })
        and if holds(after, bucket, row) { holds(before, bucket, row) or row == gained }
    }
  }
}

spec fn loses_only_ended(
  before: Map<Bucket, List<Size>>,
  after: Map<Bucket, List<Size>>,
  records: [Span],
  now: Int,
  min_length: Int,
) -> Bool {
  every bucket: Bucket {
    every row: Size {
      (if holds(after, bucket, row) { holds(before, bucket, row) })
        and if holds(before, bucket, row)
            and row < records.size
            and records[row].end - now >= min_length {
              holds(after, bucket, row)
            }
    }
  }
}

spec fn ActiveRows.has_buckets_for(self, buckets: [Bucket], column: Size, values: Values) -> Bool {
  buckets.has(unfiled)
    and buckets.has(bucket_for(column, wildcard, @hash_count))
    and every value: List<u8> {
      if values.has(value) { buckets.has(bucket_for(column, value, @hash_count)) }
    }
}

// Every filed row that fits the values is in one of the search's buckets.
spec fn ActiveRows.is_covered(self, search: Search, common: [Values]) -> Bool {
  every row in 0..@spans.size {
    if is_filed(@buckets, @cells, @hash_count, row) and @cells.fits(row, common) {
      search.size > 0 and any bucket in search.buckets { holds(@buckets, bucket, row) }
    }
  }
}
