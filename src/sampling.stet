// Picks time boundaries from a sample of a slice's records.
import random
import ./partition { Partition }
import ./spans { Instant, Span }

// One split makes at most this many parts, which bounds the piles that it writes side by side.
const max_parts = 32

// A sample has at most about this many records, in all and for each slice that they would fill.
const max_sample_size = 4096
const samples_per_slice = 128

// An instant at which a sampled record's reach begins or ends, and the bytes that it stands for.
data Point { at: Instant, weight: Int }

// Takes the record that's at every `stride` bytes or so. The gaps are random, so that a pattern in
// the input can't hide from it, but seeded, so that a resumed join picks the same boundaries.
pub type Sample {
  slice: Span,
  slice_size: Int,
  stride: Int,
  bytes_to_skip: Int = 0,
  rng: random.Rng,
  points: List<Point> = [],
}

// `load` is the bytes of the records that will be offered.
pub fn Sample.new(slice: Span, load: Size, slice_size: Int) -> Sample {
  stride = max(max(load / max_sample_size, slice_size / samples_per_slice), 1)
  Sample { slice, slice_size, stride, rng: random.new(slice.start) }
}

pub fn Sample.offer(edit self, reach: Span, size: Int) {
  var weight = 0
  while @bytes_to_skip < size {
    weight += @stride
    @bytes_to_skip += 1 + @rng.below(2 * @stride - 1)
  }

  @bytes_to_skip -= size
  if weight == 0 { return }
  for at in [reach.start, reach.end] {
    if @slice.has(at) { @points.push(Point { at, weight }) }
  }
}

// A short record gives two points, so the parts come out about half full, which leaves room for
// the sample's error. If that takes too many parts, they're larger, and get split in their turn.
pub fn Sample.into_partition(take self) -> Partition {
  @points.sort_by_int(point => point.at)
  var quota = @slice_size
  loop {
    cuts = cuts_for(@points, quota)
    if cuts.size < max_parts { return Partition.new(@slice, cuts) }
    quota += quota / 4 + 1
  }
}

// Fills each part up to the quota. No cut can divide one instant, so a crowded one gets a part to
// itself.
fn cuts_for(sorted_points: [Point], quota: Int) -> List<Instant> {
  var cuts = List<Instant>(), filled = 0
  for tied in sorted_points.chunks_by(point => point.at) {
    weight = tied.sum(point => point.weight)
    if filled > 0 and filled + weight > quota {
      cuts.push(tied[0].at)
      filled = 0
    }

    filled += weight
  }

  cuts
}
