// The partition for records of 100 bytes, each of which has one instant.
fn partition_of(instants: [Int], slice_size: Int) -> Partition {
  var sample = Sample.new(spans.all_time, instants.size * 100, slice_size)
  for at in instants { sample.offer(Span { start: at, end: at + 1 }, 100) }
  sample.into_partition()
}

fn loads(partition: Partition, instants: [Int]) -> List<Int> {
  List.filled_by(partition.count(), i => 100 * instants.count(at => partition.part(i).has(at)))
}

test "boundaries follow the data, however it's skewed" {
  instants = List.filled_by(10_000, i => i * i * i)
  partition = partition_of(instants, 100_000)
  expect 18 <= partition.count() <= 22
  expect loads(partition, instants).all(load => load <= 100_000)
}

test "a pattern in the input's order doesn't hide records" {
  instants = List.filled_by(16_000, i => i % 8 * 1_000_000 + i)
  expect loads(partition_of(instants, 128 * 800), instants).all(load => load <= 128 * 800)
}

test "a huge slice gets no more than the most parts" {
  instants = List.filled_by(10_000, i => i)
  expect max_parts * 3 / 4 <= partition_of(instants, 100).count() <= max_parts
}

test "a crowded instant gets a part to itself" {
  instants = List.filled(1000, 50) + [10, 60]
  expect partition_of(instants, 1000).bounds[1..4] == [50, 51, 60]
}

test "records that are all alike are cut only where they end" {
  expect partition_of(List.filled(1000, 50), 1000).bounds[1..] == [51, spans.all_time.end]
}

test "no records make one part" { expect partition_of([], 1000).count() == 1 }

test "the same records get the same boundaries, so a resumed join gives the same order" {
  instants = List.filled_by(10_000, i => i * 7919 % 10_000)
  expect partition_of(instants, 100_000).bounds == partition_of(instants, 100_000).bounds
}
