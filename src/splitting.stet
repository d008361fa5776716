// Splits a slice's records into parts on disk.
//
// A sample picks the boundaries, but it's an exact count that says what each part would hold. So
// nothing is written for a split that wouldn't help, and one file can hold every pile.
import ./data_files { DataFolder, Extent, FileNumber, NewFile }
import ./partition { Partition, Shelf }
import ./progress { LongPile, Pile, Slice, Split, Work, load_of, long_piles_at }
import ./records { Record }
import ./sampling { Sample }
import ./spans { MinLength, Span }

data PileKey { table: Size, shelf: Shelf }

// Where each pile would lie in the file.
pub type Plan { partition: Partition, file: NewFile, extents: Map<PileKey, Extent> }

// The long records that the slice already has stay where they are, since they cross all its parts.
// Records that are too short for any window are left behind.
fn each_movable<E>(
  work: Work,
  min_length: MinLength,
  files: DataFolder,
  handle: fn(Size, Record, Span) fails E,
) {
  for pile in work.own {
    records.each_record(files, pile.records, record => {
      if record.span.reach(min_length) is some(reach) { handle(pile.table, record, reach) }
    })
  }
}

pub fn plan(
  work: Work,
  min_length: MinLength,
  slice_size: Int,
  files: DataFolder,
  file: FileNumber,
) -> Plan {
  var sample = Sample.new(work.span, load_of(work.own), slice_size)
  each_movable(
    work,
    min_length,
    files,
    (_, record, reach) => sample.offer(reach, record.stored_size()),
  )
  partition = sample.into_partition()

  new_file = NewFile(file)
  var extents = Map<PileKey, Extent>()
  each_movable(work, min_length, files, (table, record, reach) => {
    partition.route(reach).each_shelf(shelf => {
      edit extent = extents.get_or_insert(PileKey { table, shelf }, new_file.empty_extent(0))
      extent.size += record.stored_size()
    })
  })

  var offset = Size(0)
  for _, edit extent in extents {
    extent.offset = offset
    offset += extent.size
  }

  Plan { partition, file: new_file, extents }
}

spec fn own_piles_for(entries: [MapEntry<PileKey, Extent>], index: Int) -> [Pile] {
  entries
    .filter(entry => entry.key.shelf is :own(part) and part == index)
    .map(entry => Pile { table: entry.key.table, records: entry.value })
}

spec fn long_piles_for(entries: [MapEntry<PileKey, Extent>], index: Int) -> [Pile] {
  entries
    .filter(entry => entry.key.shelf is :long(first, last) and first <= index <= last)
    .map(entry => Pile { table: entry.key.table, records: entry.value })
}

// The slices and long piles that there would be once the plan was written.
pub fn Plan.split(self) -> Split {
  claim result.parts.size == @partition.count()

  // Each part will read just the piles whose shelves serve it, which is where `route` puts the
  // records that reach it.
  claim every index, part in result.parts {
    part.span == @partition.part(index) and part.own == own_piles_for(@extents.entry_list(), index)
  }

  claim every index, part in result.parts {
    every instant: Int {
      if part.span.has(instant) {
        long_piles_at(result.long_piles, instant) == long_piles_for(@extents.entry_list(), index)
      }
    }
  }

  var parts =
    List.filled_by(@partition.count(), index => Slice { span: @partition.part(index), own: [] })
  var long_piles = List<LongPile>()
  spec var done = 0
  for key, extent in @extents {
    invariant parts.size == @partition.count()
    invariant every index, part in parts {
      part.span == @partition.part(index)
        and part.own == own_piles_for(@extents.entry_list()[..done], index)
    }

    invariant every index, part in parts {
      every instant: Int {
        if part.span.has(instant) {
          long_piles_at(long_piles, instant) == long_piles_for(@extents.entry_list()[..done], index)
        }
      }
    }

    spec done += 1
    pile = Pile { table: key.table, records: extent }
    match key.shelf {
      :own(index) => parts[index].own.push(pile)
      :long(first, last) => {
        span = Span { start: parts[first].span.start, end: parts[last].span.end }
        long_piles.push(LongPile { span, pile })
      }
    }
  }

  Split { parts, long_piles }
}

pub fn Plan.write(self, work: Work, min_length: MinLength, files: DataFolder) {
  var lanes = Map<PileKey, Size>()
  for key, _ in @extents { lanes[key] = lanes.size }
  var writer = files.create(@file, @extents.map((_, extent) => extent.offset)), body = List<u8>()
  each_movable(work, min_length, files, (table, record, reach) => {
    record.encode(edit body)
    @partition.route(reach)
      .each_shelf(shelf => { writer.add_frame(body, lanes[PileKey { table, shelf }]) })
  })

  if files.finish(writer) != @extents.values() {
    panic("the piles are the sizes that were counted")
  }
}
