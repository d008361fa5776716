// The numbered files that hold records and results. Each is written once, and never changed.
import io
import ./frames
import ./problems { Problem }
import ./store_folder { StoreFolder }

const max_buffered_bytes = 4 << 20

// Offsets are reduced by this, and not cut to 32 bits, so that a move of just 4 GiB is noticed too.
const largest_32_bit_prime = 4_294_967_291

pub type FileNumber = Size

// A run of whole frames in one file. A file that an early version wrote has no salt.
pub data Extent { file: FileNumber, offset: Size, size: Size, salt: u32? = none }

// A frame's checksum depends on its file's salt and on where it begins, so one that turns up in
// another place counts as damage. `at` is from the start of the extent.
fn Extent.seed_at(self, at: Int) -> u32 {
  salt = @salt else return 0
  salt ^ u32((@offset + at) % largest_32_bit_prime)
}

// A file that's yet to be written. Its salt is random, since its number isn't enough to tell it
// from another store's file, or from one that a killed run began.
pub type NewFile { pub readonly number: FileNumber, salt: u32 }

pub fn NewFile.new(number: FileNumber) -> NewFile {
  NewFile { number, salt: u32(Random.below(1 << 32)) }
}

pub fn NewFile.empty_extent(self, offset: Size) -> Extent {
  Extent { file: @number, offset, size: 0, salt: @salt }
}

pub type DataFolder { store: read StoreFolder, pub readonly folder: read io.Folder }

pub fn DataFolder.new(store: StoreFolder, folder: io.Folder) -> DataFolder {
  DataFolder { store, folder }
}

fn name_of(file: FileNumber) -> Text { "{file}.frames" }

pub fn DataFolder.damage_in(self, file: FileNumber) -> Problem {
  :damaged(@folder.name_of(name_of(file)))
}

// Passes on the body of each frame, once its checksum has been checked.
pub fn DataFolder.each_frame<E>(self, extent: Extent, handle: fn([u8]) fails E) {
  file = @folder.open(name_of(extent.file))
  var reader = file.reader(at: extent.offset, max_bytes: extent.size), left = Int(extent.size)
  while left > 0 {
    _ = reader.fill(frames.max_header_size)
    size = frames.size_of_first(reader.buffered(), left) else fail @damage_in(extent.file)
    if reader.fill(size) < size { fail @damage_in(extent.file) }
    seed = extent.seed_at(extent.size - left)
    handle(frames.body_of(reader.buffered()[..size], seed) else fail @damage_in(extent.file))
    reader.skip(size)
    left -= size
  }
}

// Fills a new file, which has one or more extents that grow side by side.
pub type Writer {
  files: DataFolder,
  number: FileNumber,
  file: io.File,
  lanes: List<Lane>,
  written_size: Int = 0,
  buffered_bytes: Int = 0,
}

type Lane { written: Extent, buffer: List<u8> = [] }

// The file has an extent at each of `offsets`. The caller has to leave each one room to grow.
pub fn DataFolder.create(self, new_file: NewFile, offsets: [Size] = [0]) -> Writer {
  claim before io.Folder.remove(folder, removed, _) {
    identical(folder, @folder) and removed == name_of(new_file.number)
  }

  claim if succeeds {
    any io.Folder.create_new(folder, made, _, _, _) returned file {
      identical(folder, @folder)
        and made == name_of(new_file.number)
        and identical(result.file, file)
    }
  }

  name = name_of(new_file.number)
  @store.fail_if_replaced()
  @folder.remove(name, durable: false)  // A run that was killed may have begun this file.
  Writer {
    files: self,
    number: new_file.number,
    file: @folder.create_new(name, replacing: none),
    lanes: offsets.map(offset => Lane { written: new_file.empty_extent(offset) }),
  }
}

pub fn Writer.add_frame(edit self, body: [u8], lane: Size = 0) {
  edit chosen = @lanes[lane]
  seed = chosen.written.seed_at(chosen.written.size + chosen.buffer.size)
  frames.put(edit chosen.buffer, body, seed)
  @buffered_bytes += frames.size_for(body.size)
  if @buffered_bytes >= max_buffered_bytes { @flush() }
}

// What the lane's extent will be once its buffer has been written.
spec fn is_whole(lane: Lane, extent: Extent) -> Bool {
  extent.file == lane.written.file
    and extent.salt == lane.written.salt
    and extent.offset == lane.written.offset
    and extent.size == lane.written.size + lane.buffer.size
}

// Whether the lane's buffer has been written to the file, just after what was there already.
spec fn is_written(file: io.File, lane: Lane) -> Bool {
  lane.buffer.is_empty() or any io.File.write_at(to, at, written) returned _ {
    identical(to, file) and at == lane.written.offset + lane.written.size and written == lane.buffer
  }
}

// A restore can remove this file or write over it, and still leave the catalog as it was.
fn Writer.fail_if_file_replaced(self) {
  @files.store.fail_if_replaced()
  named = @files.folder.stat(name_of(@number)) else fail @files.store.replaced()
  if not named.is_same_file(@file.stat()) or named.size != @written_size {
    fail @files.store.replaced()
  }
}

fn Writer.flush(edit self) {
  claim if succeeds {
    @lanes.size == (old @lanes).size and every index, lane in old @lanes {
      is_written(@file, lane)
        and is_whole(lane, @lanes[index].written)
        and @lanes[index].buffer.is_empty()
    }
  }

  @fail_if_file_replaced()
  for edit lane in @lanes {
    if lane.buffer.is_empty() { continue }
    @file.write_at(lane.written.offset + lane.written.size, lane.buffer)
    lane.written.size += lane.buffer.size
    @written_size = max(@written_size, lane.written.offset + lane.written.size)
    lane.buffer = []  // If each lane kept its capacity, together they'd exceed the limit.
  }

  @buffered_bytes = 0
}

// Makes the file and its name durable, and only then gives out its extents.
pub fn DataFolder.finish(self, take writer: Writer) -> List<Extent> {
  claim if succeeds {
    any io.File.sync(file) returned _ { identical(file, (old writer).file) }
  }

  claim if succeeds {
    any io.Folder.sync(folder, name) returned _ { identical(folder, @folder) and name == "" }
  }

  // Nothing is written after the sync, and nothing that was buffered is left out.
  claim before io.File.write_at(_, _, _) { io.File.sync never called }
  claim never uses files except [files.read, io.File.write_at, io.File.sync, io.Folder.sync]
  claim if succeeds {
    result.size == (old writer).lanes.size and every index, lane in (old writer).lanes {
      is_written((old writer).file, lane) and is_whole(lane, result[index])
    }
  }

  writer.flush()
  writer.file.sync()
  @folder.sync()
  writer.fail_if_file_replaced()
  writer.lanes.map(lane => lane.written)
}

// The numbers of the data files that are on disk.
pub fn DataFolder.list(self) -> List<FileNumber> {
  @folder.list_names().filter_map(name => {
    FileNumber.of(try (try name.strip_suffix(".frames")).parse_digits(10))
  })
}

pub fn DataFolder.remove(self, file: FileNumber) {
  claim before io.Folder.remove(folder, removed, _) {
    identical(folder, @folder) and removed == name_of(file)
  }

  @store.fail_if_replaced()
  @folder.remove(name_of(file), durable: false)
}
