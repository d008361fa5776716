import system { FakeDisk }
import ./piles { with_data_folder }

with Fs, Disk, FileInfo, FileControl = FakeDisk.new()

fn bodies(folder: DataFolder, extent: Extent) -> List<Text> {
  var found = List<Text>()
  folder.each_frame(extent, body => found.push(body.utf8_lossy()))
  found
}

fn write_all(folder: DataFolder, texts: [Text]) -> Extent {
  var writer = folder.create(NewFile(1))
  for text in texts { writer.add_frame(text) }
  folder.finish(writer)[0]
}

test "extents that are written side by side read back apart, across a flush" {
  with_data_folder(folder => {
    large = "x".repeat(max_buffered_bytes)
    var writer = folder.create(NewFile(1), [0, 100])
    writer.add_frame("a", lane: 0)
    writer.add_frame(large, lane: 1)
    writer.add_frame("b", lane: 0)
    writer.add_frame("c", lane: 1)
    extents = folder.finish(writer)
    expect bodies(folder, extents[0]) == ["a", "b"]
    expect bodies(folder, extents[1]) == [large, "c"]
  })
}

test "a file that's cut short anywhere is damaged, even between frames" {
  with_data_folder(folder => {
    extent = write_all(folder, ["one", "two"])
    io.save("data/1.frames", io.read("data/1.frames")[..each(0..16)])
    expect bodies(folder, extent) fails Problem.damaged(_)
  })
}

test "a file that a killed run began is replaced" {
  with_data_folder(folder => {
    io.save("data/1.frames", "what a killed run left behind")
    extent = write_all(folder, ["new"])
    expect bodies(folder, extent) == ["new"]
    expect io.read("data/1.frames").size == extent.size
  })
}

test "only data files are listed" {
  with_data_folder(folder => {
    _ = write_all(folder, [])
    io.save("data/notes.txt", "")
    expect folder.list() == [1]
  })
}

test "a writer holds back less than its limit, however much it's given" {
  with_data_folder(folder => {
    var writer = folder.create(NewFile(1))
    for count in 1..=5 {
      writer.add_frame("x".repeat(max_buffered_bytes / 2))
      expect count * max_buffered_bytes / 2 - writer.file.size() < max_buffered_bytes
      expect writer.lanes[0].buffer.size < max_buffered_bytes
    }
  })
}
