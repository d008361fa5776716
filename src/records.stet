// How records are kept in data files: one to a frame, as two times and then a line of CSV.
import ./data_files { DataFolder, Extent }
import ./frames
import ./spans { Instant, Span }

const times_size = 16

// `line` is all of its cells as CSV, with no line ending.
pub data Record { span: Span, line: [u8] }

// Replaces what `body` holds, so that one buffer can serve for many records.
pub fn Record.encode(self, edit body: List<u8>) {
  body.clear()
  body.put_le64(u64.wrap(@span.start))
  body.put_le64(u64.wrap(@span.end))
  body.extend(@line)
}

// The bytes that the record takes in a file. Loads are counted in these.
pub fn Record.stored_size(self) -> Int { frames.size_for(times_size + @line.size) }

fn decode(body: [u8]) -> Record? {
  start = try Instant.of(Int.wrap(try body.le64(0)))
  end = try Instant.of(Int.wrap(try body.le64(8)))
  if start > end { return none }
  Record { span: Span { start, end }, line: body[times_size..] }
}

pub fn each_record<E>(files: DataFolder, extent: Extent, handle: fn(Record) fails E) {
  files.each_frame(extent, body => handle(decode(body) else fail files.damage_in(extent.file)))
}

test "a record reads back" (span: Span, line: List<u8>) {
  var body: List<u8> = [1, 2, 3]
  Record { span, line }.encode(edit body)
  expect decode(body) is some(record) and record.span == span and record.line == line
}
