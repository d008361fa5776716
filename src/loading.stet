// Reads CSV into a table.
import csv
import io
import streams
import system
import ./catalog { Table }
import ./data_files { DataFolder, FileNumber, NewFile }
import ./problems { Problem }
import ./records { Record }
import ./spans { Instant, Span }
import ./times

// Writes the input's records to a new data file. The first bad one refuses the whole input.
pub fn write_table(edit input: io.Reader, files: DataFolder, file: FileNumber) -> Table {
  var lines = streams.LineReader.new(system.no_limit), parser = csv.named_line_reader(',')
  parser.max_row_bytes = system.no_limit
  var writer = files.create(NewFile(file))
  var record_count = Size(0), stored_line = "", body = List<u8>()
  while next_line(edit lines, edit input) {
    match parser.add_line(lines.line_with_ending()) {
      :need_input => {}
      :invalid(reason) => fail bad_line(parser.error_line(), "{reason.message()}")
      :row => {
        stored_line.clear()
        csv.add_exact_row(edit stored_line, parser.row, ',', line_ending: :lf)
        Record { span: span_of(parser), line: stored_line.trim_suffix("\n") }.encode(edit body)
        writer.add_frame(body)
        record_count += 1
      }
    }
  }

  if parser.end() is :invalid(reason) { fail bad_line(parser.error_line(), "{reason.message()}") }
  if not (parser.names.has("start") and parser.names.has("end")) { fail missing_columns() }
  Table { columns: parser.names, record_count, records: files.finish(writer)[0] }
}

fn next_line(edit lines: streams.LineReader, edit input: io.Reader) -> Bool {
  lines.next(() => input.next()) catch streams.LineTooLong(_) { panic("lines have no limit") }
}

fn span_of(parser: csv.LineReader) -> Span {
  start = time_in(parser, "start")
  end = time_in(parser, "end")
  if end < start { fail bad_line(parser.line, "end is before start") }
  Span { start, end }
}

fn time_in(parser: csv.LineReader, column: Str) -> Instant {
  text = parser.get(column) else fail missing_columns()
  times.parse(text) catch flaw { fail bad_line(parser.line, "{column} {flaw.message}") }
}

fn bad_line(line: Int, reason: Str) -> Problem { :refused("line {line}: {reason}") }

fn missing_columns() -> Problem {
  :refused("the first line has to name the columns start and end")
}
