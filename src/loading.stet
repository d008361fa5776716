// Reads CSV into a table.
import csv
import io
import streams
import system
import ./catalog { Table }
import ./data_files { DataFolder, FileNumber, NewFile }
import ./problems { Problem }
import ./records { Record }
import ./spans { Instant, Span }
import ./times

// Writes the input's rows to a new data file. The first bad row refuses the whole input.
pub fn write_table(edit input: io.Reader, files: DataFolder, file: FileNumber) -> Table {
  var lines = streams.LineReader.new(system.no_limit), rows = csv.named_line_reader(',')
  rows.max_row_bytes = system.no_limit
  var writer = files.create(NewFile(file))
  var record_count = Size(0), row = "", body = List<u8>()
  while next_line(edit lines, edit input) {
    match rows.add_line(lines.line_with_ending()) {
      :need_input => {}
      :invalid(reason) => fail bad_line(rows.error_line(), "{reason.message()}")
      :row => {
        row.clear()
        csv.add_exact_row(edit row, rows.row, ',', line_ending: :lf)
        Record { span: span_of(rows), row: row.trim_suffix("\n") }.encode(edit body)
        writer.add_frame(body)
        record_count += 1
      }
    }
  }

  if rows.end() is :invalid(reason) { fail bad_line(rows.error_line(), "{reason.message()}") }
  if not (rows.names.has("start") and rows.names.has("end")) { fail missing_columns() }
  Table { columns: rows.names, record_count, records: files.finish(writer)[0] }
}

fn next_line(edit lines: streams.LineReader, edit input: io.Reader) -> Bool {
  lines.next(() => input.next()) catch streams.LineTooLong(_) { panic("lines have no limit") }
}

fn span_of(rows: csv.LineReader) -> Span {
  start = time_in(rows, "start")
  end = time_in(rows, "end")
  if end < start { fail bad_line(rows.line, "end is before start") }
  Span { start, end }
}

fn time_in(rows: csv.LineReader, column: Str) -> Instant {
  text = rows.get(column) else fail missing_columns()
  times.parse(text) catch flaw { fail bad_line(rows.line, "{column} {flaw.message}") }
}

fn bad_line(line: Int, reason: Str) -> Problem { :refused("line {line}: {reason}") }

fn missing_columns() -> Problem {
  :refused("the first line has to name the columns start and end")
}
