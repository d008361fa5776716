// What the commands tell a person about a store.
import csv
import unicode
import ./catalog { Catalog, Join }
import ./spans { Instant }

pub fn contents(catalog: Catalog) -> Text {
  var rows = List<List<Text>>()
  for name, table in catalog.tables {
    rows.push(["table", name, table.record_count.with_noun("record", "records")])
  }

  for name, join in catalog.joins {
    note = if catalog.is_current(join) { "" } else { ", out of date" }
    rows.push(["join", name, summary(join) + note])
  }

  unicode.format_table(rows, [])
}

pub fn summary(join: Join) -> Text {
  windows = join.progress.window_count().with_noun("window", "windows")
  slices = join.progress.slices.size.with_noun("slice", "slices")
  if join.progress.is_finished() { return "{windows} from {slices}" }
  "unfinished, with {windows} from {join.progress.outcomes.size} of {slices}"
}

// A line for each matched column, with the tables that take part in it.
pub fn matching(join: Join) -> Text {
  join.query.matched
    .map(column => "matching {column}: {join.tables_with(column).join(", ")}\n")
    .join("")
}

// A line for each slice, with what it held and what it gave.
pub fn slices(join: Join) -> Text {
  var rows: List<List<Text>> = [["from", "until", "own bytes", "long bytes", "passes", "windows"]]
  for index, slice in join.progress.slices {
    figures: List<Text> = if join.progress.outcomes.get(index) is some(outcome) {
      [outcome.own_load, outcome.long_load, outcome.pass_count, outcome.window_count].map(
        n => "{n}"
      )
    } else {
      ["pending"]
    }

    rows.push([boundary(slice.span.start), boundary(slice.span.end)] + figures)
  }

  unicode.format_table(rows, [:left, :left, :right, :right, :right, :right])
}

fn boundary(instant: Instant) -> Text {
  if instant == spans.all_time.start or instant == spans.all_time.end { return "-" }
  "{spans.timestamp(instant)}"
}

// The line of CSV that goes above a join's windows.
pub fn header(join: Join) -> Text {
  var columns: List<Text> = ["start", "end"], line = ""
  for position, table in join.query.tables {
    columns.append(join.sources[position].columns.map(column => "{table}.{column}"))
  }

  csv.add_exact_row(edit line, columns, ',', line_ending: :lf)
  line
}
