// What the commands tell a person about a store.
import csv
import unicode
import ./catalog { Catalog, Join }

pub fn contents(catalog: Catalog) -> Text {
  var rows = List<List<Text>>()
  for name, table in catalog.tables {
    rows.push(["table", name, table.record_count.with_noun("record", "records")])
  }

  for name, join in catalog.joins {
    note = if catalog.is_current(join) { "" } else { ", out of date" }
    rows.push(["join", name, summary(join) + note])
  }

  unicode.format_table(rows, [])
}

pub fn summary(join: Join) -> Text {
  windows = join.progress.window_count().with_noun("window", "windows")
  slices = join.progress.slices.size.with_noun("slice", "slices")
  if join.progress.is_finished() { return "{windows} from {slices}" }
  "unfinished, with {windows} from {join.progress.outcomes.size} of {slices}"
}

// The line of CSV that goes above a join's windows.
pub fn header(join: Join) -> Text {
  var columns: List<Text> = ["start", "end"], line = ""
  for position, table in join.query.tables {
    columns.append(join.sources[position].columns.map(column => "{table}.{column}"))
  }

  csv.add_exact_row(edit line, columns, ',', line_ending: :lf)
  line
}
