// Helpers for the tests that run commands on a store named db.
import random
import server/scenarios { CommandResult, read_file_bytes, run_command }
import ./main as tool
import ./model { Cells, Interval }

pub type TableCount = Int where 2 <= it <= 4
pub type SmallSliceSize = Int where 1 <= it <= 1500

pub const one_row = "start,end\n2027-01-07T09:00:00Z,2027-01-07T10:00:00Z\n"

// Runs the scene on a simulated machine that has the program, and no files.
pub fn with_machine(scene: fn()) { scenarios.run(tool.main, autostart: false, scene) }

// Runs the scene on a machine where db is an empty store.
pub fn with_store(scene: fn()) {
  with_machine(() => {
    _ = output_of("db init")
    scene()
  })
}

// Runs a command that has to succeed, and returns what it printed.
pub fn output_of(arguments: Str, input: Str = "") -> Text {
  result = run_command(arguments, input: input)
  expect (result.exit_code, result.stderr) == (0, "")
  result.stdout
}

pub fn bytes_of(file: Str) -> List<u8> { read_file_bytes(file) else panic("it's there") }

pub fn failure(exit_code: Int, message: Str) -> CommandResult {
  CommandResult { exit_code, stderr: "overlap: {message}\n" }
}

pub fn minute(tick: Int) -> Text { "2027-01-07T09:{tick.zero_pad(2)}:00Z" }

fn csv_row(tables: [List<Interval>], columns: [Cells], table: Size, id: Int) -> Text {
  interval = tables[table][id]
  var row = "{id},{minute(interval.start)},{minute(interval.start + interval.length)}"
  for cells in columns {
    if cells[table] is some(all) { row.add(",{all[id]}") }
  }

  row
}

// Loads the tables as t0, t1 and so on, and returns those names. The columns are c0, c1 and so on.
pub fn load_all(tables: [List<Interval>], columns: [Cells] = []) -> Text {
  for position, table in tables {
    var header = "id,start,end"
    for column, cells in columns {
      if cells[position] is not none { header.add(",c{column}") }
    }

    rows = List.filled_by(table.size, id => csv_row(tables, columns, position, id) + "\n")
    _ = output_of("db load t{position} -", "{header}\n" + rows.join(""))
  }

  List.filled_by(tables.size, position => "t{position}").join(" ")
}

pub fn expect_model_windows(tables: [List<Interval>], min_minutes: Int, matched: [Cells] = []) {
  expected = model.agreeing(model.windows(tables, min_minutes), matched).map(window => {
    sources = List.filled_by(tables.size, i => csv_row(tables, matched, i, window.rows[i]))
    "{minute(window.start)},{minute(window.end)},{sources.join(",")}"
  })

  shown = output_of("db show plan")
  expect shown.lines()[1..].map(line => "{line}").sorted() == expected.sorted()
}

pub fn period_options(from: Int?, until: Int?) -> Text {
  from_option = from.map(tick => " --from {minute(tick)}") else ""
  until_option = until.map(tick => " --until {minute(tick)}") else ""
  from_option + until_option
}

// What the model keeps of a whole plan, whose times all come from `minute`.
pub fn part_of(whole: Str, from: Int?, until: Int?) -> Text {
  lines = whole.lines()
  kept = lines[1..].filter(line => {
    ticks = line.split(',').list()[..2].map(time => time[14..16].to_int() else panic("a minute"))
    model.is_open_during(ticks[0], ticks[1], from, until)
  })

  (lines[..1] + kept).join("\n") + "\n"
}

// Mostly short intervals, and some that are long.
pub fn random_tables(seed: Int, table_count: Size, row_count: Size) -> List<List<Interval>> {
  var rng = random.new(seed)
  List.filled_by(table_count, _ => List.filled_by(row_count, _ => {
    longest = if rng.below(4) == 0 { 24 } else { 4 }
    Interval { start: rng.between(0, 24), length: rng.between(0, longest) }
  }))
}

const sample_cells: List<Text> = [
  "a", "a", "a", "b", "b", "c", "A", "a;b", " b ; c", "c;a;a", "*", "*", "b;*", "", " ;",
]

// A column that two or more of the tables have.
pub fn random_cells(edit rng: random.Rng, tables: [List<Interval>]) -> Cells {
  var cells: Cells = []
  for table in tables {
    cells.push(table.map(_ => "{sample_cells[rng.below(sample_cells.size)]}"))
  }

  for _ in 0..rng.below(tables.size - 1) { cells[rng.below(tables.size)] = none }
  cells
}
