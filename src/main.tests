// These tests run the real main on a simulated machine.
import server/scenarios { CommandResult, check_all_or_nothing, read_file, run_command, write_file }

fn with_machine(scene: fn()) { scenarios.run(main, autostart: false, scene) }

// Runs a command that has to succeed, and returns what it printed.
fn output_of(arguments: Str, input: Str = "") -> Text {
  result = run_command(arguments, input: input)
  expect (result.exit_code, result.stderr) == (0, "")
  result.stdout
}

fn failure(exit_code: Int, message: Str) -> CommandResult {
  CommandResult { exit_code, stderr: "overlap: {message}\n" }
}

test "init makes an empty store, and can be repeated" with scenarios {
  with_machine(() => {
    expect run_command("db list") == failure(1, "there's no store in db: run init first")
    expect output_of("db init") == "" and output_of("db init") == ""
    expect output_of("db list") == ""
  })
}

test "init happens wholly or not at all" with scenarios {
  with_machine(() => check_all_or_nothing("db init", reads: ["db list"]))
}

test "init doesn't replace a catalog that's lost or damaged" with scenarios {
  with_machine(() => {
    write_file("db/data/1.frames", "records")
    expect run_command("db init") == failure(3, "db/catalog is damaged")
    write_file("db/catalog", "something else")
    expect run_command("db init") == failure(3, "db/catalog is damaged")
    expect read_file("db/catalog") == "something else"
  })
}

const passes = """
  satellite,start,end
  AQUA,2027-01-07T09:00:00Z,2027-01-07T09:12:00Z
  TERRA,2027-01-07T11:55:00Z,2027-01-07T12:10:00Z
  "NOAA 20, ""JPSS-1""\",2027-01-07T15:00:00+01:00,2027-01-07T15:14:30.5+01:00
  """

const one_row = "start,end\n2027-01-07T09:00:00Z,2027-01-07T10:00:00Z\n"

fn with_store(scene: fn()) {
  with_machine(() => {
    _ = output_of("db init")
    scene()
  })
}

test "load makes a table from a file or standard input, and replaces it" with scenarios {
  with_store(() => {
    write_file("passes.csv", passes)
    _ = output_of("db load passes passes.csv")
    _ = output_of("db load staff -", "start,end")
    expect output_of("db list") == "table  passes  3 records\ntable  staff   0 records\n"

    _ = output_of("db load passes -", one_row)
    expect output_of("db list") == "table  passes  1 record\ntable  staff   0 records\n"
    expect read_file("db/data/1.frames") is none
  })
}

test "bad input is refused, and the table stays as it was" with scenarios {
  nine = "2027-01-07T09:00:00"
  (input, message) = each(
    ("", "the first line has to name the columns start and end"),
    ("start,stop\n{nine}Z,{nine}Z\n", "the first line has to name the columns start and end"),
    ("start,end,start\n", "line 1: two columns have the same name"),
    ("start,end\n{nine},{nine}Z\n", "line 2: start isn't a time such as 2027-01-07T09:30:00Z"),
    ("start,end\n{nine}.1Z,{nine}Z\n", "line 2: end is before start"),
    ("start,end\n{nine}Z,{nine}.0000001Z\n", "line 2: end is finer than a microsecond"),
    ("{one_row}\n{nine}Z\n", "line 4: a row has a different number of cells than the header"),
    ("{one_row}\"{nine}Z,\n", "line 3: a quote isn't closed"),
  )
  with_store(() => {
    _ = output_of("db load passes -", passes)
    expect run_command("db load passes -", input: input) == failure(1, message)
    expect output_of("db list") == "table  passes  3 records\n"
  })
}

test "load needs a store and a file" with scenarios {
  with_store(() => {
    expect run_command("other load passes -", input: passes)
      == failure(1, "there's no store in other: run init first")
    expect run_command("db load passes lost.csv") == failure(3, "lost.csv: no such file or folder")
  })
}

test "load happens wholly or not at all" with scenarios {
  with_store(() => {
    _ = output_of("db load passes -", one_row)
    check_all_or_nothing("db load passes -", input: passes, reads: ["db list"])
  })
}
