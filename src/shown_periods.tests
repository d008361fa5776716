// Runs `show` with --from and --until.
import server/scenarios { CommandResult, run_command }
import ./commands {
  SmallSliceSize, load_all, minute, output_of, part_of, period_options, random_tables, with_store,
}

const passes = """
  satellite,start,end
  GEO,2027-01-05T20:00:00Z,2027-01-09T04:00:00Z
  AQUA,2027-01-06T23:50:00Z,2027-01-07T00:00:00Z
  TERRA,2027-01-06T23:55:00Z,2027-01-07T00:03:00Z
  NOAA,2027-01-07T09:00:00Z,2027-01-07T09:12:00Z
  SUOMI,2027-01-07T23:58:00Z,2027-01-08T00:09:00Z
  METOP,2027-01-08T00:00:00Z,2027-01-08T00:10:00Z
  """

const north = "north,2027-01-06T00:00:00Z,2027-01-09T00:00:00Z"

const header = "start,end,passes.satellite,passes.start,passes.end,"
  + "antennas.antenna,antennas.start,antennas.end\n"

table Pass | window: Str {
  geo      | "2027-01-06T00:00:00Z,2027-01-09T00:00:00Z"
  aqua     | "2027-01-06T23:50:00Z,2027-01-07T00:00:00Z"
  terra    | "2027-01-06T23:55:00Z,2027-01-07T00:03:00Z"
  noaa     | "2027-01-07T09:00:00Z,2027-01-07T09:12:00Z"
  suomi    | "2027-01-07T23:58:00Z,2027-01-08T00:09:00Z"
  metop    | "2027-01-08T00:00:00Z,2027-01-08T00:10:00Z"
}

fn plan_of(listed: [Pass]) -> Text {
  header + listed.map(pass => "{pass.window},{passes.lines()[Int(pass) + 1]},{north}\n").join("")
}

fn with_plan(scene: fn()) {
  with_store(() => {
    _ = output_of("db load passes -", passes)
    _ = output_of("db load antennas -", "antenna,start,end\n{north}\n")
    expect output_of("db join plan passes antennas --min 5m") == "6 windows from 1 slice\n"
    scene()
  })
}

test "a day has the windows that are open in it, whole, and not those that touch it"
    with scenarios {
  with_plan(() => {
    expect output_of("db show plan --from 2027-01-07T00:00:00Z --until 2027-01-08T00:00:00Z")
      == plan_of([:geo, :terra, :noaa, :suomi])
  })
}

test "either option can be given alone, with any offset" with scenarios {
  with_plan(() => {
    expect output_of("db show plan --from 2027-01-08T01:09:00+01:00") == plan_of([:geo, :metop])
    expect output_of("db show plan --until 2027-01-06T15:55:00-08:00") == plan_of([:geo, :aqua])
    expect output_of("db show plan --until 2027-01-06T00:00:00Z") == header
  })
}

test "one microsecond inside the period is enough" with scenarios {
  with_plan(() => {
    expect output_of("db show plan --from 2027-01-08T00:08:59.999999Z")
      == plan_of([:geo, :suomi, :metop])
    expect output_of("db show plan --until 2027-01-06T00:00:00.000001Z") == plan_of([:geo])
  })
}

test "a period can reach the ends of time" with scenarios {
  first = "0000-01-01T00:00:00Z"
  last = "9999-12-31T23:59:59.999999Z"
  with_plan(() => {
    expect output_of("db show plan --from {first} --until {last}") == plan_of(Pass.all)
    expect output_of("db show plan --until {first}") == header
    expect output_of("db show plan --from {last}") == header
  })
}

test "--from has to be before --until" with scenarios {
  from = each("2027-01-07T01:00:00+01:00", "2027-01-06T23:00:00.000001-01:00")
  with_plan(() => {
    shown = run_command("db show plan --from {from} --until 2027-01-07T00:00:00Z")
    expect (shown.exit_code, shown.stdout) == (2, "")
    expect shown.stderr.contains("--from has to be before --until")
  })
}

test "a time that load refuses is a wrong command line" with scenarios {
  option = each("--from", "--until")
  time = each(
    "",
    "2027-01-07",
    "2027-01-07T00:00:00",
    "2027-02-29T00:00:00Z",
    "2027-01-07T00:00:00.0000001Z",
    "2016-12-31T23:59:60Z",
    "0000-01-01T00:00:00+01:00",
  )
  with_plan(() => {
    expect run_command("db load other -", input: "start,end\n{time},{time}\n").exit_code == 1
    shown = run_command("db show plan {option}={time}")
    expect (shown.exit_code, shown.stdout) == (2, "") and shown.stderr.contains(option)
  })
}

test "a period of a plan that's out of date comes with the warning" with scenarios {
  with_plan(() => {
    _ = output_of("db load passes -", "start,end\n")
    expect run_command("db show plan --from 2027-01-08T12:00:00Z") == CommandResult {
      stdout: plan_of([:geo]),
      stderr: "overlap: the tables have changed since the join plan ran\n",
    }
  })
}

test "cells with line breaks stay with their windows, through many frames" with scenarios {
  note = "\"a \"\"note\"\"\n{minute(1)},{minute(2)},{"x".repeat(9000)}\r\n\""
  rows = List.filled_by(40, at => "{note},{minute(at)},{minute(at + 1)}")
  always_free = "{minute(0)},{minute(59)}"
  with_store(() => {
    _ = output_of("db load a -", "note,start,end\n" + rows.join("\n"))
    _ = output_of("db load b -", "start,end\n{always_free}")
    _ = output_of("db join plan a b")
    lines = List.filled_by(40, at => "{minute(at)},{minute(at + 1)},{rows[at]},{always_free}\n")
    for (from, until) in [(1, 2), (5, 30)] {
      expect output_of("db show plan{period_options(from, until)}")
        == "start,end,a.note,a.start,a.end,b.start,b.end\n" + lines[from..until].join("")
    }
  })
}

type PeriodMinutes = Int where 0 <= it <= 29

test "a period has just the model's lines of the whole plan, however it's sliced" (
  seed: Int,
  from: PeriodMinutes,
  length: PeriodMinutes,
  slice_size: SmallSliceSize,
) with scenarios {
  until = from + length + 1
  periods: List<(Int?, Int?)> = [(from, until), (from, none), (none, from)]
  with_store(() => {
    _ = output_of("db join plan {load_all(random_tables(seed, 2, 12))} --slice-size {slice_size}")
    whole = output_of("db show plan")
    for (start, end) in periods {
      expect output_of("db show plan{period_options(start, end)}") == part_of(whole, start, end)
    }
  })
}
