// These tests run the real main on a simulated machine.
import server/scenarios {
  CommandResult, check_all_or_nothing, read_file, read_file_bytes, run_command, write_file,
}
import ./commands {
  SmallSliceSize, TableCount, expect_model_windows, failure, load_all, minute, one_row, output_of,
  random_tables, with_machine, with_store,
}
import ./model { Interval }

test "init makes an empty store, and can be repeated" with scenarios {
  with_machine(() => {
    expect run_command("db list") == failure(1, "there's no store in db: run init first")
    expect output_of("db init") == "" and output_of("db init") == ""
    expect output_of("db list") == ""
  })
}

test "init happens wholly or not at all" with scenarios {
  with_machine(() => check_all_or_nothing("db init", reads: ["db list"]))
}

test "init doesn't replace a catalog that's lost or damaged" with scenarios {
  with_machine(() => {
    write_file("db/data/1.frames", "records")
    expect run_command("db init") == failure(3, "db/catalog is damaged")
    write_file("db/catalog", "something else")
    expect run_command("db init") == failure(3, "db/catalog is damaged")
    expect read_file("db/catalog") == "something else"
  })
}

const passes = """
  satellite,start,end
  AQUA,2027-01-07T09:00:00Z,2027-01-07T09:12:00Z
  TERRA,2027-01-07T11:55:00Z,2027-01-07T12:10:00Z
  "NOAA 20, ""JPSS-1""\",2027-01-07T15:00:00+01:00,2027-01-07T15:14:30.5+01:00
  """

test "load makes a table from a file or standard input, and replaces it" with scenarios {
  with_store(() => {
    write_file("passes.csv", passes)
    _ = output_of("db load passes passes.csv")
    _ = output_of("db load staff -", "start,end")
    expect output_of("db list") == "table  passes  3 records\ntable  staff   0 records\n"

    _ = output_of("db load passes -", one_row)
    expect output_of("db list") == "table  passes  1 record\ntable  staff   0 records\n"
    expect read_file("db/data/1.frames") is none
  })
}

test "bad input is refused, and the table stays as it was" with scenarios {
  nine = "2027-01-07T09:00:00"
  (input, message) = each(
    ("", "the first line has to name the columns start and end"),
    ("start,stop\n{nine}Z,{nine}Z\n", "the first line has to name the columns start and end"),
    ("start,end,start\n", "line 1: two columns have the same name"),
    ("start,end\n{nine},{nine}Z\n", "line 2: start isn't a time such as 2027-01-07T09:30:00Z"),
    ("start,end\n{nine}.1Z,{nine}Z\n", "line 2: end is before start"),
    ("start,end\n{nine}Z,{nine}.0000001Z\n", "line 2: end is finer than a microsecond"),
    ("{one_row}\n{nine}Z\n", "line 4: a row has a different number of cells than the header"),
    ("{one_row}\"{nine}Z,\n", "line 3: a quote isn't closed"),
  )
  with_store(() => {
    _ = output_of("db load passes -", passes)
    expect run_command("db load passes -", input: input) == failure(1, message)
    expect output_of("db list") == "table  passes  3 records\n"
    expect data_file_count() == 1
  })
}

test "load needs a store and a file" with scenarios {
  with_store(() => {
    expect run_command("other load passes -", input: passes)
      == failure(1, "there's no store in other: run init first")
    expect run_command("db load passes lost.csv") == failure(3, "lost.csv: no such file or folder")
  })
}

test "load happens wholly or not at all" with scenarios {
  with_store(() => {
    _ = output_of("db load passes -", one_row)
    check_all_or_nothing("db load passes -", input: passes, reads: ["db list"])
  })
}

const antennas = """
  antenna,start,end
  north,2027-01-07T08:00:00Z,2027-01-07T12:00:00Z
  south,2027-01-07T09:12:00Z,2027-01-07T18:00:00Z
  """

const staff = "end,start,name\r\n2027-01-07T17:00:00Z,2027-01-07T09:02:00Z,Ann\r\n"

fn with_station(scene: fn()) {
  with_store(() => {
    _ = output_of("db load passes -", passes)
    _ = output_of("db load antennas -", antennas)
    _ = output_of("db load staff -", staff)
    scene()
  })
}

test "a join gives each shared window with its source records" with scenarios {
  with_station(() => {
    expect output_of("db join plan passes antennas staff --min 10m") == "3 windows from 1 slice\n"
    ann = "2027-01-07T17:00:00Z,2027-01-07T09:02:00Z,Ann"
    north = "north,2027-01-07T08:00:00Z,2027-01-07T12:00:00Z"
    south = "south,2027-01-07T09:12:00Z,2027-01-07T18:00:00Z"
    rows = passes.lines()
    expect output_of("db show plan").lines() == [
      "start,end,passes.satellite,passes.start,passes.end,"
        + "antennas.antenna,antennas.start,antennas.end,staff.end,staff.start,staff.name",
      "2027-01-07T09:02:00Z,2027-01-07T09:12:00Z,{rows[1]},{north},{ann}",
      "2027-01-07T11:55:00Z,2027-01-07T12:10:00Z,{rows[2]},{south},{ann}",
      "2027-01-07T14:00:00Z,2027-01-07T14:14:30.5Z,{rows[3]},{south},{ann}",
    ]
  })
}

test "a window has to last for the minimum, and touching never counts" with scenarios {
  // AQUA's pass ends just as the south antenna comes free.
  (options, count) = each(("", 4), ("--min 0s", 4), ("--min 5m", 4), ("--min 300.000001s", 3))
  with_station(() => {
    expect output_of("db join plan passes antennas staff {options}")
      == "{count} windows from 1 slice\n"
  })
}

test "a join starts over when a table has been replaced" with scenarios {
  with_station(() => {
    _ = output_of("db join plan passes staff")
    before = output_of("db show plan")
    _ = output_of("db load passes -", one_row)
    expect output_of("db list").ends_with("3 windows from 1 slice, out of date\n")
    expect run_command("db show plan") == CommandResult {
      stdout: before,
      stderr: "overlap: the tables have changed since the join plan ran\n",
    }

    expect output_of("db join plan passes staff") == "1 window from 1 slice\n"
    expect output_of("db show plan").lines().size == 2
  })
}

test "a join starts over whichever table was replaced, even by one of the same size"
    with scenarios {
  replaced = each(0..3)
  var tables = List.filled(3, [Interval { start: 0, length: 10 }].map(row => row))
  with_store(() => {
    names = load_all(tables)
    _ = output_of("db join plan {names}")
    _ = output_of("db load t{replaced} -", "id,start,end\n0,{minute(2)},{minute(5)}\n")
    tables[replaced][0] = Interval { start: 2, length: 3 }
    _ = output_of("db join plan {names}")
    expect_model_windows(tables, 0)
  })
}

test "a request that makes no sense is refused" with scenarios {
  with_station(() => {
    _ = output_of("db join plan passes staff")
    for query in ["passes staff --min 1m", "passes antennas", "staff passes"] {
      expect run_command("db join plan {query}")
        == failure(1, "the join plan has other tables or another --min: drop it first")
    }

    expect run_command("other show plan") == failure(1, "there's no store in other: run init first")
    expect run_command("db join new passes crew") == failure(1, "there's no table crew")
    expect run_command("db show new") == failure(1, "there's no join new")
    expect run_command("db join staff passes antennas")
      == failure(1, "staff is a table, so it can't name a join")
    expect run_command("db load plan -", input: one_row)
      == failure(1, "plan is a join, so it can't name a table")
    for tables in ["passes", "staff staff", "passes staff --min=-1s"] {
      expect run_command("db join new {tables}").exit_code == 2
    }
  })
}

type RowCount = Int where 0 <= it <= 12
type MinMinutes = Int where 0 <= it <= 4

test "a join matches the model, however it's sliced" (
  seed: Int,
  table_count: TableCount,
  missing_rows: RowCount,
  min_minutes: MinMinutes,
  slice_size: SmallSliceSize,
) with scenarios {
  tables = random_tables(seed, table_count, 12 - missing_rows)
  with_store(() => {
    _ = output_of("db join plan {load_all(tables)} --min {min_minutes}m --slice-size {slice_size}")
    expect_model_windows(tables, min_minutes)

    // However often slices were split, only the two at a record's ends have a copy of their own.
    most_record_bytes = 65
    expect explained().sum(slice => slice.own_bytes)
      <= 2 * most_record_bytes * tables.sum(table => table.size)
  })
}

data SliceFigures { own_bytes: Int, long_bytes: Int, passes: Int, windows: Int }

fn explained() -> List<SliceFigures> {
  output_of("db explain plan").lines()[1..].map(line => {
    numbers = line.words().list()[2..].map(word => word.to_int() else panic("it's finished"))
    SliceFigures {
      own_bytes: numbers[0],
      long_bytes: numbers[1],
      passes: numbers[2],
      windows: numbers[3],
    }
  })
}

fn one_each_minute() -> List<Interval> {
  List.filled_by(24, start => Interval { start, length: 1 })
}

test "explain shows each slice" with scenarios {
  with_station(() => {
    _ = output_of("db join plan passes antennas staff --slice-size 200")
    expect output_of("db explain plan") == """
      from                    until                   own bytes  long bytes  passes  windows
      -                       2027-01-07T09:02:00Z          135           0       0        0
      2027-01-07T09:02:00Z    2027-01-07T09:12:00Z          133          68       1        1
      2027-01-07T09:12:00Z    2027-01-07T11:55:00Z           68         134       0        0
      2027-01-07T11:55:00Z    2027-01-07T12:10:00Z          136         134       2        2
      2027-01-07T12:10:00Z    2027-01-07T14:14:30.5Z         96         134       1        1
      2027-01-07T14:14:30.5Z  2027-01-07T18:00:00Z          134           0       0        0
      2027-01-07T18:00:00Z    -                               0           0       0        0

      """
  })
}

test "a long record is copied only to the slices at its ends" with scenarios {
  tables: List<List<Interval>> = [one_each_minute(), [Interval { start: 0, length: 24 }]]
  with_store(() => {
    _ = output_of("db join plan {load_all(tables)} --slice-size 400")
    expect_model_windows(tables, 0)

    slices = explained().filter(slice => slice.own_bytes > 0)  // The time after the data has none.
    long_size = 64
    short_sizes = 10 * 64 + 14 * 65
    expect slices.size >= 6
      and slices[1..slices.size - 1].all(slice => slice.long_bytes == long_size)
    expect slices.sum(slice => slice.own_bytes) == short_sizes + 2 * long_size
    expect slices.all(slice => slice.passes == 1)
  })
}

test "records that all overlap aren't split, however overfull their slice is" with scenarios {
  nested = List.filled_by(12, start => Interval { start, length: 24 - 2 * start })
  with_store(() => {
    _ = output_of("db join plan {load_all([nested, nested])} --slice-size 400")
    expect_model_windows([nested, nested], 0)
    expect explained() is [only] and only.passes > 1 and only.windows == 144
  })
}

test "a slice is split when it's one byte over the size, and not before" with scenarios {
  with_store(() => {
    names = load_all([one_each_minute(), one_each_minute()])
    bytes = 2 * (10 * 64 + 14 * 65)
    expect output_of("db join full {names} --slice-size {bytes}") == "24 windows from 1 slice\n"
    _ = output_of("db join plan {names} --slice-size {bytes - 1}")
    expect explained().size > 1
  })
}

test "a slice in which some table has no records isn't split" with scenarios {
  with_store(() => {
    expect output_of("db join plan {load_all([one_each_minute(), []])} --slice-size 200")
      == "0 windows from 1 slice\n"
  })
}

test "one microsecond is an overlap, and zeros after it are allowed" with scenarios {
  at = "2027-01-07T09:00:00"
  with_store(() => {
    _ = output_of("db load a -", "start,end\n{at}Z,{at}.000002000Z\n")
    _ = output_of("db load b -", "start,end\n{at}.000001Z,{at}.5Z\n{at}.000002Z,{at}.5Z\n")
    expect output_of("db join plan a b") == "1 window from 1 slice\n"
    expect output_of("db show plan").lines()[1].starts_with("{at}.000001Z,{at}.000002Z,")
  })
}

test "a record that ends in a leap second isn't stretched into the next day" with scenarios {
  with_store(() => {
    expect run_command(
      "db load a -",
      input: "start,end\n2016-12-31T23:50:00Z,2016-12-31T23:59:60.5Z",
    ) == failure(1, "line 2: end is in a leap second")
  })
}

// The seconds around a leap second, in UTC and as they'd be written in two other zones.
table Second | utc: Str              | east: Str             | west: Str {
  before     | "2016-12-31T23:59:59" | "2017-01-01T05:29:59" | "2016-12-31T15:59:59"
  leap       | "2016-12-31T23:59:60" | "2017-01-01T05:29:60" | "2016-12-31T15:59:60"
  after      | "2017-01-01T00:00:00" | "2017-01-01T05:30:00" | "2016-12-31T16:00:00"
}

type Nanoseconds = Int where 0 <= it <= 999_999_999

fn fraction(digits: Str) -> Text {
  if digits.is_empty() { "" } else { ".{digits}" }
}

test "a time is either kept exactly or refused, however it's written" (nanos: Nanoseconds)
    with scenarios {
  second = each(Second.all)
  digits = nanos.zero_pad(9).first_bytes(each(0, 1, 6, 9))
  var significant = "{digits}"
  while significant.ends_with("0") { _ = significant.pop() }
  with_store(() => {
    _ = output_of("db load b -", "start,end\n2016-01-01T00:00:00Z,2018-01-01T00:00:00Z")
    for (written, zone) in [(second.utc, "Z"), (second.east, "+05:30"), (second.west, "-08:00")] {
      row = "{written}{fraction(digits)}{zone},2018-01-01T00:00:00Z"
      loaded = run_command("db load a -", input: "start,end\n{row}")
      if loaded.exit_code == 0 {
        _ = output_of("db join plan a b")
        expect output_of("db show plan").lines()[1].cut(',').0
          == "{second.utc}{fraction(significant)}Z"
      } else {
        expect loaded.exit_code == 1 and (second is :leap or significant.size > 6)
      }
    }
  })
}

test "a slice that's still overfull is split again" with scenarios {
  // One split makes at most 32 parts.
  rows = List.filled_by(59, at => "{minute(at)},{minute(at + 1)}\n").join("")
  with_store(() => {
    for table in ["a", "b"] { _ = output_of("db load {table} -", "start,end\n{rows}") }
    expect output_of("db join plan a b --slice-size 130") == "59 windows from 59 slices\n"
    expect explained().all(slice => slice.own_bytes <= 130 and slice.windows == 1)
  })
}

fn data_file_count() -> Int {
  List.filled_by(100, n => read_file_bytes("db/data/{n}.frames")).count(file => file is not none)
}

test "a join outlives its tables, and dropping everything frees every file" with scenarios {
  with_station(() => {
    _ = output_of("db join plan passes antennas staff --slice-size 200")
    before = output_of("db show plan")
    for table in ["passes", "antennas", "staff"] { _ = output_of("db drop {table}") }
    expect run_command("db show plan").stdout == before
    expect data_file_count() == explained().size

    _ = output_of("db drop plan")
    expect output_of("db list") == "" and data_file_count() == 0
    expect run_command("db drop plan") == failure(1, "there's no table or join plan")
  })
}

test "a plan keeps its cells as loaded, through a refused load and a dropped table" with scenarios {
  noaa = "\"NOAA 20, JPSS\",2027-01-07T14:00:00.5Z,2027-01-07T14:15:00Z"
  terra = "TERRA,2027-01-07T11:50:00.000001Z,2027-01-07T12:10:00Z"
  suomi = "SUOMI,2027-01-07T09:30:00Z,2027-01-07T09:30:00Z"
  aqua = "AQUA,2027-01-07T10:00:00+01:00,2027-01-07T10:10:00+01:00"
  backwards = "METOP,2027-01-07T10:00:00Z,2027-01-07T10:30:00+01:00"
  north = "north,2027-01-07T08:00:00Z,2027-01-07T12:00:00Z"
  south = "south,2027-01-07T12:00:00Z,2027-01-07T18:00:00Z"
  header = "satellite,start,end"
  with_store(() => {
    _ = output_of("db load passes -", "{header}\n{noaa}\n{terra}\n{suomi}\n{aqua}\n{noaa}\n")
    write_file("antennas.csv", "antenna,start,end\r\n{north}\r\n{south}\r\n")
    _ = output_of("db load antennas antennas.csv")
    expect output_of("db join plan passes antennas --min 10m") == "4 windows from 1 slice\n"
    expect run_command("db load passes -", input: "{header}\n{aqua}\n{backwards}\n")
      == failure(1, "line 3: end is before start")

    expect output_of("db drop antennas") == ""
    expect output_of("db list")
      == "table  passes  5 records\njoin   plan    4 windows from 1 slice, out of date\n"
    expect run_command("db show plan") == CommandResult {
      stdout: "start,end,passes.satellite,passes.start,passes.end,"
        + "antennas.antenna,antennas.start,antennas.end\n"
        + "2027-01-07T09:00:00Z,2027-01-07T09:10:00Z,{aqua},{north}\n"
        + "2027-01-07T12:00:00Z,2027-01-07T12:10:00Z,{terra},{south}\n"
        + "2027-01-07T14:00:00.5Z,2027-01-07T14:15:00Z,{noaa},{south}\n".repeat(2),
      stderr: "overlap: the tables have changed since the join plan ran\n",
    }
  })
}

test "quotes, line breaks, repeated rows and the ends of time survive a join" with scenarios {
  forever = "0000-01-01T00:00:00Z,9999-12-31T23:59:59.999999Z"
  odd = "\"two\nlines, \"\"é\"\"\",{forever}"
  with_store(() => {
    _ = output_of("db load a -", "\u{feff}note,start,end\n{odd}\n{odd}\n")
    _ = output_of("db load b -", "start,end\n{forever}\n")
    _ = output_of("db join plan a b --slice-size 1")
    expect output_of("db show plan")
      == "start,end,a.note,a.start,a.end,b.start,b.end\n" + "{forever},{odd},{forever}\n".repeat(2)
  })
}

test "a join that fits in one slice matches the model, in order of start" (
  seed: Int,
  min_minutes: MinMinutes,
) with scenarios {
  tables = random_tables(seed, 3, 12)
  with_store(() => {
    _ = output_of("db join plan {load_all(tables)} --min {min_minutes}m")
    expect_model_windows(tables, min_minutes)
    expect output_of("db show plan").lines()[1..].map(line => line.cut(',').0).is_sorted()
  })
}
