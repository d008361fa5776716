// Joins with --match, run through the real main on a simulated machine.
import random
import server/scenarios { read_file_bytes, run_command }
import ./commands {
  TableCount, expect_model_windows, failure, load_all, minute, output_of, random_cells,
  random_tables, with_store,
}

const passes = """
  satellite,site,band,start,end
  AQUA,kiruna,X,2027-01-07T09:00:00Z,2027-01-07T09:12:00Z
  TERRA,kiruna,S;X,2027-01-07T09:20:00Z,2027-01-07T09:30:00Z
  NOAA,troll,S,2027-01-07T09:40:00Z,2027-01-07T09:50:00Z
  SUOMI,troll,X,2027-01-07T10:00:00Z,2027-01-07T10:10:00Z
  METOP,,S,2027-01-07T10:12:00Z,2027-01-07T10:22:00Z
  GOES,Kiruna,X,2027-01-07T10:24:00Z,2027-01-07T10:34:00Z
  RELAY,kiruna;troll,*,2027-01-07T10:52:00Z,2027-01-07T11:10:00Z
  SWARM,kiruna,S,2027-01-07T11:16:00Z,2027-01-07T11:30:00Z
  """

const antennas = """
  antenna,band,site,start,end
  K1,X; S,kiruna,2027-01-07T08:00:00Z,2027-01-07T12:00:00Z
  T1,S,troll,2027-01-07T08:00:00Z,2027-01-07T11:04:00Z
  """

const staff = """
  name,site,start,end
  Ann,kiruna,2027-01-07T09:02:00Z,2027-01-07T09:35:00Z
  Bo,*,2027-01-07T09:35:00Z,2027-01-07T10:40:00Z
  Cy,troll,2027-01-07T10:50:00Z,2027-01-07T12:00:00Z
  Di,svalbard;kiruna,2027-01-07T11:05:00Z,2027-01-07T11:20:00Z
  """

fn with_sites(scene: fn()) {
  with_store(() => {
    _ = output_of("db load passes -", passes)
    _ = output_of("db load antennas -", antennas)
    _ = output_of("db load staff -", staff)
    scene()
  })
}

const plan = "db join plan passes antennas staff --min 5m"
const matching_lines = "matching band: passes, antennas\nmatching site: passes, antennas, staff\n"

// The line for a window on the sites' day, given the lines that its records were loaded from.
fn window(start: Str, end: Str, pass: Size, antenna: Size, person: Size) -> Text {
  sources = [passes.lines()[pass], antennas.lines()[antenna], staff.lines()[person]]
  "2027-01-07T{start}:00Z,2027-01-07T{end}:00Z,{sources.join(",")}"
}

test "a matched join gives the windows whose records agree, with their cells as loaded"
    with scenarios {
  with_sites(() => {
    expect output_of("{plan} --match site --match band")
      == "{matching_lines}5 windows from 1 slice\n"
    expect output_of("db show plan").lines() == [
      "start,end,passes.satellite,passes.site,passes.band,passes.start,passes.end,"
        + "antennas.antenna,antennas.band,antennas.site,antennas.start,antennas.end,"
        + "staff.name,staff.site,staff.start,staff.end",
      window("09:02", "09:12", pass: 1, antenna: 1, person: 1),
      window("09:20", "09:30", pass: 2, antenna: 1, person: 1),
      window("09:40", "09:50", pass: 3, antenna: 2, person: 2),
      window("10:52", "11:04", pass: 7, antenna: 2, person: 3),
      window("11:05", "11:10", pass: 7, antenna: 1, person: 4),
    ]
  })
}

test "explain says what was matched, even once the tables have changed" with scenarios {
  with_sites(() => {
    _ = output_of("{plan} --match site --match band")
    explained = output_of("db explain plan")
    expect explained.starts_with("{matching_lines}from ")

    _ = output_of("db load antennas -", "start,end\n")
    _ = output_of("db drop staff")
    expect output_of("db explain plan") == explained
  })
}

test "columns are listed in byte order, and their tables in the join's" with scenarios {
  with_store(() => {
    for table in ["a", "b"] {
      _ = output_of("db load {table} -", "é,site,Zone,start,end\n")
    }

    expect output_of("db join plan b a --match é --match site --match Zone")
      == "matching Zone: b, a\nmatching site: b, a\nmatching é: b, a\n0 windows from 1 slice\n"
  })
}

fn lacking(column: Str) -> Text {
  "fewer than two of the join's tables have the column {column}"
}

test "a column that fewer than two tables have is refused, and nothing changes" with scenarios {
  (options, named) = each(
    ("--match site --match satellite", "satellite"),
    ("--match Site", "Site"),
    ("--match name --match site --match bnad", "bnad, or name"),
  )
  with_sites(() => {
    before = read_file_bytes("db/catalog")
    expect run_command("{plan} {options}") == failure(1, lacking(named))
    expect read_file_bytes("db/catalog") == before
  })
}

test "start and end can't be matched" with scenarios {
  column = each("start", "end")
  with_sites(() => {
    expect run_command("{plan} --match site --match {column}").exit_code == 2
  })
}

test "a join that can't start over for lack of a column keeps its old answer" with scenarios {
  with_sites(() => {
    _ = output_of("{plan} --match site --match band")
    before = output_of("db show plan")
    _ = output_of("db load antennas -", antennas.replace("band", "Band"))
    expect run_command("{plan} --match site --match band") == failure(1, lacking("band"))
    expect run_command("db show plan").stdout == before
  })
}

test "a join that starts over finds the columns where they are now" with scenarios {
  with_sites(() => {
    _ = output_of("{plan} --match site --match band")
    _ = output_of("db load staff -", "band,start,end\nX,{minute(0)},{minute(59)}\n")
    expect output_of("{plan} --match site --match band") == """
      matching band: passes, antennas, staff
      matching site: passes, antennas
      2 windows from 1 slice

      """
  })
}

test "the matched columns are part of a join, but their order and repeats aren't" with scenarios {
  with_sites(() => {
    printed = output_of("{plan} --match site --match band")
    before = read_file_bytes("db/catalog")
    expect output_of("{plan} --match band --match site --match band") == printed

    refusal = failure(1, "the join plan has other --match columns: drop it first")
    for options in ["", "--match site", "--match site --match band --match name"] {
      expect run_command("{plan} {options}") == refusal
    }

    expect read_file_bytes("db/catalog") == before
    _ = output_of("db drop plan")
    _ = output_of(plan)
    expect run_command("{plan} --match site") == refusal
  })
}

type ColumnCount = Int where 1 <= it <= 3
type MatchedMinMinutes = Int where 0 <= it <= 2
type MatchedSliceSize = Int where 1 <= it <= 3000

test "a matched join is the join by time with the windows that disagree left out" (
  seed: Int,
  table_count: TableCount,
  column_count: ColumnCount,
  min_minutes: MatchedMinMinutes,
  slice_size: MatchedSliceSize,
) with scenarios {
  tables = random_tables(seed, table_count, 12)
  var rng = random.new(seed)
  columns = List.filled_by(column_count, _ => random_cells(edit rng, tables))
  matches = List.filled_by(column_count, column => "--match c{column}").join(" ")
  with_store(() => {
    request = "{load_all(tables, columns)} --min {min_minutes}m --slice-size {slice_size}"
    _ = output_of("db join plan {request} {matches}")
    expect_model_windows(tables, min_minutes, columns)

    // They keep their order.
    _ = output_of("db join all {request}")
    matched = output_of("db show plan")
    kept = matched.lines()
    all = output_of("db show all")
    expect all.lines().filter(line => kept.has(line)) == kept
  })
}

const licenses = """
  license,satellite,start,end
  L1,AQUA;TERRA,2027-01-01T00:00:00Z,2027-04-01T00:00:00Z
  L2,NOAA; TERRA,2027-01-01T00:00:00Z,2027-04-01T00:00:00Z
  L3,METOP,2027-01-01T00:00:00Z,2027-04-01T00:00:00Z
  """

const licensed_passes = """
  satellite,site,start,end
  TERRA,kiruna,2027-01-07T09:00:00Z,2027-01-07T09:12:00Z
  AQUA,troll,2027-01-07T09:01:00Z,2027-01-07T09:14:00Z
  SUOMI,kiruna,2027-01-07T09:02:00Z,2027-01-07T09:13:00Z
  METOP,troll,2027-01-07T09:30:00Z,2027-01-07T09:40:00Z
  NOAA,troll,2027-01-07T09:55:00Z,2027-01-07T10:10:00Z
  """

const masked_rows: List<Text> = [
  "\"0.0 5.10,troll,\"\"ridge\"\"\n180.0 2.25\",north,kiruna,2027-01-07T09:05:00Z,2027-01-07T09:30:00Z",
  "\"0.0 1.00,kiruna,180.0 3.50\",south,troll,2027-01-07T09:50:00Z,2027-01-07T10:05:00Z",
]

test "windows that start together are in the order of the join's tables" with scenarios {
  (license, pass, antenna) = (licenses.lines(), licensed_passes.lines(), masked_rows)
  with_store(() => {
    _ = output_of("db load licenses -", licenses)
    _ = output_of("db load passes -", licensed_passes)
    _ = output_of("db load antennas -", "mask,antenna,site,start,end\n{antenna.join("\n")}")
    late = "{minute(55)},2027-01-07T10:05:00Z"

    expect output_of("db join any_site licenses passes antennas --match satellite")
      == "matching satellite: licenses, passes\n4 windows from 1 slice\n"
    expect output_of("db show any_site").cut('\n').1 == """
      {minute(5)},{minute(12)},{license[1]},{pass[1]},{antenna[0]}
      {minute(5)},{minute(14)},{license[1]},{pass[2]},{antenna[0]}
      {minute(5)},{minute(12)},{license[2]},{pass[1]},{antenna[0]}
      {late},{license[2]},{pass[5]},{antenna[1]}

      """

    expect output_of("db join plan antennas licenses passes --match site --match satellite") == """
      matching satellite: licenses, passes
      matching site: antennas, passes
      3 windows from 1 slice

      """
    expect output_of("db show plan").cut('\n').1 == """
      {minute(5)},{minute(12)},{antenna[0]},{license[1]},{pass[1]}
      {minute(5)},{minute(12)},{antenna[0]},{license[2]},{pass[1]}
      {late},{antenna[1]},{license[2]},{pass[5]}

      """
  })
}
