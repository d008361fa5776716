// The command that drives the engine.
import cli
import io
import settings
import system
import ./catalog { Catalog, Name, Query }
import ./data_files { DataFolder, Writer }
import ./joining
import ./loading
import ./problems { Problem }
import ./progress { Outcome, Progress, Slice, SliceSize }
import ./reports
import ./spans { Instant, Span }
import ./store { Store }
import ./store_folder { StoreFolder }
import ./times
import ./window_lines

// A catalog is never saved between beginning a data file and finishing it.
claim before store.save_catalog(_, _) {
  after DataFolder.create(_, _, _) returned _ { DataFolder.finish returned _ }
}

// These are the only ways to change a file, so the claims in store and data_files cover every one.
claim never uses files except [
  files.read,
  io.Folder.open_to_edit,
  io.Folder.open_or_create,
  io.Folder.lock,
  io.Folder.sync,
  io.Folder.make_folders,
  store.save_catalog,
  DataFolder.create,
  Writer.flush,
  io.File.sync,
  DataFolder.remove,
]

// A path can lead to another store at any moment, so nothing is locked, written or removed by one.
claim never uses files except [
  files.read,
  io.Folder.open_to_edit,
  io.Folder.open_or_create,
  io.Folder.lock,
  io.Folder.sync,
  io.Folder.make_folders,
  io.Folder.create_new,
  io.Folder.stage,
  io.Folder.rename,
  io.Folder.remove,
  io.File.write_at,
  io.File.sync,
]

// This is the only way to be given the catalog, so its claim covers every command.
claim never uses io.read
claim never uses io.Folder.read except [store.try_read_catalog, StoreFolder.fail_if_replaced]

claim never uses DataFolder.remove except [store.remove_unused_files]
claim never uses store.remove_unused_files except [store.open_to_change, Store.commit]
claim never uses store.save_catalog except [store.create, Store.commit]

// This is the only way to finish a slice, so the claims on it cover every one.
claim never uses Progress.finish_next except [joining.take_step]

// Finds the time windows that records from several tables share.
data Options { store: cli.File, command: Command }

type Command =
  | init                                               // make an empty store in the folder STORE
  | load(table: Name, file: cli.FileOrDash)            // make or replace a table from CSV
  | join(name: Name, tables: TableNames, JoinOptions)  // run a join, or resume it
  | show(join: Name, ShowOptions)                      // print a join's windows as CSV
  | explain(join: Name)                                // print a join's slices
  | drop(name: Name)                                   // remove a table or a join
  | list                                               // list the tables and joins

type TableNames = List<Name>
  where it.size >= 2 and Set.of(it).size == it.size, "must be two or more different tables"

type Length = Duration where it >= 0s, "can't be negative"

type MatchedColumns = List<Text>
  where not it.has("start") and not it.has("end"), "can't be start or end"

data JoinOptions {
  matched: MatchedColumns,  // a column that records have to agree on, such as site
  min: Length = 0s,         // the shortest window to report, such as 10m
  // the records to hold in memory, such as 64M
  slice_size: ByteCount = ByteCount { bytes: 32 << 20 },
}

data ByteCount { bytes: SliceSize }

ByteCount is Shown {
  fn text(self) -> Text { "{@bytes}" }
}

ByteCount is FromText {
  misfit = "must be a size such as 64M"

  fn read(text: Str) -> ByteCount? {
    ByteCount { bytes: try SliceSize.of(try settings.SizeBase.binary.parse_size(text)) }
  }
}

data ShowOptions {
  from: Time?,   // only the windows that end after this time
  until: Time?,  // only the windows that start before this time
} where is_in_order(from, until), "--from has to be before --until"

fn is_in_order(from: Time?, until: Time?) -> Bool {
  if from is some(start) and until is some(end) { start.instant < end.instant } else { true }
}

// With neither option there's no period, and with one it's open at the other end.
fn ShowOptions.period(self) -> Span? {
  if @from is none and @until is none { return none }
  Span {
    start: @from?.instant else spans.all_time.start,
    end: @until?.instant else spans.all_time.end,
  }
}

data Time { instant: Instant }

Time is Shown {
  fn text(self) -> Text { "{spans.timestamp(@instant)}" }
}

Time is FromText {
  misfit = "must be a time such as 2027-01-07T09:30:00Z, in whole microseconds and no leap second"

  fn read(text: Str) -> Time? {
    Time { instant: times.parse(text) catch _ { return none } }
  }
}

Options is cli.Cli { store as "STORE", command as "COMMAND" }

JoinOptions is cli.Cli {
  matched as "--match COLUMN", min as "--min LENGTH", slice_size as "--slice-size BYTES"
}

ShowOptions is cli.Cli { from as "--from TIME", until as "--until TIME" }

fn load(folder: Path, name: Name, source: Path?) {
  // The file is opened only once this command has the lock, so it can't be older than the table.
  claim before io.reader_or_stdin(_) { store.open_to_change returned _ }
  claim never uses files except [
    io.reader_or_stdin,
    store.open_to_change,
    Store.commit,
    loading.write_table,
  ]

  var opened = store.open_to_change(folder)
  var input = io.reader_or_stdin(source)
  opened.commit((edit catalog, files) => {
    if catalog.joins.has(name) {
      fail Problem.refused("{name} is a join, so it can't name a table")
    }

    catalog.tables[name] = loading.write_table(edit input, files, catalog.new_file_number())
  })
}

fn join(folder: Path, name: Name, tables: TableNames, options: JoinOptions) {
  matched = Set.of(options.matched).into_list().sorted()

  // Even with no minimum, a window has to have some length.
  query = Query { tables, min_length: max(options.min.micros(), 1), matched }
  var opened = store.open_to_change(folder)
  joining.begin(edit opened, name, query)

  // This comes before the work, so that a table that's been left out is noticed at once.
  if not matched.is_empty() {
    io.write_stdout(reports.matching(opened.catalog.joins[name]))
  }

  joining.run(edit opened, name, options.slice_size.bytes)
  io.write_stdout(reports.summary(opened.catalog.joins[name]) + "\n")
}

spec fn is_after(slice: Slice, period: Span?) -> Bool {
  period is some(wanted) and wanted.end <= slice.span.start
}

fn show(folder: Path, name: Name, period: Span?) {
  // It reads each slice's windows at most once, and in order. With no period, it reads only a
  // finished join.
  claim before DataFolder.each_frame(_, extent, _) {
    last Catalog.join_named(_, asked) returned shown
      and asked == name
      and (every i in shown.progress.outcomes.size..shown.progress.slices.size {
        is_after(shown.progress.slices[i], period)
      })
      and shown.progress.outcomes.get(DataFolder.each_frame.calls.size) is some(outcome)
      and extent == outcome.windows
  }

  // It succeeds only if it found no damage, and left out no slice but those after the period.
  claim if succeeds {
    DataFolder.each_frame never failed
      and last Catalog.join_named(_, _) returned shown
      and every i in DataFolder.each_frame.calls.size..shown.progress.slices.size {
        is_after(shown.progress.slices[i], period)
      }
  }

  claim before window_lines.during(_, wanted) { period == wanted }

  store.with_snapshot(folder, (catalog, files) => {
    shown = catalog.join_named(name)
    outcomes = outcomes_to_show(name, shown.progress, period)
    if not catalog.is_current(shown) {
      io.print_error("overlap: the tables have changed since the join {name} ran")
    }

    io.with_stdout(print => {
      print(reports.header(shown))
      for outcome in outcomes {
        files.each_frame(outcome.windows, lines => {
          wanted = period else return print(lines)
          print(window_lines.during(lines, wanted) else fail files.damage_in(outcome.windows.file))
        })
      }
    })
  })
}

// Refuses if any window that's asked for could be in a slice that isn't finished.
fn outcomes_to_show(name: Name, progress: Progress, period: Span?) -> [Outcome] {
  if period is some(wanted) {
    return progress.outcomes_before(wanted.end) else fail unfinished_period(name, progress)
  }

  if not progress.is_finished() { fail unfinished(name) }
  progress.outcomes
}

fn unfinished(name: Name, advice: Str = "") -> Problem {
  :refused("the join {name} is unfinished: run it again{advice}")
}

fn unfinished_period(name: Name, progress: Progress) -> Problem {
  if progress.outcomes.is_empty() { return unfinished(name) }
  reached = spans.timestamp(progress.slices[progress.outcomes.size].span.start)
  unfinished(name, ", or give an --until no later than {reached}")
}

fn explain(folder: Path, name: Name) {
  catalog = store.latest_catalog(folder)
  explained = catalog.join_named(name)
  io.write_stdout(reports.matching(explained) + reports.slices(explained))
}

fn drop(folder: Path, name: Name) {
  var opened = store.open_to_change(folder)
  opened.commit((edit catalog, _) => catalog.remove(name))
}

fn run(options: Options) {
  // A command opens only one folder to change. `open_or_create` counts too, since it calls this.
  claim io.Folder.open_to_edit.calls.size <= 1

  // No command passes off a change that failed as a success.
  claim if succeeds { Store.commit never failed }
  claim if succeeds and options.command is :load(_, _) | :drop(_) { Store.commit returned _ }

  folder = options.store.path()
  match options.command {
    :init => store.create(folder)
    :load(table, file) => load(folder, table, file.path())
    :join(name, tables, join_options) => join(folder, name, tables, join_options)
    :show(name, show_options) => show(folder, name, show_options.period())
    :explain(name) => explain(folder, name)
    :drop(name) => drop(folder, name)
    :list => io.write_stdout(reports.contents(store.latest_catalog(folder)))
  }
}

fn report(exit_code: u8, message: Str) -> u8 {
  io.report(exit_code, "overlap: {system.unquoted_line(message)}")
}

fn main() -> u8 {
  options = cli.read<Options>("overlap") catch e { return cli.report(e) }
  run(options) catch e {
    return match e {
      Problem(:refused(message)) => report(1, message)
      Problem(:damaged(file)) => report(3, "{file} is damaged")
      Problem(:replaced(name)) => {
        report(3, "{name} was removed or replaced while this command was using it")
      }
      io.Error(failure) => report(3, failure.unquoted())
    }
  }

  0
}
