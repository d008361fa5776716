// The command that drives the engine.
import cli
import io
import system
import ./catalog { Name }
import ./loading
import ./problems { Problem }
import ./reports
import ./store

// Finds the time windows that records from several tables share.
data Options { store: cli.File, command: Command }

type Command =
  | init                                     // make an empty store in the folder STORE
  | load(table: Name, file: cli.FileOrDash)  // make or replace a table from CSV
  | list                                     // list the tables

Options is cli.Cli { store as "STORE", command as "COMMAND" }

fn load(folder: Path, name: Name, source: Path?) {
  var input = io.reader_or_stdin(source)
  var opened = store.open_to_change(folder)
  opened.commit((edit catalog, files) => {
    catalog.tables[name] = loading.write_table(edit input, files, catalog.new_file_number())
  })
}

fn run(options: Options) {
  folder = options.store.path()
  match options.command {
    :init => store.create(folder)
    :load(table, file) => load(folder, table, file.path())
    :list => io.write_stdout(reports.contents(store.read_catalog(folder)))
  }
}

fn report(exit_code: u8, message: Str) -> u8 {
  io.report(exit_code, "overlap: {system.unquoted_line(message)}")
}

fn main() -> u8 {
  options = cli.read<Options>("overlap") catch e { return cli.report(e) }
  run(options) catch e {
    return match e {
      Problem(:refused(message)) => report(1, message)
      Problem(:damaged(file)) => report(3, "{file} is damaged")
      io.Error(failure) => report(3, failure.unquoted())
    }
  }

  0
}
