// Stores that are moved, replaced or relinked while a command is changing them or waiting to.
import file_details
import io
import sim
import server/scenarios {
  CommandResult, HostProcess, main_host, run_command, start_command, write_file,
}
import ./commands { failure, one_row, output_of, with_machine }

fn with_table_file(scene: fn()) {
  with_machine(() => {
    write_file("t.csv", one_row)
    scene()
  })
}

fn make_station(store: Str) {
  for command in ["init", "load a t.csv", "load b t.csv", "join plan a b"] {
    _ = output_of("{store} {command}")
  }
}

// Returns once the command has got as far as it can.
fn start(command: Str, input: [u8]? = none) -> HostProcess {
  process = start_command(command, piped_input: input)
  expect process.wait_for_exit(1s) is none
  process
}

fn finish(load: HostProcess) -> Int? {
  load.type_text(one_row)
  load.close_input()
  load.wait_for_exit(1m)
}

test "a slow load finishes in its store once that's moved, and leaves the new one alone"
    with scenarios {
  with_table_file(() => {
    _ = output_of("db init")
    load = start("db load late -")
    main_host().run_function(() => io.rename("db", "old"))
    make_station("db")
    before = output_of("db list") + output_of("db show plan")

    expect finish(load) == 0
    expect output_of("db list") + output_of("db show plan") == before
    expect output_of("old list") == "table  late  1 record\n"
  })
}

const replaced = failure(3, "db was removed or replaced while this command was using it")

// Every file below the folder, by its name there.
fn files_in(folder: Str) -> Map<Text, List<u8>> {
  main_host().edit_disk(disk => {
    var found = Map<Text, List<u8>>()
    for path, contents in disk.files {
      if path.strip_prefix("{folder}/") is some(name) { found["{name}"] = contents }
    }

    found
  })
}

fn write_files(folder: Str, files: Map<Text, List<u8>>) {
  for name, contents in files { write_file("{folder}/{name}", contents) }
}

// What `list` and `show` print.
fn answers_of(store: Str) -> List<Text> {
  [output_of("{store} list"), run_command("{store} show plan").stdout]
}

// The files of a store with more in it than `make_station` gives, and other data in each.
fn other_store() -> Map<Text, List<u8>> {
  make_station("other")
  for name in ["c", "d"] { _ = output_of("other load {name} t.csv") }
  files_in("other")
}

type Swap = move | relink | remove

// Makes db a store with these files, and clears away what an earlier swap left.
fn Swap.prepare(self, files: Map<Text, List<u8>>) {
  main_host().run_function(() => {
    for name in ["db", "old", "new"] { io.remove_tree("./{name}") }
    if self is :relink { file_details.make_symlink("old", "db") }
  })

  write_files(if self is :relink { "old" } else { "db" }, files)
}

fn Swap.new_folder(self) -> Text {
  if self is :relink { "new" } else { "db" }
}

// Has db lead to a store with these files. The one that was there is now old, if it's anywhere.
fn Swap.make(self, files: Map<Text, List<u8>>) {
  main_host().run_function(() => {
    match self {
      :move => io.rename("db", "old")
      :remove => io.remove_tree("db")
      :relink => {
        io.remove("db")
        file_details.make_symlink("new", "db")
      }
    }
  })

  write_files(@new_folder(), files)
}

const changes: List<Text> = ["init", "load a -", "join second a b", "drop plan"]

test "whenever a store is swapped, a command changes only the one that it began with"
    with scenarios {
  set_time_limit(300s)
  swap = each(Swap.all)
  change = changes[each(0..changes.size)]
  is_copy = each(false, true)
  with_table_file(() => {
    make_station("first")
    first = files_in("first")
    second = if is_copy { first } else { other_store() }
    expected = run_command("first {change}", input: one_row)
    changed = answers_of("first")

    // Its first operation is the one that finds the store.
    var operation = 2
    loop {
      swap.prepare(first)
      (result, swapped) = sim.pause_at_file_operation(
        operation,
        2s,
        () => run_command("db {change}", input: one_row),
        _ => swap.make(second),
      )

      if swapped is none { break }
      expect files_in(swap.new_folder()) == second
      if swap is :remove {
        expect result == expected or (result.exit_code, result.stderr) == (3, replaced.stderr)
      } else {
        expect result == expected and answers_of("old") == changed
      }

      operation += 1
    }

    expect operation > 5
  })
}

test "a command that's waiting when its store is swapped keeps to that store" with scenarios {
  swap = each(Swap.all)
  change = changes[each(0..changes.size)]
  with_table_file(() => {
    make_station("first")
    first = files_in("first")
    swap.prepare(first)
    load = start("db load late -")
    waiter = start("db {change}", one_row.bytes)
    swap.make(first)

    exit_codes = (finish(load), waiter.wait_for_exit(1m))
    expect files_in(swap.new_folder()) == first
    if swap is :remove {
      expect exit_codes == (3, 3)
      expect load.stderr() == replaced.stderr and waiter.stderr() == replaced.stderr
    } else {
      for command in ["load late t.csv", change] { _ = output_of("first {command}", one_row) }
      expect exit_codes == (0, 0) and answers_of("old") == answers_of("first")
    }
  })
}

// Ways to restore a backup that leave the store's own folder where it is.
type Restore = into_emptied_folder | in_place_of_files | over_files

test "a backup that's restored into a busy store's folder is left as it was" with scenarios {
  restore = each(Restore.all)
  change = changes[each(1..changes.size)]
  is_of_other_store = each(false, true)
  with_table_file(() => {
    make_station("db")
    backup = if is_of_other_store { other_store() } else { files_in("db") }
    _ = output_of("db load newer t.csv")
    load = start("db load late -")
    waiter = start("db {change}", one_row.bytes)
    main_host().run_function(() => {
      if restore is :into_emptied_folder { io.remove_tree("db/data") }
      if restore is :in_place_of_files {
        for name in io.list_names("db/data") { io.remove("db/data/{name}") }
      }
    })

    write_files("db", backup)
    restored = files_in("db")
    expect (finish(load), waiter.wait_for_exit(1m)) == (3, 3)
    expect load.stderr() == replaced.stderr and waiter.stderr() == replaced.stderr
    expect files_in("db") == restored
  })
}

test "a load isn't committed if a restore took its file, even with the same catalog"
    with scenarios {
  is_removed = each(false, true)
  with_table_file(() => {
    make_station("db")
    before = answers_of("db")
    load = start("db load late -")
    if is_removed {
      main_host().run_function(() => io.remove("db/data/4.frames"))
    } else {
      write_file("db/data/4.frames", "from the backup")
    }

    expect finish(load) == 3 and load.stderr() == replaced.stderr
    expect answers_of("db") == before
  })
}

test "a store's catalog and data folder can be links to other names in it" with scenarios {
  with_table_file(() => {
    make_station("db")
    main_host().run_function(() => {
      io.rename("db/data", "db/files")
      io.rename("db/catalog", "db/index")
      file_details.make_symlink("files", "db/data")
      file_details.make_symlink("index", "db/catalog")
    })

    for change in changes { _ = output_of("db {change}", one_row) }
    expect output_of("db show second").lines().size == 2
    expect files_in("db").keys().sorted()
      == ["files/2.frames", "files/4.frames", "files/5.frames", "index"]
  })
}
