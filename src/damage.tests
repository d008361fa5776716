// Stores whose files have been changed, cut short, misplaced or lost.
import server/scenarios { CommandResult, read_file_bytes, remove_file, run_command, write_file }
import ./commands {
  bytes_of, expect_model_windows, failure, minute, output_of, part_of, period_options,
}
import ./frames
import ./sample_join { join_command, stop_join_partway, tables, with_tables }

data Frame { file: Text, at: Size, bytes: List<u8> }

fn frames_in(file: Str) -> List<Frame> {
  var found = List<Frame>(), at = Size(0)
  contents = bytes_of(file)
  while frames.size_of_first(contents[at..], contents.size - at) is some(size) {
    found.push(Frame { file, at, bytes: contents[at..at + size] })
    at += size
  }

  found
}

// Writes a frame over another of the same size, in any of the files, and returns that file's name.
fn misplace_a_frame(names: [Text], choice: u16) -> Text {
  all = names.flat_map(name => frames_in(name))
  var moves = List<Frame>()
  for lost in all {
    for other in all {
      if other.bytes.size == lost.bytes.size and other.bytes != lost.bytes {
        moves.push(Frame { ..lost, bytes: other.bytes })
      }
    }
  }

  moved = moves[Int(choice) % moves.size]
  held = bytes_of(moved.file)
  write_file(moved.file, concat([
    held[..moved.at],
    moved.bytes,
    held[moved.at + moved.bytes.size..],
  ]))
  moved.file
}

type Harm = flip_a_bit | cut_short | remove | misplace_a_frame

// Harms one of the store's files, and returns its name.
fn harm_a_file(file_choice: u8, harm: Harm, position: u16) -> Text {
  all_names = List.filled_by(30, n => "db/data/{n}.frames") + ["db/catalog"]
  names = all_names.filter(name => read_file_bytes(name) is some(held) and not held.is_empty())
  name = names[Int(file_choice) % names.size]
  var contents = bytes_of(name)
  at = Int(position) % contents.size
  match harm {
    :flip_a_bit => {
      contents[at] ^= 1
      write_file(name, contents)
    }
    :cut_short => write_file(name, contents[..at])
    :remove => remove_file(name)
    :misplace_a_frame => return misplace_a_frame(names, position)
  }

  name
}

test "harm to any file is reported, and never changes the answer" (
  position: u16,
  harm: Harm,
  file_choice: u8,
) with scenarios {
  with_tables(() => {
    _ = output_of(join_command)
    name = harm_a_file(file_choice, harm, position)

    // Between them, these two read every file.
    results = [run_command("db show plan"), run_command("db join other t0 t1 t2")]
    expect results.any(result => result.exit_code == 3 and result.stderr.contains(name))
    if results[0].exit_code == 0 { expect_model_windows(tables, 1) }
  })
}

test "harm to an unfinished join never changes the answer" (
  position: u16,
  harm: Harm,
  file_choice: u8,
) with scenarios {
  with_tables(() => {
    stop_join_partway()
    name = harm_a_file(file_choice, harm, position)

    // The join may have no more use for the harmed bytes. Otherwise the first to read them says so.
    results = [run_command(join_command), run_command("db show plan")]
    if results.first_where(result => result.exit_code != 0) is some(stopped) {
      expect stopped.exit_code == 3 and stopped.stderr.contains(name) and results[1].exit_code != 0
    } else {
      expect_model_windows(tables, 1)
    }
  })
}

test "harm to any file never changes a period's windows unreported" (
  position: u16,
  harm: Harm,
  file_choice: u8,
) with scenarios {
  with_tables(() => {
    _ = output_of(join_command)
    expected = part_of(output_of("db show plan"), 8, 12)
    name = harm_a_file(file_choice, harm, position)
    shown = run_command("db show plan{period_options(8, 12)}")
    expect shown == CommandResult { stdout: expected }
      or (shown.exit_code == 3
        and shown.stderr.contains(name)
        and expected.starts_with(shown.stdout))
  })
}

test "a record that's written over its neighbor is reported, and not joined twice" with scenarios {
  with_tables(() => {
    held = bytes_of("db/data/1.frames")
    size = held.size / tables[0].size
    write_file("db/data/1.frames", concat([held[..size], held[..size], held[2 * size..]]))
    expect run_command(join_command) == failure(3, "db/data/1.frames is damaged")
  })
}

test "a data file from another store is reported, even with the same name and size" with scenarios {
  with_tables(() => {
    _ = output_of("other init")
    rows = List.filled_by(4, id => "{id},{minute(id)},{minute(30)}\n").join("")
    _ = output_of("other load t0 -", "id,start,end\n{rows}")
    expect bytes_of("other/data/1.frames").size == bytes_of("db/data/1.frames").size
    write_file("db/data/1.frames", bytes_of("other/data/1.frames"))
    expect run_command(join_command) == failure(3, "db/data/1.frames is damaged")
  })
}

test "show reports a lost data folder, and doesn't say that there's no store" with scenarios {
  with_tables(() => {
    _ = output_of(join_command)
    write_file("copy/catalog", bytes_of("db/catalog"))
    expect run_command("copy show plan") == failure(3, "copy/data/: no such file or folder")
  })
}

test "with half of a store lost, each command works as before or reports damage" with scenarios {
  kept = each("catalog", "data")
  command = each(
    "init",
    "load t0 new.csv",
    "join plan t0 t1",
    "join second t0 t1",
    "show plan",
    "explain plan",
    "drop plan",
    "list",
  )
  with_tables(() => {
    write_file("new.csv", "start,end\n")
    _ = output_of("db join plan t0 t1")
    for name in List.filled_by(4, n => "data/{n + 1}.frames") + ["catalog"] {
      if name.starts_with(kept) { write_file("copy/{name}", bytes_of("db/{name}")) }
    }

    result = run_command("copy {command}")
    expect result.exit_code == 3 or result == run_command("db {command}")
  })
}
