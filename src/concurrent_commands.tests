// Commands that run at the same time, or wait for each other.
import io
import sim
import tasks
import server/scenarios {
  HostProcess, check_concurrent, main_host, remove_file, run_command, start_command, write_file,
}
import ./commands { expect_model_windows, failure, minute, output_of, with_store }
import ./sample_join { join_command, tables, with_tables }

test "readers don't wait for a writer" with scenarios {
  with_tables(() => {
    _ = output_of(join_command)
    load = start_command("db load t0 -")
    _ = tasks.sleep(1s)
    for command in ["db list", "db explain plan"] { _ = output_of(command) }
    expect_model_windows(tables, 1)
    expect load.exit_code() is none  // It's still waiting for its input.
  })
}

test "a show that has begun gives the whole answer, and doesn't hold up a drop" with scenarios {
  with_tables(() => {
    var operation = 1, whole_count = 0
    loop {
      _ = output_of(join_command)
      whole = run_command("db show plan")
      (shown, dropped_in) = sim.pause_at_file_operation(
        operation,
        1m,
        () => run_command("db show plan"),
        _ => {
          began = Clock.monotonic()
          _ = output_of("db drop plan")
          Clock.monotonic() - began
        },
      )

      expect (dropped_in else break) < 30s
      if shown == whole {
        whole_count += 1
      } else {
        expect whole_count == 0 and shown == failure(1, "there's no join plan")
      }

      operation += 1
    }

    expect whole_count >= 5
  })
}

table Concurrent | arguments: Str {
  init           | "db init"
  load           | "db load t0 new.csv"
  join           | "db join second t0 t1"
  drop_join      | "db drop plan"
  drop_table     | "db drop t1"
  show           | "db show plan"
}

test "two commands at once act as if one ran after the other" (
  first: Concurrent,
  second: Concurrent,
) with scenarios {
  set_time_limit(300s)
  with_tables(() => {
    write_file("new.csv", "start,end\n2027-01-07T09:00:00Z,2027-01-07T09:06:00Z\n")
    _ = output_of("db join plan t0 t1 t2")
    check_concurrent(first.arguments, second.arguments, reads: [
      "db list", "db show plan", "db show second",
    ])
  })
}

// Versions of a feed differ in their number of rows.
fn feed(row_count: Size) -> Text {
  "start,end\n" + "{minute(0)},{minute(1)}\n".repeat(row_count)
}

// Runs `meanwhile` while a slow load keeps the store busy.
fn while_busy<R>(meanwhile: fn() -> R) -> R {
  slow = start_command("db load slow -")
  expect slow.wait_for_exit(1s) is none
  made = meanwhile()
  slow.type_text(feed(0))
  slow.close_input()
  expect slow.wait_for_exit(1m) == 0
  made
}

test "a load that has waited doesn't put back rows that have since been replaced" with scenarios {
  with_store(() => {
    write_file("feed.csv", feed(2))
    load = while_busy(() => {
      waiter = start_command("db load feed feed.csv")
      expect waiter.wait_for_exit(1s) is none
      write_file("new.csv", feed(3))
      main_host().run_function(() => io.rename("new.csv", "feed.csv"))
      waiter
    })

    expect load.wait_for_exit(1m) == 0
    expect output_of("db list") == "table  slow  0 records\ntable  feed  3 records\n"
  })
}

type FileChange = replace | rewrite | remove

type FileChanges = List<FileChange> where 1 <= it.size <= 4

test "however its file changes as it waits, a load reads what's there at its turn" (
  changes: FileChanges,
) with scenarios {
  with_store(() => {
    write_file("feed.csv", feed(10))
    _ = output_of("db load feed feed.csv")

    // One more load is started before each change.
    loads = while_busy(() => {
      var waiters = List<HostProcess>()
      for count, change in changes {
        waiters.push(start_command("db load feed feed.csv"))
        expect waiters[count].wait_for_exit(1s) is none
        match change {
          :rewrite => write_file("feed.csv", feed(2 + count))
          :remove => remove_file("feed.csv")
          :replace => {
            write_file("new.csv", feed(2 + count))
            main_host().run_function(() => io.rename("new.csv", "feed.csv"))
          }
        }
      }

      waiters
    })

    is_missing = changes.last() == :remove
    for load in loads {
      expect (load.wait_for_exit(1m), load.stderr())
        == if is_missing { (3, "overlap: feed.csv: no such file or folder\n") } else { (0, "") }
    }

    row_count = if is_missing { 10 } else { 1 + changes.size }
    expect output_of("db list").starts_with("table  feed  {row_count} records\n")
  })
}
