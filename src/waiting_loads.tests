// Loads that have to wait for another command.
import io
import server/scenarios { HostProcess, main_host, remove_file, start_command, write_file }
import ./commands { minute, output_of, with_store }

// Versions of a feed differ in their number of rows.
fn feed(row_count: Size) -> Text {
  "start,end\n" + "{minute(0)},{minute(1)}\n".repeat(row_count)
}

// Runs `meanwhile` while a slow load keeps the store busy.
fn while_busy<R>(meanwhile: fn() -> R) -> R {
  slow = start_command("db load slow -")
  expect slow.wait_for_exit(1s) is none
  made = meanwhile()
  slow.type_text(feed(0))
  slow.close_input()
  expect slow.wait_for_exit(1m) == 0
  made
}

test "a load that has waited doesn't put back rows that have since been replaced" with scenarios {
  with_store(() => {
    write_file("feed.csv", feed(2))
    load = while_busy(() => {
      waiter = start_command("db load feed feed.csv")
      expect waiter.wait_for_exit(1s) is none
      write_file("new.csv", feed(3))
      main_host().run_function(() => io.rename("new.csv", "feed.csv"))
      waiter
    })

    expect load.wait_for_exit(1m) == 0
    expect output_of("db list") == "table  slow  0 records\ntable  feed  3 records\n"
  })
}

type FileChange = replace | rewrite | remove

type FileChanges = List<FileChange> where 1 <= it.size <= 4

test "however its file changes as it waits, a load reads what's there at its turn" (
  changes: FileChanges,
) with scenarios {
  with_store(() => {
    write_file("feed.csv", feed(10))
    _ = output_of("db load feed feed.csv")

    // One more load is started before each change.
    loads = while_busy(() => {
      var waiters = List<HostProcess>()
      for count, change in changes {
        waiters.push(start_command("db load feed feed.csv"))
        expect waiters[count].wait_for_exit(1s) is none
        match change {
          :rewrite => write_file("feed.csv", feed(2 + count))
          :remove => remove_file("feed.csv")
          :replace => {
            write_file("new.csv", feed(2 + count))
            main_host().run_function(() => io.rename("new.csv", "feed.csv"))
          }
        }
      }

      waiters
    })

    is_missing = changes.last() == :remove
    for load in loads {
      expect (load.wait_for_exit(1m), load.stderr())
        == if is_missing { (3, "overlap: feed.csv: no such file or folder\n") } else { (0, "") }
    }

    row_count = if is_missing { 10 } else { 1 + changes.size }
    expect output_of("db list").starts_with("table  feed  {row_count} records\n")
  })
}
