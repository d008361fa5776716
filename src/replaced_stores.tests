// Stores that are moved, replaced or relinked while a command is changing them or waiting to.
import io
import tasks
import server/scenarios { HostProcess, main_host, start_command, write_file }
import ./commands { output_of }
import ./main as tool

const one_row = "start,end\n2027-01-07T09:00:00Z,2027-01-07T10:00:00Z\n"

fn with_machine(scene: fn()) {
  scenarios.run(tool.main, autostart: false, () => {
    write_file("t.csv", one_row)
    scene()
  })
}

fn make_station(store: Str) {
  for command in ["init", "load a t.csv", "load b t.csv", "join plan a b"] {
    _ = output_of("{store} {command}")
  }
}

// Returns once the command has got as far as it can.
fn start(command: Str) -> HostProcess {
  process = start_command(command)
  expect process.wait_for_exit(1s) is none
  process
}

fn finish(load: HostProcess) -> Int? {
  load.type_text(one_row)
  load.close_input()
  load.wait_for_exit(1m)
}

test "a slow load finishes in its store once that's moved, and leaves the new one alone"
    with scenarios {
  with_machine(() => {
    _ = output_of("db init")
    load = start("db load late -")
    main_host().run_function(() => io.rename("db", "old"))
    make_station("db")
    before = output_of("db list") + output_of("db show plan")

    expect finish(load) == 0
    expect output_of("db list") + output_of("db show plan") == before
    expect output_of("old list") == "table  late  1 record\n"
  })
}
