// These tests run the real main on a simulated machine.
import server/scenarios { CommandResult, check_all_or_nothing, read_file, run_command, write_file }

fn with_machine(scene: fn()) { scenarios.run(main, autostart: false, scene) }

// Runs a command that has to succeed, and returns what it printed.
fn output_of(arguments: Str, input: Str = "") -> Text {
  result = run_command(arguments, input: input)
  expect (result.exit_code, result.stderr) == (0, "")
  result.stdout
}

fn failure(exit_code: Int, message: Str) -> CommandResult {
  CommandResult { exit_code, stderr: "overlap: {message}\n" }
}

test "init makes an empty store, and can be repeated" with scenarios {
  with_machine(() => {
    expect run_command("db list") == failure(1, "there's no store in db: run init first")
    expect output_of("db init") == "" and output_of("db init") == ""
    expect output_of("db list") == ""
  })
}

test "init happens wholly or not at all" with scenarios {
  with_machine(() => check_all_or_nothing("db init", reads: ["db list"]))
}

test "init doesn't replace a catalog that's lost or damaged" with scenarios {
  with_machine(() => {
    write_file("db/data/1.frames", "records")
    expect run_command("db init") == failure(3, "db/catalog is damaged")
    write_file("db/catalog", "something else")
    expect run_command("db init") == failure(3, "db/catalog is damaged")
    expect read_file("db/catalog") == "something else"
  })
}
