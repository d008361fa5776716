// A small join of several slices, for the tests that interrupt it, damage it or run beside it.
import sim
import server/scenarios { kill, power_loss, run_command }
import ./commands { load_all, with_store }
import ./model { Interval }

// With this slice size there are several slices, long records, and a slice with several sweeps.
pub const join_command = "db join plan t0 t1 t2 --min 1m --slice-size 400"

pub const tables: List<List<Interval>> = [
  [interval(0, 3), interval(4, 9), interval(9, 12), interval(15, 20)],
  [interval(0, 24), interval(5, 6), interval(8, 16)],
  [interval(1, 5), interval(5, 10), interval(5, 10), interval(11, 22)],
]

pub fn interval(start: Int, end: Int) -> Interval { Interval { start, length: end - start } }

pub fn with_tables(scene: fn()) {
  with_store(() => {
    _ = load_all(tables)
    scene()
  })
}

// The lines of `explain` for the slices that have been committed, without their padding.
pub fn finished_slices() -> List<Text> {
  lines = run_command("db explain plan").stdout.lines().map(line => line.words().list().join(" "))
  lines.filter(line => not line.starts_with("from") and not line.ends_with("pending"))
}

// Returns false if the join ended before it came to that file operation.
pub fn interrupt_join(operation: Int, cuts_power: Bool, command: Str = join_command) -> Bool {
  (_, committed) = sim.pause_at_file_operation(
    operation,
    1m,
    () => run_command(command),
    _ => {
      if cuts_power { power_loss() } else { kill() }
    },
  )

  committed is not none
}

pub fn stop_join_partway() {
  var operation = 10
  while finished_slices().size < 2 {
    expect interrupt_join(operation, cuts_power: false)
    operation += 5
  }
}
