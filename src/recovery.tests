// Recovery from kills, power cuts and failing disks.
import sim
import tasks
import server/scenarios {
  CommandResult, check_all_or_nothing, kill, power_loss, read_file_bytes, run_command, write_file,
}
import ./commands {
  expect_model_windows, failure, load_all, minute, output_of, part_of, period_options, with_machine,
}
import ./model { Cells, Interval }
import ./sample_join {
  finished_slices, interrupt_join, interval, join_command, stop_join_partway, tables, with_tables,
}

// `show` has to give the whole answer, or none of it.
fn expect_whole_or_refused() {
  shown = run_command("db show plan")
  if shown.exit_code == 0 {
    expect_model_windows(tables, 1)
  } else {
    expect shown == failure(1, "there's no join plan")
      or shown == failure(1, "the join plan is unfinished: run it again")
  }
}

test "whatever interrupts a join and its retry, the next run gives each window once"
    with scenarios {
  set_time_limit(300s)
  with_tables(() => {
    simulate(() => {
      if run_command(join_command).exit_code != 0 { _ = run_command(join_command) }
    })

    expect_whole_or_refused()
    _ = output_of(join_command)
    power_loss()
    expect_model_windows(tables, 1)
  })
}

test "a join that's stopped again and again keeps its slices and gives the same answer"
    with scenarios {
  set_time_limit(300s)
  cuts_power = each(false, true)
  with_tables(() => {
    _ = output_of(join_command)
    uninterrupted = output_of("db show plan")
    _ = output_of("db drop plan")

    var operation = 1, slices = List<Text>(), stops_partway = 0
    while interrupt_join(operation, cuts_power) {
      expect_whole_or_refused()
      now = finished_slices()
      expect now.size >= slices.size and now[..slices.size] == slices
      stops_partway += Int(now.size > slices.size)
      slices = now
      operation += 1
    }

    expect stops_partway >= 3
    expect output_of("db show plan") == uninterrupted
  })
}

test "a matched join that's stopped again and again gives the same answer" with scenarios {
  set_time_limit(300s)
  cuts_power = each(false, true)
  sites: Cells = [["a;b", "a", "*", "b"], ["b;a", "b", "*"], ["a;b", "a", "b", "a"]]
  command = "{join_command} --match c0"
  with_tables(() => {
    _ = load_all(tables, [sites])
    printed = output_of(command)
    expect_model_windows(tables, 1, [sites])
    uninterrupted = output_of("db show plan")
    _ = output_of("db drop plan")

    var operation = 1, stops_partway = 0
    while interrupt_join(operation, cuts_power, command) {
      if output_of("db list").contains("unfinished") {
        expect run_command(join_command).stderr.contains("drop it first")
        stops_partway += 1
      }

      operation += 1
    }

    expect stops_partway >= 3
    expect output_of(command) == printed and output_of("db show plan") == uninterrupted
  })
}

test "a resumed join doesn't redo its committed slices, even with another slice size"
    with scenarios {
  slice_size = each("1", "1G")
  with_tables(() => {
    stop_join_partway()
    committed = finished_slices()
    expect output_of("db list").contains("unfinished")
    _ = output_of("db join plan t0 t1 t2 --min 1m --slice-size {slice_size}")
    expect finished_slices()[..committed.size] == committed
    expect_model_windows(tables, 1)
  })
}

test "a join that's resumed after a table was replaced doesn't mix the two" with scenarios {
  with_tables(() => {
    stop_join_partway()
    replaced: List<List<Interval>> = [[interval(2, 23)], tables[1], tables[2]]
    _ = load_all(replaced[..1])
    _ = output_of(join_command)
    expect_model_windows(replaced, 1)
  })
}

// A period has to be shown whole if the committed slices reach its end, and otherwise not at all.
// Returns how many windows were shown.
fn expect_periods_so_far(whole: Str) -> Int {
  explained = run_command("db explain plan")
  if explained.exit_code != 0 { return 0 }
  pending = explained.stdout.lines().first_where(line => line.ends_with("pending"))
  reached = pending.map(line => line.cut(' ').0)
  advice = if reached is some(time) and time != "-" {
    ", or give an --until no later than {time}"
  } else {
    ""
  }

  periods: List<(Int?, Int?)> = [(none, 5), (2, 6), (8, 9), (8, 12), (17, 30), (3, none)]
  var window_count = 0
  for (from, until) in periods {
    shown = run_command("db show plan{period_options(from, until)}")
    if reached is some(time) and not (until is some(end) and time != "-" and minute(end) <= time) {
      expect shown == failure(1, "the join plan is unfinished: run it again{advice}")
    } else {
      expect shown == CommandResult { stdout: part_of(whole, from, until) }
      window_count += shown.stdout.lines().size - 1
    }
  }

  window_count
}

// A join keeps `show` out while it removes unused files, so a pause just then holds up both. This
// says whether that happened, and if so lets the join end.
fn is_show_held_up() -> Bool {
  began = Clock.monotonic()
  _ = run_command("db show plan --until {minute(5)}")
  if Clock.monotonic() - began < 1s { return false }
  _ = tasks.sleep(1m)
  true
}

type Interruption = pause | kill | power_cut

test "a running or stopped join shows just the periods that it has got through" with scenarios {
  set_time_limit(300s)
  interruption = each(Interruption.all)
  with_tables(() => {
    _ = output_of(join_command)
    whole = output_of("db show plan")
    var operation = 1, held_up_count = 0, early_counts = Set<Int>()
    loop {
      _ = run_command("db drop plan")
      (joined, seen) = sim.pause_at_file_operation(
        operation,
        2s,  // After a long pause, the join's own file operation would time out.
        () => run_command(join_command),
        _ => {
          if interruption is :kill { kill() }
          if interruption is :power_cut { power_loss() }
          (is_show_held_up(), expect_periods_so_far(whole))
        },
      )

      (is_held_up, window_count) = seen else break
      held_up_count += Int(is_held_up)
      early_counts.add(window_count)
      if interruption is :pause { expect joined.exit_code == 0 }
      operation += 1
    }

    expect early_counts.size >= 4
    expect if interruption is :pause { held_up_count < operation / 5 } else { held_up_count == 0 }
  })
}

test "drop happens wholly or not at all" with scenarios {
  name = each("plan", "t0")
  with_tables(() => {
    _ = output_of(join_command)
    check_all_or_nothing("db drop {name}", reads: ["db list", "db show plan"])
  })
}

test "other commands leave an unfinished join's files alone" with scenarios {
  with_tables(() => {
    stop_join_partway()
    _ = output_of("db join other t1 t2 --slice-size 200")
    _ = output_of("db drop other")
    _ = output_of(join_command)
    expect_model_windows(tables, 1)
  })
}

test "the next writer removes what a killed one left, even if it changes nothing" with scenarios {
  with_tables(() => {
    _ = output_of(join_command)
    write_file("db/data/999.frames", "left behind")
    _ = output_of(join_command)
    expect read_file_bytes("db/data/999.frames") is none
  })
}

test "a store outlasts a power cut once init has succeeded, even after a killed init"
    with scenarios {
  past_the_end = 60
  operation = each(1..=past_the_end)
  with_machine(() => {
    (_, killed) =
      sim.pause_at_file_operation(operation, 1m, () => run_command("db init"), _ => kill())
    expect operation < past_the_end or killed is none
    _ = output_of("db init")
    power_loss()
    expect output_of("db list") == ""
  })
}

test "a table that list has shown outlasts a power cut, even if its load was killed"
    with scenarios {
  past_the_end = 80
  operation = each(1..=past_the_end)
  with_tables(() => {
    write_file("new.csv", "start,end\n")
    (_, killed) = sim.pause_at_file_operation(
      operation,
      1m,
      () => run_command("db load new new.csv"),
      _ => kill(),
    )
    expect operation < past_the_end or killed is none
    listed = output_of("db list")
    power_loss()
    expect output_of("db list") == listed
  })
}
