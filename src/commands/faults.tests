// Kills, power losses and disk errors at each file operation.
import io
import server/scenarios { check_all_or_nothing, power_loss, run_command, write_file }
import ../head
import ../main { numbered, printed, scanned, stop_early, with_small_pages, with_survey }

test "a batch that splits pages is all or nothing, whatever fails" with scenarios {
  set_time_limit(120s)
  with_small_pages(() => check_all_or_nothing("add s a", reads: ["scan s"]))
}

test "a batch that splits a page of the real size is all or nothing" with scenarios {
  set_time_limit(120s)
  with_survey(() => {
    write_file("a", numbered(0, 200))
    check_all_or_nothing("add s a", reads: ["scan s"])
  })
}

test "a batch that moves ids from the head to their tree is all or nothing" with scenarios {
  set_time_limit(120s)
  with_small_pages(() => {
    token = stop_early("lookup s 000000000001 -n 1", numbered(1, 2))
    for time in 30..35 {
      expect run_command("add s", input: numbered(time, time + 1)).exit_code == 0
    }

    expect head.decode(io.read("s/head")) is some(saved) and saved.history.recent.size == 3
    check_all_or_nothing("add s b", reads: ["check s", "resume s {token}"])
  })
}

// Running it again has to leave the same state, wherever the first run stopped.
test "a named batch is all or nothing, and safe to retry" with scenarios {
  set_time_limit(120s)
  with_small_pages(() => check_all_or_nothing("add s b --name b", reads: ["scan s", "batches s"]))
}

test "a withdrawal is all or nothing, whatever fails" with scenarios {
  set_time_limit(120s)
  with_small_pages(() => {
    expect run_command("withdraw s 2").exit_code == 0
    token = stop_early("lookup s 000000000000 -n 1", numbered(0, 1))
    check_all_or_nothing("withdraw s 1", reads: ["scan s", "batches s", "resume s {token}"])
  })
}

test "the batch that creates a store is all or nothing" with scenarios {
  set_time_limit(120s)
  with_survey(() => check_all_or_nothing("add t survey", reads: ["scan t"]))
}

// A later batch reuses the pages that the one before it freed, which is only safe if that one's
// head can't be undone.
test "through faults in two batches and a power loss, none is torn or lost" with scenarios {
  set_time_limit(120s)
  with_small_pages(() => {
    token = stop_early("lookup s 000000000001 -n 1", numbered(1, 2))
    (a, b) = simulate(() => (run_command("add s a"), run_command("add s b")))
    power_loss()

    stored = run_command("scan s")
    has_a = stored.stdout.contains(numbered(8, 9))
    has_b = stored.stdout.contains(numbered(18, 19))
    expect (has_a or a.stdout.is_empty()) and (has_b or b.stdout.is_empty())

    var added = numbered(0, 8)
    if has_a { added += numbered(8, 18) }
    if has_b { added += numbered(18, 22) }
    expect stored == scanned(added)
    expect run_command("resume s {token}") == printed(numbered(6, 7))
    expect run_command("check s").exit_code == 0
  })
}

test "a scan on a failing disk gives the whole answer, or a start of it and an error"
    with scenarios {
  set_time_limit(120s)
  with_small_pages(() => {
    whole = scanned(numbered(0, 8))
    output = simulate(() => run_command("scan s"))
    expect whole.stdout.starts_with(output.stdout)

    // The simulation also kills it, which gives 137.
    expect output == whole or output.exit_code is 1 | 137
  })
}
