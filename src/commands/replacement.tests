// A store that's moved away and replaced while a command runs.
import io
import sim
import server/scenarios { CommandResult, read_file_bytes, run_command }
import ../main { most_operations, numbered, printed, rows, scanned, with_small_pages, with_survey }

test "a store that's archived during a batch keeps it, and the new one in its place is unharmed"
    with scenarios {
  with_survey(() => {
    late = "ff:ff:ff:ff:ff:ff 5 -90\n"
    expect run_command("add new", input: numbered(0, 1)).exit_code == 0

    // Each batch is paused later than the last, until one has written its page but not the head.
    var batches = 0
    while not io.exists("archive") {
      batches += 1
      (head, pages) = (read_file_bytes("s/head"), read_file_bytes("s/pages"))
      (added, paused) = sim.pause_at_file_operation(
        batches,
        1m,
        () => run_command("add s", input: late),
        _ => {
          if read_file_bytes("s/head") == head and read_file_bytes("s/pages") != pages {
            io.rename("s", "archive")
            io.rename("new", "s")
          }
        },
      )

      expect paused is not none and added == printed("committed batch {batches + 1}: 1 added\n")
    }

    expect run_command("scan s") == printed(numbered(0, 1))
    expect run_command("scan archive") == printed(rows(0, 4) + late.repeat(batches))
  })
}

fn has_writer() -> Bool {
  _lock = io.lock("s/", 0s) catch io.Error { reason: :busy, .. } { return true }
  false
}

fn replace_store() {
  io.rename("s", "archive")
  io.rename("new", "s")
}

// Runs a command on the store "s". Just before one of its file operations, or else after it, that
// store becomes "archive", and one of `numbered(30, 33)` takes its place. Returns what the command
// did, and whether it got to the first store first, by ending or by holding the writers' lock.
fn run_while_replaced(command: Str) -> (CommandResult, Bool) {
  expect run_command("add new", input: numbered(30, 33)).exit_code == 0
  operation = each(1..=most_operations)
  (output, had_lock) = sim.pause_at_file_operation(
    operation,
    1m,
    () => run_command(command),
    _ => {
      is_locked = has_writer()
      replace_store()
      is_locked
    },
  )

  if operation == most_operations { expect had_lock is none }
  if had_lock is none { replace_store() }
  (output, had_lock else true)
}

// So whoever holds the writers' lock while moving a store knows that no batch will follow it.
test "whenever a store is replaced, a batch goes whole to one of the two" with scenarios {
  set_time_limit(120s)
  with_small_pages(() => {
    (added, was_first) = run_while_replaced("add s b")
    (archive, current) = (run_command("scan archive"), run_command("scan s"))
    if added == printed("committed batch 3: 4 added\n") {
      expect was_first
      expect archive == scanned(numbered(0, 8) + numbered(18, 22))
      expect current == scanned(numbered(30, 33))
    } else {
      expect added == printed("committed batch 2: 4 added\n")
      expect archive == scanned(numbered(0, 8))
      expect current == scanned(numbered(30, 33) + numbered(18, 22))
    }
  })
}

test "whenever a store is replaced, a withdrawal goes whole to one of the two" with scenarios {
  set_time_limit(120s)
  with_small_pages(() => {
    (withdrew, was_first) = run_while_replaced("withdraw s 1")
    (archive, current) = (run_command("scan archive"), run_command("scan s"))
    if withdrew == printed("withdrew batch 1: 6 removed\n") {
      expect was_first
      expect archive == scanned(numbered(6, 8)) and current == scanned(numbered(30, 33))
    } else {
      expect withdrew == printed("withdrew batch 1: 3 removed\n")
      expect archive == scanned(numbered(0, 8)) and current == printed("")
    }
  })
}

test "whenever a store is replaced, a reader answers for one of the two" with scenarios {
  set_time_limit(120s)
  with_small_pages(() => {
    (verb, options) = each(("scan", " -n 2"), ("check", ""))
    (output, _) = run_while_replaced("{verb} s{options}")
    expect output.exit_code == 0
    expect ["archive", "s"].any(store => output == run_command("{verb} {store}{options}"))
  })
}
