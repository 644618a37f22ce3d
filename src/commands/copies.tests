// Backups, and copies by hard links.
import file_details
import io
import sim
import server/scenarios { run_command }
import ../main {
  files_of, most_operations, numbered, printed, refused, rows, scanned, stop_early, with_machine,
  with_small_pages, with_survey,
}

const lost_batches = refused(2, "the cursor's scan began with observations that this store lacks")

// Does what `cp -r from to` does.
fn copy_store(from: Str, to: Str) {
  io.make_folders("./{to}")
  for name in ["head", "pages"] { io.copy_file("./{from}/{name}", "./{to}/{name}") }
}

test "a cursor is refused by a backup that lacks a batch, though it's been added to"
    with scenarios {
  with_machine(() => {
    (one, two) = ("00:00:00:00:00:01 1 -50\n", "00:00:00:00:00:02 2 -50\n")
    expect run_command("add s", input: one + two).exit_code == 0
    copy_store("s", "backup")
    expect run_command("add s", input: "00:00:00:00:00:07 7 -50\n").exit_code == 0
    first = stop_early("scan s -n 1", one)
    second = stop_early("resume s {first} -n 1", two)

    copy_store("backup", "s")
    expect run_command("add s", input: "00:00:00:00:00:09 9 -50\n").exit_code == 0
    for token in [first, second] { expect run_command("resume s {token}") == lost_batches }
  })
}

test "a cursor is refused by a backup that lacks a withdrawal that it began with" with scenarios {
  with_survey(() => {
    expect run_command("add s", input: each("", numbered(0, 1))).exit_code == 0
    copy_store("s", "backup")
    expect run_command("withdraw s 2").exit_code == 0
    first = stop_early("scan s -n 1", rows(0, 1))
    second = stop_early("resume s {first} -n 1", rows(1, 2))

    // Making the same withdrawal again doesn't help, just as adding the same lines doesn't.
    for command in ["check backup", "withdraw backup 2", "withdraw backup 1"] {
      expect run_command(command).exit_code == 0
      for token in [first, second] {
        expect run_command("resume backup {token}")
          == refused(2, "the cursor's scan began after a withdrawal that this store lacks")
      }
    }
  })
}

const linked =
  refused(1, "the file of pages has another hard link, so this store needs a real copy of it")

// Does what `cp -al from to` does.
fn copy_by_links(from: Str, to: Str) {
  io.make_folders("./{to}")
  for name in ["head", "pages"] {
    file_details.make_hard_link("./{from}/{name}", "./{to}/{name}")
  }
}

test "neither of two stores that share their pages is added to, until one is gone" with scenarios {
  with_machine(() => {
    expect run_command("add h", input: numbered(0, 1)).exit_code == 0
    copy_by_links("h", "h2")
    expect run_command("add h", input: numbered(1, 2)) == linked
    expect run_command("add h2", input: numbered(2, 3)) == linked
    expect run_command("add h2") == linked
    expect run_command("withdraw h 1") == linked
    for store in ["h", "h2"] {
      expect run_command("scan {store}") == printed(numbered(0, 1))
    }

    io.remove_tree("h2")
    expect run_command("add h", input: numbered(1, 2)) == printed("committed batch 2: 1 added\n")
  })
}

test "whenever a store is copied by links during a batch, no add harms either" with scenarios {
  set_time_limit(120s)
  with_small_pages(() => {
    operation = each(1..=most_operations)
    (added, paused) = sim.pause_at_file_operation(
      operation,
      1m,
      () => run_command("add s b"),
      _ => copy_by_links("s", "twin"),
    )

    if operation == most_operations { expect paused is none }
    if paused is none { copy_by_links("s", "twin") }

    files = (files_of("s"), files_of("twin"))
    expect run_command("add twin a") == linked and run_command("add s a") == linked
    expect (files_of("s"), files_of("twin")) == files

    (without, whole) = (scanned(numbered(0, 8)), scanned(numbered(0, 8) + numbered(18, 22)))
    expect added == linked or added == printed("committed batch 3: 4 added\n")
    expect run_command("scan s") == if added == linked { without } else { whole }
    expect run_command("scan twin")
      == if files.0 == files.1 and added != linked { whole } else { without }
  })
}
