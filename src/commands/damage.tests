// What `add` does to a store that's damaged.
import io
import sim
import server/scenarios { run_command, write_file }
import ../main {
  files_of, most_operations, numbered, printed, refused, with_machine, with_small_pages,
}

test "an add that's refused for an old head leaves the batches for the right one" with scenarios {
  with_machine(() => {
    expect run_command("add s", input: numbered(0, 1)).exit_code == 0
    old_head = io.read("s/head")
    expect run_command("add s", input: numbered(1, 2)).exit_code == 0
    expect run_command("add s", input: numbered(2, 3)).exit_code == 0
    right_head = io.read("s/head")

    write_file("s/head", old_head)
    expect run_command("add s", input: numbered(3, 4))
      == refused(3, "the store is damaged: page 0 has the wrong checksum")

    write_file("s/head", right_head)
    expect run_command("check s").exit_code == 0
    expect run_command("scan s") == printed(numbered(0, 3))
  })
}

test "an add leaves files that aren't a store's as they are" with scenarios {
  with_machine(() => {
    write_file("s/head", "not a head\n")
    write_file("s/pages", "not a page\n")
    before = files_of("s")
    expect run_command("add s", input: "00:00:00:00:00:01 1 -50\n")
      == refused(3, "the store is damaged: the head can't be decoded")
    expect files_of("s") == before
  })
}

test "if pages go bad during a batch, it reports damage only while it has changed nothing"
    with scenarios {
  set_time_limit(120s)
  with_small_pages(() => {
    junk = List.filled(io.read("s/pages").size, u8(7))
    before = files_of("s")
    (added, spoiled) = sim.pause_at_file_operation(
      each(1..=most_operations),
      1m,
      () => run_command("add s b"),
      _ => io.open_to_write("s/pages").write_at(0, junk),
    )

    if added.exit_code == 3 {
      expect spoiled is not none and files_of("s") == (before.0, junk)
    } else {
      expect added == printed("committed batch 3: 4 added\n")
        or added == refused(1, "\"s/pages\": it has changed since it was read")
    }
  })
}
