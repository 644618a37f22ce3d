// Scans, lookups and their cursors.
import server/scenarios { run_command }
import ../main { printed, refused, rows, stop_early, with_survey }

test "a scan prints what begins with its prefix" with scenarios {
  with_survey(() => {
    expect run_command("scan s") == printed(rows(0, 4))
    expect run_command("scan s f0:9f:c2") == printed(rows(2, 4))
    expect run_command("scan s f0:9f:c2:80/25") == printed(rows(3, 4))
    expect run_command("scan s bits:0") == printed(rows(0, 2))
    expect run_command("scan s bits:01") == printed("")
  })
}

test "a lookup prints one address's observations in the order they were added" with scenarios {
  with_survey(() => {
    late = "00:1a:2b:3c:4d:5e 5 -90\n"
    expect run_command("add s", input: late) == printed("committed batch 2: 1 added\n")
    expect run_command("lookup s 00:1a:2b:3c:4d:5e") == printed(rows(0, 2) + late)
    expect run_command("lookup s 00:1a:2b:3c:4d:5f") == printed("")
  })
}

test "a scan that stops inside one address resumes there, without the newer entries"
    with scenarios {
  with_survey(() => {
    first = stop_early("scan s --limit 1", rows(0, 1))
    expect run_command("add s survey").exit_code == 0

    second = stop_early("resume s {first} --limit 2", rows(1, 3))
    expect run_command("resume s {second} --limit 1") == printed(rows(3, 4))

    // A cursor isn't used up.
    expect run_command("resume s {first}") == printed(rows(1, 4))
  })
}

test "a cursor keeps to its lookup or its prefix" with scenarios {
  with_survey(() => {
    lookup = stop_early("lookup s 001a2b3c4d5e -n 1", rows(0, 1))
    expect run_command("resume s {lookup}") == printed(rows(1, 2))

    unstarted = stop_early("scan s f0:9f:c2:0 -n 0", "")
    expect run_command("resume s {unstarted}") == printed(rows(2, 3))
  })
}

test "the first address and the last are printed like any other" with scenarios {
  with_survey(() => {
    lowest = "00:00:00:00:00:00 -9223372036854775808 -32768\n"
    highest = "ff:ff:ff:ff:ff:ff 9223372036854775807 32767\n"
    expect run_command("add s", input: highest + lowest + highest).exit_code == 0
    expect run_command("scan s") == printed(lowest + rows(0, 4) + highest + highest)
    expect run_command("lookup s 000000000000") == printed(lowest)

    for command in ["lookup s ffffffffffff", "scan s ff", "scan s bits:11111"] {
      token = stop_early("{command} -n 1", highest)
      expect run_command("resume s {token}") == printed(highest)
    }
  })
}

test "a cursor that's damaged or from elsewhere is refused" with scenarios {
  with_survey(() => {
    token = stop_early("scan s -n 1", rows(0, 1))
    expect run_command("add t survey").exit_code == 0
    expect run_command("resume t {token}") == refused(2, "the cursor is from another store")
    expect run_command("resume s {token[2..]}")
      == refused(2, "the cursor is mistyped or incomplete")
  })
}

test "a scan keeps the withdrawals that it began with, however often it's resumed" with scenarios {
  with_survey(() => {
    expect run_command("add s survey").exit_code == 0
    before = stop_early("scan s f0 -n 1", rows(2, 3))
    expect run_command("withdraw s 2").exit_code == 0
    between = stop_early("scan s -n 1", rows(0, 1))
    expect run_command("withdraw s 1").exit_code == 0

    expect run_command("scan s -n 0") == printed("")
    rest = stop_early("resume s {before} -n 2", rows(2, 4))
    expect run_command("resume s {rest}") == printed(rows(3, 4))
    last = stop_early("resume s {between} -n 2", rows(1, 3))
    expect run_command("resume s {last} -n 1") == printed(rows(3, 4))
  })
}
