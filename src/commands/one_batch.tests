// Scans and lookups with --batch.
import io
import server/scenarios { run_command }
import ../main { north, printed, refused, second_radio, stop_early, with_two_radios }

test "a scan or a lookup of one batch prints just what that batch added" with scenarios {
  with_two_radios(() => {
    for batch in ["north", "1", "001"] {
      expect run_command("scan t --batch {batch}") == printed(north.join(""))
    }

    expect run_command("scan t --batch 2") == printed(second_radio.join(""))
    expect run_command("lookup t 001A2B3C4D5E --batch 2") == printed(second_radio[..3].join(""))
    expect run_command("scan t f0:9f:c2:80/25 --batch 1 --limit 1") == printed(north[3])
    expect run_command("scan t --batch idle --limit 0") == printed("")
    expect run_command("lookup t f09fc2ff0000 --batch north --limit 0") == printed("")
  })
}

test "a cursor for one batch keeps to it, whatever is added or withdrawn later" with scenarios {
  with_two_radios(() => {
    unstarted = stop_early("scan t --batch 2 -n 0", "")
    lookup = stop_early("lookup t 001a2b3c4d5e --batch north -n 1", north[0])
    expect run_command("add t north.txt").exit_code == 0
    expect run_command("withdraw t 2").exit_code == 0

    rest = stop_early("resume t {unstarted} -n 2", second_radio[..2].join(""))
    expect run_command("resume t {rest}") == printed(second_radio[2..].join(""))
    expect run_command("resume t {lookup} -n 1") == printed(north[1])
    expect run_command("resume t {lookup} --batch 2").exit_code == 2
  })
}

test "a scan or a lookup of a withdrawn batch is refused" with scenarios {
  with_two_radios(() => {
    for batch in ["north", "idle"] { expect run_command("withdraw t {batch}").exit_code == 0 }
    for command in ["scan t", "scan t ff", "lookup t 001a2b3c4d5e", "lookup t ff:ff:ff:ff:ff:ff"] {
      for batch in ["north", "1", "idle", "3"] {
        for limit in ["", "--limit 0"] {
          expect run_command("{command} --batch {batch} {limit}")
            == refused(2, "that batch was withdrawn")
        }
      }
    }

    expect run_command("scan t --batch 2") == printed(second_radio.join(""))
    expect run_command("scan t ff --batch 2") == printed("")
  })
}

test "a scan of a batch that isn't there is refused" with scenarios {
  with_two_radios(() => {
    command = each("scan t", "lookup t 001a2b3c4d5e")
    for batch in ["North", "0", "4", "{1 << 48}"] {
      expect run_command("{command} --batch {batch}")
        == refused(2, "there's no such batch in this store")
    }

    io.remove_tree("t")
    expect run_command("{command} --batch 1") == refused(1, "there's no store in that folder")
    for batch in ["", "-1", "a/b", "9".repeat(20)] {
      expect run_command("{command} --batch={batch}")
        == refused(2, "no batch can have that number or name")
    }
  })
}
