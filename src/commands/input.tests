// How `add` reads the lines of a batch.
import io
import server/scenarios { CommandResult, run_command, write_file }
import ../main { printed, refused, rows, with_machine, with_survey }

test "a batch with a bad line stores nothing" with scenarios {
  with_survey(() => {
    expect run_command("add s", input: "000000000001 1 1\n\n000000000002 1\n")
      == refused(2, "line 3: expected ADDRESS TIME SIGNAL")
    expect run_command("scan s") == printed(rows(0, 4))
  })
}

test "a line of only spaces is skipped too" with scenarios {
  with_survey(() => {
    expect run_command("add s", input: " \t\r\n000000000001 1 1\r\n")
      == printed("committed batch 2: 1 added\n")
  })
}

fn cut_short(line_number: Int) -> CommandResult {
  refused(2, "line {line_number}: there's no newline at its end, so it may be cut short")
}

test "a last line with no newline refuses the batch, unless it's blank" with scenarios {
  with_machine(() => {
    (one, two) = ("00:00:00:00:00:01 1 -50\n", "00:00:00:00:00:02 2 -61\n")
    expect run_command("add s", input: one + "00:00:00:00:00:02 2 -6") == cut_short(2)
    expect run_command("scan s") == refused(1, "there's no store in that folder")

    expect run_command("add s", input: "00:00:00:00:00:02 2 -61\r\n{one}{two}  ")
      == printed("committed batch 1: 3 added\n")
    expect run_command("add s", input: "00:00:00:00:00:03 3 -70\n\n00:00:00:00:00:04 4 -71\r")
      == cut_short(3)
    expect run_command("add s", input: "") == printed("committed batch 2: 0 added\n")

    write_file("survey.txt", "f0:9f:c2:00:00:01 1700000003 -70")
    expect run_command("add s survey.txt") == cut_short(1)
    expect run_command("scan s") == printed(one + two + two)
  })
}

test "wherever the input is cut, it's refused or just its whole lines are stored" with scenarios {
  set_time_limit(120s)
  lines = ["000000000001 17 -50\n", "000000000002 18 -61 \r\n", "\t\r\n", " 000000000003 19 127\n"]
  stored = ["00:00:00:00:00:01 17 -50\n", "00:00:00:00:00:02 18 -61\n", ""]
  whole = each(0..lines.size)
  rest = lines[whole][..each(0..lines[whole].size)]
  input = lines[..whole].join("") + rest

  with_machine(files: [("cut", input)], () => {
    added = if each(true, false) { run_command("add s cut") } else { run_command("add s", input) }
    if rest.is_blank() {
      expect added.exit_code == 0 and run_command("scan s") == printed(stored[..whole].join(""))
    } else {
      expect added == cut_short(whole + 1) and not io.exists("s")
    }
  })
}

test "a byte-order mark is skipped, but only at the start" with scenarios {
  with_survey(() => {
    (mark, line) = ("\u{feff}", "000000000001 1 1\n")
    expect run_command("add s", input: mark + line) == printed("committed batch 2: 1 added\n")
    expect run_command("add s", input: mark) == printed("committed batch 3: 0 added\n")
    expect run_command("add s", input: line + mark + line)
      == refused(2, "line 2: the address isn't 48 bits of hex, as in aa:bb:cc:dd:ee:ff")
  })
}
