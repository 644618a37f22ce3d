// These tests run the real main on a simulated machine.
import file_details
import io
import server/scenarios {
  CommandResult, check_all_or_nothing, check_concurrent, power_loss, read_file_bytes, run_command,
  start_command, write_file,
}
import sim
import ./head { Head }
import ./samples { three_slots }

const survey = """
  f0:9f:c2:00:00:01 1700000003 -70
  00:1a:2b:3c:4d:5e 1700000002 -61

  F0-9F-C2-80-00-00 1700000001 -48
  001a2b3c4d5e 1700000000 -63

  """

const by_address = [
  "00:1a:2b:3c:4d:5e 1700000002 -61\n",
  "00:1a:2b:3c:4d:5e 1700000000 -63\n",
  "f0:9f:c2:00:00:01 1700000003 -70\n",
  "f0:9f:c2:80:00:00 1700000001 -48\n",
]

// Runs a test's commands on a machine that has the survey in the store "s".
fn with_survey(scene: fn()) {
  scenarios.run(main, autostart: false, files: [("survey", survey)], () => {
    expect run_command("add s survey") == printed("committed batch 1: 4 added\n")
    scene()
  })
}

fn printed(stdout: Str) -> CommandResult { CommandResult { stdout } }

fn refused(exit_code: Int, message: Str) -> CommandResult {
  CommandResult { exit_code, stderr: "apradix: {message}\n" }
}

fn rows(from: Int, to: Int) -> Text { by_address[from..to].join("") }

test "a scan prints what begins with its prefix" with scenarios {
  with_survey(() => {
    expect run_command("scan s") == printed(rows(0, 4))
    expect run_command("scan s f0:9f:c2") == printed(rows(2, 4))
    expect run_command("scan s f0:9f:c2:80/25") == printed(rows(3, 4))
    expect run_command("scan s bits:0") == printed(rows(0, 2))
    expect run_command("scan s bits:01") == printed("")
  })
}

test "a lookup prints one address's observations in the order they were added" with scenarios {
  with_survey(() => {
    late = "00:1a:2b:3c:4d:5e 5 -90\n"
    expect run_command("add s", input: late) == printed("committed batch 2: 1 added\n")
    expect run_command("lookup s 00:1a:2b:3c:4d:5e") == printed(rows(0, 2) + late)
    expect run_command("lookup s 00:1a:2b:3c:4d:5f") == printed("")
  })
}

test "a check prints the store's size" with scenarios {
  with_survey(() => {
    expect run_command("add s survey").exit_code == 0
    expect run_command("check s")
      == printed("batches 2\nobservations 8\nlevels 1\nused-pages 2\nfree-pages 2\n")
  })
}

test "a listing has each batch's count and its least and greatest times" with scenarios {
  with_survey(() => {
    (least, most) = (Int.min_value(), Int.max_value())
    expect run_command("add s").exit_code == 0
    expect run_command("add s", input: "000000000001 0 1\n").exit_code == 0
    expect run_command("add s", input: "000000000001 {most} 1\n000000000002 {least} 1\n").exit_code
      == 0
    expect run_command("batches s") == printed(
      "1 - 4 1700000000 1700000003 kept\n2 - 0 - - kept\n"
        + "3 - 1 0 0 kept\n4 - 2 {least} {most} kept\n"
    )

    expect run_command("batches t") == refused(1, "there's no store in that folder")
  })
}

fn different(batch: Int) -> CommandResult {
  refused(2, "batch {batch} has that name, and different observations")
}

test "a named batch is stored once, however it's spelled" with scenarios {
  with_survey(() => {
    (one, two) = ("00:00:00:00:00:0b 30 -61\n", "00:00:00:00:00:01 10 -70\n")
    expect run_command("add s --name north", input: one + two)
      == printed("committed batch 2: 2 added\n")
    expect run_command("add s --name empty") == printed("committed batch 3: 0 added\n")

    files = files_of("s")
    respelled = "00000000000B +30 -061\r\n\n00-00-00-00-00-01  10 -70\n"
    expect run_command("add --name north s", input: respelled)
      == printed("already committed batch 2: 2 added\n")
    expect run_command("add s --name empty") == printed("already committed batch 3: 0 added\n")
    expect run_command("add s --name empty", input: one) == different(3)
    expect run_command("add s --name north", input: one + "x\n")
      == refused(2, "line 2: expected ADDRESS TIME SIGNAL")

    changes = [two.replace("01", "02"), two.replace("10", "11"), two.replace("70", "71")]
    for input in ["", one, two + one, one + two + two] + changes.map(line => one + line) {
      expect run_command("add s --name north", input) == different(2)
    }

    expect files_of("s") == files
    expect run_command("add s --name North", input: two) == printed("committed batch 4: 1 added\n")
    expect run_command("batches s").stdout.lines()[1..]
      == ["2 north 2 10 30 kept", "3 empty 0 - - kept", "4 North 1 10 10 kept"]
  })
}

test "a bad name is refused, and creates no store" with scenarios {
  scenarios.run(main, autostart: false, () => {
    added = run_command("add s --name={each("", "12", "-a", ".a", "a/b", "é", "a".repeat(65))}")
    expect added.exit_code == 2 and added.stderr.starts_with("apradix: a name is 1 to 64 ")
    expect not io.exists("s")
  })
}

test "a batch with a bad line stores nothing" with scenarios {
  with_survey(() => {
    expect run_command("add s", input: "000000000001 1 1\n\n000000000002 1\n")
      == refused(2, "line 3: expected ADDRESS TIME SIGNAL")
    expect run_command("scan s") == printed(rows(0, 4))
  })
}

test "a line of only spaces is skipped too" with scenarios {
  with_survey(() => {
    expect run_command("add s", input: " \t\r\n000000000001 1 1\r\n")
      == printed("committed batch 2: 1 added\n")
  })
}

fn cut_short(line_number: Int) -> CommandResult {
  refused(2, "line {line_number}: there's no newline at its end, so it may be cut short")
}

test "a last line with no newline refuses the batch, unless it's blank" with scenarios {
  scenarios.run(main, autostart: false, () => {
    (one, two) = ("00:00:00:00:00:01 1 -50\n", "00:00:00:00:00:02 2 -61\n")
    expect run_command("add s", input: one + "00:00:00:00:00:02 2 -6") == cut_short(2)
    expect run_command("scan s") == refused(1, "there's no store in that folder")

    expect run_command("add s", input: "00:00:00:00:00:02 2 -61\r\n{one}{two}  ")
      == printed("committed batch 1: 3 added\n")
    expect run_command("add s", input: "00:00:00:00:00:03 3 -70\n\n00:00:00:00:00:04 4 -71\r")
      == cut_short(3)
    expect run_command("add s", input: "") == printed("committed batch 2: 0 added\n")

    write_file("survey.txt", "f0:9f:c2:00:00:01 1700000003 -70")
    expect run_command("add s survey.txt") == cut_short(1)
    expect run_command("scan s") == printed(one + two + two)
  })
}

test "wherever the input is cut, it's refused or just its whole lines are stored" with scenarios {
  set_time_limit(120s)
  lines = ["000000000001 17 -50\n", "000000000002 18 -61 \r\n", "\t\r\n", " 000000000003 19 127\n"]
  stored = ["00:00:00:00:00:01 17 -50\n", "00:00:00:00:00:02 18 -61\n", ""]
  whole = each(0..lines.size)
  rest = lines[whole][..each(0..lines[whole].size)]
  input = lines[..whole].join("") + rest

  scenarios.run(main, autostart: false, files: [("cut", input)], () => {
    added = if each(true, false) { run_command("add s cut") } else { run_command("add s", input) }
    if rest.is_blank() {
      expect added.exit_code == 0 and run_command("scan s") == printed(stored[..whole].join(""))
    } else {
      expect added == cut_short(whole + 1) and not io.exists("s")
    }
  })
}

test "a byte-order mark is skipped, but only at the start" with scenarios {
  with_survey(() => {
    (mark, line) = ("\u{feff}", "000000000001 1 1\n")
    expect run_command("add s", input: mark + line) == printed("committed batch 2: 1 added\n")
    expect run_command("add s", input: mark) == printed("committed batch 3: 0 added\n")
    expect run_command("add s", input: line + mark + line)
      == refused(2, "line 2: the address isn't 48 bits of hex, as in aa:bb:cc:dd:ee:ff")
  })
}

test "each kind of failure has its exit code" with scenarios {
  with_survey(() => {
    expect run_command("scan t") == refused(1, "there's no store in that folder")
    expect run_command("add s x") == refused(1, "\"x\": no such file or folder")
    expect run_command("lookup s f0:9f")
      == refused(2, "the address isn't 48 bits of hex, as in aa:bb:cc:dd:ee:ff")
    expect run_command("scan s f0/9")
      == refused(2, "expected a prefix such as aa:bb:cc, aa:c0/10 or bits:101")

    var pages = read_file_bytes("s/pages") else panic("the store has no pages")
    pages[20] ^= 1
    write_file("s/pages", pages)
    expect run_command("scan s")
      == refused(3, "the store is damaged: page 0 has the wrong checksum")
  })
}

test "an add that's refused for an old head leaves the batches for the right one" with scenarios {
  scenarios.run(main, autostart: false, () => {
    expect run_command("add s", input: numbered(0, 1)).exit_code == 0
    old_head = io.read("s/head")
    expect run_command("add s", input: numbered(1, 2)).exit_code == 0
    expect run_command("add s", input: numbered(2, 3)).exit_code == 0
    right_head = io.read("s/head")

    write_file("s/head", old_head)
    expect run_command("add s", input: numbered(3, 4))
      == refused(3, "the store is damaged: page 0 has the wrong checksum")

    write_file("s/head", right_head)
    expect run_command("check s").exit_code == 0
    expect run_command("scan s") == printed(numbered(0, 3))
  })
}

test "an add leaves files that aren't a store's as they are" with scenarios {
  scenarios.run(main, autostart: false, () => {
    write_file("s/head", "not a head\n")
    write_file("s/pages", "not a page\n")
    before = files_of("s")
    expect run_command("add s", input: "00:00:00:00:00:01 1 -50\n")
      == refused(3, "the store is damaged: the head can't be decoded")
    expect files_of("s") == before
  })
}

test "a batch that's committed doesn't look failed because its report was lost" with scenarios {
  with_survey(() => {
    process = start_command("add s survey")
    process.close_output()
    expect process.wait_for_exit(1m) == 0
    expect process.stderr().starts_with("apradix: committed batch 2, but ")
  })
}

test "a retry or a withdrawal doesn't look failed because its report was lost" with scenarios {
  with_survey(() => {
    expect run_command("add s survey --name a").exit_code == 0
    for (command, done) in [
      ("add s survey --name a", "already committed"),
      ("withdraw s a", "withdrew"),
      ("withdraw s a", "already withdrew"),
    ] {
      process = start_command(command)
      process.close_output()
      expect process.wait_for_exit(1m) == 0
      expect process.stderr().starts_with("apradix: {done} batch 2, but ")
    }
  })
}

test "a reader that goes away ends the scan or the listing with 141" with scenarios {
  with_survey(() => {
    process = start_command(each("scan s", "batches s"))
    process.close_output()
    expect process.wait_for_exit(1m) == 141
  })
}

// Expects a command to print these lines and then a cursor, and returns the cursor.
fn stop_early(command: Str, lines: Str) -> Text {
  output = run_command(command)
  (before, some(token)) = output.stdout.cut_text("cursor ") else panic("no cursor was printed")
  expect output.exit_code == 0 and before == lines
  token.trim_end()
}

test "a scan that stops inside one address resumes there, without the newer entries"
    with scenarios {
  with_survey(() => {
    first = stop_early("scan s --limit 1", rows(0, 1))
    expect run_command("add s survey").exit_code == 0

    second = stop_early("resume s {first} --limit 2", rows(1, 3))
    expect run_command("resume s {second} --limit 1") == printed(rows(3, 4))

    // A cursor isn't used up.
    expect run_command("resume s {first}") == printed(rows(1, 4))
  })
}

test "a cursor keeps to its lookup or its prefix" with scenarios {
  with_survey(() => {
    lookup = stop_early("lookup s 001a2b3c4d5e -n 1", rows(0, 1))
    expect run_command("resume s {lookup}") == printed(rows(1, 2))

    unstarted = stop_early("scan s f0:9f:c2:0 -n 0", "")
    expect run_command("resume s {unstarted}") == printed(rows(2, 3))
  })
}

test "the first address and the last are printed like any other" with scenarios {
  with_survey(() => {
    lowest = "00:00:00:00:00:00 -9223372036854775808 -32768\n"
    highest = "ff:ff:ff:ff:ff:ff 9223372036854775807 32767\n"
    expect run_command("add s", input: highest + lowest + highest).exit_code == 0
    expect run_command("scan s") == printed(lowest + rows(0, 4) + highest + highest)
    expect run_command("lookup s 000000000000") == printed(lowest)

    for command in ["lookup s ffffffffffff", "scan s ff", "scan s bits:11111"] {
      token = stop_early("{command} -n 1", highest)
      expect run_command("resume s {token}") == printed(highest)
    }
  })
}

test "a cursor that's damaged or from elsewhere is refused" with scenarios {
  with_survey(() => {
    token = stop_early("scan s -n 1", rows(0, 1))
    expect run_command("add t survey").exit_code == 0
    expect run_command("resume t {token}") == refused(2, "the cursor is from another store")
    expect run_command("resume s {token[2..]}")
      == refused(2, "the cursor is mistyped or incomplete")
  })
}

test "a named batch is retried, withdrawn and listed" with scenarios {
  (one, two) = ("00:00:00:00:00:0b 30 -61\n", "00:00:00:00:00:01 10 -70\n")
  scenarios.run(main, autostart: false, files: [("north.txt", one + two)], () => {
    again = "add s --name 2027-01-06.north"
    expect run_command("add s north.txt --name 2027-01-06.north")
      == printed("committed batch 1: 2 added\n")
    expect run_command(again, input: "00000000000B 30 -61\n\n00-00-00-00-00-01  10 -70\n")
      == printed("already committed batch 1: 2 added\n")
    expect run_command(again, input: two + one) == different(1)
    expect run_command("add s", input: two + "00:00:00:00:00:00 -5 -80\n")
      == printed("committed batch 2: 2 added\n")
    expect run_command("withdraw s 2027-01-06.north") == printed("withdrew batch 1: 2 removed\n")
    for input in [one + two, one] {
      expect run_command(again, input) == refused(2, "batch 1 has that name, and was withdrawn")
    }

    expect run_command("scan s --limit 2") == printed("00:00:00:00:00:00 -5 -80\n" + two)
    expect run_command("lookup s 00000000000b -n 0") == printed("")
    expect run_command("batches s")
      == printed("1 2027-01-06.north 2 10 30 withdrawn\n2 - 2 -5 10 kept\n")
    expect run_command("check s").stdout.starts_with("batches 2\nobservations 2\n")
    expect run_command("add s") == printed("committed batch 3: 0 added\n")
  })
}

test "a withdrawal that's repeated or refused changes nothing" with scenarios {
  with_survey(() => {
    expect run_command("add s --name none").exit_code == 0
    expect run_command("withdraw s 1") == printed("withdrew batch 1: 4 removed\n")
    expect run_command("withdraw s 2") == printed("withdrew batch 2: 0 removed\n")

    io.open_to_write("s/pages").add("an unfinished batch")
    files = files_of("s")
    expect run_command("withdraw s 001") == printed("already withdrew batch 1: 4 removed\n")
    expect run_command("withdraw s none") == printed("already withdrew batch 2: 0 removed\n")
    for batch in ["0", "3", "{1 << 48}", "{Int.max_value()}", "None", "0x1"] {
      expect run_command("withdraw s {batch}") == refused(2, "there's no such batch in this store")
    }

    for batch in ["-1", "+1", "a/b", "9".repeat(20)] {
      expect run_command("withdraw s {batch}")
        == refused(2, "no batch can have that number or name")
    }

    expect files_of("s") == files
  })
}

test "a withdrawal with no store creates nothing" with scenarios {
  scenarios.run(main, autostart: false, () => {
    io.make_folders("empty")
    write_file("begun/head", Head { store_id: 1, page_size: three_slots }.encode())
    for store in ["missing", "missing/below", "empty", "begun"] {
      expect run_command("withdraw {store} {each("1", "a")}")
        == refused(1, "there's no store in that folder")
    }

    expect not io.exists("missing") and io.list_names("empty").is_empty()
    expect io.list_names("begun") == ["head"]
  })
}

test "a scan keeps the withdrawals that it began with, however often it's resumed" with scenarios {
  with_survey(() => {
    expect run_command("add s survey").exit_code == 0
    before = stop_early("scan s f0 -n 1", rows(2, 3))
    expect run_command("withdraw s 2").exit_code == 0
    between = stop_early("scan s -n 1", rows(0, 1))
    expect run_command("withdraw s 1").exit_code == 0

    expect run_command("scan s -n 0") == printed("")
    rest = stop_early("resume s {before} -n 2", rows(2, 4))
    expect run_command("resume s {rest}") == printed(rows(3, 4))
    last = stop_early("resume s {between} -n 2", rows(1, 3))
    expect run_command("resume s {last} -n 1") == printed(rows(3, 4))
  })
}

const north = [
  "00:1a:2b:3c:4d:5e 30 -61\n",
  "00:1a:2b:3c:4d:5e 10 -63\n",
  "f0:9f:c2:00:00:01 50 -70\n",
  "f0:9f:c2:80:00:00 20 -48\n",
]

const second_radio = [
  "00:1a:2b:3c:4d:5e 30 -61\n",
  "00:1a:2b:3c:4d:5e 5 -90\n",
  "00:1a:2b:3c:4d:5e 30 -61\n",
  "f0:9f:c2:ff:00:00 40 -55\n",
]

// Runs a test's commands on a store "t" of three batches: "north", one with no name that shares a
// line with it, and the empty "idle". The first two are listed above as a scan prints them.
fn with_two_radios(scene: fn()) {
  scenarios.run(main, autostart: false, () => {
    write_file("north.txt", north[2] + north[0] + north[1] + north[3])
    input = second_radio[0] + second_radio[3] + second_radio[1] + second_radio[2]
    expect run_command("add t north.txt --name north") == printed("committed batch 1: 4 added\n")
    expect run_command("add t", input) == printed("committed batch 2: 4 added\n")
    expect run_command("add t --name idle") == printed("committed batch 3: 0 added\n")
    scene()
  })
}

test "a scan or a lookup of one batch prints just what that batch added" with scenarios {
  with_two_radios(() => {
    for batch in ["north", "1", "001"] {
      expect run_command("scan t --batch {batch}") == printed(north.join(""))
    }

    expect run_command("scan t --batch 2") == printed(second_radio.join(""))
    expect run_command("lookup t 001A2B3C4D5E --batch 2") == printed(second_radio[..3].join(""))
    expect run_command("scan t f0:9f:c2:80/25 --batch 1 --limit 1") == printed(north[3])
    expect run_command("scan t --batch idle --limit 0") == printed("")
    expect run_command("lookup t f09fc2ff0000 --batch north --limit 0") == printed("")
  })
}

test "a cursor for one batch keeps to it, whatever is added or withdrawn later" with scenarios {
  with_two_radios(() => {
    unstarted = stop_early("scan t --batch 2 -n 0", "")
    lookup = stop_early("lookup t 001a2b3c4d5e --batch north -n 1", north[0])
    expect run_command("add t north.txt").exit_code == 0
    expect run_command("withdraw t 2").exit_code == 0

    rest = stop_early("resume t {unstarted} -n 2", second_radio[..2].join(""))
    expect run_command("resume t {rest}") == printed(second_radio[2..].join(""))
    expect run_command("resume t {lookup} -n 1") == printed(north[1])
    expect run_command("resume t {lookup} --batch 2").exit_code == 2
  })
}

test "a scan or a lookup of a withdrawn batch is refused" with scenarios {
  with_two_radios(() => {
    for batch in ["north", "idle"] { expect run_command("withdraw t {batch}").exit_code == 0 }
    for command in ["scan t", "scan t ff", "lookup t 001a2b3c4d5e", "lookup t ff:ff:ff:ff:ff:ff"] {
      for batch in ["north", "1", "idle", "3"] {
        for limit in ["", "--limit 0"] {
          expect run_command("{command} --batch {batch} {limit}")
            == refused(2, "that batch was withdrawn")
        }
      }
    }

    expect run_command("scan t --batch 2") == printed(second_radio.join(""))
    expect run_command("scan t ff --batch 2") == printed("")
  })
}

test "a scan of a batch that isn't there is refused" with scenarios {
  with_two_radios(() => {
    command = each("scan t", "lookup t 001a2b3c4d5e")
    for batch in ["North", "0", "4", "{1 << 48}"] {
      expect run_command("{command} --batch {batch}")
        == refused(2, "there's no such batch in this store")
    }

    io.remove_tree("t")
    expect run_command("{command} --batch 1") == refused(1, "there's no store in that folder")
    for batch in ["", "-1", "a/b", "9".repeat(20)] {
      expect run_command("{command} --batch={batch}")
        == refused(2, "no batch can have that number or name")
    }
  })
}

fn given_twice(option: Str) -> CommandResult { refused(2, "{option} was given twice (see --help)") }

test "a repeated option is refused, and takes no name" with scenarios {
  scenarios.run(main, autostart: false, files: [("north.txt", north[2] + north[0])], () => {
    expect run_command("add u north.txt --name north") == printed("committed batch 1: 2 added\n")
    expect run_command("add u north.txt --name east --name south") == given_twice("--name")
    expect run_command("add u --name south", input: "00:1a:2b:3c:4d:5e 40 -55\n")
      == printed("committed batch 2: 1 added\n")
    expect run_command("scan u --batch south --batch north") == given_twice("--batch")
    expect run_command("lookup u 00:1a:2b:3c:4d:5e -n 5 --limit 5") == given_twice("--limit")
  })
}

fn spellings(option: Str, value: Str) -> List<Text> {
  long: List<Text> = ["{option} {value}", "{option}={value}"]
  if option == "--limit" { long + ["-n {value}", "-n{value}"] } else { long }
}

test "each command refuses a repeated option, with any value, spelling or position" with scenarios {
  set_time_limit(120s)
  with_two_radios(() => {
    token = stop_early("scan t -n 0", "")
    (verb, operands, option, one, other) = each(
      ("add", "t north.txt", "--name", "east", "west"),
      ("add", "new north.txt", "--name", "east", "west"),
      ("scan", "t -n 1", "--batch", "north", "2"),
      ("scan", "t --batch 1", "--limit", "5", "0"),
      ("lookup", "t 001a2b3c4d5e", "--batch", "north", "2"),
      ("lookup", "t 001a2b3c4d5e", "--limit", "5", "0"),
      ("resume", "t CURSOR", "--limit", "5", "0"),
    )

    (files, rest) = (files_of("t"), operands.replace("CURSOR", token))
    for first in spellings(option, one) {
      for second in spellings(option, one) + spellings(option, other) {
        expect run_command("{verb} {rest} {first} {second}") == given_twice(option)
        expect run_command("{verb} {first} {rest} {second}") == given_twice(option)
      }
    }

    expect files_of("t") == files and not io.exists("new")
    for once in spellings(option, one) { expect run_command("{verb} {rest} {once}").exit_code == 0 }
  })
}

test "the help gives --batch" with scenarios {
  scenarios.run(main, autostart: false, () => {
    expect run_command(each("--help", "scan --help", "lookup --help")).stdout
      .contains("--batch BATCH")
  })
}

const lost_batches = refused(2, "the cursor's scan began with observations that this store lacks")

// Does what `cp -r from to` does.
fn copy_store(from: Str, to: Str) {
  io.make_folders("./{to}")
  for name in ["head", "pages"] { io.copy_file("./{from}/{name}", "./{to}/{name}") }
}

test "a cursor is refused by a backup that lacks a batch, though it's been added to"
    with scenarios {
  scenarios.run(main, autostart: false, () => {
    (one, two) = ("00:00:00:00:00:01 1 -50\n", "00:00:00:00:00:02 2 -50\n")
    expect run_command("add s", input: one + two).exit_code == 0
    copy_store("s", "backup")
    expect run_command("add s", input: "00:00:00:00:00:07 7 -50\n").exit_code == 0
    first = stop_early("scan s -n 1", one)
    second = stop_early("resume s {first} -n 1", two)

    copy_store("backup", "s")
    expect run_command("add s", input: "00:00:00:00:00:09 9 -50\n").exit_code == 0
    for token in [first, second] { expect run_command("resume s {token}") == lost_batches }
  })
}

test "a cursor is refused by a backup that lacks a withdrawal that it began with" with scenarios {
  with_survey(() => {
    expect run_command("add s", input: each("", numbered(0, 1))).exit_code == 0
    copy_store("s", "backup")
    expect run_command("withdraw s 2").exit_code == 0
    first = stop_early("scan s -n 1", rows(0, 1))
    second = stop_early("resume s {first} -n 1", rows(1, 2))

    // Making the same withdrawal again doesn't help, just as adding the same lines doesn't.
    for command in ["check backup", "withdraw backup 2", "withdraw backup 1"] {
      expect run_command(command).exit_code == 0
      for token in [first, second] {
        expect run_command("resume backup {token}")
          == refused(2, "the cursor's scan began after a withdrawal that this store lacks")
      }
    }
  })
}

// Returns observations of five addresses, which the time tells apart.
fn numbered(from: Int, to: Int) -> Text {
  List.filled_by(to - from, i => "00:00:00:00:00:0{(from + i) % 5} {from + i} -50\n").join("")
}

// Runs a test's commands on a store with three slots to a page, so that adding the file "a" or "b"
// splits leaves and directories, reuses free pages and grows the file.
fn with_small_pages(scene: fn()) {
  scenarios.run(main, autostart: false, () => {
    write_file("s/head", Head { store_id: 1, page_size: three_slots }.encode())
    write_file("a", numbered(8, 18))
    write_file("b", numbered(18, 22))
    expect run_command("add s", input: numbered(0, 6)).exit_code == 0
    expect run_command("add s", input: numbered(6, 8)).exit_code == 0
    scene()
  })
}

test "a batch that splits pages is all or nothing, whatever fails" with scenarios {
  set_time_limit(120s)
  with_small_pages(() => check_all_or_nothing("add s a", reads: ["scan s"]))
}

test "a batch that splits a page of the real size is all or nothing" with scenarios {
  set_time_limit(120s)
  with_survey(() => {
    write_file("a", numbered(0, 200))
    check_all_or_nothing("add s a", reads: ["scan s"])
  })
}

test "a batch that moves ids from the head to their tree is all or nothing" with scenarios {
  set_time_limit(120s)
  with_small_pages(() => {
    token = stop_early("lookup s 000000000001 -n 1", numbered(1, 2))
    for time in 30..35 {
      expect run_command("add s", input: numbered(time, time + 1)).exit_code == 0
    }

    expect head.decode(io.read("s/head")) is some(saved) and saved.history.recent.size == 3
    check_all_or_nothing("add s b", reads: ["check s", "resume s {token}"])
  })
}

// Running it again has to leave the same state, wherever the first run stopped.
test "a named batch is all or nothing, and safe to retry" with scenarios {
  set_time_limit(120s)
  with_small_pages(() => check_all_or_nothing("add s b --name b", reads: ["scan s", "batches s"]))
}

test "a withdrawal is all or nothing, whatever fails" with scenarios {
  set_time_limit(120s)
  with_small_pages(() => {
    expect run_command("withdraw s 2").exit_code == 0
    token = stop_early("lookup s 000000000000 -n 1", numbered(0, 1))
    check_all_or_nothing("withdraw s 1", reads: ["scan s", "batches s", "resume s {token}"])
  })
}

test "the batch that creates a store is all or nothing" with scenarios {
  set_time_limit(120s)
  with_survey(() => check_all_or_nothing("add t survey", reads: ["scan t"]))
}

// A later batch reuses the pages that the one before it freed, which is only safe if that one's
// head can't be undone.
test "through faults in two batches and a power loss, none is torn or lost" with scenarios {
  set_time_limit(120s)
  with_small_pages(() => {
    token = stop_early("lookup s 000000000001 -n 1", numbered(1, 2))
    (a, b) = simulate(() => (run_command("add s a"), run_command("add s b")))
    power_loss()

    stored = run_command("scan s")
    has_a = stored.stdout.contains(numbered(8, 9))
    has_b = stored.stdout.contains(numbered(18, 19))
    expect (has_a or a.stdout.is_empty()) and (has_b or b.stdout.is_empty())

    var added = numbered(0, 8)
    if has_a { added += numbered(8, 18) }
    if has_b { added += numbered(18, 22) }
    expect stored == scanned(added)
    expect run_command("resume s {token}") == printed(numbered(6, 7))
    expect run_command("check s").exit_code == 0
  })
}

test "a scan on a failing disk gives the whole answer, or a start of it and an error"
    with scenarios {
  set_time_limit(120s)
  with_small_pages(() => {
    whole = scanned(numbered(0, 8))
    output = simulate(() => run_command("scan s"))
    expect whole.stdout.starts_with(output.stdout)

    // The simulation also kills it, which gives 137.
    expect output == whole or output.exit_code is 1 | 137
  })
}

table Concurrent | arguments: Str {
  add_a          | "add s a"
  add_b          | "add s b"
  scan           | "scan s"
  create         | "add t a"
  scan_new       | "scan t"
}

test "two commands at once act as if one ran after the other" (
  first: Concurrent,
  second: Concurrent,
) with scenarios {
  set_time_limit(120s)
  with_small_pages(() => {
    check_concurrent(first.arguments, second.arguments, reads: ["scan s", "scan t"])
  })
}

test "commands that name, withdraw or read the same batch at once act as if in turn"
    with scenarios {
  set_time_limit(120s)
  (first, second) = each(
    ("add s b --name x", "add s b --name x"),
    ("add s b --name x", "add s a --name x"),
    ("add t b --name x", "add t b --name x"),
    ("add s b --name x", "withdraw s x"),
    ("add t b", "withdraw t 1"),
    ("withdraw s 1", "add s b"),
    ("withdraw s 1", "withdraw s 1"),
    ("withdraw s 1", "withdraw s 2"),
    ("withdraw s 1", "scan s"),
    ("scan s", "withdraw s 1"),
    ("batches s", "withdraw s 1"),
    ("scan s --batch 1", "withdraw s 1"),
    ("withdraw s 1", "scan s --batch 1"),
    ("scan s --batch 2", "add s a"),
    ("add s b --name x", "scan s --batch x"),
  )

  with_small_pages(() => {
    check_concurrent(first, second, reads: ["scan s", "batches s", "batches t"])
  })
}

test "a store that's archived during a batch keeps it, and the new one in its place is unharmed"
    with scenarios {
  with_survey(() => {
    late = "ff:ff:ff:ff:ff:ff 5 -90\n"
    expect run_command("add new", input: numbered(0, 1)).exit_code == 0

    // Each batch is paused later than the last, until one has written its page but not the head.
    var batches = 0
    while not io.exists("archive") {
      batches += 1
      (head, pages) = (read_file_bytes("s/head"), read_file_bytes("s/pages"))
      (added, paused) = sim.pause_at_file_operation(
        batches,
        1m,
        () => run_command("add s", input: late),
        _ => {
          if read_file_bytes("s/head") == head and read_file_bytes("s/pages") != pages {
            io.rename("s", "archive")
            io.rename("new", "s")
          }
        },
      )

      expect paused is not none and added == printed("committed batch {batches + 1}: 1 added\n")
    }

    expect run_command("scan s") == printed(numbered(0, 1))
    expect run_command("scan archive") == printed(rows(0, 4) + late.repeat(batches))
  })
}

const linked =
  refused(1, "the file of pages has another hard link, so this store needs a real copy of it")

// Does what `cp -al from to` does.
fn copy_by_links(from: Str, to: Str) {
  io.make_folders("./{to}")
  for name in ["head", "pages"] {
    file_details.make_hard_link("./{from}/{name}", "./{to}/{name}")
  }
}

test "neither of two stores that share their pages is added to, until one is gone" with scenarios {
  scenarios.run(main, autostart: false, () => {
    expect run_command("add h", input: numbered(0, 1)).exit_code == 0
    copy_by_links("h", "h2")
    expect run_command("add h", input: numbered(1, 2)) == linked
    expect run_command("add h2", input: numbered(2, 3)) == linked
    expect run_command("add h2") == linked
    expect run_command("withdraw h 1") == linked
    for store in ["h", "h2"] {
      expect run_command("scan {store}") == printed(numbered(0, 1))
    }

    io.remove_tree("h2")
    expect run_command("add h", input: numbered(1, 2)) == printed("committed batch 2: 1 added\n")
  })
}

// More than any command makes, on the stores of `with_small_pages`.
const most_operations = 100

test "whenever a store is copied by links during a batch, no add harms either" with scenarios {
  set_time_limit(120s)
  with_small_pages(() => {
    operation = each(1..=most_operations)
    (added, paused) = sim.pause_at_file_operation(
      operation,
      1m,
      () => run_command("add s b"),
      _ => copy_by_links("s", "twin"),
    )

    if operation == most_operations { expect paused is none }
    if paused is none { copy_by_links("s", "twin") }

    files = (files_of("s"), files_of("twin"))
    expect run_command("add twin a") == linked and run_command("add s a") == linked
    expect (files_of("s"), files_of("twin")) == files

    (without, whole) = (scanned(numbered(0, 8)), scanned(numbered(0, 8) + numbered(18, 22)))
    expect added == linked or added == printed("committed batch 3: 4 added\n")
    expect run_command("scan s") == if added == linked { without } else { whole }
    expect run_command("scan twin")
      == if files.0 == files.1 and added != linked { whole } else { without }
  })
}

fn files_of(store: Str) -> (List<u8>?, List<u8>?) {
  (contents_of("./{store}/head"), contents_of("./{store}/pages"))
}

fn contents_of(path: Path) -> List<u8>? {
  io.read(path) catch io.Error { reason: :missing, .. } { return none }
}

test "if pages go bad during a batch, it reports damage only while it has changed nothing"
    with scenarios {
  set_time_limit(120s)
  with_small_pages(() => {
    junk = List.filled(io.read("s/pages").size, u8(7))
    before = files_of("s")
    (added, spoiled) = sim.pause_at_file_operation(
      each(1..=most_operations),
      1m,
      () => run_command("add s b"),
      _ => io.open_to_write("s/pages").write_at(0, junk),
    )

    if added.exit_code == 3 {
      expect spoiled is not none and files_of("s") == (before.0, junk)
    } else {
      expect added == printed("committed batch 3: 4 added\n")
        or added == refused(1, "\"s/pages\": it has changed since it was read")
    }
  })
}

// Runs a command on the store "s". Just before one of its file operations, or else after it, that
// store becomes "archive", and one of `numbered(30, 33)` takes its place. Returns what the command
// did, and whether it got to the first store first, by ending or by holding the writers' lock.
fn run_while_replaced(command: Str) -> (CommandResult, Bool) {
  expect run_command("add new", input: numbered(30, 33)).exit_code == 0
  operation = each(1..=most_operations)
  (output, had_lock) = sim.pause_at_file_operation(
    operation,
    1m,
    () => run_command(command),
    _ => {
      is_locked = has_writer()
      replace_store()
      is_locked
    },
  )

  if operation == most_operations { expect had_lock is none }
  if had_lock is none { replace_store() }
  (output, had_lock else true)
}

fn has_writer() -> Bool {
  _lock = io.lock("s/", 0s) catch io.Error { reason: :busy, .. } { return true }
  false
}

fn replace_store() {
  io.rename("s", "archive")
  io.rename("new", "s")
}

// Returns these lines in the order that a scan prints them.
fn in_address_order(lines: [Text]) -> List<Text> { lines.sorted_by(line => line[..17]) }

// What a scan prints, if these are all the lines that were added.
fn scanned(added: Str) -> CommandResult {
  printed(in_address_order(added.lines().map(line => "{line}\n")).join(""))
}

// So whoever holds the writers' lock while moving a store knows that no batch will follow it.
test "whenever a store is replaced, a batch goes whole to one of the two" with scenarios {
  set_time_limit(120s)
  with_small_pages(() => {
    (added, was_first) = run_while_replaced("add s b")
    (archive, current) = (run_command("scan archive"), run_command("scan s"))
    if added == printed("committed batch 3: 4 added\n") {
      expect was_first
      expect archive == scanned(numbered(0, 8) + numbered(18, 22))
      expect current == scanned(numbered(30, 33))
    } else {
      expect added == printed("committed batch 2: 4 added\n")
      expect archive == scanned(numbered(0, 8))
      expect current == scanned(numbered(30, 33) + numbered(18, 22))
    }
  })
}

test "whenever a store is replaced, a withdrawal goes whole to one of the two" with scenarios {
  set_time_limit(120s)
  with_small_pages(() => {
    (withdrew, was_first) = run_while_replaced("withdraw s 1")
    (archive, current) = (run_command("scan archive"), run_command("scan s"))
    if withdrew == printed("withdrew batch 1: 6 removed\n") {
      expect was_first
      expect archive == scanned(numbered(6, 8)) and current == scanned(numbered(30, 33))
    } else {
      expect withdrew == printed("withdrew batch 1: 3 removed\n")
      expect archive == scanned(numbered(0, 8)) and current == printed("")
    }
  })
}

test "whenever a store is replaced, a reader answers for one of the two" with scenarios {
  set_time_limit(120s)
  with_small_pages(() => {
    (verb, options) = each(("scan", " -n 2"), ("check", ""))
    (output, _) = run_while_replaced("{verb} s{options}")
    expect output.exit_code == 0
    expect ["archive", "s"].any(store => output == run_command("{verb} {store}{options}"))
  })
}

// The built program saved this store and these cursors, in format 1. People have others like them,
// so never make them again: if these tests fail, it's the program that has to change.
//
// The store is `saved_line` 0 to 149 in one batch, and 150 to 199 in another. It has a directory,
// two leaves and a free page. Both cursors were saved between the batches.
const saved_head: [u8] = embed "golden/head"
const saved_pages: [u8] = embed "golden/pages"

// From `scan s -n 70`.
const saved_scan_cursor = "84c090929af8bbfeff621bffffff7f1f340000000000ffff1896621bffffffff1fffffff"
  + "ffffffffff1ff049569b6ede96d3904491ad"

// From `lookup s f0:9f:c2:80:00:01 -n 28`.
const saved_lookup_cursor = "84c090929af8bbfeff621b80c29ff01e8f0000000000011896621b80c29ff01effffff"
  + "ffffff011ff049569b6ede96d342ef4b8e"

const saved_addresses = [
  "00:00:00:00:00:00",
  "00:1a:2b:3c:4d:5e",
  "7f:ff:ff:ff:ff:ff",
  "f0:9f:c2:80:00:01",
  "ff:ff:ff:ff:ff:ff",
]

fn saved_line(index: Int) -> Text {
  "{saved_addresses[index % 5]} {1_700_000_000 + index} {-(index % 100)}\n"
}

// Returns the first `count` of those lines, in the order that a scan prints them.
fn saved_rows(count: Int) -> List<Text> { in_address_order(List.filled_by(count, saved_line)) }

// Runs a test's commands on a machine whose store "s" has these two files.
fn with_saved_store(head: [u8], pages: [u8], scene: fn()) {
  scenarios.run(main, autostart: false, () => {
    write_file("s/head", head)
    write_file("s/pages", pages)
    scene()
  })
}

test "a store that was saved in format 1 still reads, and takes another batch" with scenarios {
  with_saved_store(saved_head, saved_pages, () => {
    expect run_command("scan s") == printed(saved_rows(200).join(""))
    expect run_command("check s")
      == printed("batches 2\nobservations 200\nlevels 2\nused-pages 3\nfree-pages 1\n")

    more = List.filled_by(10, index => saved_line(200 + index)).join("")
    expect run_command("add s", input: more) == printed("committed batch 3: 10 added\n")
    expect run_command("scan s") == printed(saved_rows(210).join(""))
  })
}

test "cursors that were saved in format 1 still resume where they stopped" with scenarios {
  with_saved_store(saved_head, saved_pages, () => {
    expect run_command("resume s {saved_scan_cursor}") == printed(saved_rows(150)[70..].join(""))
    expect run_command("resume s {saved_lookup_cursor}")
      == printed(saved_line(143) + saved_line(148))
  })
}

test "a cursor that was saved in format 1 still resumes after batches that have ids"
    with scenarios {
  with_saved_store(saved_head, saved_pages, () => {
    for index in 200..203 {
      expect run_command("add s", input: saved_line(index)).exit_code == 0
    }

    expect run_command("resume s {saved_scan_cursor}") == printed(saved_rows(150)[70..].join(""))
  })
}

// The last version that didn't list its batches saved these, so never make them again either. The
// store is `saved_line` 0 to 9 in one batch, and 10 to 14 in another. Both batches have ids.
const head_with_ids: [u8] = embed "golden/head-with-ids"
const pages_with_ids: [u8] = embed "golden/pages-with-ids"

// From `scan s -n 3`, between the batches.
const cursor_with_id = "85fd14c090929af8bbfeff1f25ec49d42d0add71621a3c2b1a1f0600000000005e4d0a621b"
  + "ffffffff1fffffffffffffffff1fc4d8af45cf5bc41afdd5e6da"

test "a store and a cursor that were saved with batch ids still work" with scenarios {
  with_saved_store(head_with_ids, pages_with_ids, () => {
    expect run_command("scan s") == printed(saved_rows(15).join(""))
    expect run_command("add s", input: saved_line(15)) == printed("committed batch 3: 1 added\n")
    expect run_command("scan s") == printed(saved_rows(16).join(""))
    expect run_command("resume s {cursor_with_id}") == printed(saved_rows(10)[3..].join(""))
    expect run_command("check s").exit_code == 0
  })
}

test "batches that earlier versions added aren't listed, and later ones are" with scenarios {
  with_saved_store(head_with_ids, pages_with_ids, () => {
    expect run_command("batches s") == printed("")
    expect run_command("add s", input: numbered(4, 7)).exit_code == 0
    expect run_command("batches s") == printed("3 - 3 4 6 kept\n")
  })
}

const unlisted = refused(2, "an earlier version added that batch, and didn't record its contents")

test "an unlisted batch can't be withdrawn, and its cursors outlast a later one's withdrawal"
    with scenarios {
  with_saved_store(head_with_ids, pages_with_ids, () => {
    files = files_of("s")
    expect run_command("withdraw s 2") == unlisted and files_of("s") == files

    expect run_command("add s", input: saved_line(0)).exit_code == 0
    expect run_command("withdraw s 1") == unlisted
    expect run_command("withdraw s 3") == printed("withdrew batch 3: 1 removed\n")
    expect run_command("scan s") == printed(saved_rows(15).join(""))
    expect run_command("resume s {cursor_with_id}") == printed(saved_rows(10)[3..].join(""))
    expect run_command("check s").stdout.starts_with("batches 3\nobservations 15\n")
  })
}

test "an unlisted batch can't be scanned alone, and a later one is scanned without it"
    with scenarios {
  with_saved_store(head_with_ids, pages_with_ids, () => {
    expect run_command("scan s --batch 2") == unlisted

    expect run_command("add s", input: saved_line(0)).exit_code == 0
    expect run_command("lookup s 000000000000 --batch 1") == unlisted
    expect run_command("scan s --batch 3") == printed(saved_line(0))
  })
}
