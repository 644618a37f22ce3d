// Naming, listing, counting and withdrawing batches.
import io
import server/scenarios { CommandResult, run_command, write_file }
import ../head { Head }
import ../main { files_of, printed, refused, with_machine, with_survey }
import ../samples { three_slots }

test "a check prints the store's size" with scenarios {
  with_survey(() => {
    expect run_command("add s survey").exit_code == 0
    expect run_command("check s")
      == printed("batches 2\nobservations 8\nlevels 1\nused-pages 2\nfree-pages 2\n")
  })
}

test "a listing has each batch's count and its least and greatest times" with scenarios {
  with_survey(() => {
    (least, most) = (Int.min_value(), Int.max_value())
    expect run_command("add s").exit_code == 0
    expect run_command("add s", input: "000000000001 0 1\n").exit_code == 0
    expect run_command("add s", input: "000000000001 {most} 1\n000000000002 {least} 1\n").exit_code
      == 0
    expect run_command("batches s") == printed(
      "1 - 4 1700000000 1700000003 kept\n2 - 0 - - kept\n"
        + "3 - 1 0 0 kept\n4 - 2 {least} {most} kept\n"
    )

    expect run_command("batches t") == refused(1, "there's no store in that folder")
  })
}

fn different(batch: Int) -> CommandResult {
  refused(2, "batch {batch} has that name, and different observations")
}

test "a named batch is stored once, however it's spelled" with scenarios {
  with_survey(() => {
    (one, two) = ("00:00:00:00:00:0b 30 -61\n", "00:00:00:00:00:01 10 -70\n")
    expect run_command("add s --name north", input: one + two)
      == printed("committed batch 2: 2 added\n")
    expect run_command("add s --name empty") == printed("committed batch 3: 0 added\n")

    files = files_of("s")
    respelled = "00000000000B +30 -061\r\n\n00-00-00-00-00-01  10 -70\n"
    expect run_command("add --name north s", input: respelled)
      == printed("already committed batch 2: 2 added\n")
    expect run_command("add s --name empty") == printed("already committed batch 3: 0 added\n")
    expect run_command("add s --name empty", input: one) == different(3)
    expect run_command("add s --name north", input: one + "x\n")
      == refused(2, "line 2: expected ADDRESS TIME SIGNAL")

    changes = [two.replace("01", "02"), two.replace("10", "11"), two.replace("70", "71")]
    for input in ["", one, two + one, one + two + two] + changes.map(line => one + line) {
      expect run_command("add s --name north", input) == different(2)
    }

    expect files_of("s") == files
    expect run_command("add s --name North", input: two) == printed("committed batch 4: 1 added\n")
    expect run_command("batches s").stdout.lines()[1..]
      == ["2 north 2 10 30 kept", "3 empty 0 - - kept", "4 North 1 10 10 kept"]
  })
}

test "a bad name is refused, and creates no store" with scenarios {
  with_machine(() => {
    added = run_command("add s --name={each("", "12", "-a", ".a", "a/b", "é", "a".repeat(65))}")
    expect added.exit_code == 2 and added.stderr.starts_with("apradix: a name is 1 to 64 ")
    expect not io.exists("s")
  })
}

test "a named batch is retried, withdrawn and listed" with scenarios {
  (one, two) = ("00:00:00:00:00:0b 30 -61\n", "00:00:00:00:00:01 10 -70\n")
  with_machine(files: [("north.txt", one + two)], () => {
    again = "add s --name 2027-01-06.north"
    expect run_command("add s north.txt --name 2027-01-06.north")
      == printed("committed batch 1: 2 added\n")
    expect run_command(again, input: "00000000000B 30 -61\n\n00-00-00-00-00-01  10 -70\n")
      == printed("already committed batch 1: 2 added\n")
    expect run_command(again, input: two + one) == different(1)
    expect run_command("add s", input: two + "00:00:00:00:00:00 -5 -80\n")
      == printed("committed batch 2: 2 added\n")
    expect run_command("withdraw s 2027-01-06.north") == printed("withdrew batch 1: 2 removed\n")
    for input in [one + two, one] {
      expect run_command(again, input) == refused(2, "batch 1 has that name, and was withdrawn")
    }

    expect run_command("scan s --limit 2") == printed("00:00:00:00:00:00 -5 -80\n" + two)
    expect run_command("lookup s 00000000000b -n 0") == printed("")
    expect run_command("batches s")
      == printed("1 2027-01-06.north 2 10 30 withdrawn\n2 - 2 -5 10 kept\n")
    expect run_command("check s").stdout.starts_with("batches 2\nobservations 2\n")
    expect run_command("add s") == printed("committed batch 3: 0 added\n")
  })
}

test "a batch of the extreme values, in every spelling, is scanned and withdrawn" with scenarios {
  with_machine(() => {
    lowest = "-9223372036854775808 -32768\n"
    highest = "9223372036854775807 32767\n"
    input = "\u{feff}FF-FF-FF-FF-FF-FF {highest}000000000000 {lowest}"
      + "e0:00:00:00:00:00\t+7\t-061\ndf:ff:ff:ff:ff:ff 8 -70\n"
    expect run_command("add v", input) == printed("committed batch 1: 4 added\n")
    expect run_command("add v", input: "e0:00:00:00:00:01 9 -50\n\ne0:00:00:00:00:02 9 32768\n")
      == refused(2, "line 3: the signal isn't a whole number from -32768 to 32767")

    expect run_command("scan v ff/3")
      == printed("e0:00:00:00:00:00 7 -61\nff:ff:ff:ff:ff:ff {highest}")
    expect run_command("scan v bits:0") == printed("00:00:00:00:00:00 {lowest}")
    expect run_command("resume v 84c090929a") == refused(2, "the cursor is mistyped or incomplete")

    expect run_command("withdraw v 001") == printed("withdrew batch 1: 4 removed\n")
    expect run_command("withdraw v 1") == printed("already withdrew batch 1: 4 removed\n")
    expect run_command("check v")
      == printed("batches 1\nobservations 0\nlevels 1\nused-pages 4\nfree-pages 0\n")
  })
}

test "a withdrawal that's repeated or refused changes nothing" with scenarios {
  with_survey(() => {
    expect run_command("add s --name none").exit_code == 0
    expect run_command("withdraw s 1") == printed("withdrew batch 1: 4 removed\n")
    expect run_command("withdraw s 2") == printed("withdrew batch 2: 0 removed\n")

    io.open_to_write("s/pages").add("an unfinished batch")
    files = files_of("s")
    expect run_command("withdraw s 001") == printed("already withdrew batch 1: 4 removed\n")
    expect run_command("withdraw s none") == printed("already withdrew batch 2: 0 removed\n")
    for batch in ["0", "3", "{1 << 48}", "{Int.max_value()}", "None", "0x1"] {
      expect run_command("withdraw s {batch}") == refused(2, "there's no such batch in this store")
    }

    for batch in ["-1", "+1", "a/b", "9".repeat(20)] {
      expect run_command("withdraw s {batch}")
        == refused(2, "no batch can have that number or name")
    }

    expect files_of("s") == files
  })
}

test "a withdrawal with no store creates nothing" with scenarios {
  with_machine(() => {
    io.make_folders("empty")
    write_file("begun/head", Head { store_id: 1, page_size: three_slots }.encode())
    for store in ["missing", "missing/below", "empty", "begun"] {
      expect run_command("withdraw {store} {each("1", "a")}")
        == refused(1, "there's no store in that folder")
    }

    expect not io.exists("missing") and io.list_names("empty").is_empty()
    expect io.list_names("begun") == ["head"]
  })
}
