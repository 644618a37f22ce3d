// What a command reports when it fails, or when its output is lost.
import server/scenarios { read_file_bytes, run_command, start_command, write_file }
import ../main { refused, with_survey }

test "each kind of failure has its exit code" with scenarios {
  with_survey(() => {
    expect run_command("scan t") == refused(1, "there's no store in that folder")
    expect run_command("add s x") == refused(1, "\"x\": no such file or folder")
    expect run_command("lookup s f0:9f")
      == refused(2, "the address isn't 48 bits of hex, as in aa:bb:cc:dd:ee:ff")
    expect run_command("scan s f0/9")
      == refused(2, "expected a prefix such as aa:bb:cc, aa:c0/10 or bits:101")

    var pages = read_file_bytes("s/pages") else panic("the store has no pages")
    pages[20] ^= 1
    write_file("s/pages", pages)
    expect run_command("scan s")
      == refused(3, "the store is damaged: page 0 has the wrong checksum")
  })
}

test "a batch that's committed doesn't look failed because its report was lost" with scenarios {
  with_survey(() => {
    process = start_command("add s survey")
    process.close_output()
    expect process.wait_for_exit(1m) == 0
    expect process.stderr().starts_with("apradix: committed batch 2, but ")
  })
}

test "a retry or a withdrawal doesn't look failed because its report was lost" with scenarios {
  with_survey(() => {
    expect run_command("add s survey --name a").exit_code == 0
    for (command, done) in [
      ("add s survey --name a", "already committed"),
      ("withdraw s a", "withdrew"),
      ("withdraw s a", "already withdrew"),
    ] {
      process = start_command(command)
      process.close_output()
      expect process.wait_for_exit(1m) == 0
      expect process.stderr().starts_with("apradix: {done} batch 2, but ")
    }
  })
}

test "a reader that goes away ends the scan or the listing with 141" with scenarios {
  with_survey(() => {
    process = start_command(each("scan s", "batches s"))
    process.close_output()
    expect process.wait_for_exit(1m) == 141
  })
}
