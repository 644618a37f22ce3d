// The command that drives the store.
import cli
import io
import ./keys { Prefix }
import ./notation
import ./observation { Observation }
import ./page_file { Damaged }
import ./store

// Indexes wireless signal observations by hardware address.
type Command =
  | add(store: cli.File, file: cli.File?)   // commit a batch of ADDRESS TIME SIGNAL lines
  | lookup(store: cli.File, address: Text)  // print one address's observations
  | scan(store: cli.File, prefix: Text?)    // print those under aa:bb, aa:c0/10 or bits:101

Command is cli.Cli

type BadInput { message: LogLine }

fn main() -> u8 {
  command = cli.read<Command>("apradix") catch e { return cli.report(e) }
  run(command) catch failure {
    return match failure {
      io.Error(e) => io.report(1, "apradix: {e}")
      store.NoStore(_) => io.report(1, "apradix: there's no store in that folder")
      BadInput(e) => io.report(2, "apradix: {e.message}")
      store.WrongCursor(e) => io.report(2, "apradix: {e.message}")
      Damaged(e) => io.report(3, "apradix: the store is damaged: {e.problem}")
    }
  }

  0
}

fn run(command: Command) {
  match command {
    :add(folder, file) => add(folder.path(), file?.path())
    :lookup(folder, address) => scan(folder.path(), read_address(address), none)
    :scan(folder, prefix) => scan(folder.path(), read_prefix(prefix else "bits:"), none)
  }
}

// The whole batch is read first, so a bad line stores nothing and a slow pipe holds no lock.
fn add(folder: Path, file: Path?) {
  // A batch is reported only once it's committed.
  claim before io.write_stdout(_) { store.add returned _ }

  batch = read_batch(file)
  number = store.add(folder, batch)
  io.write_stdout("committed batch {number}: {batch.size} added\n")
}

fn read_batch(file: Path?) -> List<Observation> {
  var batch = List<Observation>(), line_number = 0
  io.reader_or_stdin(file).each_line(line => {
    line_number += 1
    if line.trim().is_empty() { return }

    batch.push(notation.parse_observation(line) catch problem {
      fail BadInput { message: "line {line_number}: {problem.message}" }
    })
  })

  batch
}

fn read_address(text: Str) -> Prefix {
  address = notation.parse_address(text)
    else fail BadInput { message: notation.LineProblem.bad_address.message }
  Prefix.new(keys.key_of(address, 0), keys.address_bits)
}

fn read_prefix(text: Str) -> Prefix {
  notation.parse_prefix(text)
    else fail BadInput { message: "expected a prefix such as aa:bb:cc, aa:c0/10 or bits:101" }
}

fn scan(folder: Path, prefix: Prefix, limit: Size?) {
  snapshot = store.open(folder)
  io.with_stdout(
    print => _ =
      snapshot.scan(snapshot.begin(prefix), limit, seen => print(notation.format_observation(seen)))
  )
}
