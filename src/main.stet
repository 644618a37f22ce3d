// The command that drives the store.
import cli
import io
import streams
import system
import ./batch_name { Name, NumberOrName }
import ./cursor { Cursor }
import ./keys { Prefix }
import ./notation
import ./observation { Observation }
import ./page_file { Damaged }
import ./store

const byte_order_mark = "\u{feff}"

// Indexes wireless signal observations by hardware address.
// With --batch BATCH, lookup and scan print only what that batch added.
type Command =
  // commit a batch of ADDRESS TIME SIGNAL lines
  | add(store: cli.File, file: cli.File?, Naming)
  // leave a batch out of later scans, for good
  | withdraw(store: cli.File, batch: Text)
  // print one address's observations
  | lookup(store: cli.File, address: Text, Filter, Paging)
  // print those under aa:bb, aa:c0/10 or bits:101
  | scan(store: cli.File, prefix: Text?, Filter, Paging)
  // go on from where a --limit stopped
  | resume(store: cli.File, cursor: Text, Paging)
  // list the batches
  | batches(store: cli.File)
  // verify every page, and print the store's size
  | check(store: cli.File)

data Naming {
  name: Text?,  // name the batch, so that adding it again stores nothing
}

data Filter {
  batch: Text?,  // print only what the batch with this number or name added
}

data Paging {
  limit: Size?,  // stop after N observations, and print a cursor if there are more
}

Command is cli.Cli
Naming is cli.Cli { name as "--name NAME" }
Filter is cli.Cli { batch as "--batch BATCH" }
Paging is cli.Cli { limit as "-n --limit N" }

type BadInput { message: LogLine }
type Unreported { done: LogLine, cause: io.Error }

// The claims about trees take every such call to be on the file of pages (see image.stet). One on
// another file would make their condition false, and leave them saying nothing.
claim never uses io.File.read_exact except [page_file.PageFile.read]
claim never uses io.File.write_at except [page_file.PageFile.write]

fn main() -> u8 {
  command = cli.read<Command>("apradix", reject_repeats: true) catch e { return cli.report(e) }
  run(command) catch failure {
    return match failure {
      io.Error(e) => io.report(1, "apradix: {e}")
      Unreported(e) => io.report(0, "apradix: {e.done}, but {e.cause}")
      store.NoStore(_) => io.report(1, "apradix: there's no store in that folder")
      store.SharedPages(_) => io.report(
        1,
        "apradix: the file of pages has another hard link, so this store needs a real copy of it",
      )
      BadInput(e) => io.report(2, "apradix: {e.message}")
      store.NameTaken(e) =>
        io.report(2, "apradix: batch {e.batch} has that name, and different observations")
      store.NameWithdrawn(e) =>
        io.report(2, "apradix: batch {e.batch} has that name, and was withdrawn")
      store.WrongBatch(e) => io.report(2, "apradix: {e.message}")
      store.WrongCursor(e) => io.report(2, "apradix: {e.message}")
      Damaged(e) => io.report(3, "apradix: the store is damaged: {e.problem}")
    }
  }

  0
}

fn run(command: Command) {
  match command {
    :add(folder, file, naming) =>
      add(folder.path(), file?.path(), naming.name.map(name => read_name(name)))
    :withdraw(folder, batch) => withdraw(folder.path(), read_number_or_name(batch))
    :lookup(folder, address, filter, paging) =>
      scan(folder.path(), read_address(address), filter, paging)
    :scan(folder, prefix, filter, paging) =>
      scan(folder.path(), read_prefix(prefix else "bits:"), filter, paging)
    :resume(folder, token, paging) => resume(folder.path(), read_cursor(token), paging)
    :batches(folder) => list_batches(folder.path())
    :check(folder) => check(folder.path())
  }
}

// The whole batch is read first, so a bad line stores nothing and a slow pipe holds no lock.
fn add(folder: Path, file: Path?, name: Name?) {
  // A batch is reported only once it's committed.
  claim before io.write_stdout(_) { store.add returned _ }

  print_receipt(store.add(folder, read_batch(file), name: name), "committed", "added")
}

fn withdraw(folder: Path, which: NumberOrName) {
  claim before io.write_stdout(_) { store.withdraw returned _ }

  print_receipt(store.withdraw(folder, which), "withdrew", "removed")
}

fn print_receipt(receipt: store.Receipt, verb: LogLine, effect: Str) {
  already: LogLine = if receipt.is_repeat { "already " } else { "" }
  done: LogLine = "{already}{verb} batch {receipt.batch}"
  io.write_stdout("{done}: {receipt.count} {effect}\n") catch e {
    // Otherwise the user would take it to have failed, and might add a batch again.
    fail Unreported { done, cause: e }
  }
}

fn read_batch(file: Path?) -> List<Observation> {
  var batch = List<Observation>(), line_number = 0
  each_line_with_ending(file, line => {
    line_number += 1
    if line.trim().is_empty() { return }

    batch.push(notation.parse_observation(line) catch problem {
      fail BadInput { message: "line {line_number}: {problem.message}" }
    })
  })

  batch
}

// A reader's own `each_line` drops the endings, which would hide that the last line has none.
fn each_line_with_ending<E>(file: Path?, handle: fn([u8]) fails E) {
  var input = io.reader_or_stdin(file)
  _ = input.fill(byte_order_mark.size)
  if input.buffered().starts_with(byte_order_mark) { input.skip(byte_order_mark.size) }

  var lines = streams.LineReader.new(system.no_limit)
  loop {
    has_line = lines.next(() => input.next()) catch streams.LineTooLong(_) {
      panic("lines have no limit")
    }

    if not has_line { return }
    handle(lines.line_with_ending())
  }
}

fn read_name(text: Str) -> Name {
  Name.of(text) else fail BadInput {
    message: "a name is 1 to 64 of A-Z a-z 0-9 . _ -, not all digits, and can't start with . _ -",
  }
}

fn read_number_or_name(text: Str) -> NumberOrName {
  if text.parse_digits(10) is some(number) { return :number(number) }
  :name(Name.of(text) else fail BadInput { message: "no batch can have that number or name" })
}

fn read_address(text: Str) -> Prefix {
  address = notation.parse_address(text)
    else fail BadInput { message: notation.LineProblem.bad_address.message }
  Prefix.new(keys.key_of(address, 0), keys.address_bits)
}

fn read_prefix(text: Str) -> Prefix {
  notation.parse_prefix(text)
    else fail BadInput { message: "expected a prefix such as aa:bb:cc, aa:c0/10 or bits:101" }
}

fn read_cursor(token: Str) -> Cursor {
  cursor.from_token(token) else fail BadInput { message: "the cursor is mistyped or incomplete" }
}

fn scan(folder: Path, prefix: Prefix, filter: Filter, paging: Paging) {
  // A scan keeps to one batch if, and only if, one was asked for.
  claim before print_scan(_, from, _) { (from.only is none) == (filter.batch is none) }

  batch = filter.batch.map(text => read_number_or_name(text))
  snapshot = store.open(folder)
  from = if batch is some(which) {
    snapshot.begin_in(prefix, which)
  } else {
    snapshot.begin(prefix)
  }

  print_scan(snapshot, from, paging.limit)
}

fn resume(folder: Path, from: Cursor, paging: Paging) {
  print_scan(store.open(folder), from, paging.limit)
}

// The cursor is the last line of the same stream, so whoever has it has had all that came before.
fn print_scan(snapshot: store.Snapshot, from: Cursor, limit: Size?) {
  io.with_stdout(print => {
    rest = snapshot.scan(from, limit, seen => print(notation.format_observation(seen)))
    if rest is some(next) { print("cursor {next.token()}\n") }
  })
}

fn list_batches(folder: Path) {
  snapshot = store.open(folder)
  (batches, withdrawn) = (snapshot.batches(), snapshot.withdrawn_batches())
  io.with_stdout(print => {
    for batch in batches {
      print(notation.format_batch(batch, withdrawn.has(batch.number)))
    }
  })
}

fn check(folder: Path) {
  summary = store.open(folder).verify()
  io.with_stdout(print => {
    print("batches {summary.batches}\n")
    print("observations {summary.observations}\n")
    print("levels {summary.levels}\n")
    print("used-pages {summary.used_pages}\n")
    print("free-pages {summary.free_pages}\n")
  })
}
