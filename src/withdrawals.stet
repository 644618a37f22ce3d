// Which batches have been withdrawn, and in what order.
//
// Their observations stay in the tree, since a scan that began earlier still gives them. A batch's
// serial numbers are one run, so a withdrawal saves just that run. A scan leaves out the runs of
// the withdrawals that it began with.
//
// Like a batch, each withdrawal gets a random id, so that a restored copy can tell whether it has
// those that a scan began with (see history.stet).
//
// These are two trees in the same file as the observations, with a record in each for a withdrawal.
// Their pages are laid out for observations, so a record's parts stand for other things:
//
//     tree        address                serial number   time
//     by_batch    the batch's number     the order       the id
//     by_serial   the start of the run   the order       the end of the run
import ./catalog { Batch, BatchNumber }
import ./image { Image }
import ./keys { Run, Serial, address_of, key_of, serial_of }
import ./page { Link, Record }
import ./page_file { Damaged, PageFile }
import ./tree

pub data Withdrawal {
  order: Serial,  // counts from 1
  batch: BatchNumber,
  id: Int,
}

pub data Withdrawals { last: Withdrawal? = none, by_batch: Link? = none, by_serial: Link? = none }

pub fn Withdrawals.roots(self) -> List<Link> { tree.as_list(@by_batch) + tree.as_list(@by_serial) }

// Returns how many withdrawals there were when this was the last.
fn count_up_to(last: Withdrawal?) -> Serial { last?.order else 0 }

// Says whether an observation had been withdrawn when `last` was the last withdrawal.
pub spec fn Withdrawals.hides(self, image: Image, last: Withdrawal?, serial: Serial) -> Bool {
  last is some(withdrawal) and any record: Record {
    image.tree_holds(@by_serial, record) and run_hides(record, withdrawal.order, serial)
  }
}

spec fn run_hides(record: Record, count: Int, serial: Int) -> Bool {
  (first, order, end) = (address_of(record.key), serial_of(record.key), record.time)
  order <= count and first <= serial < end
}

// What `includes` means, going by what the file holds.
pub spec fn Withdrawals.passed_through(self, image: Image, last: Withdrawal?) -> Bool {
  if last is some(withdrawal) and last != @last {
    withdrawal.order < count_up_to(@last) and image.tree_holds(@by_batch, withdrawal.record())
  }
}

pub spec fn Withdrawals.lists(self, image: Image, number: BatchNumber) -> Bool {
  any record: Record {
    address_of(record.key) == number and image.tree_holds(@by_batch, record)
  }
}

// Says whether the trees have the last withdrawal, and none after it. That's true of a new store,
// and each withdrawal keeps it so.
pub spec fn Withdrawals.are_in_order(self, image: Image) -> Bool {
  (if @last is some(last) { image.tree_holds(@by_batch, last.record()) }) and every record: Record {
    (if image.tree_holds(@by_serial, record) { 1 <= serial_of(record.key) <= count_up_to(@last) })
      and if image.tree_holds(@by_batch, record) {
        serial_of(record.key) < count_up_to(@last)
          or (@last is some(last) and record == last.record())
      }
  }
}

pub proof fn a_new_store_is_in_order(image: Image) { claim Withdrawals {}.are_in_order(image) }

fn Withdrawals.next(self, batch: Batch, id: Int) -> Withdrawal {
  Withdrawal { order: count_up_to(@last) + 1, batch: batch.number, id }
}

// Says whether this was the last withdrawal at some time, so that the store has all before it too.
pub fn Withdrawals.includes(self, pages: PageFile, last: Withdrawal?) -> Bool {
  claim every image: Image {
    if succeeds and pages.reads_as(image) { result == @passed_through(image, last) }
  }

  withdrawal = last else return true
  last == @last
    or (withdrawal.order < count_up_to(@last)
      and tree.has_all(pages, @by_batch, [withdrawal.record()]))
}

pub fn Withdrawals.has_batch(self, pages: PageFile, number: BatchNumber) -> Bool {
  claim every image: Image {
    if succeeds and pages.reads_as(image) { result == @lists(image, number) }
  }

  not tree.under(pages, @by_batch, number).is_empty()
}

pub fn Withdrawals.batch_numbers(self, pages: PageFile) -> Set<Int> {
  Set.of(tree.all(pages, @by_batch).map(record => batch_number_of(record)))
}

// Returns the serial numbers that were withdrawn when `last` was the last withdrawal.
pub fn Withdrawals.hidden(self, pages: PageFile, last: Withdrawal?) -> Hidden {
  claim every image: Image {
    every serial: Serial {
      if succeeds and pages.reads_as(image) { result.has(serial) == @hides(image, last, serial) }
    }
  }

  if last is none { return Hidden { runs: [] } }

  records = tree.all(pages, @by_serial)
  var runs = List<Run>()
  for at, record in records {
    invariant every serial: Serial {
      any_has(runs, serial)
        == any done in records[..at] { run_hides(done, count_up_to(last), serial) }
    }

    run = run_of(record) else fail mismatch()
    if order_of(record) > count_up_to(last) or run.is_empty() { continue }
    if runs.last() is some(previous) and previous.end > run.first {
      fail Damaged { problem: "observation {run.first} is withdrawn twice" }
    }

    runs.push(run)
  }

  Hidden { runs }
}

// Reads every page, and fails unless each withdrawal is of one whole batch among these. Returns how
// many observations they withdrew.
pub fn Withdrawals.verify(self, pages: PageFile, batches: [Batch]) -> Int {
  by_number = Map.of(batches, batch => (Int(batch.number), batch))
  in_order = tree.all(pages, @by_batch).sorted_by(order_of)
  if in_order.last() != @last.map(last => last.record()) { fail mismatch() }

  var expected = List<Record>()
  for index, record in in_order {
    batch = by_number.get(batch_number_of(record)) else fail mismatch()
    if order_of(record) != index + 1 { fail mismatch() }
    expected.push(run_record(batch.run, index + 1))
  }

  if tree.all(pages, @by_serial) != expected.sorted_by(record => record.key) { fail mismatch() }

  @hidden(pages, @last).runs.sum(run => run.count())
}

fn mismatch() -> Damaged {
  Damaged { problem: "the withdrawals don't match the batches" }
}

// Returns the withdrawals after one more, of a batch that's still kept.
pub fn Withdrawals.followed_by(self, edit pages: PageFile, batch: Batch, id: Int) -> Withdrawals {
  // Its batch is withdrawn, and no other's state changes.
  claim every image: Image {
    every number: BatchNumber {
      if succeeds and pages.ends_as(image) {
        result.lists(image, number) == (@lists(image, number) or number == batch.number)
      }
    }
  }

  // A scan that begins now leaves out all of the batch too, and nothing else.
  claim every image: Image {
    every serial: Serial {
      if succeeds and pages.ends_as(image) and @are_in_order(image) {
        result.hides(image, result.last, serial)
          == (@hides(image, @last, serial) or batch.run.spans(serial))
      }
    }
  }

  // One that has begun leaves out what it did.
  claim every image: Image {
    every last: Withdrawal? {
      every serial: Serial {
        if succeeds and pages.ends_as(image) and @passed_through(image, last) {
          result.hides(image, last, serial) == @hides(image, last, serial)
        }
      }
    }
  }

  // It forgets no withdrawal, and makes none up.
  claim every image: Image {
    every last: Withdrawal? {
      if succeeds and pages.ends_as(image) and @are_in_order(image) {
        result.passed_through(image, last) == (@passed_through(image, last) or last == result.last)
      }
    }
  }

  claim every image: Image {
    if succeeds and pages.ends_as(image) and @are_in_order(image) { result.are_in_order(image) }
  }

  next = @next(batch, id)
  Withdrawals {
    last: next,
    by_batch: tree.insert(edit pages, @by_batch, [next.record()]),
    by_serial: tree.insert(edit pages, @by_serial, [run_record(batch.run, next.order)]),
  }
}

// Reads each page that `followed_by` would read, to find any damage without writing.
pub fn Withdrawals.check_next(self, pages: PageFile, batch: Batch) {
  next = @next(batch, 0)  // The id is in no key, so any will do.
  tree.check_insert(pages, @by_batch, [next.record()])
  tree.check_insert(pages, @by_serial, [run_record(batch.run, next.order)])
}

fn Withdrawal.record(self) -> Record {
  Record { key: key_of(@batch, @order), time: @id, signal: 0 }
}

// Takes a record of `by_batch`.
fn batch_number_of(record: Record) -> Int { address_of(record.key) }

// The order keeps each key unique, since an empty batch's run starts where the next one does.
fn run_record(run: Run, order: Serial) -> Record {
  Record { key: key_of(run.first, order), time: run.end, signal: 0 }
}

// Takes a record of `by_serial`.
fn run_of(record: Record) -> Run? {
  Run { first: address_of(record.key), end: try Serial.of(record.time) }
}

// Takes a record of either tree.
fn order_of(record: Record) -> Serial { serial_of(record.key) }

spec fn any_has(runs: [Run], serial: Int) -> Bool {
  any run in runs { run.spans(serial) }
}

spec fn are_apart(runs: [Run]) -> Bool {
  every i in 0..runs.size {
    runs[i].first < runs[i].end and every j in 0..i { runs[j].end <= runs[i].first }
  }
}

// The serial numbers that a scan leaves out.
pub type Hidden { runs: List<Run> }
  claim are_apart(@runs)

pub spec fn Hidden.has(self, serial: Serial) -> Bool { any_has(@runs, serial) }

// Returns the end of the run that has this serial number, or none if it isn't hidden.
pub fn Hidden.until(self, serial: Serial) -> Serial? {
  claim (result is not none) == @has(serial)
  claim every other: Serial {
    if result is some(end) and serial <= other < end { @has(other) }
  }

  run = try @runs.get(@runs.partition_point(one => one.end <= serial))
  if run.has(serial) { run.end } else { none }
}
