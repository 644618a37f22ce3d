// Which batches have been withdrawn, and in what order.
//
// Their observations stay in the tree, since a scan that began earlier still gives them. A batch's
// serial numbers are one run, so a withdrawal saves just that run. A scan leaves out the runs of
// the withdrawals that it began with.
//
// Like a batch, each withdrawal gets a random id, so that a restored copy can tell whether it has
// those that a scan began with (see history.stet).
//
// These are two trees in the same file as the observations, with a record in each for a withdrawal.
import ./catalog { Batch, BatchNumber }
import ./keys { Serial, address_of, key_of, serial_of }
import ./page { Link, Record }
import ./page_file { Damaged, PageFile }
import ./tree

pub data Withdrawal {
  order: Serial,  // counts from 1
  batch: BatchNumber,
  id: Int,
}

pub data Withdrawals { last: Withdrawal? = none, by_batch: Link? = none, by_serial: Link? = none }

pub fn Withdrawals.roots(self) -> List<Link> { tree.as_list(@by_batch) + tree.as_list(@by_serial) }

// Returns how many withdrawals there were when this was the last.
fn count_up_to(last: Withdrawal?) -> Serial { last?.order else 0 }

fn Withdrawals.next(self, batch: Batch, id: Int) -> Withdrawal {
  Withdrawal { order: count_up_to(@last) + 1, batch: batch.number, id }
}

// Says whether this was the last withdrawal at some time, so that the store has all before it too.
pub fn Withdrawals.includes(self, pages: PageFile, last: Withdrawal?) -> Bool {
  withdrawal = last else return true
  last == @last
    or (withdrawal.order < count_up_to(@last)
      and tree.has_all(pages, @by_batch, [withdrawal.record()]))
}

pub fn Withdrawals.has_batch(self, pages: PageFile, number: BatchNumber) -> Bool {
  not tree.under(pages, @by_batch, number).is_empty()
}

pub fn Withdrawals.batch_numbers(self, pages: PageFile) -> Set<Int> {
  Set.of(tree.all(pages, @by_batch).map(record => Int(address_of(record.key))))
}

// Returns the serial numbers that were withdrawn when `last` was the last withdrawal.
pub fn Withdrawals.hidden(self, pages: PageFile, last: Withdrawal?) -> Hidden {
  if last is none { return Hidden { runs: [] } }

  var runs = List<Run>()
  for record in tree.all(pages, @by_serial) {
    run = Run { first: address_of(record.key), end: Serial.of(record.time) else fail mismatch() }
    if serial_of(record.key) > count_up_to(last) or run.end <= run.first { continue }
    if runs.last() is some(previous) and previous.end > run.first {
      fail Damaged { problem: "observation {run.first} is withdrawn twice" }
    }

    runs.push(run)
  }

  Hidden { runs }
}

// Reads every page, and fails unless each withdrawal is of one whole batch among these. Returns how
// many observations they withdrew.
pub fn Withdrawals.verify(self, pages: PageFile, batches: [Batch]) -> Int {
  by_number = Map.of(batches, batch => (Int(batch.number), batch))
  marks = tree.all(pages, @by_batch).sorted_by(record => serial_of(record.key))
  if marks.last() != @last.map(last => last.record()) { fail mismatch() }

  var runs = List<Record>()
  for index, mark in marks {
    batch = by_number.get(address_of(mark.key)) else fail mismatch()
    if serial_of(mark.key) != index + 1 { fail mismatch() }
    runs.push(run_record(batch, index + 1))
  }

  if tree.all(pages, @by_serial) != runs.sorted_by(record => record.key) { fail mismatch() }

  @hidden(pages, @last).runs.sum(run => run.end - run.first)
}

fn mismatch() -> Damaged {
  Damaged { problem: "the withdrawals don't match the batches" }
}

// Returns the withdrawals after one more, of a batch that's still kept.
pub fn Withdrawals.followed_by(self, edit pages: PageFile, batch: Batch, id: Int) -> Withdrawals {
  next = @next(batch, id)
  Withdrawals {
    last: next,
    by_batch: tree.insert(edit pages, @by_batch, [next.record()]),
    by_serial: tree.insert(edit pages, @by_serial, [run_record(batch, next.order)]),
  }
}

// Reads each page that `followed_by` would read, to find any damage without writing.
pub fn Withdrawals.check_next(self, pages: PageFile, batch: Batch) {
  next = @next(batch, 0)  // The id is in no key, so any will do.
  tree.check_insert(pages, @by_batch, [next.record()])
  tree.check_insert(pages, @by_serial, [run_record(batch, next.order)])
}

// The trees' pages are laid out for observations. The order keeps each key unique, since an empty
// batch's run starts where the next one does.
fn Withdrawal.record(self) -> Record {
  Record { key: key_of(@batch, @order), time: @id, signal: 0 }
}

fn run_record(batch: Batch, order: Serial) -> Record {
  Record { key: key_of(batch.first, order), time: batch.end, signal: 0 }
}

// The serial numbers from `first` to just before `end`.
data Run { first: Serial, end: Serial }

// The serial numbers that a scan leaves out, as runs that are in order and don't overlap.
pub type Hidden { runs: List<Run> }

// Returns the end of the run that has this serial number, or none if it isn't hidden.
pub fn Hidden.until(self, serial: Serial) -> Serial? {
  run = try @runs.get(@runs.partition_point(one => one.end <= serial))
  if run.first <= serial { run.end } else { none }
}
