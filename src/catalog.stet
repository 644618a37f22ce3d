// What each batch was. Batches that earlier versions added aren't here.
//
// This is a tree of its own, in the same file as the observations. Its pages are laid out for
// observations, so a batch is spread over several records. Each has the batch's number where an
// address would go, the field's where a serial number would, and the value where a time would.
import ./keys { Serial }
import ./observation { Observation }
import ./page { Link, Record }
import ./page_file { Damaged, PageFile }
import ./tree

pub type BatchNumber = Int where 1 <= it < 1 << keys.address_bits

pub data Batch {
  number: BatchNumber,
  first: Serial,  // its observations have the serial numbers from this one to just before `end`
  end: Serial,
  earliest: Int,  // this and `latest` are 0 if it's empty
  latest: Int,
}

pub fn Batch.new(number: BatchNumber, first: Serial, observations: [Observation]) -> Batch {
  Batch {
    number,
    first,
    end: first + observations.size,
    earliest: observations.min_by(seen => seen.time)?.time else 0,
    latest: observations.max_by(seen => seen.time)?.time else 0,
  }
}

pub fn Batch.count(self) -> Int { @end - @first }

pub data Catalog { batches: Link? = none }

pub fn Catalog.roots(self) -> List<Link> { tree.as_list(@batches) }

// Returns every batch, by number.
pub fn Catalog.list(self, pages: PageFile) -> List<Batch> {
  tree.all(pages, @batches)
    .chunks_by(record => keys.address_of(record.key))
    .map(records => batch_from(records))
}

// Returns the catalog with one more batch, whose number is new.
pub fn Catalog.followed_by(self, edit pages: PageFile, batch: Batch) -> Catalog {
  Catalog { batches: tree.insert(edit pages, @batches, batch.records()) }
}

// Reads each page that `followed_by` would read, to find any damage without writing.
pub fn Catalog.check_next(self, pages: PageFile, batch: Batch) {
  tree.check_insert(pages, @batches, batch.records())
}

fn Batch.records(self) -> List<Record> {
  [
    field(@number, 0, @first),
    field(@number, 1, @end),
    field(@number, 2, @earliest),
    field(@number, 3, @latest),
  ]
}

fn field(number: BatchNumber, index: Serial, value: Int) -> Record {
  Record { key: keys.key_of(number, index), time: value, signal: 0 }
}

// Takes all of one batch's records, and fails unless they're just what it would be written as.
fn batch_from(records: [Record]) -> Batch {
  if decode(records) is some(batch) and batch.first <= batch.end and batch.records() == records {
    return batch
  }

  fail Damaged { problem: "a batch's entry can't be decoded" }
}

fn decode(records: [Record]) -> Batch? {
  [first, end, earliest, latest] = records else return none
  Batch {
    number: try BatchNumber.of(keys.address_of(first.key)),
    first: try Serial.of(first.time),
    end: try Serial.of(end.time),
    earliest: earliest.time,
    latest: latest.time,
  }
}
