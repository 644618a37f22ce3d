// What each batch was. Batches that earlier versions added aren't here.
//
// This is a tree of its own, in the same file as the observations. Its pages are laid out for
// observations, so a batch is spread over several records. Each has the batch's number where an
// address would go, the field's where a serial number would, and the value where a time would.
//
// A second tree leads from a name's hash to the number of each batch whose name has that hash.
import crc
import ./batch_name { Name }
import ./keys { Address, Serial }
import ./observation { Observation }
import ./page { Link, Record }
import ./page_file { Damaged, PageFile }
import ./tree

// A name follows the other fields, in pieces.
const fields_before_name = 4
const piece_bytes = 8

pub type BatchNumber = Int where 1 <= it < 1 << keys.address_bits

pub data Batch {
  number: BatchNumber,
  name: Name?,
  first: Serial,  // its observations have the serial numbers from this one to just before `end`
  end: Serial,
  earliest: Int,  // this and `latest` are 0 if it's empty
  latest: Int,
}

pub fn Batch.new(
  number: BatchNumber,
  name: Name?,
  first: Serial,
  observations: [Observation],
) -> Batch {
  Batch {
    number,
    name,
    first,
    end: first + observations.size,
    earliest: observations.min_by(seen => seen.time)?.time else 0,
    latest: observations.max_by(seen => seen.time)?.time else 0,
  }
}

pub fn Batch.count(self) -> Int { @end - @first }

pub data Catalog { batches: Link? = none, names: Link? = none }

pub fn Catalog.roots(self) -> List<Link> { tree.as_list(@batches) + tree.as_list(@names) }

// Returns every batch, by number.
pub fn Catalog.list(self, pages: PageFile) -> List<Batch> {
  tree.all(pages, @batches)
    .chunks_by(record => keys.address_of(record.key))
    .map(records => batch_from(records))
}

pub fn Catalog.numbered(self, pages: PageFile, number: BatchNumber) -> Batch? {
  records = tree.under(pages, @batches, number)
  if records.is_empty() { none } else { batch_from(records) }
}

pub fn Catalog.named(self, pages: PageFile, name: Name) -> Batch? {
  for record in tree.under(pages, @names, hash(name)) {
    number = BatchNumber.of(keys.serial_of(record.key)) else fail stray_name()
    batch = @numbered(pages, number) else fail stray_name()
    if batch.name == name { return batch }
  }

  none
}

fn stray_name() -> Damaged {
  Damaged { problem: "the index of names doesn't match the batches" }
}

// Reads every page, and fails unless the batches run without a gap up to the store's counts, and
// each name leads to its batch. Returns what `list` does.
pub fn Catalog.verify(self, pages: PageFile, batch_count: Int, observations: Int) -> List<Batch> {
  batches = @list(pages)
  var number = batch_count, end = observations
  for batch in reverse batches {
    if batch.number != number or batch.end != end {
      fail Damaged { problem: "batch {batch.number} is out of place" }
    }

    number -= 1
    end = batch.first
  }

  expected = batches.flat_map(batch => batch.index_records()).sorted_by(record => record.key)
  if tree.all(pages, @names) != expected { fail stray_name() }

  batches
}

// Returns the catalog with one more batch, whose number is new.
pub fn Catalog.followed_by(self, edit pages: PageFile, batch: Batch) -> Catalog {
  Catalog {
    batches: tree.insert(edit pages, @batches, batch.records()),
    names: tree.insert(edit pages, @names, batch.index_records()),
  }
}

// Reads each page that `followed_by` would read, to find any damage without writing.
pub fn Catalog.check_next(self, pages: PageFile, batch: Batch) {
  tree.check_insert(pages, @batches, batch.records())
  tree.check_insert(pages, @names, batch.index_records())
}

fn Batch.records(self) -> List<Record> {
  fields: List<Record> = [
    field(@number, 0, @first),
    field(@number, 1, @end),
    field(@number, 2, @earliest),
    field(@number, 3, @latest),
  ]

  if @name is some(name) { fields + name_records(@number, name) } else { fields }
}

// Each piece has the name's size where a signal would go, and the last is padded with zeros.
fn name_records(number: BatchNumber, name: Name) -> List<Record> {
  padded = concat([name, [0; piece_bytes]])
  List.filled_by(name.size.ceil_div(piece_bytes), index => {
    piece = Int.wrap(padded.load_be64(index * piece_bytes))
    Record { ..field(number, fields_before_name + index, piece), signal: i16(name.size) }
  })
}

fn Batch.index_records(self) -> List<Record> {
  if @name is some(name) { [index_record(@number, name)] } else { [] }
}

fn index_record(number: BatchNumber, name: Name) -> Record {
  Record { key: keys.key_of(hash(name), number), time: 0, signal: 0 }
}

// Stores are indexed by this, so it can't change.
fn hash(name: Name) -> Address { Int(crc.crc32c(0, name)) }

fn field(number: BatchNumber, index: Serial, value: Int) -> Record {
  Record { key: keys.key_of(number, index), time: value, signal: 0 }
}

// Takes all of one batch's records, and fails unless they're just what it would be written as.
fn batch_from(records: [Record]) -> Batch {
  if decode(records) is some(batch) and batch.first <= batch.end and batch.records() == records {
    return batch
  }

  fail Damaged { problem: "a batch's entry can't be decoded" }
}

fn decode(records: [Record]) -> Batch? {
  [first, end, earliest, latest, ..] = records else return none
  pieces = records[fields_before_name..]
  Batch {
    number: try BatchNumber.of(keys.address_of(first.key)),
    name: if pieces.is_empty() { none } else { try decode_name(pieces) },
    first: try Serial.of(first.time),
    end: try Serial.of(end.time),
    earliest: earliest.time,
    latest: latest.time,
  }
}

fn decode_name(pieces: [Record]) -> Name? {
  var padded = List<u8>()
  for piece in pieces { padded.put_be64(u64.wrap(piece.time)) }
  Name.of(try padded.slice(0, pieces[0].signal)?.utf8())
}
