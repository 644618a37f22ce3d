// What each batch was. Batches that earlier versions added aren't here.
//
// This is a tree of its own, in the same file as the observations. Its pages are laid out for
// observations, so a batch is spread over several records. Each has the batch's number where an
// address would go, a field's index where a serial number would, and its value where a time would.
//
// A second tree leads from a name's hash to the number of each batch whose name has that hash.
import crc
import ./batch_name { Name }
import ./image { Image }
import ./keys { Address, Run, Serial }
import ./observation { Observation }
import ./page { Link, Record }
import ./page_file { Damaged, PageFile }
import ./tree

// Existing stores have these indexes, so they can't change.
table Field | index: Serial {
  run_first | 0
  run_end   | 1
  earliest  | 2
  latest    | 3
}

// A name follows those fields, in pieces.
const fields_before_name = 4
const piece_bytes = 8

pub type BatchNumber = Int where 1 <= it < 1 << keys.address_bits

pub data Batch {
  number: BatchNumber,
  name: Name?,
  run: Run,       // its observations' serial numbers
  earliest: Int,  // this and `latest` are 0 if it's empty
  latest: Int,
}

pub fn Batch.new(
  number: BatchNumber,
  name: Name?,
  first: Serial,
  observations: [Observation],
) -> Batch {
  claim result.count() == observations.size
  claim every seen in observations { result.earliest <= seen.time <= result.latest }
  claim if not observations.is_empty() {
    (any seen in observations { seen.time == result.earliest })
      and any seen in observations { seen.time == result.latest }
  }

  Batch {
    number,
    name,
    run: Run { first, end: first + observations.size },
    earliest: observations.min_by(seen => seen.time)?.time else 0,
    latest: observations.max_by(seen => seen.time)?.time else 0,
  }
}

pub fn Batch.count(self) -> Int { @run.count() }

pub data Catalog { batches: Link? = none, names: Link? = none }

pub fn Catalog.roots(self) -> List<Link> { tree.as_list(@batches) + tree.as_list(@names) }

// Says whether the catalog has this batch's serial numbers.
pub spec fn Catalog.has_run_of(self, image: Image, batch: Batch) -> Bool {
  image.tree_holds(@batches, field(batch.number, :run_first, batch.run.first))
    and image.tree_holds(@batches, field(batch.number, :run_end, batch.run.end))
}

// Says whether the catalog's entry under this batch's number is just this batch.
pub spec fn Catalog.has_entry(self, image: Image, batch: Batch) -> Bool {
  every record: Record {
    batch.is_written_with(record)
      == (keys.address_of(record.key) == batch.number and image.tree_holds(@batches, record))
  }
}

// Says whether the catalog gives this batch this name.
pub spec fn Catalog.has_name(self, image: Image, number: BatchNumber, name: Name) -> Bool {
  image.tree_holds(@names, index_record(number, name)) and every index in 0..piece_count(name) {
    image.tree_holds(@batches, name_record(number, name, index))
  }
}

// Returns every batch, by number.
pub fn Catalog.list(self, pages: PageFile) -> List<Batch> {
  tree.all(pages, @batches)
    .chunks_by(record => keys.address_of(record.key))
    .map(records => batch_from(records))
}

pub fn Catalog.numbered(self, pages: PageFile, number: BatchNumber) -> Batch? {
  // It returns the batch that's written as just the records under that number.
  claim every image: Image {
    every record: Record {
      if succeeds and pages.reads_as(image) {
        (result is some(batch) and batch.is_written_with(record))
          == (keys.address_of(record.key) == number and image.tree_holds(@batches, record))
      }
    }
  }

  claim if succeeds and result is some(batch) { batch.number == number }
  claim every image: Image {
    if succeeds and pages.reads_as(image) and result is some(batch) { @has_entry(image, batch) }
  }

  records = tree.under(pages, @batches, number)
  if records.is_empty() { none } else { batch_from(records) }
}

pub fn Catalog.named(self, pages: PageFile, name: Name) -> Batch? {
  // It misses no batch that has the name, and takes no other for it.
  claim every image: Image {
    every number: BatchNumber {
      if succeeds and pages.reads_as(image) and result is none {
        not @has_name(image, number, name)
      }
    }
  }

  claim if succeeds and result is some(batch) { batch.name == name and @names is not none }
  claim every image: Image {
    if succeeds and pages.reads_as(image) and result is some(batch) { @has_entry(image, batch) }
  }

  if @names is none { return none }

  records = tree.under(pages, @names, hash(name))
  for at, record in records {
    invariant every image: Image {
      every number: BatchNumber {
        if pages.reads_as(image) and records[..at].has(index_record(number, name)) {
          not @has_name(image, number, name)
        }
      }
    }

    number = BatchNumber.of(keys.serial_of(record.key)) else fail stray_name()
    batch = @numbered(pages, number) else fail stray_name()
    if batch.name == name { return batch }
    proof is_written_with_one_name(batch, name)
  }

  none
}

fn stray_name() -> Damaged {
  Damaged { problem: "the index of names doesn't match the batches" }
}

// Reads every page, and fails unless the batches run without a gap up to the store's counts, and
// each name leads to its batch. Returns what `list` does.
pub fn Catalog.verify(self, pages: PageFile, batch_count: Int, observations: Int) -> List<Batch> {
  batches = @list(pages)
  var number = batch_count, end = observations
  for batch in reverse batches {
    if batch.number != number or batch.run.end != end {
      fail Damaged { problem: "batch {batch.number} is out of place" }
    }

    number -= 1
    end = batch.run.first
  }

  expected = batches.flat_map(batch => batch.index_records()).sorted_by(record => record.key)
  if tree.all(pages, @names) != expected { fail stray_name() }

  batches
}

// Returns the catalog with one more batch, whose number is new.
pub fn Catalog.followed_by(self, edit pages: PageFile, batch: Batch) -> Catalog {
  // It has the batch, and the batch's name is taken.
  claim every image: Image {
    if succeeds and pages.ends_as(image) {
      result.has_run_of(image, batch)
        and if batch.name is some(name) { result.has_name(image, batch.number, name) }
    }
  }

  // Every other batch is as it was, and every name that was taken still is.
  claim every image: Image {
    every record: Record {
      if succeeds and pages.ends_as(image) and keys.address_of(record.key) != batch.number {
        image.tree_holds(result.batches, record) == image.tree_holds(@batches, record)
      }
    }
  }

  claim every image: Image {
    every number: BatchNumber {
      every name: Name {
        if succeeds and pages.ends_as(image) and @has_name(image, number, name) {
          result.has_name(image, number, name)
        }
      }
    }
  }

  Catalog {
    batches: tree.insert(edit pages, @batches, batch.records()),
    names: tree.insert(edit pages, @names, batch.index_records()),
  }
}

// Reads each page that `followed_by` would read, to find any damage without writing.
pub fn Catalog.check_next(self, pages: PageFile, batch: Batch) {
  tree.check_insert(pages, @batches, batch.records())
  tree.check_insert(pages, @names, batch.index_records())
}

spec fn Batch.is_written_with(self, record: Record) -> Bool {
  record == field(@number, :run_first, @run.first)
    or record == field(@number, :run_end, @run.end)
    or record == field(@number, :earliest, @earliest)
    or record == field(@number, :latest, @latest)
    or (@name is some(name)
      and any index in 0..piece_count(name) { record == name_record(@number, name, index) })
}

proof fn is_written_with_one_name(batch: Batch, name: Name) {
  spec has_each_piece = every index in 0..piece_count(name) {
    batch.is_written_with(name_record(batch.number, name, index))
  }

  claim if has_each_piece { batch.name == name }

  if not has_each_piece { return }
  own = batch.name else return
  prove own.size == name.size
  prove every at in 0..name.size { own[at] == name[at] } by {
    // The batch is written with the name's piece for this byte, so its own piece there is the same.
    prove batch.is_written_with(name_record(batch.number, name, at / piece_bytes))
    same_piece_has_same_bytes(batch.number, own, name, at)
  }
}

proof fn same_piece_has_same_bytes(number: BatchNumber, a: Name, b: Name, at: Size) {
  require at < a.size and a.size == b.size
  require name_record(number, a, at / piece_bytes) == name_record(number, b, at / piece_bytes)
  claim a[at] == b[at] by { cases at % piece_bytes }
}

fn Batch.records(self) -> List<Record> {
  claim every record: Record { result.has(record) == @is_written_with(record) }

  fields: List<Record> = [
    field(@number, :run_first, @run.first),
    field(@number, :run_end, @run.end),
    field(@number, :earliest, @earliest),
    field(@number, :latest, @latest),
  ]

  name = @name else return fields
  fields + List.filled_by(piece_count(name), index => name_record(@number, name, index))
}

fn piece_count(name: Name) -> Int { name.size.ceil_div(piece_bytes) }

// Each piece has the name's size where a signal would go, and the last is padded with zeros.
fn name_record(number: BatchNumber, name: Name, index: Int) -> Record {
  require 0 <= index < piece_count(name)

  padded = concat([name, [0; piece_bytes]])
  piece = Int.wrap(padded.load_be64(index * piece_bytes))
  Record { ..record_at(number, fields_before_name + index, piece), signal: i16(name.size) }
}

fn Batch.index_records(self) -> List<Record> {
  if @name is some(name) { [index_record(@number, name)] } else { [] }
}

fn index_record(number: BatchNumber, name: Name) -> Record {
  Record { key: keys.key_of(hash(name), number), time: 0, signal: 0 }
}

// Stores are indexed by this, so it can't change.
fn hash(name: Name) -> Address { Int(crc.crc32c(0, name)) }

fn field(number: BatchNumber, which: Field, value: Int) -> Record {
  record_at(number, which.index, value)
}

fn record_at(number: BatchNumber, index: Serial, value: Int) -> Record {
  Record { key: keys.key_of(number, index), time: value, signal: 0 }
}

fn value_of(record: Record) -> Int { record.time }

// Takes all of one batch's records, and fails unless they're just what it would be written as.
fn batch_from(records: [Record]) -> Batch {
  if decode(records) is some(batch)
      and batch.run.first <= batch.run.end
      and batch.records() == records {
    return batch
  }

  fail Damaged { problem: "a batch's entry can't be decoded" }
}

fn decode(records: [Record]) -> Batch? {
  [first, end, earliest, latest, ..] = records else return none
  pieces = records[fields_before_name..]
  Batch {
    number: try BatchNumber.of(keys.address_of(first.key)),
    name: if pieces.is_empty() { none } else { try decode_name(pieces) },
    run: Run { first: try Serial.of(value_of(first)), end: try Serial.of(value_of(end)) },
    earliest: value_of(earliest),
    latest: value_of(latest),
  }
}

fn decode_name(pieces: [Record]) -> Name? {
  var padded = List<u8>()
  for piece in pieces { padded.put_be64(u64.wrap(value_of(piece))) }
  Name.of(try padded.slice(0, pieces[0].signal)?.utf8())
}
