// The layout of a page: a count, that many slots, and then zeros. Numbers are big-endian.
//
//     a leaf's slot holds a record:     key (12 bytes), time (8), signal (2)
//     a directory's slot holds a link:  prefix (12), its length (1), height (1), page (4), CRC (4)
//
// A page's kind and checksum are in the link that leads to it. So a page that's intact but stale,
// or in the wrong place, is found to be damaged too.
import ./keys { Key, Prefix, PrefixLength }

const count_bytes = 2
const slot_bytes = 22

// A split needs room for two slots, and the count has to fit in its two bytes.
pub type PageSize = Int where count_bytes + 2 * slot_bytes <= it <= 1 << 16

pub data Record { key: Key, time: Int, signal: i16 }

// Leads to the page that holds every key with this prefix. A leaf's height is 0, and a directory
// is higher than the pages that it links to.
pub data Link { prefix: Prefix, height: u8, page: u32, checksum: u32 }

// Returns how many records or links fit in a page.
pub fn capacity(size: PageSize) -> Int { (size - count_bytes) / slot_bytes }

pub fn encode_leaf(records: [Record], size: PageSize) -> List<u8> {
  require records.size <= capacity(size)
  claim result.size == size
  claim decode_leaf(result) == records

  var page = blank_page(records.size, size)
  for index, record in records {
    invariant page.size == size and slot_count(page) == records.size
    invariant every i in 0..index { load_record(page[slot_at(i)..]) == records[i] }

    store_record(edit page[slot_at(index)..], record)
  }

  page
}

pub fn encode_directory(links: [Link], size: PageSize) -> List<u8> {
  require links.size <= capacity(size)
  claim result.size == size
  claim decode_directory(result) == links

  var page = blank_page(links.size, size)
  for index, link in links {
    invariant page.size == size and slot_count(page) == links.size
    invariant every i in 0..index { load_link(page[slot_at(i)..]) == links[i] }

    store_link(edit page[slot_at(index)..], link)
  }

  page
}

pub fn decode_leaf(page: [u8]) -> List<Record>? {
  claim never panics
  claim if slot_count(page) is some(count) {
    result is some(records)
      and records.size == count
      and every i in 0..count { records[i] == load_record(page[slot_at(i)..]) }
  }

  count = try slot_count(page)
  var records = List<Record>()
  for index in 0..count { records.push(load_record(page[slot_at(index)..])) }
  records
}

pub fn decode_directory(page: [u8]) -> List<Link>? {
  claim never panics
  claim if slot_count(page) is some(count)
      and every i in 0..count { load_link(page[slot_at(i)..]) is not none } {
    result is some(links)
      and links.size == count
      and every i in 0..count { links[i] == load_link(page[slot_at(i)..]) }
  }

  count = try slot_count(page)
  var links = List<Link>()
  for index in 0..count { links.push(try load_link(page[slot_at(index)..])) }
  links
}

fn blank_page(count: Size, size: PageSize) -> List<u8> {
  var page = List.filled(size, u8(0))
  page.store_be16(0, u16(count))
  page
}

fn slot_at(index: Int) -> Int { count_bytes + index * slot_bytes }

fn slot_count(page: [u8]) -> Int? {
  count = Int(try page.be16(0))
  if slot_at(count) <= page.size { count } else { none }
}

fn store_record(edit slot: [u8], record: Record) {
  require slot.size >= slot_bytes
  claim load_record(slot) == record

  store_key(edit slot, record.key)
  slot.store_be64(12, u64.wrap(record.time))
  slot.store_be16(20, u16.wrap(record.signal))
}

fn load_record(slot: [u8]) -> Record {
  require slot.size >= slot_bytes

  Record {
    key: load_key(slot),
    time: Int.wrap(slot.load_be64(12)),
    signal: i16.wrap(slot.load_be16(20)),
  }
}

fn store_link(edit slot: [u8], link: Link) {
  require slot.size >= slot_bytes
  claim load_link(slot) == link

  store_key(edit slot, link.prefix.first)
  slot[12] = u8(link.prefix.length)
  slot[13] = link.height
  slot.store_be32(14, link.page)
  slot.store_be32(18, link.checksum)
}

fn load_link(slot: [u8]) -> Link? {
  require slot.size >= slot_bytes

  Link {
    prefix: Prefix.new(load_key(slot), try PrefixLength.of(slot[12])),
    height: slot[13],
    page: slot.load_be32(14),
    checksum: slot.load_be32(18),
  }
}

fn store_key(edit slot: [u8], key: Key) {
  claim load_key(slot) == key

  slot.store_be64(0, u64(key >> 32))
  slot.store_be32(8, u32(key & 0xffff_ffff))
}

fn load_key(slot: [u8]) -> Key { (i128(slot.load_be64(0)) << 32) | i128(slot.load_be32(8)) }
