// The file of fixed-size pages. A page is never changed while a link leads to it: each write goes
// to an unused page, and returns a new link.
import crc
import io
import ./image { Image }
import ./keys { Prefix }
import ./page { Link, PageSize, Record }
import ./space { PageCount, Space }

// The store's files hold something that this program didn't write there.
pub data Damaged { problem: LogLine }

pub type PageFile { file: io.File, pub readonly page_size: PageSize, space: Space }

pub fn PageFile.new(take file: io.File, page_size: PageSize, page_count: PageCount) -> PageFile {
  PageFile { file, page_size, space: Space.new(page_count) }
}

// Says whether the image could be this file, going by what has been read.
pub spec fn PageFile.reads_as(self, image: Image) -> Bool {
  image.page_size == @page_size and image.agrees_with_reads()
}

// The same, going by what has been written too. The file as a batch leaves it is such an image,
// since a batch writes over no page that it reads, and writes none twice.
pub spec fn PageFile.ends_as(self, image: Image) -> Bool {
  @reads_as(image) and image.agrees_with_writes()
}

pub spec fn PageFile.is_used(self, number: u32) -> Bool { @space.is_used(number) }

// Says whether these bytes, at this place, make up one whole page that isn't in use.
pub spec fn PageFile.may_write(self, at: Int, written: [u8]) -> Bool {
  written.size == @page_size
    and any number: u32 { at == number * @page_size and not @is_used(number) }
}

pub fn PageFile.page_count(self) -> PageCount { @space.page_count }

// Lets later writes go to the pages that aren't live.
pub fn PageFile.reuse_all_but(edit self, is_live: [Bool]) { @space.keep_only(is_live) }

pub fn PageFile.capacity(self) -> Int { page.capacity(@page_size) }

pub fn PageFile.read_leaf(self, link: Link) -> List<Record> {
  claim if succeeds {
    every i in 0..result.size {
      link.prefix.covers(result[i].key) and every j in 0..i { result[j].key < result[i].key }
    }
  }

  claim every image: Image {
    if succeeds and @reads_as(image) { result == image.leaf(link) }
  }

  records = page.decode_leaf(@read(link)) else fail damaged(link, "can't be decoded")
  if not is_leaf(records) or leaf_prefix(records) != link.prefix {
    fail damaged(link, "has keys out of place")
  }

  records
}

pub fn PageFile.read_directory(self, link: Link) -> List<Link> {
  claim if succeeds {
    every i in 0..result.size {
      link.prefix.covers(result[i].prefix.first)
        and link.prefix.covers(result[i].prefix.last())
        and every j in 0..i { result[j].prefix.last() < result[i].prefix.first }
    }
  }

  claim if succeeds {
    every child in result { child.height < link.height }
  }

  claim every image: Image {
    if succeeds and @reads_as(image) { result == image.directory(link) }
  }

  links = page.decode_directory(@read(link)) else fail damaged(link, "can't be decoded")
  if not is_directory(links) or directory_prefix(links) != link.prefix {
    fail damaged(link, "has links out of place")
  }

  // This also rules out a cycle.
  if links.any(child => child.height >= link.height) { fail damaged(link, "links upward") }

  proof links_are_apart(links)
  links
}

pub fn PageFile.write_leaf(edit self, records: [Record]) -> Link {
  require is_leaf(records)
  claim if succeeds {
    result.height == 0 and every record in records { result.prefix.covers(record.key) }
  }

  claim every image: Image {
    if succeeds and @ends_as(image) { image.leaf(result) == records }
  }

  claim every image: Image {
    every record: Record {
      if succeeds and @ends_as(image) { image.holds(result, record) == records.has(record) }
    }
  }

  @write(page.encode_leaf(records, @page_size), leaf_prefix(records), 0)
}

pub fn PageFile.write_directory(edit self, links: [Link]) -> Link {
  require is_directory(links)
  claim every image: Image {
    if succeeds and @ends_as(image) { image.directory(result) == links }
  }

  claim every image: Image {
    every record: Record {
      if succeeds and @ends_as(image) {
        image.holds(result, record) == image.any_holds(links, record)
      }
    }
  }

  proof links_are_apart(links)
  @write(page.encode_directory(links, @page_size), directory_prefix(links), height_above(links))
}

// Cuts the file back to the pages that are counted.
pub fn PageFile.cut_off_uncounted(self) { @file.resize(@page_count() * @page_size) }

// Makes all that has been written durable.
pub fn PageFile.sync(self) { @file.sync() }

// Returns the longest prefix of all of these records, which are in order.
pub fn leaf_prefix(records: [Record]) -> Prefix {
  Prefix.common(records[0].key, records[records.size - 1].key)
}

// Returns the longest prefix of all that's below these links, which are in order.
pub fn directory_prefix(links: [Link]) -> Prefix {
  Prefix.common(links[0].prefix.first, links[links.size - 1].prefix.last())
}

// Returns the height of a directory that holds these links.
pub fn height_above(links: [Link]) -> u8 {
  claim every link in links { link.height < result }

  var height: u8 = 0
  for link in links { height = max(height, link.height + 1) }
  height
}

fn is_leaf(records: [Record]) -> Bool {
  records.size >= 1 and every i in 1..records.size { records[i - 1].key < records[i].key }
}

fn is_directory(links: [Link]) -> Bool {
  links.size >= 2
    and every i in 1..links.size { links[i - 1].prefix.last() < links[i].prefix.first }
}

proof fn links_are_apart(links: [Link]) {
  require every i in 1..links.size { links[i - 1].prefix.last() < links[i].prefix.first }
  claim every i in 0..links.size {
    every j in 0..i { links[j].prefix.last() < links[i].prefix.first }
  }

  if links.size > 1 { links_are_apart(links[..links.size - 1]) }
}

fn PageFile.read(self, link: Link) -> List<u8> {
  claim if succeeds { crc.crc32c(0, result) == link.checksum }
  claim every image: Image {
    if succeeds and @reads_as(image) { result == image.page(link.page) }
  }

  if link.page >= @page_count() { fail damaged(link, "was never committed") }
  contents =
    @file.read_exact(Int(link.page) * @page_size, @page_size) else fail damaged(link, "is missing")
  if crc.crc32c(0, contents) != link.checksum { fail damaged(link, "has the wrong checksum") }

  contents
}

fn PageFile.write(edit self, contents: [u8], prefix: Prefix, height: u8) -> Link {
  require contents.size == @page_size

  // It writes one whole page, which wasn't in use.
  claim before io.File.write_at(_, at, written) { (old self).may_write(at, written) }

  claim every image: Image {
    if succeeds and @ends_as(image) { image.page(result.page) == contents }
  }

  number = @space.allocate() else fail @file.error(:too_large)
  @file.write_at(Int(number) * @page_size, contents)
  Link { prefix, height, page: number, checksum: crc.crc32c(0, contents) }
}

pub fn damaged(link: Link, problem: LogLine) -> Damaged {
  Damaged { problem: "page {link.page} {problem}" }
}
