// A binary radix tree over the bits of a key, cut into pages.
//
// A leaf holds a whole subtree's records. When they no longer fit, it splits at the first bit where
// they differ. A directory holds a piece of the tree above the leaves, as the sorted list of the
// links that leave that piece. Its branches needn't be stored, since the links' prefixes give them.
// A full directory splits at a branch too, and the branch moves up to the directory above.
import io
import ./image { Image }
import ./keys { Address, BitIndex, Key, Prefix, has_bit }
import ./page { Link, Record }
import ./page_file { PageFile, directory_prefix, height_above }

// Returns the root of a tree that also has these records, which are in order and have new keys.
// It writes a new copy of each page that changes, so the old root still leads to the old tree.
pub fn insert(edit pages: PageFile, root: Link?, records: [Record]) -> Link? {
  // The new tree holds all that the old one did, and these records, and nothing else.
  claim every image: Image {
    every record: Record {
      if succeeds and pages.ends_as(image) {
        image.tree_holds(result, record) == (image.tree_holds(root, record) or records.has(record))
      }
    }
  }

  // The count of pages doesn't fall, and covers each one that's written.
  claim pages.page_count() >= old pages.page_count()
  claim every io.File.write_at(_, at, _) returned _ { at < pages.page_count() * pages.page_size }

  // It writes over no page that's in use, and frees none, so one tree can be changed after another.
  claim before io.File.write_at(_, at, written) { (old pages).may_write(at, written) }
  claim every number: u32 {
    if (old pages).is_used(number) { pages.is_used(number) }
  }

  // It writes no page twice, and leaves each one that it wrote in use.
  claim before io.File.write_at(_, at, _) { io.File.write_at(at: at) never returned _ }
  claim every io.File.write_at(_, at, _) returned _ {
    any number: u32 { at == number * pages.page_size and pages.is_used(number) }
  }

  links = merge(edit pages, as_list(root), records)
  if links.is_empty() { none } else { seal(edit pages, links) }
}

// Reads each page that inserting these records would read, to find any damage without writing.
pub fn check_insert(pages: PageFile, root: Link?, records: [Record]) {
  check_merge(pages, as_list(root), records)
}

// Reads the records with keys from `first` to `last`, in order.
pub type Walk {
  first: Key,
  last: Key,
  pending: List<Link>,      // the subtrees that are left, with the next one last
  leaf: List<Record> = [],  // the rest of the current leaf, with the next record last
}
  claim every i in 0..@leaf.size {
    every j in 0..i { @leaf[i].key < @leaf[j].key }
  }
  claim every i in 0..@pending.size {
    every j in 0..i { @pending[i].prefix.last() < @pending[j].prefix.first }
  }
  claim every record in @leaf {
    every link in @pending { record.key < link.prefix.first }
  }

// Says whether all that the walk has left is above this key.
pub spec fn Walk.is_past(self, key: Key) -> Bool {
  (every record in @leaf { key < record.key })
    and every link in @pending { key < link.prefix.first }
}

// Says whether the walk has yet to return this record.
pub spec fn Walk.has_left(self, image: Image, record: Record) -> Bool {
  @first <= record.key <= @last and (@leaf.has(record) or image.any_holds(@pending, record))
}

pub fn Walk.new(root: Link?, first: Key, last: Key) -> Walk {
  claim every image: Image {
    every record: Record {
      result.has_left(image, record)
        == (first <= record.key <= last and image.tree_holds(root, record))
    }
  }

  Walk { first, last, pending: as_list(root) }
}

pub fn Walk.next(edit self, pages: PageFile) -> Record? {
  // Whatever the file holds, each key is above all of those before it.
  claim if succeeds and result is some(record) {
    @is_past(record.key) and every key: Key {
      if (old self).is_past(key) { key < record.key }
    }
  }

  // It takes just the record that it returns from those that are left, and ends only when none is.
  claim every image: Image {
    every record: Record {
      if succeeds and pages.reads_as(image) {
        (old self).has_left(image, record)
          == (result is some(next) and (record == next or @has_left(image, record)))
      }
    }
  }

  loop {
    invariant every image: Image {
      every record: Record {
        if pages.reads_as(image) {
          @has_left(image, record) == (old self).has_left(image, record)
        }
      }
    }

    invariant every key: Key {
      if (old self).is_past(key) { @is_past(key) }
    }

    while @leaf.pop() is some(record) {
      if @first <= record.key <= @last { return record }
    }

    link = try @pending.pop()
    if not overlaps(link.prefix, @first, @last) { continue }
    if link.height == 0 {
      @leaf = pages.read_leaf(link)
      @leaf.reverse()
    } else {
      @pending.append(pages.read_directory(link).reversed())
    }
  }
}

// Leaves out the records below this key, and doesn't read the pages that hold only those.
pub fn Walk.skip_to(edit self, key: Key) {
  claim every image: Image {
    every record: Record {
      @has_left(image, record) == ((old self).has_left(image, record) and record.key >= key)
    }
  }

  @first = max(@first, key)
}

// Returns every record, in order.
pub fn all(pages: PageFile, root: Link?) -> List<Record> {
  claim every image: Image {
    every record: Record {
      if succeeds and pages.reads_as(image) { result.has(record) == image.tree_holds(root, record) }
    }
  }

  list(pages, root, Prefix.new(0, 0))
}

// Returns the records whose keys have this address, in order.
pub fn under(pages: PageFile, root: Link?, address: Address) -> List<Record> {
  claim every image: Image {
    every record: Record {
      if succeeds and pages.reads_as(image) {
        result.has(record)
          == (keys.address_of(record.key) == address and image.tree_holds(root, record))
      }
    }
  }

  list(pages, root, Prefix.new(keys.key_of(address, 0), keys.address_bits))
}

fn list(pages: PageFile, root: Link?, prefix: Prefix) -> List<Record> {
  claim every image: Image {
    every record: Record {
      if succeeds and pages.reads_as(image) {
        result.has(record) == (prefix.covers(record.key) and image.tree_holds(root, record))
      }
    }
  }

  var walk = Walk.new(root, prefix.first, prefix.last()), found = List<Record>()
  while walk.next(pages) is some(record) {
    invariant every image: Image {
      every stored: Record {
        if pages.reads_as(image) {
          (found.has(stored) or walk.has_left(image, stored))
            == (prefix.covers(stored.key) and image.tree_holds(root, stored))
        }
      }
    }

    found.push(record)
  }

  found
}

// Says whether the tree has each of these records, which are in order. It reads no page twice,
// and none whose prefix is past `up_to`.
pub fn has_all(pages: PageFile, root: Link?, records: [Record], up_to: Key = keys.max_key) -> Bool {
  proved require every i in 1..records.size { records[i - 1].key < records[i].key }
  proved require every record in records { record.key <= up_to }
  claim every image: Image {
    if succeeds and pages.reads_as(image) {
      result == every record in records { image.tree_holds(root, record) }
    }
  }

  var walk = Walk.new(root, 0, up_to)
  for at, record in records {
    invariant every image: Image {
      every stored: Record {
        if pages.reads_as(image)
            and stored.key <= up_to
            and (at == 0 or stored.key > records[at - 1].key) {
          walk.has_left(image, stored) == image.tree_holds(root, stored)
        }
      }
    }

    walk.skip_to(record.key)
    if walk.next(pages) != record { return false }
  }

  true
}

// Returns whether these trees use each page of the file. It reads the directories, but no leaf.
pub fn live_pages(pages: PageFile, roots: [Link]) -> List<Bool> {
  claim every image: Image {
    every number: u32 {
      if succeeds and pages.reads_as(image) {
        (number < result.size and result[number])
          == any root in roots { image.leads_to(root, number) }
      }
    }
  }

  var is_live = List.filled(pages.page_count(), false), pending = copy roots
  while pending.pop() is some(link) {
    invariant every image: Image {
      every number: u32 {
        if pages.reads_as(image) {
          (any root in roots { image.leads_to(root, number) })
            == ((number < is_live.size and is_live[number])
              or any next in pending { image.leads_to(next, number) })
        }
      }
    }

    if link.page >= is_live.size { fail page_file.damaged(link, "was never committed") }
    if is_live[link.page] { fail page_file.damaged(link, "is linked twice") }

    is_live[link.page] = true
    if link.height > 0 { pending.append(pages.read_directory(link)) }
  }

  is_live
}

fn overlaps(prefix: Prefix, first: Key, last: Key) -> Bool {
  // A subtree that's passed over has no key in the range.
  claim every key: Key {
    if prefix.covers(key) and first <= key <= last { result }
  }

  prefix.first <= last and first <= prefix.last()
}

pub fn as_list(root: Link?) -> List<Link> {
  if root is some(link) { [link] } else { [] }
}

// Adds the records to the subtree that the links make up. Returns the links of the new subtree,
// which fit in one directory. They're left unwritten, since the caller may put more beside them.
fn merge(edit pages: PageFile, links: [Link], records: [Record]) -> List<Link> {
  claim pages.page_size == old pages.page_size
  claim pages.page_count() >= old pages.page_count()
  claim every number: u32 {
    if (old pages).is_used(number) { pages.is_used(number) }
  }

  claim before io.File.write_at(_, at, written) { (old pages).may_write(at, written) }
  claim every io.File.write_at(_, at, _) returned _ {
    any number: u32 { at == number * pages.page_size and pages.is_used(number) }
  }

  claim before io.File.write_at(_, at, _) { io.File.write_at(at: at) never returned _ }
  claim every image: Image {
    every record: Record {
      if succeeds and pages.ends_as(image) {
        image.any_holds(result, record) == (image.any_holds(links, record) or records.has(record))
      }
    }
  }

  if records.is_empty() { return copy links }
  if links.is_empty() and records.size <= pages.capacity() {
    // allow(slow-guard): checking a page's order costs little beside writing it
    return [pages.write_leaf(records)]
  }

  if links is [link] {
    if link.height > 0 {
      return merge(edit pages, pages.read_directory(link), records)
    }

    return merge(edit pages, [], interleave(pages.read_leaf(link), records))
  }

  (link_cut, record_cut) = cut_at_branch(links, records)
  zeros = merge(edit pages, links[..link_cut], records[..record_cut])
  ones = merge(edit pages, links[link_cut..], records[record_cut..])
  join(edit pages, zeros, ones)
}

// This has to go wherever `merge` does, which may be to a link that covers none of the records.
fn check_merge(pages: PageFile, links: [Link], records: [Record]) {
  if records.is_empty() or links.is_empty() { return }
  if links is [link] {
    if link.height > 0 {
      return check_merge(pages, pages.read_directory(link), records)
    }

    _ = pages.read_leaf(link)
    return
  }

  (link_cut, record_cut) = cut_at_branch(links, records)
  check_merge(pages, links[..link_cut], records[..record_cut])
  check_merge(pages, links[link_cut..], records[record_cut..])
}

// Returns how many of the links, and of the records, are on the lower side of their first branch.
fn cut_at_branch(links: [Link], records: [Record]) -> (Int, Int) {
  bit = branch_bit(links, records)
  link_cut = links.partition_point(link => not has_bit(link.prefix.first, bit))
  record_cut = records.partition_point(record => not has_bit(record.key, bit))
  (link_cut, record_cut)
}

// Returns the first bit that isn't the same in all of the links and records.
fn branch_bit(links: [Link], records: [Record]) -> BitIndex {
  var lowest = records[0].key, highest = records[records.size - 1].key
  if not links.is_empty() {
    stored = directory_prefix(links)
    lowest = min(lowest, stored.first)
    highest = max(highest, stored.last())
  }

  Prefix.common(lowest, highest).length
}

// Joins the two sides of a branch. The lower side goes into a page of its own, which makes room
// without making the tree higher. Only if the two still don't fit does the branch move up a level.
fn join(edit pages: PageFile, take zeros: List<Link>, take ones: List<Link>) -> List<Link> {
  claim every image: Image {
    every record: Record {
      if succeeds and pages.ends_as(image) {
        image.any_holds(result, record)
          == (image.any_holds(zeros, record) or image.any_holds(ones, record))
      }
    }
  }

  if height_above(zeros) < height_above(ones) {
    zeros = [seal(edit pages, zeros)]
  } else if height_above(ones) < height_above(zeros) {
    ones = [seal(edit pages, ones)]
  }

  if zeros.size + ones.size <= pages.capacity() { return zeros + ones }

  [seal(edit pages, zeros), seal(edit pages, ones)]
}

// Returns one link that stands for all of these.
fn seal(edit pages: PageFile, links: [Link]) -> Link {
  claim every image: Image {
    every record: Record {
      if succeeds and pages.ends_as(image) {
        image.holds(result, record) == image.any_holds(links, record)
      }
    }
  }

  // allow(slow-guard): checking a page's order costs little beside writing it
  if links is [link] { link } else { pages.write_directory(links) }
}

fn interleave(take stored: List<Record>, added: [Record]) -> List<Record> {
  claim every record: Record {
    result.has(record) == (stored.has(record) or added.has(record))
  }

  stored.extend(added)
  stored.sort_by(record => record.key)
  stored
}
