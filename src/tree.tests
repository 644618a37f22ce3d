import io
import random
import system { FakeDisk }
import ./samples { Sample, SmallPage, three_slots, two_slots }

with Fs, Disk, FileInfo, FileControl = FakeDisk.new()

type Tree { pages: PageFile, root: Link? = none, added: List<Record> = [] }

fn empty_tree(name: Path, page_size: Int) -> Tree {
  Tree { pages: PageFile.new(io.open_to_write(name), page_size, 0) }
}

fn Tree.add(edit self, addresses: [Address]) {
  var records = List<Record>()
  for address in addresses {
    serial = @added.size + records.size
    records.push(Record { key: keys.key_of(address, serial), time: serial, signal: -50 })
  }

  @root = insert(edit @pages, @root, records.sorted_by(record => record.key))
  @added.extend(records)
}

fn walk(pages: PageFile, root: Link?, prefix: Prefix) -> List<Record> {
  var walker = Walk.new(root, prefix.first, prefix.last()), found = List<Record>()
  while walker.next(pages) is some(record) { found.push(record) }
  found
}

fn Tree.all(self) -> List<Record> { walk(@pages, @root, Prefix.new(0, 0)) }

// Lists each page's prefix length and height, from the top down.
fn shape(pages: PageFile, link: Link) -> Text {
  if link.height == 0 { return "{link.prefix.length}:{pages.read_leaf(link).size}" }
  below = pages.read_directory(link).map(child => shape(pages, child))
  "{link.prefix.length}({below.join(" ")})"
}

fn Tree.shape(self) -> Text {
  if @root is some(root) { shape(@pages, root) } else { "" }
}

test "a full leaf splits at the first bit where its keys differ" {
  var tree = empty_tree("pages", three_slots)
  tree.add([0b100, 0b101, 0b110])
  expect tree.shape() == "46:3"
  tree.add([0b101])
  expect tree.shape() == "46(47:3 96:1)"
}

test "one address's observations split on their serial numbers" {
  var tree = empty_tree("pages", three_slots)
  tree.add([9, 9, 9, 9, 9, 9])
  expect tree.shape() == "93(95:2 95:2 95:2)"
}

test "a full directory splits at its top branch" {
  var tree = empty_tree("pages", three_slots)
  tree.add([9, 9, 9, 9, 9, 9])
  tree.add([9, 9])
  expect tree.shape() == "93(94(95:2 95:2) 94(95:2 95:2))"
}

test "a walk finds just the keys with a prefix, in order" (
  size: SmallPage,
  batches: List<List<Sample>>,
  probe: Sample,
  length: keys.PrefixLength,
) {
  var tree = empty_tree("pages", size.bytes)
  for batch in batches { tree.add(batch.map(sample => sample.address())) }

  pattern = keys.key_of(probe.address(), 2)
  expected = tree.added.sorted_by(record => record.key)
  expect tree.all() == expected
  expect walk(tree.pages, tree.root, Prefix.new(pattern, length))
    == expected.filter(record => (record.key >> (96 - length)) == (pattern >> (96 - length)))
}

test "an insert leaves the old tree as it was" (first: List<Sample>, second: List<Sample>) {
  var tree = empty_tree("pages", three_slots)
  tree.add(first.map(sample => sample.address()))
  old_root = tree.root
  before = tree.all()
  tree.add(second.map(sample => sample.address()))
  expect walk(tree.pages, old_root, Prefix.new(0, 0)) == before
}

// So no order of arrival makes a tree deeper or emptier than loading it all at once would.
test "the shape doesn't depend on how the records were batched" (
  size: SmallPage,
  samples: List<Sample>,
) {
  addresses = samples.map(sample => sample.address())
  var at_once = empty_tree("a", size.bytes), one_by_one = empty_tree("b", size.bytes)
  at_once.add(addresses)
  for address in addresses { one_by_one.add([address]) }
  expect one_by_one.shape() == at_once.shape()
}

test "a tree that branches at every bit of the address holds them all" {
  var tree = empty_tree("pages", two_slots)
  tree.add([0, 0, 0, 0xffff_ffff_ffff])
  for bit in 0..48 { tree.add([1 << bit]) }
  expect tree.all() == tree.added.sorted_by(record => record.key)
}

test "a lookup reads one page at each level of a large tree" {
  var tree = empty_tree("pages", 256), rng = random.new(1)
  for _ in 0..4 { tree.add(List.filled_by(1000, _ => rng.below(1 << 48))) }
  expect tree.all() == tree.added.sorted_by(record => record.key)

  root = tree.root else panic("the tree is empty")
  reads_before = Disk.read_at.calls.size
  record = tree.added[1234]
  expect walk(tree.pages, root, Prefix.new(record.key, 48)) == [record]
  expect root.height <= 4 and Disk.read_at.calls.size - reads_before <= root.height + 1
}

test "a tree has some records only if it has each of them exactly" (
  size: SmallPage,
  samples: List<(Sample, Bool)>,
) {
  var tree = empty_tree("pages", size.bytes)
  tree.add(samples.map(((sample, _)) => sample.address()))
  chosen = tree.all().filter(record => samples[record.time].1)
  expect has_all(tree.pages, tree.root, chosen)

  for index, record in chosen {
    absent = keys.key_of(keys.address_of(record.key), samples.size)
    for other in [Record { ..record, signal: 1 }, Record { ..record, key: absent }] {
      expect not has_all(tree.pages, tree.root, chosen[..index] + [other])
    }
  }
}
