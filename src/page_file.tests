import system { FakeDisk }
import ./samples { three_slots }

with Fs, Disk, FileInfo, FileControl = FakeDisk.new()

fn empty_file() -> PageFile { PageFile.new(io.open_to_write("pages"), three_slots, 0) }

fn records_at(addresses: [keys.Address]) -> List<Record> {
  addresses.map(address => Record { key: keys.key_of(address, 0), time: 1, signal: -40 })
}

test "a link has its page's prefix and height, and reads back what was written" {
  var pages = empty_file()
  low = pages.write_leaf(records_at([4, 5]))
  high = pages.write_leaf(records_at([7]))
  root = pages.write_directory([low, high])

  expect [low, high, root].map(link => (link.prefix.length, Int(link.height)))
    == [(47, 0), (96, 0), (46, 1)]
  expect pages.read_leaf(low) == records_at([4, 5])
  expect pages.read_directory(root) == [low, high]
  expect Fs.files["pages"].size == 3 * three_slots
}

test "a change to any byte of a page is noticed" {
  var pages = empty_file()
  link = pages.write_leaf(records_at([4, 5]))
  at = each(0..three_slots)
  pages.file.write_at(at, [Fs.files["pages"][at] ^ 0x10])
  expect pages.read_leaf(link) fails Damaged { problem: "page 0 has the wrong checksum" }
}

test "a page that's cut short, or past the committed end, is refused" {
  var pages = empty_file()
  link = pages.write_leaf(records_at([4]))
  expect pages.read_leaf(Link { ..link, page: 1 }) fails Damaged {
    problem: "page 1 was never committed",
  }

  pages.file.resize(67)
  expect pages.read_leaf(link) fails Damaged { problem: "page 0 is missing" }
}

test "a page with a good checksum still has to be in order, and below its link" {
  var pages = empty_file()
  low = pages.write_leaf(records_at([4, 5]))
  high = pages.write_leaf(records_at([7]))
  root = pages.write_directory([low, high])
  unsorted = pages.write(page.encode_leaf(records_at([5, 4]), three_slots), low.prefix, 0)
  overlapping = pages.write(page.encode_directory([low, low], three_slots), low.prefix, 1)

  expect pages.read_leaf(unsorted) fails Damaged { .. }
  expect pages.read_leaf(Link { ..low, prefix: high.prefix }) fails Damaged { .. }
  expect pages.read_directory(overlapping) fails Damaged { .. }
  expect pages.read_directory(Link { ..root, prefix: low.prefix }) fails Damaged { .. }
  expect pages.read_directory(Link { ..root, height: 0 }) fails Damaged { .. }
}
