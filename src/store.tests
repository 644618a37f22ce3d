import system { FakeDisk }
import ./samples { Sample, SmallPage }

with Fs, Disk, FileInfo, FileControl = FakeDisk.new()

type AddressBits = Int where 0 <= it <= 48
data Heard { from: Sample, time: Int, signal: i16 }

fn batch_of(heard: [Heard]) -> List<Observation> {
  heard.map(one => Observation { address: one.from.address(), time: one.time, signal: one.signal })
}

// Returns observations of five addresses, which the time tells apart.
fn numbered(from: Int, to: Int) -> List<Observation> {
  List.filled_by(to - from, i => Observation { address: (from + i) % 5, time: from + i, signal: 0 })
}

// The model: what the spec says that a scan returns.
fn matching(added: [Observation], pattern: Int, bits: Int) -> List<Observation> {
  added
    .filter(one => (one.address >> (48 - bits)) == (pattern >> (48 - bits)))
    .sorted_by(one => one.address)
}

fn Snapshot.list(self, pattern: Int = 0, bits: Int = 0) -> List<Observation> {
  var found = List<Observation>()
  @scan(Prefix.new(keys.key_of(pattern, 0), bits), one => found.push(one))
  found
}

test "a scan agrees with a plain list" (
  size: SmallPage,
  batches: List<List<Heard>>,
  probe: Sample,
  bits: AddressBits,
) {
  var added = List<Observation>()
  for index, heard in batches {
    expect add("s", batch_of(heard), size.bytes) == index + 1
    added.append(batch_of(heard))
    expect open("s").list(probe.address(), bits) == matching(added, probe.address(), bits)
  }
}

test "identical observations are all kept" {
  same = Observation { address: 1, time: 5, signal: -40 }
  _ = add("s", [same, same])
  _ = add("s", [same])
  expect open("s").list() == [same, same, same]
}

test "a store exists once a batch is added, even an empty one" {
  expect open("s") fails NoStore {}
  expect add("s", []) == 1
  expect open("s").list().is_empty()
}

test "pages whose head is lost or damaged aren't taken for an empty store" {
  _ = add("s", numbered(0, 9))
  pages = io.read("s/pages")
  if each(true, false) { io.remove("s/head") } else { io.save("s/head", "junk") }

  expect open("s") fails Damaged { .. }
  expect add("s", numbered(9, 10)) fails Damaged { .. }
  expect io.read("s/pages") == pages
}

test "nothing is added to a file of pages that's cut short" {
  _ = add("s", numbered(0, 9), 68)
  io.open_to_write("s/pages").resize(100)
  expect add("s", []) fails Damaged { problem: "the file of pages is cut short" }
}
