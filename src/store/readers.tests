// Scans, whole and in pieces, and how much they read.
import system { FakeDisk }
import ../samples { Sample, SmallPage, five_slots, three_slots, two_slots }

with Fs, Disk, FileInfo, FileControl = FakeDisk.new()

type AddressBits = Int where 0 <= it <= 48

test "a scan agrees with a plain list" (
  size: SmallPage,
  batches: List<List<Heard>>,
  probe: Sample,
  bits: AddressBits,
) {
  var added = List<Observation>()
  for index, heard in batches {
    expect add("s", batch_of(heard), size.bytes).batch == index + 1
    added.append(batch_of(heard))
    expect open("s").list(probe.address(), bits) == matching(added, probe.address(), bits)
    expect open("s").verify().observations == added.size
  }
}

test "a scan of each batch, in two pieces, agrees with a plain list" (
  size: SmallPage,
  batches: List<List<Heard>>,
  probe: Sample,
  bits: AddressBits,
  limit: Limit,
) {
  for heard in batches { _ = add("s", batch_of(heard), size.bytes) }
  for index, heard in batches {
    for length in [0, bits, 48] {
      expected = matching(batch_of(heard), probe.address(), length)
      token = open("s").begin_in(prefix(probe.address(), length), :number(index + 1)).token()
      var found = List<Observation>()
      rest = resume(token, limit, edit found)
      expect found == expected.first_items(limit) and (rest is none) == (expected.size <= limit)

      if rest is some(next) { expect resume(next, none, edit found) is none }
      expect found == expected
    }
  }
}

// One run of a scan, and the batch that's added before the next.
data Turn { limit: Limit, then_add: List<Heard> }

test "a scan in pieces gives what was there when it began, whatever is added between them" (
  size: SmallPage,
  first: List<Heard>,
  turns: List<Turn>,
  probe: Sample,
  bits: AddressBits,
) {
  // Most long prefixes match little, so every other case scans everything.
  length = if first.size % 2 == 0 { 0 } else { bits }
  _ = add("s", batch_of(first), size.bytes)
  expected = matching(batch_of(first), probe.address(), length)

  var token = open("s").begin(prefix(probe.address(), length)).token()
  var found = List<Observation>(), asked = 0
  for turn in turns {
    rest = resume(token, turn.limit, edit found)
    asked += turn.limit
    expect found == expected.first_items(asked)
    expect (rest is none) == (asked >= expected.size)

    token = rest else return
    _ = add("s", batch_of(turn.then_add))
  }

  expect resume(token, none, edit found) is none
  expect found == expected
}

test "a cursor keeps to its run of serial numbers, wherever it stops" {
  _ = add("s", numbered(0, 30), three_slots)
  from = Cursor { ..open("s").begin(prefix(0, 0)), only: keys.Run { first: 7, end: 19 } }
  var found = List<Observation>()
  token = resume(from.token(), each(0..12), edit found) else panic("the scan ended early")

  expect resume(token, 12 - found.size, edit found) is none
  expect found == matching(numbered(7, 19), 0, 0)
}

test "a cursor inside a run of identical observations survives the splitting of their page" {
  same = Observation { address: 6, time: 1, signal: -40 }
  _ = add("s", List.filled(5, same), five_slots)
  var found = List<Observation>()
  token = resume(open("s").begin(prefix(6, 48)).token(), each(0..5), edit found)
    else panic("the scan ended early")

  _ = add("s", List.filled(40, same) + numbered(0, 40))
  expect open("s").head.root is some(root) and root.height >= 2
  expect resume(token, none, edit found) is none
  expect found == List.filled(5, same)
}

test "a scan reaches both ends of the address range, under any prefix and from any cursor" {
  top = 0xffff_ffff_ffff
  addresses = [top, 0, top - 1, top, 1, 0, top, 0]
  added = List.filled_by(8, time => Observation { address: addresses[time], time, signal: -1 })
  _ = add("s", added, two_slots)

  pattern = each(0, top)
  bits = each(0, 1, 47, 48)
  var found = List<Observation>()
  if resume(open("s").begin(prefix(pattern, bits)).token(), each(0..=8), edit found) is some(rest) {
    expect resume(rest, none, edit found) is none
  }

  expect found == matching(added, pattern, bits)
}

test "a lookup doesn't read through an address's withdrawn observations" {
  (early, late) = (numbered(1, 2), numbered(6, 7))
  _ = add("s", early, 256)
  _ = add("s", List.filled(2000, Observation { address: 1, time: 0, signal: -40 }))
  _ = add("s", late)
  _ = withdraw("s", :number(2))

  snapshot = open("s")
  reads_before = Disk.read_at.calls.size
  expect snapshot.list(1, 48) == early + late
  expect Disk.read_at.calls.size - reads_before <= 10
}

test "a lookup in one batch doesn't read through what earlier or later batches added" {
  flood = List.filled(2000, Observation { address: each(1, 0xffff_ffff_ffff), time: 0, signal: 0 })
  wanted = Observation { ..flood[0], time: 1 }
  _ = add("s", flood, 256)
  _ = add("s", [wanted])
  _ = add("s", flood)

  snapshot = open("s")
  from = snapshot.begin_in(prefix(wanted.address, 48), :number(2))
  reads_before = Disk.read_at.calls.size
  var found = List<Observation>()
  expect snapshot.scan(from, 1, one => found.push(one)) is none and found == [wanted]
  expect Disk.read_at.calls.size - reads_before <= 10
}

test "a scan of an empty or withdrawn batch reads no observations" {
  _ = add("s", numbered(0, 100), three_slots)
  _ = add("s", [])
  _ = withdraw("s", :number(1))

  snapshot = open("s")
  reads_at_start = Disk.read_at.calls.size
  expect snapshot.begin_in(prefix(0, 0), :number(1)) fails :withdrawn
  expect Disk.read_at.calls.size - reads_at_start <= 5  // The catalog, and the withdrawals.

  from = snapshot.begin_in(prefix(0, 0), :number(2))
  reads_before = Disk.read_at.calls.size
  expect snapshot.scan(from, 0, _ => {}) is none
  expect Disk.read_at.calls.size - reads_before <= 1  // That one is for the withdrawals.
}
