// What's left after a writer fails, the disk fills or the power is lost.
import system { FakeDisk }
import ../samples { three_slots }

with Fs, Disk, FileInfo, FileControl = FakeDisk.new()

fn is_committed(batch: [Observation], store: Path = "s") -> Bool {
  _ = add(store, batch) catch io.Error(_) { return false }
  true
}

// The first fault can leave a head that reads back but isn't durable. If the next batch reused the
// pages of the head before it, the power loss would bring back a tree that had been overwritten.
test "a batch that fails, and then a power loss during the next, leave whole batches" {
  set_time_limit(120s)
  _ = add("s", numbered(0, 6), three_slots)

  Fs.failing_changes = [each(0..26)]
  has_second = is_committed(numbered(6, 9))
  Fs.failing_changes = []

  Disk.power_loss_after = each(0..28)
  has_third = is_committed(numbered(9, 12))
  Disk.restart(each(0..4))

  stored = open("s").list()
  var added = numbered(0, 6)
  if has_second or stored.any(one => one.time == 6) { added += numbered(6, 9) }
  if has_third or stored.any(one => one.time == 9) { added += numbered(9, 12) }
  expect stored == matching(added, 0, 0)
}

test "a cursor outlasts a power loss, even if the batch before it failed at its last sync" {
  _ = add("s", numbered(0, 6), three_slots)
  Fs.failing_changes = [each(0..26)]
  _ = is_committed(numbered(6, 9))
  Fs.failing_changes = []

  expected = open("s").list()
  var found = List<Observation>()
  token =
    resume(open("s").begin(prefix(0, 0)).token(), 2, edit found) else panic("the scan ended early")

  Disk.restart(each(0..4))
  expect resume(token, none, edit found) is none
  expect found == expected
}

fn add_or_withdraw(is_withdrawal: Bool) -> Receipt {
  if is_withdrawal { withdraw("s", :number(1)) } else { add("s", numbered(6, 9), name: "a") }
}

test "a retry that finds the work done outlasts a power loss, though the first run failed" {
  _ = add("s", numbered(0, 6), three_slots)
  is_withdrawal = each(true, false)
  change = each(0..=40)
  Fs.failing_changes = [change]
  _ = add_or_withdraw(is_withdrawal) catch io.Error(_) { expect change < 40 }
  Fs.failing_changes = []

  _ = add_or_withdraw(is_withdrawal)
  Disk.restart(each(0..4))
  expect open("s").list() == if is_withdrawal { [] } else { matching(numbered(0, 9), 0, 0) }
  expect add_or_withdraw(is_withdrawal).is_repeat
}

test "a withdrawal outlasts a power loss, though its store was just moved into place" {
  _ = add("restored", numbered(0, 6), three_slots)
  io.rename("restored", "s", durable: false)
  _ = withdraw("s", :number(1))
  Disk.restart(each(0..4))
  expect open("s").list().is_empty()
}

test "after a batch that fills the disk, a small one still commits" {
  _ = add("s", numbered(0, 6))
  Fs.free_bytes = 100_000
  expect add("s", numbered(6, 10_000)) fails io.Error { reason: :full, .. }

  expect add("s", numbered(6, 7)).batch == 2
  expect open("s").list() == matching(numbered(0, 7), 0, 0)
}

// The two stores start alike and get the same room, but only "s" has a batch that fails.
test "a batch that fails, wherever it stops, takes no room from the next" {
  set_time_limit(120s)
  for store in ["s", "twin"] { _ = add("./{store}", numbered(0, 6), three_slots) }
  room = 40 * each(0..30)
  small = numbered(6, 7)

  Fs.free_bytes = room
  would_fit = is_committed(small, "twin")

  Fs.free_bytes = room
  Fs.failing_changes = [each(0..40)]
  expect not is_committed(numbered(7, 100))
  Fs.failing_changes = []

  expect is_committed(small) == would_fit
  expect open("s").list() == open("twin").list()
}
