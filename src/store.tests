import system { FakeDisk }
import ./history
import ./keys { Run }
import ./samples { Sample, SmallPage, five_slots, three_slots, two_slots }

with Fs, Disk, FileInfo, FileControl = FakeDisk.new()

type AddressBits = Int where 0 <= it <= 48
data Heard { from: Sample, time: Int, signal: i16 }

fn batch_of(heard: [Heard]) -> List<Observation> {
  heard.map(one => Observation { address: one.from.address(), time: one.time, signal: one.signal })
}

// Returns observations of five addresses, which the time tells apart.
fn numbered(from: Int, to: Int) -> List<Observation> {
  List.filled_by(to - from, i => Observation { address: (from + i) % 5, time: from + i, signal: 0 })
}

// The model: what the spec says that a scan returns.
fn matching(added: [Observation], pattern: Int, bits: Int) -> List<Observation> {
  added
    .filter(one => (one.address >> (48 - bits)) == (pattern >> (48 - bits)))
    .sorted_by(one => one.address)
}

fn prefix(pattern: Int, bits: Int) -> Prefix { Prefix.new(keys.key_of(pattern, 0), bits) }

fn store_folder() -> io.Folder { io.Folder.open_to_edit("s") }

fn Snapshot.list(self, pattern: Int = 0, bits: Int = 0) -> List<Observation> {
  var found = List<Observation>()
  rest = @scan(@begin(prefix(pattern, bits)), none, one => found.push(one))
  expect rest is none
  found
}

test "a scan agrees with a plain list" (
  size: SmallPage,
  batches: List<List<Heard>>,
  probe: Sample,
  bits: AddressBits,
) {
  var added = List<Observation>()
  for index, heard in batches {
    expect add("s", batch_of(heard), size.bytes).batch == index + 1
    added.append(batch_of(heard))
    expect open("s").list(probe.address(), bits) == matching(added, probe.address(), bits)
    expect open("s").verify().observations == added.size
  }
}

test "a scan of each batch, in two pieces, agrees with a plain list" (
  size: SmallPage,
  batches: List<List<Heard>>,
  probe: Sample,
  bits: AddressBits,
  limit: Limit,
) {
  for heard in batches { _ = add("s", batch_of(heard), size.bytes) }
  for index, heard in batches {
    for length in [0, bits, 48] {
      expected = matching(batch_of(heard), probe.address(), length)
      token = open("s").begin_in(prefix(probe.address(), length), :number(index + 1)).token()
      var found = List<Observation>()
      rest = resume(token, limit, edit found)
      expect found == expected.first_items(limit) and (rest is none) == (expected.size <= limit)

      if rest is some(next) { expect resume(next, none, edit found) is none }
      expect found == expected
    }
  }
}

test "identical observations are all kept" {
  same = Observation { address: 1, time: 5, signal: -40 }
  _ = add("s", [same, same])
  _ = add("s", [same])
  expect open("s").list() == [same, same, same]
}

test "a store exists once a batch is added, even an empty one" {
  expect open("s") fails NoStore {}
  expect add("s", []).batch == 1
  expect open("s").list().is_empty()
}

test "pages whose head is lost or damaged aren't taken for an empty store" {
  _ = add("s", numbered(0, 9))
  pages = io.read("s/pages")
  if each(true, false) { io.remove("s/head") } else { io.save("s/head", "junk") }

  expect open("s") fails Damaged { .. }
  expect add("s", numbered(9, 10)) fails Damaged { .. }
  expect io.read("s/pages") == pages
}

test "a file of pages that's cut short is neither read nor added to" {
  _ = add("s", numbered(0, 9), three_slots)
  io.open_to_write("s/pages").resize(100)
  expect open("s") fails Damaged { problem: "the file of pages is cut short" }
  expect add("s", []) fails Damaged { problem: "the file of pages is cut short" }
}

// One run of a scan, and the batch that's added before the next.
data Turn { limit: Limit, then_add: List<Heard> }
type Limit = Int where 0 <= it <= 4

// Each run opens the store again and reads its cursor from a token, as a later process would.
fn resume(token: Str, limit: Size?, edit found: List<Observation>) -> Text? {
  from = cursor.from_token(token) else panic("the token doesn't read back")
  open("s").scan(from, limit, one => found.push(one)).map(rest => rest.token())
}

test "a scan in pieces gives what was there when it began, whatever is added between them" (
  size: SmallPage,
  first: List<Heard>,
  turns: List<Turn>,
  probe: Sample,
  bits: AddressBits,
) {
  // Most long prefixes match little, so every other case scans everything.
  length = if first.size % 2 == 0 { 0 } else { bits }
  _ = add("s", batch_of(first), size.bytes)
  expected = matching(batch_of(first), probe.address(), length)

  var token = open("s").begin(prefix(probe.address(), length)).token()
  var found = List<Observation>(), asked = 0
  for turn in turns {
    rest = resume(token, turn.limit, edit found)
    asked += turn.limit
    expect found == expected.first_items(asked)
    expect (rest is none) == (asked >= expected.size)

    token = rest else return
    _ = add("s", batch_of(turn.then_add))
  }

  expect resume(token, none, edit found) is none
  expect found == expected
}

test "a cursor keeps to its run of serial numbers, wherever it stops" {
  _ = add("s", numbered(0, 30), three_slots)
  from = Cursor { ..open("s").begin(prefix(0, 0)), only: Run { first: 7, end: 19 } }
  var found = List<Observation>()
  token = resume(from.token(), each(0..12), edit found) else panic("the scan ended early")

  expect resume(token, 12 - found.size, edit found) is none
  expect found == matching(numbered(7, 19), 0, 0)
}

test "a cursor inside a run of identical observations survives the splitting of their page" {
  same = Observation { address: 6, time: 1, signal: -40 }
  _ = add("s", List.filled(5, same), five_slots)
  var found = List<Observation>()
  token = resume(open("s").begin(prefix(6, 48)).token(), each(0..5), edit found)
    else panic("the scan ended early")

  _ = add("s", List.filled(40, same) + numbered(0, 40))
  expect open("s").head.root is some(root) and root.height >= 2
  expect resume(token, none, edit found) is none
  expect found == List.filled(5, same)
}

test "a scan reaches both ends of the address range, under any prefix and from any cursor" {
  top = 0xffff_ffff_ffff
  addresses = [top, 0, top - 1, top, 1, 0, top, 0]
  added = List.filled_by(8, time => Observation { address: addresses[time], time, signal: -1 })
  _ = add("s", added, two_slots)

  pattern = each(0, top)
  bits = each(0, 1, 47, 48)
  var found = List<Observation>()
  if resume(open("s").begin(prefix(pattern, bits)).token(), each(0..=8), edit found) is some(rest) {
    expect resume(rest, none, edit found) is none
  }

  expect found == matching(added, pattern, bits)
}

test "a lookup doesn't read through an address's withdrawn observations" {
  (early, late) = (numbered(1, 2), numbered(6, 7))
  _ = add("s", early, 256)
  _ = add("s", List.filled(2000, Observation { address: 1, time: 0, signal: -40 }))
  _ = add("s", late)
  _ = withdraw("s", :number(2))

  snapshot = open("s")
  reads_before = Disk.read_at.calls.size
  expect snapshot.list(1, 48) == early + late
  expect Disk.read_at.calls.size - reads_before <= 10
}

test "a lookup in one batch doesn't read through what earlier or later batches added" {
  flood = List.filled(2000, Observation { address: each(1, 0xffff_ffff_ffff), time: 0, signal: 0 })
  wanted = Observation { ..flood[0], time: 1 }
  _ = add("s", flood, 256)
  _ = add("s", [wanted])
  _ = add("s", flood)

  snapshot = open("s")
  from = snapshot.begin_in(prefix(wanted.address, 48), :number(2))
  reads_before = Disk.read_at.calls.size
  var found = List<Observation>()
  expect snapshot.scan(from, 1, one => found.push(one)) is none and found == [wanted]
  expect Disk.read_at.calls.size - reads_before <= 10
}

test "a scan of an empty or withdrawn batch reads no observations" {
  _ = add("s", numbered(0, 100), three_slots)
  _ = add("s", [])
  _ = withdraw("s", :number(1))

  snapshot = open("s")
  reads_at_start = Disk.read_at.calls.size
  expect snapshot.begin_in(prefix(0, 0), :number(1)) fails :withdrawn
  expect Disk.read_at.calls.size - reads_at_start <= 5  // The catalog, and the withdrawals.

  from = snapshot.begin_in(prefix(0, 0), :number(2))
  reads_before = Disk.read_at.calls.size
  expect snapshot.scan(from, 0, _ => {}) is none
  expect Disk.read_at.calls.size - reads_before <= 1  // That one is for the withdrawals.
}

test "a cursor is refused by another store, and by an older copy of its own" {
  _ = add("s", numbered(0, 3))
  older = open("s")
  _ = add("s", numbered(3, 4))
  _ = add("t", numbered(0, 4))

  from = open("s").begin(prefix(0, 0))
  expect open("t").scan(from, none, _ => {}) fails :other_store
  expect older.scan(from, none, _ => {}) fails :later_state
}

type Copy = Int where 0 <= it < 3
type Few = Int where 0 <= it <= 2

type Event =
  | add(to: Copy, count: Few)
  | withdraw(from: Copy, pick: Few)
  | restore(from: Copy, to: Copy)
  | begin(on: Copy, limit: Few)
  | begin_in(on: Copy, pick: Few, limit: Few)

// What one copy holds. Each withdrawal is a batch's number, and a time that no other has.
data Held { batches: List<List<Observation>> = [[]], withdrawals: List<(Int, Int)> = [] }

fn Held.added(self) -> List<Observation> { @batches.flat_map(batch => copy batch) }

fn Held.is_withdrawn(self, number: Int) -> Bool { @withdrawals.any(one => one.0 == number) }

fn Held.kept(self) -> List<Observation> {
  var kept = List<Observation>()
  for index, batch in @batches {
    if not @is_withdrawn(index + 1) { kept.extend(batch) }
  }

  kept
}

// A cursor, with all that its store held when the scan began and how many it has passed on.
data Begun { token: Text, held: Held, taken: Int, batch: Int? = none }

fn Begun.whole_answer(self) -> List<Observation> {
  kept = matching(@held.kept(), 0, 0)
  if @batch is some(number) { kept.filter(one => @held.batches[number - 1].has(one)) } else { kept }
}

// Copies of one store, with plain lists for each. No two observations are alike.
data Family { held: List<Held>, scans: List<Begun> = [], next_time: Int = 0 }

fn path_of(copy_number: Int) -> Path { "./copy{copy_number}" }

fn restore(from: Int, to: Int) {
  io.make_folders(path_of(to))
  for name in ["head", "pages"] {
    io.save("{path_of(to)}/{name}", io.read("{path_of(from)}/{name}"))
  }
}

fn Family.new(page_size: PageSize) -> Family {
  _ = add(path_of(0), [], page_size)
  for to in 1..3 { restore(0, to) }
  Family { held: [Held {}, Held {}, Held {}] }
}

fn Family.apply(edit self, event: Event) {
  match event {
    :add(to, count) => {
      batch = numbered(@next_time, @next_time + count)
      _ = add(path_of(to), batch)
      @held[to].batches.push(batch)
      @next_time += count
    }
    :withdraw(from, pick) => {
      number = max(@held[from].batches.size - pick, 1)
      _ = withdraw(path_of(from), :number(number))
      if not @held[from].is_withdrawn(number) { @held[from].withdrawals.push((number, @next_time)) }
      @next_time += 1
    }
    :restore(from, to) => {
      restore(from, to)
      @held[to] = @held[from]
    }
    :begin(on, limit) => {
      snapshot = open(path_of(on))
      if snapshot.scan(snapshot.begin(prefix(0, 0)), limit, _ => {}) is some(rest) {
        @scans.push(Begun { token: rest.token(), held: @held[on], taken: limit })
      }
    }
    :begin_in(on, pick, limit) => {
      (snapshot, batch) = (open(path_of(on)), max(@held[on].batches.size - pick, 1))
      if @held[on].is_withdrawn(batch) {
        expect snapshot.begin_in(prefix(0, 0), :number(batch)) fails :withdrawn
        return
      }

      from = snapshot.begin_in(prefix(0, 0), :number(batch))
      if snapshot.scan(from, limit, _ => {}) is some(rest) {
        @scans.push(Begun { token: rest.token(), held: @held[on], taken: limit, batch })
      }
    }
  }
}

// Tries each cursor on each copy, in two pieces, so that a cursor from `resume` is tried too.
fn Family.expect_right_answers(self) {
  for begun in @scans {
    for on, held in @held {
      from = cursor.from_token(begun.token) else panic("the token doesn't read back")
      has_all = begun.held.added().all(one => held.added().has(one))
        and begun.held.withdrawals.all(one => held.withdrawals.has(one))
      snapshot = open(path_of(on))
      var found = List<Observation>()
      rest = snapshot.scan(from, 1, one => found.push(one)) catch WrongCursor(_) {
        expect not has_all and found.is_empty()
        continue
      }

      if rest is some(next) {
        expect snapshot.scan(next, none, one => found.push(one)) is none
      }

      expect has_all and found == begun.whole_answer()[begun.taken..]
    }
  }
}

test "a copy goes on with a cursor if it has all that the scan began with, and otherwise refuses" (
  size: SmallPage,
  events: List<Event>,
) {
  set_time_limit(120s)
  var family = Family.new(size.bytes)
  for event in events { family.apply(event) }
  family.expect_right_answers()

  // Each copy then grows past every cursor, so that no count tells them apart.
  for on in 0..3 { family.apply(:begin(on, 0)) }
  longest = family.held.map(held => held.added().size).max() else 0
  for to in 0..3 {
    while family.held[to].added().size <= longest { family.apply(:add(to, 1)) }
  }

  family.expect_right_answers()

  // And so that no count of withdrawals does.
  most = family.held.map(held => held.withdrawals.size).max() else 0
  for on in 0..3 {
    while family.held[on].withdrawals.size <= most {
      family.apply(:add(on, 1))
      family.apply(:withdraw(on, 0))
    }
  }

  family.expect_right_answers()
}

// In the end, both copies have four observations and a batch 3, but not the same ones.
test "a cursor for one batch gives no other's, on a copy that has gone its own way" {
  var family = Family.new(three_slots)
  for event in [Event.add(0, 2), :restore(0, 1), :add(0, 0), :add(1, 2)] { family.apply(event) }
  for event in [Event.begin_in(0, 1, 1), :begin_in(1, 0, 1), :add(0, 2)] { family.apply(event) }

  expect family.scans.size == 2
  family.expect_right_answers()
}

test "a cursor outlasts any number of batches, and the head stays small" {
  var family = Family.new(three_slots)
  for batches in 0..60 {
    family.apply(:add(0, 1))
    if batches % 7 == 0 { family.apply(:begin(0, 0)) }
    if batches == 25 { family.apply(:restore(0, 1)) }
    expect io.read("copy0/head").size < 250
  }

  for _ in 0..40 { family.apply(:add(1, 1)) }
  expect open("copy1").head.history.older is some(root) and root.height >= 2
  family.expect_right_answers()
  for on in 0..2 {
    expect open(path_of(on)).verify().observations == family.held[on].added().size
  }
}

// Leaves the store as a version that gave batches no ids would have.
fn add_without_id(path: Path, batch: [Observation]) {
  _ = add(path, batch)
  save_head(io.Folder.open_to_edit(path), Head { ..open(path).head, history: history.History {} })
}

test "batches with ids don't stand in for those without, nor the other way around" {
  add_without_id(path_of(0), numbered(0, 2))
  restore(0, 1)
  in_both = open(path_of(0)).begin(prefix(0, 0))
  add_without_id(path_of(0), numbered(2, 3))
  _ = add(path_of(1), numbered(3, 4))
  (without_id, with_id) =
    (open(path_of(0)).begin(prefix(0, 0)), open(path_of(1)).begin(prefix(0, 0)))
  for time in 4..4 + each(0..3) {
    for on in 0..2 { _ = add(path_of(on), numbered(time, time + 1)) }
  }

  expect open(path_of(1)).scan(without_id, none, _ => {}) fails :lost_batches
  expect open(path_of(0)).scan(with_id, none, _ => {}) fails :lost_batches
  expect open(path_of(0)).scan(without_id, none, _ => {}) is none
  for on in 0..2 {
    expect open(path_of(on)).scan(in_both, none, _ => {}) is none
  }
}

// A cursor from another store is refused only if their ids differ.
test "all 64 bits of a store's id are random" {
  var ones: u64 = 0, zeros: u64 = 0
  for index in 0..40 {
    _ = add("./s{index}", [])
    ones |= open("./s{index}").head.store_id
    zeros |= ~open("./s{index}").head.store_id
  }

  expect ones == u64.max_value() and zeros == u64.max_value()
}

test "all 64 bits of a batch's id are random" {
  var ones = 0, zeros = 0
  for time in 0..40 {
    _ = add("s", numbered(time, time + 1))
    id = open("s").head.history.last else panic("the batch has no id")
    ones |= id
    zeros |= ~id
  }

  expect ones == -1 and zeros == -1
}

test "all 64 bits of a withdrawal's id are random" {
  var ones = 0, zeros = 0
  for number in 1..=40 {
    _ = add("s", [])
    _ = withdraw("s", :number(number))
    id = open("s").head.withdrawals.last?.id else panic("there's no withdrawal")
    ones |= id
    zeros |= ~id
  }

  expect ones == -1 and zeros == -1
}

test "a store whose file of pages is gone is damaged" {
  _ = add("s", numbered(0, 3))
  io.remove("s/pages")
  expect open("s") fails Damaged { problem: "the file of pages is missing" }
  expect add("s", []) fails Damaged { problem: "the file of pages is missing" }
}

// Earlier versions wrote no page for an empty batch.
test "only an add goes on without a file of pages, and only if the head counts none" {
  batches = each(0, 1)
  io.make_folders("s")
  save_head(store_folder(), Head { store_id: 1, page_size: three_slots, batches })
  expect open("s") fails Damaged { problem: "the file of pages is missing" }
  if batches == 0 {
    expect withdraw("s", :number(1)) fails NoStore {}
  } else {
    expect withdraw("s", :number(1)) fails Damaged { problem: "the file of pages is missing" }
  }

  expect not io.exists("s/pages")
  expect add("s", numbered(0, 3)).batch == batches + 1
}

fn pages_under(roots: [Link]) -> List<Int> {
  is_live = tree.live_pages(open("s").pages, roots)
  List.filled_by(is_live.size, page => page).filter(page => is_live[page])
}

fn history_pages() -> List<Int> { pages_under(tree.as_list(open("s").head.history.older)) }

test "small batches reuse the pages that earlier ones left" {
  _ = add("whole", numbered(0, 200), five_slots)
  for time in 0..200 { _ = add("s", numbered(time, time + 1), five_slots) }

  expect open("s").list() == matching(numbered(0, 200), 0, 0)

  // Only "s" has a history's tree and a long catalog. The last change to each freed a page at each
  // of its levels.
  snapshot = open("s")
  saved = snapshot.head
  others = tree.as_list(saved.history.older) + saved.catalog.roots()
  for_others = pages_under(others).size + others.sum(root => Int(root.height) + 1)
  expect saved.page_count - for_others <= open("whole").head.page_count + 5
}

test "an open snapshot keeps its pages while batches are added, and frees them when it closes" {
  _ = add("s", numbered(0, 30), three_slots)
  snapshot = open("s")
  for time in 30..60 { _ = add("s", numbered(time, time + 1)) }
  expect snapshot.list() == matching(numbered(0, 30), 0, 0)

  _ = take snapshot
  page_count = open("s").head.page_count
  _ = add("s", numbered(60, 70))
  expect open("s").head.page_count == page_count
  expect open("s").list() == matching(numbered(0, 70), 0, 0)
}

test "a reader that comes during a batch doesn't wait for it, and sees none of it" {
  _ = add("s", numbered(0, 20), three_slots)
  _ = add("s", numbered(20, 30))
  base = read_committed_head(store_folder())
  pages = open_pages(store_folder(), base, may_create: false)
  recover(store_folder(), base, pages)
  snapshot = open("s")

  // The first batch reuses pages, since it found no reader. The next has to leave this one's alone.
  entry = Batch.new(3, none, 30, numbered(30, 40))
  _ = commit(store_folder(), base, take pages, :add(entry, records_of(numbered(30, 40), 30)))
  _ = add("s", numbered(40, 50))
  expect snapshot.list() == matching(numbered(0, 30), 0, 0)
  expect open("s").list() == matching(numbered(0, 50), 0, 0)
}

fn is_committed(batch: [Observation], store: Path = "s") -> Bool {
  _ = add(store, batch) catch io.Error(_) { return false }
  true
}

// The first fault can leave a head that reads back but isn't durable. If the next batch reused the
// pages of the head before it, the power loss would bring back a tree that had been overwritten.
test "a batch that fails, and then a power loss during the next, leave whole batches" {
  set_time_limit(120s)
  _ = add("s", numbered(0, 6), three_slots)

  Fs.failing_changes = [each(0..26)]
  has_second = is_committed(numbered(6, 9))
  Fs.failing_changes = []

  Disk.power_loss_after = each(0..28)
  has_third = is_committed(numbered(9, 12))
  Disk.restart(each(0..4))

  stored = open("s").list()
  var added = numbered(0, 6)
  if has_second or stored.any(one => one.time == 6) { added += numbered(6, 9) }
  if has_third or stored.any(one => one.time == 9) { added += numbered(9, 12) }
  expect stored == matching(added, 0, 0)
}

test "a cursor outlasts a power loss, even if the batch before it failed at its last sync" {
  _ = add("s", numbered(0, 6), three_slots)
  Fs.failing_changes = [each(0..26)]
  _ = is_committed(numbered(6, 9))
  Fs.failing_changes = []

  expected = open("s").list()
  var found = List<Observation>()
  token =
    resume(open("s").begin(prefix(0, 0)).token(), 2, edit found) else panic("the scan ended early")

  Disk.restart(each(0..4))
  expect resume(token, none, edit found) is none
  expect found == expected
}

test "a retry that finds the work done outlasts a power loss, though the first run failed" {
  _ = add("s", numbered(0, 6), three_slots)
  is_withdrawal = each(true, false)
  change = each(0..=40)
  Fs.failing_changes = [change]
  _ = add_or_withdraw(is_withdrawal) catch io.Error(_) { expect change < 40 }
  Fs.failing_changes = []

  _ = add_or_withdraw(is_withdrawal)
  Disk.restart(each(0..4))
  expect open("s").list() == if is_withdrawal { [] } else { matching(numbered(0, 9), 0, 0) }
  expect add_or_withdraw(is_withdrawal).is_repeat
}

fn add_or_withdraw(is_withdrawal: Bool) -> Receipt {
  if is_withdrawal { withdraw("s", :number(1)) } else { add("s", numbered(6, 9), name: "a") }
}

test "a withdrawal outlasts a power loss, though its store was just moved into place" {
  _ = add("restored", numbered(0, 6), three_slots)
  io.rename("restored", "s", durable: false)
  _ = withdraw("s", :number(1))
  Disk.restart(each(0..4))
  expect open("s").list().is_empty()
}

test "after a batch that fills the disk, a small one still commits" {
  _ = add("s", numbered(0, 6))
  Fs.free_bytes = 100_000
  expect add("s", numbered(6, 10_000)) fails io.Error { reason: :full, .. }

  expect add("s", numbered(6, 7)).batch == 2
  expect open("s").list() == matching(numbered(0, 7), 0, 0)
}

// The two stores start alike and get the same room, but only "s" has a batch that fails.
test "a batch that fails, wherever it stops, takes no room from the next" {
  set_time_limit(120s)
  for store in ["s", "twin"] { _ = add("./{store}", numbered(0, 6), three_slots) }
  room = 40 * each(0..30)
  small = numbered(6, 7)

  Fs.free_bytes = room
  would_fit = is_committed(small, "twin")

  Fs.free_bytes = room
  Fs.failing_changes = [each(0..40)]
  expect not is_committed(numbered(7, 100))
  Fs.failing_changes = []

  expect is_committed(small) == would_fit
  expect open("s").list() == open("twin").list()
}

test "a check notices a tree with more or fewer observations than its head counts" {
  _ = add("s", numbered(0, 6), three_slots)
  snapshot = open("s")
  saved = snapshot.head
  save_head(store_folder(), Head { ..saved, observations: 7 })
  expect open("s").verify() fails Damaged { problem: "observation 6 is missing" }
  save_head(store_folder(), Head { ..saved, observations: 5 })
  expect open("s").verify() fails Damaged { problem: "observation 5 is extra" }
}

test "a check notices a serial number that's used twice" {
  _ = add("s", numbered(0, 6), three_slots)
  save_head(store_folder(), Head { ..open("s").head, observations: 5 })
  _ = add("s", numbered(6, 7))
  expect open("s").verify() fails Damaged { problem: "observation 5 is extra" }
}

test "a check refuses a count of observations that no memory could list" {
  _ = add("s", numbered(0, 6), three_slots)
  save_head(store_folder(), Head { ..open("s").head, observations: 0xffff_ffff_ffff })
  expect open("s").verify() fails Damaged {
    problem: "the head counts more than its pages can hold",
  }
}

fn verified_count() -> Int { open("s").verify().observations }

// Makes a store of two leaves, in pages 0 and 1, and then commits a root whose second link leads to
// this page. Every checksum on the way to that link is good.
fn store_with_second_link_to(page: u32) {
  _ = add("s", numbered(0, 4), three_slots)
  snapshot = open("s")
  saved = snapshot.head
  var pages = PageFile.new(io.open_to_write("s/pages"), saved.page_size, saved.page_count)
  [first, second] = pages.read_directory(saved.root else panic("the store is empty"))
    else panic("the root doesn't have two links")

  root = pages.write_directory([first, Link { ..second, page }])
  save_head(store_folder(), Head { ..saved, root, page_count: pages.page_count() })
}

// Such a tree has lost its link to page 1, which a batch would take to be free and write over.
test "a tree that links a page twice, or past its end, fails a check and isn't added to" {
  (page, problem) = each((u32(0), "page 0 is linked twice"), (7, "page 7 was never committed"))
  store_with_second_link_to(page)
  before = (io.read("s/head"), io.read("s/pages"))

  expect verified_count() fails Damaged(e) and "{e.problem}" == problem
  expect add("s", numbered(5, 6)) fails Damaged(e) and "{e.problem}" == problem
  expect (io.read("s/head"), io.read("s/pages")) == before
}

test "a damaged byte anywhere gives an error or the right answer, and a check agrees" {
  set_time_limit(120s)
  _ = add("s", numbered(0, 7), three_slots)
  _ = add("s", numbered(7, 9))
  batches = open("s").batches()
  name = each("head", "pages")
  var contents = io.read("s/{name}")
  contents[each(0..contents.size)] ^= 0x04
  io.save("s/{name}", contents)

  found = open("s").list() catch Damaged(_) {
    expect verified_count() fails Damaged { .. }
    return
  }

  expect found == matching(numbered(0, 9), 0, 0)
  listed = open("s").batches() catch Damaged(_) {
    expect verified_count() fails Damaged { .. }
    return
  }

  // The byte was in a free page.
  expect listed == batches
  expect verified_count() == 9
}

type Pick = Int where 0 <= it < 1000

type Harm = changed_byte(Pick) | old_head(Pick) | cut_pages(Pick) | no_pages | no_head

// Takes the heads that the store has had.
fn Harm.apply(self, heads: [List<u8>]) {
  var pages = io.read("s/pages")
  match self {
    :changed_byte(pick) => {
      pages[pages.size * pick / 1000] ^= 0x04
      io.save("s/pages", pages)
    }
    :old_head(pick) => io.save("s/head", heads[pick % heads.size])
    :cut_pages(pick) => io.save("s/pages", pages[..pages.size * pick / 1000])
    :no_pages => io.remove("s/pages")
    :no_head => io.remove("s/head")
  }
}

fn files() -> List<(Text, List<u8>)> {
  io.list_names("s").map(name => (copy name, io.read("s/{name}")))
}

// The page that's past the head's count stands for a batch that was killed.
fn leave_unfinished_page() {
  io.open_to_write("s/pages").add(List.filled(three_slots, u8(7)))
}

// Calls `check` once for each of these pages, on the store as it is now but with that page damaged.
fn with_each_damaged(numbers: [Int], check: fn()) {
  (saved, pages) = (saved_head(), io.read("s/pages"))
  for number in numbers {
    var damaged = copy pages
    damaged[number * saved.page_size] ^= 0x04

    // It's written in place, so that an open reader's lock stays on the store's file.
    io.open_to_write("s/pages").write_at(0, damaged)
    save_head(store_folder(), saved)
    check()
  }
}

fn saved_head() -> Head { read_committed_head(store_folder()) }

fn all_pages() -> List<Int> { List.filled_by(saved_head().page_count, number => number) }

fn pages_in_use() -> List<Int> { pages_under(saved_head().roots()) }

// The add may commit, since it needn't meet the damage. Any other failure fails the test.
fn expect_unchanged_if_damaged(batch: [Observation]) {
  before = files()
  _ = add("s", batch) catch Damaged(_) { expect files() == before }
}

test "an add that reports damage of any kind leaves the files as they were" (
  size: SmallPage,
  batches: List<List<Heard>>,
  harm: Harm,
  has_reader: Bool,
  batch: List<Heard>,
) {
  _ = add("s", numbered(0, 9), size.bytes)
  var heads: List<List<u8>> = [io.read("s/head")]
  for heard in batches {
    _ = add("s", batch_of(heard))
    heads.push(io.read("s/head"))
  }

  leave_unfinished_page()
  _reader: Snapshot? = if has_reader { open("s") } else { none }
  harm.apply(heads)
  expect_unchanged_if_damaged(batch_of(batch))
}

// A batch also reads pages whose prefixes cover none of its keys, to fill their spare room.
test "an add that meets a damaged page leaves the files as they were, whichever page it is" (
  size: SmallPage,
  stored: List<Heard>,
  batch: List<Heard>,
) {
  _ = add("s", batch_of(stored), size.bytes)
  _ = add("s", numbered(0, 4))
  leave_unfinished_page()
  _reader: Snapshot? = if each(true, false) { open("s") } else { none }
  with_each_damaged(all_pages(), () => expect_unchanged_if_damaged(batch_of(batch)))
}

test "damage to the history is reported by a check, and harms no cursor and no store" {
  set_time_limit(120s)
  var cursors = List<Cursor>()
  for time in 0..each(5, 13, 14) {
    _ = add("s", numbered(time, time + 1), three_slots)
    cursors.push(open("s").begin(prefix(0, 0)))
  }

  numbers = history_pages()
  expect not numbers.is_empty()
  io.open_to_write("s/pages").write_at(numbers[each(0..numbers.size)] * three_slots, [0xff])
  expect verified_count() fails Damaged { .. }

  for from in cursors {
    var found = List<Observation>()
    _ = resume(from.token(), none, edit found) catch Damaged(_) {
      expect found.is_empty()
      continue
    }

    expect found == matching(numbered(0, from.position.horizon), 0, 0)
  }

  for time in 20..24 {
    leave_unfinished_page()
    expect_unchanged_if_damaged(numbered(time, time + 1))
  }
}

// Makes a store whose catalog and withdrawals have directories, with every other batch withdrawn.
fn store_with_withdrawals() {
  for number in 1..=8 {
    _ = add("s", numbered(number, number + 1), three_slots, "b{number}")
  }

  for number in 1..=7 by 2 { _ = withdraw("s", :number(number)) }
}

test "a withdrawal or a named add that meets a damaged page leaves the files as they were" {
  set_time_limit(120s)
  store_with_withdrawals()
  leave_unfinished_page()
  _reader: Snapshot? = if each(true, false) { open("s") } else { none }

  number = each(2, 7, 8, 9)
  is_withdrawal = each(true, false)
  var reports = 0
  with_each_damaged(all_pages(), () => {
    before = files()
    _ = (if is_withdrawal {
      withdraw("s", :name("b{min(number, 8)}"))
    } else {
      add("s", numbered(number, number + 1), name: "b{number}")
    }) catch e {
      if e is Damaged(_) { reports += 1 } else { expect e is NameWithdrawn(_) and number == 7 }
      expect files() == before
    }
  })

  expect reports > 0
}

test "damage to any page in use is reported by a check, and brings back nothing withdrawn" {
  store_with_withdrawals()
  kept = open("s").list()
  with_each_damaged(pages_in_use(), () => {
    expect verified_count() fails Damaged { .. }
    expect (open("s").list() catch Damaged(_) { return }) == kept
  })
}

test "a scan of one batch meets damage with an error, and doesn't take the batch for unknown" {
  store_with_withdrawals()
  number = each(3, 4)
  which = each(NumberOrName.number(number), :name("b{number}"))
  with_each_damaged(pages_in_use(), () => {
    from = (open("s").begin_in(prefix(0, 0), which) catch Damaged(_) { return }) catch :withdrawn {
      expect number == 3
      return
    }

    expect number == 4
    var found = List<Observation>()
    _ = resume(from.token(), none, edit found) catch Damaged(_) {
      expect found.is_empty() or found == numbered(4, 5)
      return
    }

    expect found == numbered(4, 5)
  })
}

test "a withdrawal from a store whose pages are gone doesn't create them" {
  _ = add("s", numbered(0, 3))
  io.remove("s/pages")
  expect withdraw("s", :number(1)) fails Damaged { problem: "the file of pages is missing" }
  expect not io.exists("s/pages")
}

// Few enough names and contents that they often repeat, with a name that begins like another.
table Label | name: Name? {
  unnamed   | none
  short     | "survey-1"
  long      | "survey-1.again"
  upper     | "SURVEY-1"
}

table Content | times: [Int] {
  nothing     | []
  one         | [7]
  three       | [7, -3, 12]
  reordered   | [-3, 7, 12]
}

type Step =
  | add(Label, Content)
  | withdraw_number(Pick)
  | withdraw_name(Label)
  | begin
  | begin_in(Pick)
  | resume(Limit)
  | hold_open

data ModelBatch { name: Name?, observations: List<Observation>, is_withdrawn: Bool = false }

// The rules for names and withdrawals, on plain lists. Each scan has all that it has yet to give.
data Model { batches: List<ModelBatch>, scans: List<(Text, List<Observation>)> = [] }

fn Model.visible(self) -> List<Observation> {
  kept = @batches.filter(batch => not batch.is_withdrawn)
  matching(kept.flat_map(batch => copy batch.observations), 0, 0)
}

fn Model.expect_add(edit self, name: Name?, observations: [Observation]) {
  count = observations.size
  index = @batches.find_where(batch => name is not none and batch.name == name) else {
    @batches.push(ModelBatch { name, observations })
    expect add("s", observations, name: name)
      == Receipt { batch: @batches.size, count, is_repeat: false }
    return
  }

  before = files()
  if @batches[index].is_withdrawn {
    expect add("s", observations, name: name) fails NameWithdrawn(e) and e.batch == index + 1
  } else if @batches[index].observations == observations {
    expect add("s", observations, name: name)
      == Receipt { batch: index + 1, count, is_repeat: true }
  } else {
    expect add("s", observations, name: name) fails NameTaken(e) and e.batch == index + 1
  }

  expect files() == before
}

fn Model.expect_withdrawal(edit self, which: NumberOrName, index: Int?) {
  if index is some(at) and at < @batches.size {
    count = @batches[at].observations.size
    expect withdraw("s", which)
      == Receipt { batch: at + 1, count, is_repeat: @batches[at].is_withdrawn }
    @batches[at].is_withdrawn = true
  } else {
    expect withdraw("s", which) fails :unknown
  }
}

fn Model.expect_resumed(edit self, limit: Size?) {
  var unfinished = List<(Text, List<Observation>)>()
  for (token, left) in @scans {
    var found = List<Observation>()
    rest = resume(token, limit, edit found)
    expect found == left.first_items(limit else left.size)
    expect (rest is none) == (found.size == left.size)
    if rest is some(next) { unfinished.push((next, copy left[found.size..])) }
  }

  @scans = unfinished
}

fn Model.expect_state(self) {
  snapshot = open("s")
  expect snapshot.list() == @visible()
  expect snapshot.verify().observations == @visible().size
  expect snapshot.batches().size == @batches.size
  for index, listed in snapshot.batches() {
    batch = @batches[index]
    times = batch.observations.map(seen => seen.time)
    expect listed.number == index + 1 and listed.name == batch.name and listed.count() == times.size
    expect times.is_empty() or (listed.earliest == times.min() and listed.latest == times.max())
    expect snapshot.withdrawn_batches().has(index + 1) == batch.is_withdrawn
  }
}

test "names, withdrawals, listings and scans agree with plain lists" (
  size: SmallPage,
  steps: List<Step>,
) {
  set_time_limit(120s)
  _ = add("s", numbered(0, 6), size.bytes)
  var model = Model { batches: [ModelBatch { name: none, observations: numbered(0, 6) }] }
  var running: Snapshot? = none, when_opened = List<Observation>()
  for step in steps {
    match step {
      :add(label, content) => model.expect_add(label.name, content.times.map(time => Observation {
        address: time.abs() % 5,
        time,
        signal: 0,
      }))
      :withdraw_number(pick) => {
        index = pick % (model.batches.size + 1)
        model.expect_withdrawal(:number(index + 1), index)
      }
      :withdraw_name(label) => if label.name is some(name) {
        model.expect_withdrawal(:name(name), model.batches.find_where(batch => batch.name == name))
      }
      :begin => model.scans.push((open("s").begin(prefix(0, 0)).token(), model.visible()))
      :begin_in(pick) => {
        index = pick % model.batches.size
        batch = model.batches[index]
        which: NumberOrName = if batch.name is some(name) {
          :name(name)
        } else {
          :number(index + 1)
        }

        // A scan that begins at all has to give the whole batch.
        from = open("s").begin_in(prefix(0, 0), which) catch :withdrawn {
          expect batch.is_withdrawn
          continue
        }

        expect not batch.is_withdrawn
        model.scans.push((from.token(), matching(batch.observations, 0, 0)))
      }
      :resume(limit) => model.expect_resumed(limit)
      :hold_open => {
        running = open("s")
        when_opened = model.visible()
      }
    }

    model.expect_state()
    if running is some(snapshot) { expect snapshot.list() == when_opened }
  }

  model.expect_resumed(none)
}

test "enough withdrawals to make their trees deep, in no order, agree with plain lists" {
  set_time_limit(120s)
  _ = add("s", [], three_slots)
  var model = Model { batches: [ModelBatch { name: none, observations: [] }] }
  for number in 2..=41 {
    model.expect_add("b{number}", numbered(number, number + number % 3))
  }

  for turn in 0..41 {
    model.scans.push((open("s").begin(prefix(0, 0)).token(), model.visible()))
    model.expect_withdrawal(:number(turn * 17 % 41 + 1), turn * 17 % 41)
  }

  expect open("s").head.withdrawals.roots().all(root => root.height >= 2)
  model.expect_state()
  model.expect_resumed(3)
  model.expect_resumed(none)
}
