// Which stores, and which copies of a store, take a cursor.
import system { FakeDisk }
import ../history
import ../samples { SmallPage, three_slots }

with Fs, Disk, FileInfo, FileControl = FakeDisk.new()

test "a cursor is refused by another store, and by an older copy of its own" {
  _ = add("s", numbered(0, 3))
  older = open("s")
  _ = add("s", numbered(3, 4))
  _ = add("t", numbered(0, 4))

  from = open("s").begin(prefix(0, 0))
  expect open("t").scan(from, none, _ => {}) fails :other_store
  expect older.scan(from, none, _ => {}) fails :later_state
}

type Copy = Int where 0 <= it < 3

type Few = Int where 0 <= it <= 2

type Event =
  | add(to: Copy, count: Few)
  | withdraw(from: Copy, pick: Few)
  | restore(from: Copy, to: Copy)
  | begin(on: Copy, limit: Few)
  | begin_in(on: Copy, pick: Few, limit: Few)

// What one copy holds. Each withdrawal is a batch's number, and a time that no other has.
data Held { batches: List<List<Observation>> = [[]], withdrawals: List<(Int, Int)> = [] }

fn Held.added(self) -> List<Observation> { @batches.flat_map(batch => copy batch) }

fn Held.is_withdrawn(self, number: Int) -> Bool { @withdrawals.any(one => one.0 == number) }

fn Held.kept(self) -> List<Observation> {
  var kept = List<Observation>()
  for index, batch in @batches {
    if not @is_withdrawn(index + 1) { kept.extend(batch) }
  }

  kept
}

// A cursor, with all that its store held when the scan began and how many it has passed on.
data Begun { token: Text, held: Held, taken: Int, batch: Int? = none }

fn Begun.whole_answer(self) -> List<Observation> {
  kept = matching(@held.kept(), 0, 0)
  if @batch is some(number) { kept.filter(one => @held.batches[number - 1].has(one)) } else { kept }
}

// Copies of one store, with plain lists for each. No two observations are alike.
data Family { held: List<Held>, scans: List<Begun> = [], next_time: Int = 0 }

fn path_of(copy_number: Int) -> Path { "./copy{copy_number}" }

fn restore(from: Int, to: Int) {
  io.make_folders(path_of(to))
  for name in ["head", "pages"] {
    io.save("{path_of(to)}/{name}", io.read("{path_of(from)}/{name}"))
  }
}

fn Family.new(page_size: PageSize) -> Family {
  _ = add(path_of(0), [], page_size)
  for to in 1..3 { restore(0, to) }
  Family { held: [Held {}, Held {}, Held {}] }
}

fn Family.apply(edit self, event: Event) {
  match event {
    :add(to, count) => {
      batch = numbered(@next_time, @next_time + count)
      _ = add(path_of(to), batch)
      @held[to].batches.push(batch)
      @next_time += count
    }
    :withdraw(from, pick) => {
      number = max(@held[from].batches.size - pick, 1)
      _ = withdraw(path_of(from), :number(number))
      if not @held[from].is_withdrawn(number) { @held[from].withdrawals.push((number, @next_time)) }
      @next_time += 1
    }
    :restore(from, to) => {
      restore(from, to)
      @held[to] = @held[from]
    }
    :begin(on, limit) => {
      snapshot = open(path_of(on))
      if snapshot.scan(snapshot.begin(prefix(0, 0)), limit, _ => {}) is some(rest) {
        @scans.push(Begun { token: rest.token(), held: @held[on], taken: limit })
      }
    }
    :begin_in(on, pick, limit) => {
      (snapshot, batch) = (open(path_of(on)), max(@held[on].batches.size - pick, 1))
      if @held[on].is_withdrawn(batch) {
        expect snapshot.begin_in(prefix(0, 0), :number(batch)) fails :withdrawn
        return
      }

      from = snapshot.begin_in(prefix(0, 0), :number(batch))
      if snapshot.scan(from, limit, _ => {}) is some(rest) {
        @scans.push(Begun { token: rest.token(), held: @held[on], taken: limit, batch })
      }
    }
  }
}

// Tries each cursor on each copy, in two pieces, so that a cursor from `resume` is tried too.
fn Family.expect_right_answers(self) {
  for begun in @scans {
    for on, held in @held {
      from = cursor.from_token(begun.token) else panic("the token doesn't read back")
      has_all = begun.held.added().all(one => held.added().has(one))
        and begun.held.withdrawals.all(one => held.withdrawals.has(one))
      snapshot = open(path_of(on))
      var found = List<Observation>()
      rest = snapshot.scan(from, 1, one => found.push(one)) catch WrongCursor(_) {
        expect not has_all and found.is_empty()
        continue
      }

      if rest is some(next) {
        expect snapshot.scan(next, none, one => found.push(one)) is none
      }

      expect has_all and found == begun.whole_answer()[begun.taken..]
    }
  }
}

test "a copy goes on with a cursor if it has all that the scan began with, and otherwise refuses" (
  size: SmallPage,
  events: List<Event>,
) {
  set_time_limit(120s)
  var family = Family.new(size.bytes)
  for event in events { family.apply(event) }
  family.expect_right_answers()

  // Each copy then grows past every cursor, so that no count tells them apart.
  for on in 0..3 { family.apply(:begin(on, 0)) }
  longest = family.held.map(held => held.added().size).max() else 0
  for to in 0..3 {
    while family.held[to].added().size <= longest { family.apply(:add(to, 1)) }
  }

  family.expect_right_answers()

  // And so that no count of withdrawals does.
  most = family.held.map(held => held.withdrawals.size).max() else 0
  for on in 0..3 {
    while family.held[on].withdrawals.size <= most {
      family.apply(:add(on, 1))
      family.apply(:withdraw(on, 0))
    }
  }

  family.expect_right_answers()
}

// In the end, both copies have four observations and a batch 3, but not the same ones.
test "a cursor for one batch gives no other's, on a copy that has gone its own way" {
  var family = Family.new(three_slots)
  for event in [Event.add(0, 2), :restore(0, 1), :add(0, 0), :add(1, 2)] { family.apply(event) }
  for event in [Event.begin_in(0, 1, 1), :begin_in(1, 0, 1), :add(0, 2)] { family.apply(event) }

  expect family.scans.size == 2
  family.expect_right_answers()
}

test "a cursor outlasts any number of batches, and the head stays small" {
  var family = Family.new(three_slots)
  for batches in 0..60 {
    family.apply(:add(0, 1))
    if batches % 7 == 0 { family.apply(:begin(0, 0)) }
    if batches == 25 { family.apply(:restore(0, 1)) }
    expect io.read("copy0/head").size < 250
  }

  for _ in 0..40 { family.apply(:add(1, 1)) }
  expect open("copy1").head.history.older is some(root) and root.height >= 2
  family.expect_right_answers()
  for on in 0..2 {
    expect open(path_of(on)).verify().observations == family.held[on].added().size
  }
}

// Leaves the store as a version that gave batches no ids would have.
fn add_without_id(path: Path, batch: [Observation]) {
  _ = add(path, batch)
  save_head(io.Folder.open_to_edit(path), Head { ..open(path).head, history: history.History {} })
}

test "batches with ids don't stand in for those without, nor the other way around" {
  add_without_id(path_of(0), numbered(0, 2))
  restore(0, 1)
  in_both = open(path_of(0)).begin(prefix(0, 0))
  add_without_id(path_of(0), numbered(2, 3))
  _ = add(path_of(1), numbered(3, 4))
  (without_id, with_id) =
    (open(path_of(0)).begin(prefix(0, 0)), open(path_of(1)).begin(prefix(0, 0)))
  for time in 4..4 + each(0..3) {
    for on in 0..2 { _ = add(path_of(on), numbered(time, time + 1)) }
  }

  expect open(path_of(1)).scan(without_id, none, _ => {}) fails :lost_batches
  expect open(path_of(0)).scan(with_id, none, _ => {}) fails :lost_batches
  expect open(path_of(0)).scan(without_id, none, _ => {}) is none
  for on in 0..2 {
    expect open(path_of(on)).scan(in_both, none, _ => {}) is none
  }
}

// A cursor from another store is refused only if their ids differ.
test "all 64 bits of a store's id are random" {
  var ones: u64 = 0, zeros: u64 = 0
  for index in 0..40 {
    _ = add("./s{index}", [])
    ones |= open("./s{index}").head.store_id
    zeros |= ~open("./s{index}").head.store_id
  }

  expect ones == u64.max_value() and zeros == u64.max_value()
}

test "all 64 bits of a batch's id are random" {
  var ones = 0, zeros = 0
  for time in 0..40 {
    _ = add("s", numbered(time, time + 1))
    id = open("s").head.history.last else panic("the batch has no id")
    ones |= id
    zeros |= ~id
  }

  expect ones == -1 and zeros == -1
}

test "all 64 bits of a withdrawal's id are random" {
  var ones = 0, zeros = 0
  for number in 1..=40 {
    _ = add("s", [])
    _ = withdraw("s", :number(number))
    id = open("s").head.withdrawals.last?.id else panic("there's no withdrawal")
    ones |= id
    zeros |= ~id
  }

  expect ones == -1 and zeros == -1
}
