// What adding and withdrawing do, compared with plain lists.
import system { FakeDisk }
import ../samples { SmallPage, three_slots }

with Fs, Disk, FileInfo, FileControl = FakeDisk.new()

test "identical observations are all kept" {
  same = Observation { address: 1, time: 5, signal: -40 }
  _ = add("s", [same, same])
  _ = add("s", [same])
  expect open("s").list() == [same, same, same]
}

test "a store exists once a batch is added, even an empty one" {
  expect open("s") fails NoStore {}
  expect add("s", []).batch == 1
  expect open("s").list().is_empty()
}

// Few enough names and contents that they often repeat, with a name that begins like another.
table Label | name: Name? {
  unnamed   | none
  short     | "survey-1"
  long      | "survey-1.again"
  upper     | "SURVEY-1"
}

table Content | times: [Int] {
  nothing     | []
  one         | [7]
  three       | [7, -3, 12]
  reordered   | [-3, 7, 12]
}

type Step =
  | add(Label, Content)
  | withdraw_number(Pick)
  | withdraw_name(Label)
  | begin
  | begin_in(Pick)
  | resume(Limit)
  | hold_open

data ModelBatch { name: Name?, observations: List<Observation>, is_withdrawn: Bool = false }

// The rules for names and withdrawals, on plain lists. Each scan has all that it has yet to give.
data Model { batches: List<ModelBatch>, scans: List<(Text, List<Observation>)> = [] }

fn Model.visible(self) -> List<Observation> {
  kept = @batches.filter(batch => not batch.is_withdrawn)
  matching(kept.flat_map(batch => copy batch.observations), 0, 0)
}

fn Model.expect_add(edit self, name: Name?, observations: [Observation]) {
  count = observations.size
  index = @batches.find_where(batch => name is not none and batch.name == name) else {
    @batches.push(ModelBatch { name, observations })
    expect add("s", observations, name: name)
      == Receipt { batch: @batches.size, count, is_repeat: false }
    return
  }

  before = files()
  if @batches[index].is_withdrawn {
    expect add("s", observations, name: name) fails NameWithdrawn(e) and e.batch == index + 1
  } else if @batches[index].observations == observations {
    expect add("s", observations, name: name)
      == Receipt { batch: index + 1, count, is_repeat: true }
  } else {
    expect add("s", observations, name: name) fails NameTaken(e) and e.batch == index + 1
  }

  expect files() == before
}

fn Model.expect_withdrawal(edit self, which: NumberOrName, index: Int?) {
  if index is some(at) and at < @batches.size {
    count = @batches[at].observations.size
    expect withdraw("s", which)
      == Receipt { batch: at + 1, count, is_repeat: @batches[at].is_withdrawn }
    @batches[at].is_withdrawn = true
  } else {
    expect withdraw("s", which) fails :unknown
  }
}

fn Model.expect_resumed(edit self, limit: Size?) {
  var unfinished = List<(Text, List<Observation>)>()
  for (token, left) in @scans {
    var found = List<Observation>()
    rest = resume(token, limit, edit found)
    expect found == left.first_items(limit else left.size)
    expect (rest is none) == (found.size == left.size)
    if rest is some(next) { unfinished.push((next, copy left[found.size..])) }
  }

  @scans = unfinished
}

fn Model.expect_state(self) {
  snapshot = open("s")
  expect snapshot.list() == @visible()
  expect snapshot.verify().observations == @visible().size
  expect snapshot.batches().size == @batches.size
  for index, listed in snapshot.batches() {
    batch = @batches[index]
    times = batch.observations.map(seen => seen.time)
    expect listed.number == index + 1 and listed.name == batch.name and listed.count() == times.size
    expect times.is_empty() or (listed.earliest == times.min() and listed.latest == times.max())
    expect snapshot.withdrawn_batches().has(index + 1) == batch.is_withdrawn
  }
}

test "names, withdrawals, listings and scans agree with plain lists" (
  size: SmallPage,
  steps: List<Step>,
) {
  set_time_limit(120s)
  _ = add("s", numbered(0, 6), size.bytes)
  var model = Model { batches: [ModelBatch { name: none, observations: numbered(0, 6) }] }
  var running: Snapshot? = none, when_opened = List<Observation>()
  for step in steps {
    match step {
      :add(label, content) => model.expect_add(label.name, content.times.map(time => Observation {
        address: time.abs() % 5,
        time,
        signal: 0,
      }))
      :withdraw_number(pick) => {
        index = pick % (model.batches.size + 1)
        model.expect_withdrawal(:number(index + 1), index)
      }
      :withdraw_name(label) => if label.name is some(name) {
        model.expect_withdrawal(:name(name), model.batches.find_where(batch => batch.name == name))
      }
      :begin => model.scans.push((open("s").begin(prefix(0, 0)).token(), model.visible()))
      :begin_in(pick) => {
        index = pick % model.batches.size
        batch = model.batches[index]
        which: NumberOrName = if batch.name is some(name) {
          :name(name)
        } else {
          :number(index + 1)
        }

        // A scan that begins at all has to give the whole batch.
        from = open("s").begin_in(prefix(0, 0), which) catch :withdrawn {
          expect batch.is_withdrawn
          continue
        }

        expect not batch.is_withdrawn
        model.scans.push((from.token(), matching(batch.observations, 0, 0)))
      }
      :resume(limit) => model.expect_resumed(limit)
      :hold_open => {
        running = open("s")
        when_opened = model.visible()
      }
    }

    model.expect_state()
    if running is some(snapshot) { expect snapshot.list() == when_opened }
  }

  model.expect_resumed(none)
}

test "enough withdrawals to make their trees deep, in no order, agree with plain lists" {
  set_time_limit(120s)
  _ = add("s", [], three_slots)
  var model = Model { batches: [ModelBatch { name: none, observations: [] }] }
  for number in 2..=41 {
    model.expect_add("b{number}", numbered(number, number + number % 3))
  }

  for turn in 0..41 {
    model.scans.push((open("s").begin(prefix(0, 0)).token(), model.visible()))
    model.expect_withdrawal(:number(turn * 17 % 41 + 1), turn * 17 % 41)
  }

  expect open("s").head.withdrawals.roots().all(root => root.height >= 2)
  model.expect_state()
  model.expect_resumed(3)
  model.expect_resumed(none)
}
