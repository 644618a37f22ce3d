// Files that are missing, cut short or damaged.
import system { FakeDisk }
import ../samples { SmallPage, three_slots }

with Fs, Disk, FileInfo, FileControl = FakeDisk.new()

test "pages whose head is lost or damaged aren't taken for an empty store" {
  _ = add("s", numbered(0, 9))
  pages = io.read("s/pages")
  if each(true, false) { io.remove("s/head") } else { io.save("s/head", "junk") }

  expect open("s") fails Damaged { .. }
  expect add("s", numbered(9, 10)) fails Damaged { .. }
  expect io.read("s/pages") == pages
}

test "a file of pages that's cut short is neither read nor added to" {
  _ = add("s", numbered(0, 9), three_slots)
  io.open_to_write("s/pages").resize(100)
  expect open("s") fails Damaged { problem: "the file of pages is cut short" }
  expect add("s", []) fails Damaged { problem: "the file of pages is cut short" }
}

test "a store whose file of pages is gone is damaged" {
  _ = add("s", numbered(0, 3))
  io.remove("s/pages")
  expect open("s") fails Damaged { problem: "the file of pages is missing" }
  expect add("s", []) fails Damaged { problem: "the file of pages is missing" }
}

test "a withdrawal from a store whose pages are gone doesn't create them" {
  _ = add("s", numbered(0, 3))
  io.remove("s/pages")
  expect withdraw("s", :number(1)) fails Damaged { problem: "the file of pages is missing" }
  expect not io.exists("s/pages")
}

// Earlier versions wrote no page for an empty batch.
test "only an add goes on without a file of pages, and only if the head counts none" {
  batches = each(0, 1)
  io.make_folders("s")
  save_head(store_folder(), Head { store_id: 1, page_size: three_slots, batches })
  expect open("s") fails Damaged { problem: "the file of pages is missing" }
  if batches == 0 {
    expect withdraw("s", :number(1)) fails NoStore {}
  } else {
    expect withdraw("s", :number(1)) fails Damaged { problem: "the file of pages is missing" }
  }

  expect not io.exists("s/pages")
  expect add("s", numbered(0, 3)).batch == batches + 1
}

test "a damaged byte anywhere gives an error or the right answer, and a check agrees" {
  set_time_limit(120s)
  _ = add("s", numbered(0, 7), three_slots)
  _ = add("s", numbered(7, 9))
  batches = open("s").batches()
  name = each("head", "pages")
  var contents = io.read("s/{name}")
  contents[each(0..contents.size)] ^= 0x04
  io.save("s/{name}", contents)

  found = open("s").list() catch Damaged(_) {
    expect verified_count() fails Damaged { .. }
    return
  }

  expect found == matching(numbered(0, 9), 0, 0)
  listed = open("s").batches() catch Damaged(_) {
    expect verified_count() fails Damaged { .. }
    return
  }

  // The byte was in a free page.
  expect listed == batches
  expect verified_count() == 9
}

type Harm = changed_byte(Pick) | old_head(Pick) | cut_pages(Pick) | no_pages | no_head

// Takes the heads that the store has had.
fn Harm.apply(self, heads: [List<u8>]) {
  var pages = io.read("s/pages")
  match self {
    :changed_byte(pick) => {
      pages[pages.size * pick / 1000] ^= 0x04
      io.save("s/pages", pages)
    }
    :old_head(pick) => io.save("s/head", heads[pick % heads.size])
    :cut_pages(pick) => io.save("s/pages", pages[..pages.size * pick / 1000])
    :no_pages => io.remove("s/pages")
    :no_head => io.remove("s/head")
  }
}

// The page that's past the head's count stands for a batch that was killed.
fn leave_unfinished_page() {
  io.open_to_write("s/pages").add(List.filled(three_slots, u8(7)))
}

// Calls `check` once for each of these pages, on the store as it is now but with that page damaged.
fn with_each_damaged(numbers: [Int], check: fn()) {
  (saved, pages) = (saved_head(), io.read("s/pages"))
  for number in numbers {
    var damaged = copy pages
    damaged[number * saved.page_size] ^= 0x04

    // It's written in place, so that an open reader's lock stays on the store's file.
    io.open_to_write("s/pages").write_at(0, damaged)
    save_head(store_folder(), saved)
    check()
  }
}

fn all_pages() -> List<Int> { List.filled_by(saved_head().page_count, number => number) }

fn pages_in_use() -> List<Int> { pages_under(saved_head().roots()) }

// The add may commit, since it needn't meet the damage. Any other failure fails the test.
fn expect_unchanged_if_damaged(batch: [Observation]) {
  before = files()
  _ = add("s", batch) catch Damaged(_) { expect files() == before }
}

test "an add that reports damage of any kind leaves the files as they were" (
  size: SmallPage,
  batches: List<List<Heard>>,
  harm: Harm,
  has_reader: Bool,
  batch: List<Heard>,
) {
  _ = add("s", numbered(0, 9), size.bytes)
  var heads: List<List<u8>> = [io.read("s/head")]
  for heard in batches {
    _ = add("s", batch_of(heard))
    heads.push(io.read("s/head"))
  }

  leave_unfinished_page()
  _reader: Snapshot? = if has_reader { open("s") } else { none }
  harm.apply(heads)
  expect_unchanged_if_damaged(batch_of(batch))
}

// A batch also reads pages whose prefixes cover none of its keys, to fill their spare room.
test "an add that meets a damaged page leaves the files as they were, whichever page it is" (
  size: SmallPage,
  stored: List<Heard>,
  batch: List<Heard>,
) {
  _ = add("s", batch_of(stored), size.bytes)
  _ = add("s", numbered(0, 4))
  leave_unfinished_page()
  _reader: Snapshot? = if each(true, false) { open("s") } else { none }
  with_each_damaged(all_pages(), () => expect_unchanged_if_damaged(batch_of(batch)))
}

fn history_pages() -> List<Int> { pages_under(tree.as_list(open("s").head.history.older)) }

test "damage to the history is reported by a check, and harms no cursor and no store" {
  set_time_limit(120s)
  var cursors = List<Cursor>()
  for time in 0..each(5, 13, 14) {
    _ = add("s", numbered(time, time + 1), three_slots)
    cursors.push(open("s").begin(prefix(0, 0)))
  }

  numbers = history_pages()
  expect not numbers.is_empty()
  io.open_to_write("s/pages").write_at(numbers[each(0..numbers.size)] * three_slots, [0xff])
  expect verified_count() fails Damaged { .. }

  for from in cursors {
    var found = List<Observation>()
    _ = resume(from.token(), none, edit found) catch Damaged(_) {
      expect found.is_empty()
      continue
    }

    expect found == matching(numbered(0, from.position.horizon), 0, 0)
  }

  for time in 20..24 {
    leave_unfinished_page()
    expect_unchanged_if_damaged(numbered(time, time + 1))
  }
}

// Makes a store whose catalog and withdrawals have directories, with every other batch withdrawn.
fn store_with_withdrawals() {
  for number in 1..=8 {
    _ = add("s", numbered(number, number + 1), three_slots, "b{number}")
  }

  for number in 1..=7 by 2 { _ = withdraw("s", :number(number)) }
}

test "a withdrawal or a named add that meets a damaged page leaves the files as they were" {
  set_time_limit(120s)
  store_with_withdrawals()
  leave_unfinished_page()
  _reader: Snapshot? = if each(true, false) { open("s") } else { none }

  number = each(2, 7, 8, 9)
  is_withdrawal = each(true, false)
  var reports = 0
  with_each_damaged(all_pages(), () => {
    before = files()
    _ = (if is_withdrawal {
      withdraw("s", :name("b{min(number, 8)}"))
    } else {
      add("s", numbered(number, number + 1), name: "b{number}")
    }) catch e {
      if e is Damaged(_) { reports += 1 } else { expect e is NameWithdrawn(_) and number == 7 }
      expect files() == before
    }
  })

  expect reports > 0
}

test "damage to any page in use is reported by a check, and brings back nothing withdrawn" {
  store_with_withdrawals()
  kept = open("s").list()
  with_each_damaged(pages_in_use(), () => {
    expect verified_count() fails Damaged { .. }
    expect (open("s").list() catch Damaged(_) { return }) == kept
  })
}

test "a scan of one batch meets damage with an error, and doesn't take the batch for unknown" {
  store_with_withdrawals()
  number = each(3, 4)
  which = each(NumberOrName.number(number), :name("b{number}"))
  with_each_damaged(pages_in_use(), () => {
    from = (open("s").begin_in(prefix(0, 0), which) catch Damaged(_) { return }) catch :withdrawn {
      expect number == 3
      return
    }

    expect number == 4
    var found = List<Observation>()
    _ = resume(from.token(), none, edit found) catch Damaged(_) {
      expect found.is_empty() or found == numbered(4, 5)
      return
    }

    expect found == numbered(4, 5)
  })
}
