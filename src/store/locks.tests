// Which pages a writer reuses, with readers and without.
import system { FakeDisk }
import ../samples { five_slots, three_slots }

with Fs, Disk, FileInfo, FileControl = FakeDisk.new()

test "small batches reuse the pages that earlier ones left" {
  _ = add("whole", numbered(0, 200), five_slots)
  for time in 0..200 { _ = add("s", numbered(time, time + 1), five_slots) }

  expect open("s").list() == matching(numbered(0, 200), 0, 0)

  // Only "s" has a history's tree and a long catalog. The last change to each freed a page at each
  // of its levels.
  snapshot = open("s")
  saved = snapshot.head
  others = tree.as_list(saved.history.older) + saved.catalog.roots()
  for_others = pages_under(others).size + others.sum(root => Int(root.height) + 1)
  expect saved.page_count - for_others <= open("whole").head.page_count + 5
}

test "an open snapshot keeps its pages while batches are added, and frees them when it closes" {
  _ = add("s", numbered(0, 30), three_slots)
  snapshot = open("s")
  for time in 30..60 { _ = add("s", numbered(time, time + 1)) }
  expect snapshot.list() == matching(numbered(0, 30), 0, 0)

  _ = take snapshot
  page_count = open("s").head.page_count
  _ = add("s", numbered(60, 70))
  expect open("s").head.page_count == page_count
  expect open("s").list() == matching(numbered(0, 70), 0, 0)
}

test "a reader that comes during a batch doesn't wait for it, and sees none of it" {
  _ = add("s", numbered(0, 20), three_slots)
  _ = add("s", numbered(20, 30))
  base = read_committed_head(store_folder())
  pages = open_pages(store_folder(), base, may_create: false)
  recover(store_folder(), base, pages)
  snapshot = open("s")

  // The first batch reuses pages, since it found no reader. The next has to leave this one's alone.
  entry = Batch.new(3, none, 30, numbered(30, 40))
  _ = commit(store_folder(), base, take pages, :add(entry, records_of(numbered(30, 40), 30)))
  _ = add("s", numbered(40, 50))
  expect snapshot.list() == matching(numbered(0, 30), 0, 0)
  expect open("s").list() == matching(numbered(0, 50), 0, 0)
}
