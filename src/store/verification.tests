// Trees and heads that are wrong, though their checksums are good.
import system { FakeDisk }
import ../samples { three_slots }

with Fs, Disk, FileInfo, FileControl = FakeDisk.new()

test "a check notices a tree with more or fewer observations than its head counts" {
  _ = add("s", numbered(0, 6), three_slots)
  snapshot = open("s")
  saved = snapshot.head
  save_head(store_folder(), Head { ..saved, observations: 7 })
  expect open("s").verify() fails Damaged { problem: "observation 6 is missing" }
  save_head(store_folder(), Head { ..saved, observations: 5 })
  expect open("s").verify() fails Damaged { problem: "observation 5 is extra" }
}

test "a check notices a serial number that's used twice" {
  _ = add("s", numbered(0, 6), three_slots)
  save_head(store_folder(), Head { ..open("s").head, observations: 5 })
  _ = add("s", numbered(6, 7))
  expect open("s").verify() fails Damaged { problem: "observation 5 is extra" }
}

test "a check refuses a count of observations that no memory could list" {
  _ = add("s", numbered(0, 6), three_slots)
  save_head(store_folder(), Head { ..open("s").head, observations: 0xffff_ffff_ffff })
  expect open("s").verify() fails Damaged {
    problem: "the head counts more than its pages can hold",
  }
}

// Makes a store of two leaves, in pages 0 and 1, and then commits a root whose second link leads to
// this page. Every checksum on the way to that link is good.
fn store_with_second_link_to(page: u32) {
  _ = add("s", numbered(0, 4), three_slots)
  snapshot = open("s")
  saved = snapshot.head
  var pages = PageFile.new(io.open_to_write("s/pages"), saved.page_size, saved.page_count)
  [first, second] = pages.read_directory(saved.root else panic("the store is empty"))
    else panic("the root doesn't have two links")

  root = pages.write_directory([first, Link { ..second, page }])
  save_head(store_folder(), Head { ..saved, root, page_count: pages.page_count() })
}

// Such a tree has lost its link to page 1, which a batch would take to be free and write over.
test "a tree that links a page twice, or past its end, fails a check and isn't added to" {
  (page, problem) = each((u32(0), "page 0 is linked twice"), (7, "page 7 was never committed"))
  store_with_second_link_to(page)
  before = (io.read("s/head"), io.read("s/pages"))

  expect verified_count() fails Damaged(e) and "{e.problem}" == problem
  expect add("s", numbered(5, 6)) fails Damaged(e) and "{e.problem}" == problem
  expect (io.read("s/head"), io.read("s/pages")) == before
}
