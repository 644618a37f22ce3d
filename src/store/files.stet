// Opening the store's two files. A run reaches both through one open folder, since a path may lead
// to another store later.
part of store

// Returns none if no store has been created in the folder.
fn read_head(folder: io.Folder) -> Head? {
  claim if succeeds and result is not none {
    last io.Folder.read returned saved and head.decode(saved) == result
  }

  // A head that can't be read isn't taken for a new store, and nor is a new store for a damaged
  // one.
  claim if succeeds and result is none { io.Folder.read failed io.Error { reason: :missing, .. } }
  claim before io.Folder.stat(_, _) { io.Folder.read never called }

  // This is asked first because a new store saves its head before it writes any page.
  has_pages = folder.stat("pages") is some(stat) and stat.size > 0
  saved = folder.read("head") catch io.Error { reason: :missing, .. } {
    if has_pages { fail Damaged { problem: "the head is missing" } }
    return none
  }

  head.decode(saved) else fail Damaged { problem: "the head can't be decoded" }
}

// A store that's been created doesn't count as one until its first batch commits.
fn read_committed_head(folder: io.Folder) -> Head {
  saved = read_head(folder) else fail NoStore {}
  if saved.batches == 0 { fail NoStore {} }

  saved
}

fn save_head(folder: io.Folder, next: Head) {
  claim before io.Folder.save(data: saved) { saved == next.encode() }

  folder.save("head", next.encode())
}

// Returns the pages that a writer builds on, with the free ones marked. It changes neither file.
fn open_pages(folder: io.Folder, base: Head, may_create: Bool) -> PageFile {
  // No page is freed unless, since the head was read, there has been a moment with no reader.
  claim before PageFile.reuse_all_but(_, _) { io.File.lock(shared: false) returned _ }

  // Every page of the committed trees is in use.
  claim if succeeds {
    result.page_size == base.page_size and result.page_count() == base.page_count
  }

  claim every image: Image {
    every number: u32 {
      if succeeds
          and result.reads_as(image)
          and number < base.page_count
          and base.uses(image, number) {
        result.is_used(number)
      }
    }
  }

  // Opening the file would create it, which is right only if the head counts none of its pages.
  if base.page_count > 0 or not may_create { check_has_pages(folder) }
  file = folder.open_to_write("pages")
  check_size(file, base)

  // A reader may be in an older tree, whose pages this one no longer uses. Any reader that comes
  // after this test gets this tree or a later one.
  may_reuse = not has_readers(file)
  var pages = PageFile.new(take file, base.page_size, base.page_count)
  if may_reuse { pages.reuse_all_but(tree.live_pages(pages, base.roots())) }

  pages
}

fn check_has_pages(folder: io.Folder) {
  if not folder.exists("pages") { fail Damaged { problem: "the file of pages is missing" } }
}

fn check_size(pages: io.File, saved: Head) {
  if pages.size() < saved.committed_bytes() {
    fail Damaged { problem: "the file of pages is cut short" }
  }
}

// A page that was intact a moment ago isn't now, so the disk is failing or another program is
// writing.
fn changed_pages(folder: io.Folder) -> io.Error { folder.error("pages", :changed) }
