// Writers take turns by locking the folder. Readers share a lock on `pages`, which a writer only
// tests, so neither waits for the other to finish.
part of store

// Waits for the writers' lock, and returns the folder that the path leads to once it's held.
fn lock_folder(path: Path, may_create: Bool) -> (io.Folder, io.Lock) {
  loop {
    folder = if may_create {
      io.Folder.open_or_create(path)
    } else {
      io.Folder.open_to_edit(path) catch io.Error { reason: :missing, .. } { fail NoStore {} }
    }

    // The folder may have just been moved here. `open_or_create` has already made its name durable.
    if not may_create { io.sync_parent(path) }
    lock = folder.lock()

    // Whoever had the lock may have moved the store away, and counts on its being left alone.
    if io.stat(path) is some(named) and folder.stat() is some(held) and named.is_same_file(held) {
      return (folder, lock)
    }
  }
}

fn has_readers(pages: io.File) -> Bool {
  pages.lock(wait: 0s) catch io.Error { reason: :busy, .. } { return true }
  pages.unlock()
  false
}

// Another hard link may be another store's, whose tree uses pages that are free in this one. The
// head can have such a link, since it's replaced and never written in place.
fn check_unshared(folder: io.Folder) {
  pages = file_details.metadata_in(folder, "pages") else return
  if pages.kind is :file and pages.links > 1 { fail SharedPages {} }
}

spec fn found_pages_unshared() -> Bool {
  last file_details.metadata_in(path: "pages") returned found
    and if found is some(pages) and pages.kind is :file { pages.links <= 1 }
}
