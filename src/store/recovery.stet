// What a writer does about the one before it, which may have died or failed at any step.
part of store

// Makes the committed state safe to build on, however the last writer ended.
fn recover(folder: io.Folder, base: Head, pages: PageFile) {
  claim before save_head(_, next) { next == base }

  // An unfinished batch is cut off first, since it may have filled the disk. Writing over it isn't
  // enough anyway, since a block whose sync failed can stay lost. No earlier head has more pages.
  pages.cut_off_uncounted()

  // A head that can be read may not be durable yet, if its writer died or its sync failed. Until it
  // is, a power loss could bring back the one before, whose pages are about to be reused.
  save_head(folder, base)
}

// Vouches for an earlier run's work, which may not be durable yet if that run died or its sync
// failed, or if the store was just copied. It changes neither file.
fn confirm(folder: io.Folder, pages: PageFile, batch: Batch) -> Receipt {
  pages.sync()
  folder.sync("head")
  folder.sync()
  Receipt { batch: batch.number, count: batch.count(), is_repeat: true }
}
