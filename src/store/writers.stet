// Adding a batch, and withdrawing one.
part of store

const default_page_size = 4096

// The batch that a writer was asked about, and whether an earlier run had already done the work.
pub data Receipt { batch: BatchNumber, count: Int, is_repeat: Bool }

// Stores all of the batch or none of it, unless it's already stored under this name. It creates the
// store if there isn't one. When it returns, the batch will survive a kill or a power loss.
pub fn add(
  path: Path,
  batch: [Observation],
  new_page_size: PageSize = default_page_size,
  name: Name? = none,
) -> Receipt {
  // No page is written until this is the only writer, and the head that it builds on is durable.
  claim before io.File.write_at(_, _, _) { io.Folder.lock(shared: false) returned _ }
  claim before io.File.write_at(_, _, _) { io.Folder.save(durable: true) returned _ }
  claim if succeeds and not result.is_repeat { commit returned _ }

  // The batch is committed once, on top of the head that was read under the lock.
  claim before read_head(_) { io.Folder.lock(shared: false) returned _ }
  claim before commit(_, base, _, change) {
    change is :add(_, added) and added.size == batch.size and every record: Record {
      added.has(record) == is_from_batch(record, batch, base.observations)
    }
  }

  claim before commit(_, base, pages, _) {
    pages.page_size == base.page_size
      and pages.page_count() == base.page_count
      and not commit called
      and last read_head returned saved
      and (saved == base or (saved is none and base.is_new()))
  }

  // It's listed under the name that was given, and only if no batch in that head has the name.
  claim before commit(_, base, pages, change) {
    change is :add(entry, _) and entry.name == name and every image: Image {
      every number: BatchNumber {
        if pages.reads_as(image) and name is some(wanted) {
          not base.catalog.has_name(image, number, wanted)
        }
      }
    }
  }

  // A name that's taken changes nothing, and a repeat is reported only once the store is synced.
  claim if fails NameTaken(_) or fails NameWithdrawn(_) { changed_nothing() }
  claim if succeeds and result.is_repeat { changed_nothing() and synced_everything() }

  // It's a repeat only if the batch with that name is kept, and has just these observations.
  claim if succeeds and result.is_repeat { confirm returned result }
  claim before confirm(_, pages, earlier) {
    earlier.name == name
      and last read_head returned saved
      and saved is some(base)
      and every image: Image {
        if pages.reads_as(image) {
          not base.withdrawals.lists(image, earlier.number)
            and holds_batch(base, image, earlier, batch)
        }
      }
  }

  // Nothing is changed unless, under the lock, no other store was found to share the pages.
  claim before file_details.metadata_in(_, _) { io.Folder.lock(shared: false) returned _ }
  claim before io.File.write_at(_, _, _) { found_pages_unshared() }
  claim before io.File.resize(_, _) { found_pages_unshared() }
  claim before io.Folder.save(_, _, _, _, _) { found_pages_unshared() }

  // A store that's reported as damaged has had nothing written, cut off or saved.
  claim if fails Damaged(_) { changed_nothing() }

  // Only recovery cuts the file, and only it and the commit replace the head.
  claim never uses io.File.resize except [recover]
  claim never uses io.Folder.save except [recover, commit]

  // Recovery cuts off no committed page, and the head that it saves is the one that was found.
  claim before io.File.resize(_, size) {
    last read_head returned saved and if saved is some(found) { size >= found.committed_bytes() }
  }

  claim before recover(_, base, _) {
    last read_head returned saved and (saved == base or (saved is none and base.is_new()))
  }

  // Only the commit writes pages, and it starts with every page of the committed trees in use.
  claim never uses io.File.write_at except [commit]
  claim before commit(_, base, pages, _) {
    every image: Image {
      every number: u32 {
        if pages.reads_as(image) and number < base.page_count and base.uses(image, number) {
          pages.is_used(number)
        }
      }
    }
  }

  (folder, _writer_lock) = lock_folder(path, may_create: true)
  check_unshared(folder)
  (base, pages) = open_to_add(folder, new_page_size)
  if name is some(wanted) and base.catalog.named(pages, wanted) is some(earlier) {
    if base.withdrawals.has_batch(pages, earlier.number) {
      fail NameWithdrawn { batch: earlier.number }
    }

    if not is_same_batch(base, pages, earlier, batch) { fail NameTaken { batch: earlier.number } }

    return confirm(folder, pages, earlier)
  }

  records = records_of(batch, base.observations)
  entry = Batch.new(base.batches + 1, name, base.observations, batch)

  // If the head is the wrong one, pages that look free or unfinished hold committed batches. So all
  // that the batch needs is read before anything is changed.
  tree.check_insert(pages, base.root, records)
  base.history.check_next(pages)
  base.catalog.check_next(pages, entry)

  recover(folder, base, pages)
  _ = commit(folder, base, take pages, :add(entry, records)) catch Damaged(_) {
    fail changed_pages(folder)
  }

  Receipt { batch: entry.number, count: entry.count(), is_repeat: false }
}

// Serial numbers give the order, so it's compared with the observations themselves, and not a hash.
fn is_same_batch(base: Head, pages: PageFile, earlier: Batch, batch: [Observation]) -> Bool {
  claim every image: Image {
    if succeeds and pages.reads_as(image) { result == holds_batch(base, image, earlier, batch) }
  }

  earlier.count() == batch.size
    and tree.has_all(pages, base.root, records_of(batch, earlier.run.first))
}

spec fn holds_batch(state: Head, image: Image, entry: Batch, batch: [Observation]) -> Bool {
  entry.count() == batch.size and every record: Record {
    if is_from_batch(record, batch, entry.run.first) { image.tree_holds(state.root, record) }
  }
}

// Says whether the record is one of the batch's observations, numbered by its place in the batch.
spec fn is_from_batch(record: Record, batch: [Observation], first_serial: Int) -> Bool {
  batch.get(keys.serial_of(record.key) - first_serial) is some(seen)
    and seen.address == keys.address_of(record.key)
    and seen.time == record.time
    and seen.signal == record.signal
}

// Numbers the observations in the order that they came, and sorts them by key.
fn records_of(batch: [Observation], first_serial: Serial) -> List<Record> {
  claim every record: Record {
    result.has(record) == is_from_batch(record, batch, first_serial)
  }

  claim every i in 1..result.size { result[i - 1].key < result[i].key }

  var records = List.filled_by(batch.size, index => {
    Observation { address, time, signal } = batch[index]
    Record { key: keys.key_of(address, first_serial + index), time, signal }
  })

  // The sort is stable, so each address's serial numbers stay in order.
  records.sort_by_int(record => keys.address_of(record.key))
  records
}

// Takes a batch out of every scan that begins later, unless that's been done. When it returns, the
// withdrawal will survive a kill or a power loss.
pub fn withdraw(path: Path, which: NumberOrName) -> Receipt {
  // It keeps to the same order as `add`, under the same lock and the same test for hard links.
  claim before io.File.write_at(_, _, _) { io.Folder.save(durable: true) returned _ }
  claim before read_head(_) { io.Folder.lock(shared: false) returned _ }
  claim before io.File.lock(_, _, _) { read_head returned _ }
  claim before file_details.metadata_in(_, _) { io.Folder.lock(shared: false) returned _ }
  claim before io.File.write_at(_, _, _) { found_pages_unshared() }
  claim before io.File.resize(_, _) { found_pages_unshared() }
  claim before io.Folder.save(_, _, _, _, _) { found_pages_unshared() }

  // It changes nothing if it reports damage, is refused or finds the work done, and makes no store.
  claim if fails Damaged(_) or fails WrongBatch(_) or fails NoStore(_) { changed_nothing() }
  claim if succeeds and result.is_repeat { changed_nothing() and synced_everything() }
  claim io.Folder.open_or_create never called

  // Recovery cuts off no committed page, and the head that it saves is the one that was found.
  claim never uses io.File.resize except [recover]
  claim never uses io.Folder.save except [recover, commit]
  claim before io.File.resize(_, size) {
    last read_head returned saved and saved is some(found) and size >= found.committed_bytes()
  }

  claim before recover(_, base, _) { last read_head returned saved and saved == base }

  // It's committed once, on top of that head, and starts with every committed page in use.
  claim never uses io.File.write_at except [commit]
  claim if succeeds and not result.is_repeat { commit returned _ }
  claim before commit(_, base, pages, _) {
    pages.page_size == base.page_size
      and pages.page_count() == base.page_count
      and not commit called
      and last read_head returned saved
      and saved == base
  }

  claim before commit(_, base, pages, _) {
    every image: Image {
      every number: u32 {
        if pages.reads_as(image) and number < base.page_count and base.uses(image, number) {
          pages.is_used(number)
        }
      }
    }
  }

  // It withdraws the batch that was asked for, as the catalog has it, and no batch twice.
  claim before commit(_, base, pages, change) {
    change is :withdraw(batch) and is_meant(batch, which) and every image: Image {
      if pages.reads_as(image) {
        base.catalog.has_entry(image, batch) and not base.withdrawals.lists(image, batch.number)
      }
    }
  }

  // It's a repeat only if that batch has been withdrawn.
  claim if succeeds and result.is_repeat { confirm returned result }
  claim before confirm(_, pages, batch) {
    is_meant(batch, which)
      and last read_head returned saved
      and saved is some(base)
      and every image: Image {
        if pages.reads_as(image) { base.withdrawals.lists(image, batch.number) }
      }
  }

  (folder, _writer_lock) = lock_folder(path, may_create: false)
  check_unshared(folder)
  base = read_committed_head(folder)
  check_has_pages(folder)

  pages = open_pages(folder, base)
  batch = find_batch(base, pages, which)
  if base.withdrawals.has_batch(pages, batch.number) { return confirm(folder, pages, batch) }

  // As in `add`, all that it needs is read before anything is changed.
  base.withdrawals.check_next(pages, batch)

  recover(folder, base, pages)
  _ = commit(folder, base, take pages, :withdraw(batch)) catch Damaged(_) {
    fail changed_pages(folder)
  }

  Receipt { batch: batch.number, count: batch.count(), is_repeat: false }
}

spec fn changed_nothing() -> Bool {
  io.File.write_at never called and io.File.resize never called and io.Folder.save never called
}

spec fn synced_everything() -> Bool {
  io.File.sync returned _
    and io.Folder.sync(path: "head") returned _
    and io.Folder.sync(path: "") returned _
}
