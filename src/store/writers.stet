// Adding a batch, and withdrawing one. `write` takes the steps that they share, and has the claims
// that hold of both. `add` and `withdraw` claim only what's their own.
part of store

const default_page_size = 4096

// The batch that a writer was asked about, and whether an earlier run had already done the work.
pub data Receipt { batch: BatchNumber, count: Int, is_repeat: Bool }

type Request =
  | add(batch: [Observation], name: Name?, new_page_size: PageSize)
  | withdraw(NumberOrName)

// What's left to do for a request, going by the committed state.
type Plan = already_done(Batch) | commit(Change)

// Stores all of the batch or none of it, unless it's already stored under this name. It creates the
// store if there isn't one. When it returns, the batch will survive a kill or a power loss.
pub fn add(
  path: Path,
  batch: [Observation],
  new_page_size: PageSize = default_page_size,
  name: Name? = none,
) -> Receipt {
  // It does and reports just what one call of `write` does.
  claim write.calls.size <= 1 and if succeeds { write returned result }
  claim if fails reason { write failed reason }
  claim never uses files except [write]

  // What's committed is this batch, numbered on from the head's count.
  claim before commit(_, base, _, change) {
    change is :add(_, added) and added.size == batch.size and every record: Record {
      added.has(record) == is_from_batch(record, batch, base.observations)
    }
  }

  // It's listed under the name that was given, and only if no batch in that head has the name.
  claim before commit(_, base, pages, change) {
    change is :add(entry, _) and entry.name == name and every image: Image {
      every number: BatchNumber {
        if pages.reads_as(image) and name is some(wanted) {
          not base.catalog.has_name(image, number, wanted)
        }
      }
    }
  }

  // It's a repeat only if the batch with that name is kept, and has just these observations.
  claim before confirm(_, pages, earlier) {
    earlier.name == name
      and last read_head returned saved
      and saved is some(base)
      and every image: Image {
        if pages.reads_as(image) {
          not base.withdrawals.lists(image, earlier.number)
            and holds_batch(base, image, earlier, batch)
        }
      }
  }

  write(path, :add(batch, name, new_page_size))
}

// Takes a batch out of every scan that begins later, unless that's been done. When it returns, the
// withdrawal will survive a kill or a power loss.
pub fn withdraw(path: Path, which: NumberOrName) -> Receipt {
  // It does and reports just what one call of `write` does.
  claim write.calls.size <= 1 and if succeeds { write returned result }
  claim if fails reason { write failed reason }
  claim never uses files except [write]

  // It makes no store.
  claim io.Folder.open_or_create never called

  // It withdraws the batch that was asked for, as the catalog has it, and no batch twice.
  claim before commit(_, base, pages, change) {
    change is :withdraw(batch) and is_meant(batch, which) and every image: Image {
      if pages.reads_as(image) {
        base.catalog.has_entry(image, batch) and not base.withdrawals.lists(image, batch.number)
      }
    }
  }

  // It's a repeat only if that batch has been withdrawn.
  claim before confirm(_, pages, batch) {
    is_meant(batch, which)
      and last read_head returned saved
      and saved is some(base)
      and every image: Image {
        if pages.reads_as(image) { base.withdrawals.lists(image, batch.number) }
      }
  }

  write(path, :withdraw(which))
}

fn write(path: Path, request: Request) -> Receipt {
  // The head is read under the writers' lock, and the readers' lock is tested after that.
  claim before read_head(_) { io.Folder.lock(shared: false) returned _ }
  claim before io.File.lock(_, _, _) { read_head returned _ }

  // No page is written until this is the only writer, and the head that it builds on is durable.
  claim before io.File.write_at(_, _, _) { io.Folder.lock(shared: false) returned _ }
  claim before io.File.write_at(_, _, _) { io.Folder.save(durable: true) returned _ }

  // Nothing is changed unless, under the lock, no other store was found to share the pages.
  claim before file_details.metadata_in(_, _) { io.Folder.lock(shared: false) returned _ }
  claim before io.File.write_at(_, _, _) { found_pages_unshared() }
  claim before io.File.resize(_, _) { found_pages_unshared() }
  claim before io.Folder.save(_, _, _, _, _) { found_pages_unshared() }

  // Nothing has been written, cut off or saved if it reports damage or refuses the request.
  claim if fails Damaged(_) or fails NoStore(_) { changed_nothing() }
  claim if fails NameTaken(_) or fails NameWithdrawn(_) or fails WrongBatch(_) { changed_nothing() }

  // A repeat changes nothing either, and is reported only once the store is synced.
  claim if succeeds and result.is_repeat {
    confirm returned result and changed_nothing() and synced_everything()
  }

  // Only the commit writes pages, only recovery cuts the file, and only they replace the head.
  claim never uses io.File.write_at except [commit]
  claim never uses io.File.resize except [recover]
  claim never uses io.Folder.save except [recover, commit]

  // Recovery cuts off no committed page, and the head that it saves is the one that was found.
  claim before recover(_, base, _) { builds_on(base, request) }
  claim before io.File.resize(_, size) {
    last read_head returned saved and if saved is some(found) { size >= found.committed_bytes() }
  }

  // The change is committed once, on top of that head, and starts with every committed page in use.
  claim if succeeds and not result.is_repeat { commit returned _ }
  claim before commit(_, base, pages, _) {
    builds_on(base, request)
      and pages.page_size == base.page_size
      and pages.page_count() == base.page_count
      and not commit called
  }

  claim before commit(_, base, pages, _) {
    every image: Image {
      every number: u32 {
        if pages.reads_as(image) and number < base.page_count and base.uses(image, number) {
          pages.is_used(number)
        }
      }
    }
  }

  (folder, _writer_lock) = lock_folder(path, request.may_create())
  check_unshared(folder)
  base = request.read_base(folder)
  pages = open_pages(folder, base, request.may_create())

  // If the head is the wrong one, pages that look free or unfinished hold committed batches. So the
  // plan reads all that the commit will need, before anything is changed.
  change = match take request.plan(base, pages) {
    :already_done(batch) => return confirm(folder, pages, batch)
    :commit(planned) => planned
  }

  recover(folder, base, pages)
  _ = commit(folder, base, take pages, change) catch Damaged(_) { fail changed_pages(folder) }
  :add(batch, _) | :withdraw(batch) = change
  Receipt { batch: batch.number, count: batch.count(), is_repeat: false }
}

fn Request.may_create(self) -> Bool { self is :add(_, _, _) }

// Returns the committed state, or else that of a new store if the request may create one.
fn Request.read_base(self, folder: io.Folder) -> Head {
  match self {
    :add(_, _, page_size) => read_head(folder)
      else Head { store_id: Random.bytes(8).load_le64(0), page_size }
    :withdraw(_) => read_committed_head(folder)
  }
}

fn Request.plan(self, base: Head, pages: PageFile) -> Plan {
  claim if succeeds and result is :commit(:add(entry, records)) { comes_next(base, entry, records) }

  match self {
    :add(batch, name, _) => plan_batch(base, pages, batch, name)
    :withdraw(which) => plan_withdrawal(base, pages, which)
  }
}

fn plan_batch(base: Head, pages: PageFile, batch: [Observation], name: Name?) -> Plan {
  if name is some(wanted) and base.catalog.named(pages, wanted) is some(earlier) {
    if base.withdrawals.has_batch(pages, earlier.number) {
      fail NameWithdrawn { batch: earlier.number }
    }

    if not is_same_batch(base, pages, earlier, batch) { fail NameTaken { batch: earlier.number } }

    return :already_done(earlier)
  }

  records = records_of(batch, base.observations)
  entry = Batch.new(base.batches + 1, name, base.observations, batch)
  tree.check_insert(pages, base.root, records)
  base.history.check_next(pages)
  base.catalog.check_next(pages, entry)
  :commit(:add(entry, records))
}

fn plan_withdrawal(base: Head, pages: PageFile, which: NumberOrName) -> Plan {
  batch = find_batch(base, pages, which)
  if base.withdrawals.has_batch(pages, batch.number) { return :already_done(batch) }

  base.withdrawals.check_next(pages, batch)
  :commit(:withdraw(batch))
}

// Serial numbers give the order, so it's compared with the observations themselves, and not a hash.
fn is_same_batch(base: Head, pages: PageFile, earlier: Batch, batch: [Observation]) -> Bool {
  claim every image: Image {
    if succeeds and pages.reads_as(image) { result == holds_batch(base, image, earlier, batch) }
  }

  earlier.count() == batch.size
    and tree.has_all(pages, base.root, records_of(batch, earlier.run.first))
}

spec fn holds_batch(state: Head, image: Image, entry: Batch, batch: [Observation]) -> Bool {
  entry.count() == batch.size and every record: Record {
    if is_from_batch(record, batch, entry.run.first) { image.tree_holds(state.root, record) }
  }
}

// Numbers the observations in the order that they came, and sorts them by key.
fn records_of(batch: [Observation], first_serial: Serial) -> List<Record> {
  claim every record: Record {
    result.has(record) == is_from_batch(record, batch, first_serial)
  }

  claim every i in 1..result.size { result[i - 1].key < result[i].key }

  var records = List.filled_by(batch.size, index => {
    Observation { address, time, signal } = batch[index]
    Record { key: keys.key_of(address, first_serial + index), time, signal }
  })

  // The sort is stable, so each address's serial numbers stay in order.
  records.sort_by_int(record => keys.address_of(record.key))
  records
}

// Says whether the record is one of the batch's observations, numbered by its place in the batch.
spec fn is_from_batch(record: Record, batch: [Observation], first_serial: Int) -> Bool {
  batch.get(keys.serial_of(record.key) - first_serial) is some(seen)
    and seen.address == keys.address_of(record.key)
    and seen.time == record.time
    and seen.signal == record.signal
}

// Says whether this is the head that was read, or a new store's if an `add` found none.
spec fn builds_on(base: Head, request: Request) -> Bool {
  last read_head returned saved
    and (saved == base or (saved is none and base.is_new() and request is :add(_, _, _)))
}

spec fn changed_nothing() -> Bool {
  io.File.write_at never called and io.File.resize never called and io.Folder.save never called
}

spec fn synced_everything() -> Bool {
  io.File.sync returned _
    and io.Folder.sync(path: "head") returned _
    and io.Folder.sync(path: "") returned _
}
