// A commit writes only to pages that the head doesn't lead to, syncs them, and then replaces the
// head in one atomic step. So a crash leaves the old trees or the new ones, with nothing to replay.
part of store

// What one commit does to the store.
type Change = add(entry: Batch, records: List<Record>) | withdraw(Batch)

// Returns the head that it saved.
fn commit(folder: io.Folder, base: Head, take pages: PageFile, change: Change) -> Head {
  proved require if change is :add(entry, records) { comes_next(base, entry, records) }

  // The head moves only after the new pages are durable, and success means that it has moved.
  claim before io.Folder.save(_, _, _, _, _) { io.File.sync returned _ }
  claim before io.File.write_at(_, _, _) { io.File.sync never called }
  claim if succeeds { io.Folder.save(durable: true) returned _ }

  // Even if it's stopped partway, it has written over no page that was in use, and none twice.
  claim before io.File.write_at(_, at, written) { pages.may_write(at, written) }
  claim before io.File.write_at(_, at, _) { io.File.write_at(at: at) never returned _ }

  // It counts every page that there was or that was written, so the next run cuts none of them off.
  claim if succeeds { result.page_count >= pages.page_count() }
  claim if succeeds {
    every io.File.write_at(_, at, _) returned _ { at < result.page_count * pages.page_size }
  }

  // The head that's saved is `base` with this change, and no other code writes a page.
  claim if succeeds { save_head(next: result) returned _ }
  claim if succeeds and change is :add(entry, records) {
    with_batch(base: base, entry: entry, records: records) returned result
  }

  claim if succeeds and change is :withdraw(batch) {
    with_withdrawal(base: base, batch: batch) returned result
  }

  claim with_batch.calls.size + with_withdrawal.calls.size <= 1
  claim never uses io.File.write_at except [with_batch, with_withdrawal]

  next = match change {
    :add(entry, records) => with_batch(base, edit pages, entry, records)
    :withdraw(batch) => with_withdrawal(base, edit pages, batch)
  }

  pages.sync()
  save_head(folder, next)
  next
}

// Says whether the entry is for the next batch, and its run has these serial numbers and no others.
spec fn comes_next(base: Head, entry: Batch, records: [Record]) -> Bool {
  entry.number == base.batches + 1
    and entry.run.first == base.observations
    and entry.count() == records.size
    and every record in records { entry.run.spans(keys.serial_of(record.key)) }
}

// Writes a batch's pages, and returns the head that leads to them.
fn with_batch(base: Head, edit pages: PageFile, entry: Batch, records: [Record]) -> Head {
  proved require comes_next(base, entry, records)

  // The head counts this batch, and is otherwise the same store's.
  claim if succeeds {
    result.batches == base.batches + 1
      and result.observations == base.observations + records.size
      and result.store_id == base.store_id
      and result.page_size == base.page_size
      and result.withdrawals == base.withdrawals
  }

  // Its tree holds all that was stored, and the whole batch, and nothing else.
  claim every image: Image {
    every record: Record {
      if succeeds and pages.ends_as(image) {
        image.tree_holds(result.root, record)
          == (image.tree_holds(base.root, record) or records.has(record))
      }
    }
  }

  // The entry's run has just this batch's observations, and no earlier run gains or loses any.
  claim every image: Image {
    if succeeds and pages.ends_as(image) and counts_all(base, image) {
      counts_all(result, image) and every record: Record {
        if keys.serial_of(record.key) < entry.run.first {
          image.tree_holds(result.root, record) == image.tree_holds(base.root, record)
        } else {
          image.tree_holds(result.root, record) == records.has(record)
        }
      }
    }
  }

  // No scan that has already begun finds more or less than it would have.
  claim every image: Image {
    every begun: Cursor {
      every record: Record {
        if succeeds
            and pages.ends_as(image)
            and begun.position.horizon <= base.observations
            and begun.wants(record.key) {
          image.tree_holds(result.root, record) == image.tree_holds(base.root, record)
        }
      }
    }
  }

  // The store still takes each cursor that it did, and any other that it now takes is this batch's.
  claim every image: Image {
    every begun: Position {
      if succeeds and pages.ends_as(image) {
        has_batches_of(result, image, begun)
          == (has_batches_of(base, image, begun)
            or (begun.horizon == result.observations and begun.last_batch == result.history.last))
      }
    }
  }

  // The same head takes the batch's name, and keeps each name that was taken.
  claim every image: Image {
    if succeeds and pages.ends_as(image) {
      result.catalog.has_run_of(image, entry)
        and if entry.name is some(name) { result.catalog.has_name(image, entry.number, name) }
    }
  }

  claim every image: Image {
    every number: BatchNumber {
      every name: Name {
        if succeeds and pages.ends_as(image) and base.catalog.has_name(image, number, name) {
          result.catalog.has_name(image, number, name)
        }
      }
    }
  }

  claim if succeeds and not records.is_empty() { result.history.last is not none }

  root = tree.insert(edit pages, base.root, records)
  next_history = if records.is_empty() {
    base.history
  } else {
    base.history.followed_by(edit pages, random_id(), base.observations)
  }

  next_catalog = base.catalog.followed_by(edit pages, entry)
  Head {
    ..base,
    page_count: pages.page_count(),
    root,
    batches: base.batches + 1,
    observations: base.observations + records.size,
    history: next_history,
    catalog: next_catalog,
  }
}

// Says whether each stored record is numbered below the head's count, as in a new store.
spec fn counts_all(state: Head, image: Image) -> Bool {
  every record: Record {
    if image.tree_holds(state.root, record) { keys.serial_of(record.key) < state.observations }
  }
}

// Writes a withdrawal's pages, and returns the head that leads to them.
fn with_withdrawal(base: Head, edit pages: PageFile, batch: Batch) -> Head {
  // The head has the same observations, batches and names, and one more withdrawal.
  claim if succeeds {
    result == Head { ..base, page_count: result.page_count, withdrawals: result.withdrawals }
  }

  // A scan that begins later leaves out all of the batch, and nothing else that it wouldn't have.
  claim every image: Image {
    every serial: Serial {
      if succeeds and pages.ends_as(image) and base.withdrawals.are_in_order(image) {
        result.withdrawals.hides(image, result.withdrawals.last, serial)
          == (base.withdrawals.hides(image, base.withdrawals.last, serial)
            or batch.run.spans(serial))
      }
    }
  }

  // One that has begun is still answered, and finds no more or less than it would have.
  claim every image: Image {
    every begun: Position {
      every record: Record {
        if succeeds
            and pages.ends_as(image)
            and base.withdrawals.are_in_order(image)
            and has_withdrawals_of(base, image, begun) {
          has_withdrawals_of(result, image, begun)
            and is_hidden(result, image, begun, record) == is_hidden(base, image, begun, record)
        }
      }
    }
  }

  next_withdrawals = base.withdrawals.followed_by(edit pages, batch, random_id())
  Head { ..base, page_count: pages.page_count(), withdrawals: next_withdrawals }
}

fn random_id() -> Int { Int.wrap(Random.bytes(8).load_le64(0)) }
