// A commit writes only to pages that the head doesn't lead to, syncs them, and then replaces the
// head in one atomic step. So a crash leaves the old trees or the new ones, with nothing to replay.
part of store

fn commit(
  folder: io.Folder,
  base: Head,
  take pages: PageFile,
  records: [Record],
  entry: Batch,
) -> Head {
  // The entry's run has the serial numbers of this batch, and of no other.
  proved require entry.number == base.batches + 1
  proved require entry.run.first == base.observations and entry.count() == records.size
  proved require every record in records { entry.run.spans(keys.serial_of(record.key)) }

  // The head moves only after the new pages are durable, and success means that it has moved.
  claim before io.Folder.save(_, _, _, _, _) { io.File.sync returned _ }
  claim before io.File.write_at(_, _, _) { io.File.sync never called }
  claim if succeeds { io.Folder.save(durable: true) returned _ }

  // Even if it's stopped partway, it has written over no page that was in use, and none twice.
  claim before io.File.write_at(_, at, written) { pages.may_write(at, written) }
  claim before io.File.write_at(_, at, _) { io.File.write_at(at: at) never returned _ }

  // The head that's saved counts this batch, and is otherwise the same store's.
  claim if succeeds {
    save_head(next: result) returned _
      and result.batches == base.batches + 1
      and result.observations == base.observations + records.size
      and result.store_id == base.store_id
      and result.page_size == base.page_size
      and result.withdrawals == base.withdrawals
  }

  // It counts every page that there was or that was written, so the next run cuts none of them off.
  claim if succeeds { result.page_count >= pages.page_count() }
  claim if succeeds {
    every io.File.write_at(_, at, _) returned _ { at < result.page_count * pages.page_size }
  }

  // Its tree holds all that was stored, and the whole batch, and nothing else.
  claim every image: Image {
    every record: Record {
      if succeeds and pages.ends_as(image) {
        image.tree_holds(result.root, record)
          == (image.tree_holds(base.root, record) or records.has(record))
      }
    }
  }

  // The entry's run has just this batch's observations, and no earlier run gains or loses any.
  claim every image: Image {
    if succeeds and pages.ends_as(image) and counts_all(base, image) {
      counts_all(result, image) and every record: Record {
        if keys.serial_of(record.key) < entry.run.first {
          image.tree_holds(result.root, record) == image.tree_holds(base.root, record)
        } else {
          image.tree_holds(result.root, record) == records.has(record)
        }
      }
    }
  }

  // No scan that has already begun finds more or less than it would have.
  claim every image: Image {
    every begun: Cursor {
      every record: Record {
        if succeeds
            and pages.ends_as(image)
            and begun.position.horizon <= base.observations
            and begun.wants(record.key) {
          image.tree_holds(result.root, record) == image.tree_holds(base.root, record)
        }
      }
    }
  }

  // The store still takes each cursor that it did, and any other that it now takes is this batch's.
  claim every image: Image {
    every begun: Cursor {
      if succeeds and pages.ends_as(image) {
        has_batches_of(result, image, begun)
          == (has_batches_of(base, image, begun)
            or (begun.position.horizon == result.observations
              and begun.position.last_batch == result.history.last))
      }
    }
  }

  // The same head takes the batch's name, and keeps each name that was taken.
  claim every image: Image {
    if succeeds and pages.ends_as(image) {
      result.catalog.has_run_of(image, entry)
        and if entry.name is some(name) { result.catalog.has_name(image, entry.number, name) }
    }
  }

  claim every image: Image {
    every number: BatchNumber {
      every name: Name {
        if succeeds and pages.ends_as(image) and base.catalog.has_name(image, number, name) {
          result.catalog.has_name(image, number, name)
        }
      }
    }
  }

  claim if succeeds and not records.is_empty() { result.history.last is not none }

  root = tree.insert(edit pages, base.root, records)
  next_history = if records.is_empty() {
    base.history
  } else {
    base.history.followed_by(edit pages, random_id(), base.observations)
  }

  next_catalog = base.catalog.followed_by(edit pages, entry)
  pages.sync()
  next = Head {
    ..base,
    page_count: pages.page_count(),
    root,
    batches: base.batches + 1,
    observations: base.observations + records.size,
    history: next_history,
    catalog: next_catalog,
  }

  save_head(folder, next)
  next
}

// Says whether each stored record is numbered below the head's count, as in a new store.
spec fn counts_all(state: Head, image: Image) -> Bool {
  every record: Record {
    if image.tree_holds(state.root, record) { keys.serial_of(record.key) < state.observations }
  }
}

fn commit_withdrawal(folder: io.Folder, base: Head, take pages: PageFile, batch: Batch) -> Head {
  // It writes and syncs as `commit` does.
  claim before io.Folder.save(_, _, _, _, _) { io.File.sync returned _ }
  claim before io.File.write_at(_, _, _) { io.File.sync never called }
  claim if succeeds { io.Folder.save(durable: true) returned _ }
  claim before io.File.write_at(_, at, written) { pages.may_write(at, written) }
  claim before io.File.write_at(_, at, _) { io.File.write_at(at: at) never returned _ }
  claim if succeeds { result.page_count >= pages.page_count() }
  claim if succeeds {
    every io.File.write_at(_, at, _) returned _ { at < result.page_count * pages.page_size }
  }

  // The head that's saved has the same observations, batches and names, and one more withdrawal.
  claim if succeeds {
    save_head(next: result) returned _
      and result == Head { ..base, page_count: result.page_count, withdrawals: result.withdrawals }
  }

  // A scan that begins later leaves out all of the batch, and nothing else that it wouldn't have.
  claim every image: Image {
    every serial: Serial {
      if succeeds and pages.ends_as(image) and base.withdrawals.are_in_order(image) {
        result.withdrawals.hides(image, result.withdrawals.last, serial)
          == (base.withdrawals.hides(image, base.withdrawals.last, serial)
            or batch.run.spans(serial))
      }
    }
  }

  // One that has begun is still answered, and finds no more or less than it would have.
  claim every image: Image {
    every begun: Cursor {
      every record: Record {
        if succeeds
            and pages.ends_as(image)
            and base.withdrawals.are_in_order(image)
            and has_withdrawals_of(base, image, begun) {
          has_withdrawals_of(result, image, begun)
            and is_hidden(result, image, begun, record) == is_hidden(base, image, begun, record)
        }
      }
    }
  }

  next_withdrawals = base.withdrawals.followed_by(edit pages, batch, random_id())
  pages.sync()
  next = Head { ..base, page_count: pages.page_count(), withdrawals: next_withdrawals }
  save_head(folder, next)
  next
}

fn random_id() -> Int { Int.wrap(Random.bytes(8).load_le64(0)) }
