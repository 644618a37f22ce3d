// Reading the store as of one commit: scans, and the list of batches.
part of store

// The store as of one commit. Batches that are added or withdrawn later don't change it.
pub type Snapshot { folder: io.Folder, head: Head, pages: PageFile }

pub fn open(path: Path) -> Snapshot {
  // The lock comes before the head is read, or a writer could reuse that head's pages in between.
  claim before read_head(_) { io.File.lock returned _ }
  claim if succeeds {
    last read_head returned saved
      and saved == result.head
      and result.pages.page_size == result.head.page_size
  }

  folder = io.Folder.open_to_read(path) catch io.Error { reason: :missing, .. } { fail NoStore {} }

  // The head is looked for first because a new store creates its file of pages before its head.
  if folder.exists("head") { check_has_pages(folder) }
  file = folder.open("pages") catch io.Error { reason: :missing, .. } { fail NoStore {} }

  file.lock(shared: true)
  saved = read_committed_head(folder)
  check_size(file, saved)
  pages = PageFile.new(take file, saved.page_size, saved.page_count)
  Snapshot { folder, head: saved, pages }
}

// Returns the batches by number, apart from any that earlier versions added.
pub fn Snapshot.batches(self) -> List<Batch> { @head.catalog.list(@pages) }

pub fn Snapshot.withdrawn_batches(self) -> Set<Int> { @head.withdrawals.batch_numbers(@pages) }

// Says whether the record had been withdrawn when the scan began.
spec fn is_hidden(state: Head, image: Image, begun: Position, record: Record) -> Bool {
  state.withdrawals.hides(image, begun.last_withdrawal, keys.serial_of(record.key))
}

// Passes on the cursor's observations in address order, and stops after `limit` if there is one.
// Returns a cursor for the rest, or none if there are no more.
pub fn Snapshot.scan<E>(
  self,
  from: Cursor,
  limit: Size?,
  emit: fn(Observation) fails E,
) -> Cursor? {
  // It passes on only what the cursor wants, in ascending order, and so nothing twice.
  claim before emit_record(record, _) {
    from.wants(record.key) and every emit_record(earlier, _) returned _ { earlier.key < record.key }
  }

  // A scan of one batch passes on nothing from outside its run, and nor will the cursor for the
  // rest.
  claim before emit_record(record, _) {
    if from.only is some(run) { run.spans(keys.serial_of(record.key)) }
  }

  claim if succeeds and result is some(rest) { rest.only == from.only }

  // The cursor that it returns wants none of those, and all the rest from where it stopped.
  claim if succeeds and result is some(rest) {
    every key: keys.Key {
      rest.wants(key) == (from.wants(key) and key >= rest.position.first)
    }
  }

  claim if succeeds and result is some(rest) {
    every emit_record(earlier, _) returned _ { not rest.wants(earlier.key) }
  }

  // It makes nothing up, and passes on nothing that had been withdrawn when the scan began. Each
  // other stored record that's wanted is passed on or left to that cursor.
  claim before emit_record(record, _) {
    every image: Image {
      if @pages.reads_as(image) {
        image.tree_holds(@head.root, record) and not is_hidden(@head, image, from.position, record)
      }
    }
  }

  claim every image: Image {
    every record: Record {
      if succeeds
          and @pages.reads_as(image)
          and image.tree_holds(@head.root, record)
          and from.wants(record.key)
          and not is_hidden(@head, image, from.position, record) {
        emit_record(record) returned _ or (result is some(rest) and rest.wants(record.key))
      }
    }
  }

  // It answers only a cursor that this store could have given, and gives one that it would take.
  claim before emit_record(_, _) { @is_source_of(from.position) }
  claim if succeeds { @is_source_of(from.position) }
  claim if succeeds and result is some(rest) {
    rest.position == Position { ..from.position, first: rest.position.first }
  }

  // It answers only if this store has the batch and the withdrawal that the scan began with, and
  // refuses only if not.
  claim before emit_record(_, _) {
    every image: Image {
      if @pages.reads_as(image) { @passed_through(image, from.position) }
    }
  }

  claim every image: Image {
    if succeeds and @pages.reads_as(image) { @passed_through(image, from.position) }
  }

  claim every image: Image {
    if fails WrongCursor(_) and not emit_record called and @pages.reads_as(image) {
      not @passed_through(image, from.position)
    }
  }

  // It gives no cursor for withdrawn records alone.
  claim every image: Image {
    if succeeds and @pages.reads_as(image) and result is some(rest) {
      any record: Record {
        image.tree_holds(@head.root, record)
          and rest.wants(record.key)
          and not is_hidden(@head, image, from.position, record)
      }
    }
  }

  // It stops early only at its limit, and never goes past it.
  claim if succeeds and result is not none { emit_record.calls.size == limit }
  claim if succeeds and limit is some(most) { emit_record.calls.size <= most }

  @check_position(from.position)
  hidden = @head.withdrawals.hidden(@pages, from.position.last_withdrawal)

  // An empty batch has nothing to find, and the walk would read the whole prefix to learn that.
  if from.only is some(run) and run.is_empty() { return none }

  var walk = tree.Walk.new(@head.root, from.position.first, from.position.last), emitted = 0
  while walk.next(@pages) is some(record) {
    invariant every emit_record(earlier, _) returned _ { walk.is_past(earlier.key) }
    invariant emit_record.calls.size == emitted and if limit is some(most) { emitted <= most }
    invariant every image: Image {
      every stored: Record {
        if @pages.reads_as(image) and walk.has_left(image, stored) {
          image.tree_holds(@head.root, stored)
        }
      }
    }

    invariant every image: Image {
      every stored: Record {
        if @pages.reads_as(image)
            and image.tree_holds(@head.root, stored)
            and from.wants(stored.key)
            and not hidden.has(keys.serial_of(stored.key)) {
          emit_record(stored) returned _ or walk.has_left(image, stored)
        }
      }
    }

    if not from.wants(record.key) {
      walk.skip_to(from.skip_from(record.key))
      continue
    }

    if hidden.until(keys.serial_of(record.key)) is some(end) {
      // A faulty radio may have reported this one address millions of times.
      walk.skip_to(keys.key_of(keys.address_of(record.key), end))
      continue
    }

    if emitted == limit {
      // The cursor counts on this head, whose writer may have died before it was durable.
      @folder.sync()
      return from.stopped_at(record.key)
    }

    emit_record(record, emit)
    emitted += 1
  }

  none
}

fn emit_record<E>(record: Record, emit: fn(Observation) fails E) {
  emit(Observation {
    address: keys.address_of(record.key),
    time: record.time,
    signal: record.signal,
  })
}
