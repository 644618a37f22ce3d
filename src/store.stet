// A store is a folder with two files: `pages`, which holds the tree, and `head`, which names its
// root. They also hold the history of its batches, a catalog of them and their withdrawals, each of
// which has a module of its own.
//
// A batch writes only to pages that the head doesn't lead to, syncs them, and then replaces the
// head in one atomic step. So a crash leaves the old tree or the new one, with nothing to replay.
// A withdrawal is committed in the same way.
//
// Writers take turns by locking the folder. Readers share a lock on `pages`, which a writer only
// tests, so neither waits for the other to finish.
//
// A run reaches both files through one open folder, since a path may lead to another store later.
import file_details
import io
import ./batch_name { Name, NumberOrName }
import ./catalog { Batch, BatchNumber }
import ./cursor { Cursor }
import ./head { Head }
import ./image { Image }
import ./keys { Prefix, Serial }
import ./observation { Observation }
import ./page { Link, PageSize, Record }
import ./page_file { Damaged, PageFile }
import ./tree

const default_page_size = 4096

pub data NoStore {}
pub data SharedPages {}

pub table WrongCursor | message: LogLine {
  other_store         | "the cursor is from another store"
  later_state         | "the cursor is from a later state of this store"
  lost_batches        | "the cursor's scan began with observations that this store lacks"
  lost_withdrawal     | "the cursor's scan began after a withdrawal that this store lacks"
}

// The batch that has this name already has other observations.
pub data NameTaken { batch: BatchNumber }

// The batch that has this name was withdrawn.
pub data NameWithdrawn { batch: BatchNumber }

pub table WrongBatch | message: LogLine {
  unknown            | "there's no such batch in this store"
  unlisted           | "an earlier version added that batch, and didn't record its contents"
  withdrawn          | "that batch was withdrawn"
}

// The batch that a writer was asked about, and whether an earlier run had already done the work.
pub data Receipt { batch: BatchNumber, count: Int, is_repeat: Bool }

// Stores all of the batch or none of it, unless it's already stored under this name. It creates the
// store if there isn't one. When it returns, the batch will survive a kill or a power loss.
pub fn add(
  path: Path,
  batch: [Observation],
  new_page_size: PageSize = default_page_size,
  name: Name? = none,
) -> Receipt {
  // No page is written until this is the only writer, and the head that it builds on is durable.
  claim before io.File.write_at(_, _, _) { io.Folder.lock(shared: false) returned _ }
  claim before io.File.write_at(_, _, _) { io.Folder.save(durable: true) returned _ }
  claim if succeeds and not result.is_repeat { commit returned _ }

  // The batch is committed once, on top of the head that was read under the lock.
  claim before read_head(_) { io.Folder.lock(shared: false) returned _ }
  claim before commit(_, base, _, added, _) {
    added.size == batch.size and every record: Record {
      added.has(record) == is_from_batch(record, batch, base.observations)
    }
  }

  claim before commit(_, base, pages, _, _) {
    pages.page_size == base.page_size
      and pages.page_count() == base.page_count
      and not commit called
      and last read_head returned saved
      and (saved == base or (saved is none and base.is_new()))
  }

  // It's listed under the name that was given, and only if no batch in that head has the name.
  claim before commit(_, base, pages, _, entry) {
    entry.name == name and every image: Image {
      every number: BatchNumber {
        if pages.reads_as(image) and name is some(wanted) {
          not base.catalog.has_name(image, number, wanted)
        }
      }
    }
  }

  // A name that's taken changes nothing, and a repeat is reported only once the store is synced.
  claim if fails NameTaken(_) or fails NameWithdrawn(_) { changed_nothing() }
  claim if succeeds and result.is_repeat { changed_nothing() and synced_everything() }

  // It's a repeat only if the batch with that name is kept, and has just these observations.
  claim if succeeds and result.is_repeat { confirm returned result }
  claim before confirm(_, pages, earlier) {
    earlier.name == name
      and last read_head returned saved
      and saved is some(base)
      and every image: Image {
        if pages.reads_as(image) {
          not base.withdrawals.lists(image, earlier.number)
            and holds_batch(base, image, earlier, batch)
        }
      }
  }

  // Nothing is changed unless, under the lock, no other store was found to share the pages.
  claim before file_details.metadata_in(_, _) { io.Folder.lock(shared: false) returned _ }
  claim before io.File.write_at(_, _, _) { found_pages_unshared() }
  claim before io.File.resize(_, _) { found_pages_unshared() }
  claim before io.Folder.save(_, _, _, _, _) { found_pages_unshared() }

  // A store that's reported as damaged has had nothing written, cut off or saved.
  claim if fails Damaged(_) { changed_nothing() }

  // Only recovery cuts the file, and only it and the commit replace the head.
  claim never uses io.File.resize except [recover]
  claim never uses io.Folder.save except [recover, commit]

  // Recovery cuts off no committed page, and the head that it saves is the one that was found.
  claim before io.File.resize(_, size) {
    last read_head returned saved and if saved is some(found) { size >= found.committed_bytes() }
  }

  claim before recover(_, base, _) {
    last read_head returned saved and (saved == base or (saved is none and base.is_new()))
  }

  // Only the commit writes pages, and it starts with every page of the committed trees in use.
  claim never uses io.File.write_at except [commit]
  claim before commit(_, base, pages, _, _) {
    every image: Image {
      every number: u32 {
        if pages.reads_as(image) and number < base.page_count and base.uses(image, number) {
          pages.is_used(number)
        }
      }
    }
  }

  (folder, _writer_lock) = lock_folder(path, may_create: true)
  check_unshared(folder)
  (base, pages) = open_to_add(folder, new_page_size)
  if name is some(wanted) and base.catalog.named(pages, wanted) is some(earlier) {
    if base.withdrawals.has_batch(pages, earlier.number) {
      fail NameWithdrawn { batch: earlier.number }
    }

    if not is_same_batch(base, pages, earlier, batch) { fail NameTaken { batch: earlier.number } }

    return confirm(folder, pages, earlier)
  }

  records = records_of(batch, base.observations)
  entry = Batch.new(base.batches + 1, name, base.observations, batch)

  // If the head is the wrong one, pages that look free or unfinished hold committed batches. So all
  // that the batch needs is read before anything is changed.
  tree.check_insert(pages, base.root, records)
  base.history.check_next(pages)
  base.catalog.check_next(pages, entry)

  recover(folder, base, pages)
  _ = commit(folder, base, take pages, records, entry) catch Damaged(_) {
    fail changed_pages(folder)
  }

  Receipt { batch: entry.number, count: entry.count(), is_repeat: false }
}

// Serial numbers give the order, so it's compared with the observations themselves, and not a hash.
fn is_same_batch(base: Head, pages: PageFile, earlier: Batch, batch: [Observation]) -> Bool {
  claim every image: Image {
    if succeeds and pages.reads_as(image) { result == holds_batch(base, image, earlier, batch) }
  }

  earlier.count() == batch.size
    and tree.has_all(pages, base.root, records_of(batch, earlier.run.first))
}

spec fn holds_batch(state: Head, image: Image, entry: Batch, batch: [Observation]) -> Bool {
  entry.count() == batch.size and every record: Record {
    if is_from_batch(record, batch, entry.run.first) { image.tree_holds(state.root, record) }
  }
}

// Takes a batch out of every scan that begins later, unless that's been done. When it returns, the
// withdrawal will survive a kill or a power loss.
pub fn withdraw(path: Path, which: NumberOrName) -> Receipt {
  // It keeps to the same order as `add`, under the same lock and the same test for hard links.
  claim before io.File.write_at(_, _, _) { io.Folder.save(durable: true) returned _ }
  claim before read_head(_) { io.Folder.lock(shared: false) returned _ }
  claim before io.File.lock(_, _, _) { read_head returned _ }
  claim before file_details.metadata_in(_, _) { io.Folder.lock(shared: false) returned _ }
  claim before io.File.write_at(_, _, _) { found_pages_unshared() }
  claim before io.File.resize(_, _) { found_pages_unshared() }
  claim before io.Folder.save(_, _, _, _, _) { found_pages_unshared() }

  // It changes nothing if it reports damage, is refused or finds the work done, and makes no store.
  claim if fails Damaged(_) or fails WrongBatch(_) or fails NoStore(_) { changed_nothing() }
  claim if succeeds and result.is_repeat { changed_nothing() and synced_everything() }
  claim io.Folder.open_or_create never called

  // Recovery cuts off no committed page, and the head that it saves is the one that was found.
  claim never uses io.File.resize except [recover]
  claim never uses io.Folder.save except [recover, commit_withdrawal]
  claim before io.File.resize(_, size) {
    last read_head returned saved and saved is some(found) and size >= found.committed_bytes()
  }

  claim before recover(_, base, _) { last read_head returned saved and saved == base }

  // It's committed once, on top of that head, and starts with every committed page in use.
  claim never uses io.File.write_at except [commit_withdrawal]
  claim if succeeds and not result.is_repeat { commit_withdrawal returned _ }
  claim before commit_withdrawal(_, base, pages, _) {
    pages.page_size == base.page_size
      and pages.page_count() == base.page_count
      and not commit_withdrawal called
      and last read_head returned saved
      and saved == base
  }

  claim before commit_withdrawal(_, base, pages, _) {
    every image: Image {
      every number: u32 {
        if pages.reads_as(image) and number < base.page_count and base.uses(image, number) {
          pages.is_used(number)
        }
      }
    }
  }

  // It withdraws the batch that was asked for, as the catalog has it, and no batch twice.
  claim before commit_withdrawal(_, base, pages, batch) {
    is_meant(batch, which) and every image: Image {
      if pages.reads_as(image) {
        base.catalog.has_entry(image, batch) and not base.withdrawals.lists(image, batch.number)
      }
    }
  }

  // It's a repeat only if that batch has been withdrawn.
  claim if succeeds and result.is_repeat { confirm returned result }
  claim before confirm(_, pages, batch) {
    is_meant(batch, which)
      and last read_head returned saved
      and saved is some(base)
      and every image: Image {
        if pages.reads_as(image) { base.withdrawals.lists(image, batch.number) }
      }
  }

  (folder, _writer_lock) = lock_folder(path, may_create: false)
  check_unshared(folder)
  base = read_head(folder) else fail NoStore {}
  if base.batches == 0 { fail NoStore {} }  // Its first batch didn't commit.
  if not folder.exists("pages") { fail missing_pages() }

  pages = open_pages(folder, base)
  batch = find_batch(base, pages, which)
  if base.withdrawals.has_batch(pages, batch.number) { return confirm(folder, pages, batch) }

  // As in `add`, all that it needs is read before anything is changed.
  base.withdrawals.check_next(pages, batch)

  recover(folder, base, pages)
  _ = commit_withdrawal(folder, base, take pages, batch) catch Damaged(_) {
    fail changed_pages(folder)
  }

  Receipt { batch: batch.number, count: batch.count(), is_repeat: false }
}

spec fn is_meant(batch: Batch, which: NumberOrName) -> Bool {
  match which {
    :name(name) => batch.name == name
    :number(number) => batch.number == number
  }
}

fn find_batch(base: Head, pages: PageFile, which: NumberOrName) -> Batch {
  match which {
    :name(name) => base.catalog.named(pages, name) else fail WrongBatch.unknown
    :number(given) => {
      number = BatchNumber.of(given) else fail WrongBatch.unknown
      if number > base.batches { fail WrongBatch.unknown }

      base.catalog.numbered(pages, number) else fail WrongBatch.unlisted
    }
  }
}

// Vouches for an earlier run's work, which may not be durable yet if that run died or its sync
// failed, or if the store was just copied. It changes neither file.
fn confirm(folder: io.Folder, pages: PageFile, batch: Batch) -> Receipt {
  pages.sync()
  folder.sync("head")
  folder.sync()
  Receipt { batch: batch.number, count: batch.count(), is_repeat: true }
}

spec fn changed_nothing() -> Bool {
  io.File.write_at never called and io.File.resize never called and io.Folder.save never called
}

spec fn synced_everything() -> Bool {
  io.File.sync returned _
    and io.Folder.sync(path: "head") returned _
    and io.Folder.sync(path: "") returned _
}

spec fn found_pages_unshared() -> Bool {
  last file_details.metadata_in(path: "pages") returned found
    and if found is some(pages) and pages.kind is :file { pages.links <= 1 }
}

// The store as of one commit. Batches that are added or withdrawn later don't change it.
pub type Snapshot { folder: io.Folder, head: Head, pages: PageFile }

pub fn open(path: Path) -> Snapshot {
  // The lock comes before the head is read, or a writer could reuse that head's pages in between.
  claim before read_head(_) { io.File.lock returned _ }
  claim if succeeds {
    last read_head returned saved
      and saved == result.head
      and result.pages.page_size == result.head.page_size
  }

  folder = io.Folder.open_to_read(path) catch io.Error { reason: :missing, .. } { fail NoStore {} }

  // This is asked first because a new store creates its file of pages before its head.
  has_head = folder.exists("head")
  file = folder.open("pages") catch io.Error { reason: :missing, .. } {
    if has_head { fail missing_pages() }
    fail NoStore {}
  }

  file.lock(shared: true)
  saved = read_head(folder) else fail NoStore {}
  if saved.batches == 0 { fail NoStore {} }  // Its first batch didn't commit.

  check_size(file, saved)
  pages = PageFile.new(take file, saved.page_size, saved.page_count)
  Snapshot { folder, head: saved, pages }
}

// Returns a cursor for the observations that are here now and whose addresses have this prefix.
pub fn Snapshot.begin(self, prefix: Prefix) -> Cursor {
  claim every key: keys.Key {
    result.wants(key) == (prefix.covers(key) and keys.serial_of(key) < @head.observations)
  }

  // The cursor names this state, by its count, its last batch and its last withdrawal.
  claim result.position.horizon == @head.observations
    and result.position.last_batch == @head.history.last
  claim result.position.last_withdrawal == @head.withdrawals.last
  claim every image: Image {
    @is_source_of(result)
      and has_batches_of(@head, image, result)
      and has_withdrawals_of(@head, image, result)
  }

  cursor.begin(
    @head.store_id, prefix, @head.observations, @head.history.last, @head.withdrawals.last,
  )
}

// The same, for just the observations that one batch added. It refuses one that was withdrawn.
pub fn Snapshot.begin_in(self, prefix: Prefix, which: NumberOrName) -> Cursor {
  // It wants all of the prefix's keys in the run of the batch that's meant, and no others.
  claim every image: Image {
    if succeeds and @pages.reads_as(image) {
      last find_batch returned batch
        and is_meant(batch, which)
        and @head.catalog.has_entry(image, batch)
        and result.only == batch.run
        and every key: keys.Key {
          result.wants(key)
            == (prefix.covers(key)
              and batch.run.spans(keys.serial_of(key))
              and keys.serial_of(key) < @head.observations)
        }
    }
  }

  // No withdrawn batch passes for one with nothing to show, and no kept one is called withdrawn.
  claim every image: Image {
    if (succeeds or fails WrongBatch(:withdrawn)) and @pages.reads_as(image) {
      last find_batch returned batch
        and is_meant(batch, which)
        and succeeds == (not @head.withdrawals.lists(image, batch.number))
    }
  }

  // It names this state as any cursor does, so a later withdrawal doesn't affect it.
  claim if succeeds { Cursor { ..result, only: none } == @begin(prefix) }

  found = find_batch(@head, @pages, which)
  if @head.withdrawals.has_batch(@pages, found.number) { fail WrongBatch.withdrawn }

  Cursor { ..@begin(prefix), only: found.run }
}

spec fn Snapshot.is_source_of(self, begun: Cursor) -> Bool {
  begun.position.store_id == @head.store_id and begun.position.horizon <= @head.observations
}

spec fn has_batches_of(state: Head, image: Image, begun: Cursor) -> Bool {
  state.history.passed_through(
    image, state.observations, begun.position.horizon, begun.position.last_batch,
  )
}

spec fn has_withdrawals_of(state: Head, image: Image, begun: Cursor) -> Bool {
  state.withdrawals.passed_through(image, begun.position.last_withdrawal)
}

// Says whether the record had been withdrawn when the scan began.
spec fn is_hidden(state: Head, image: Image, begun: Cursor, record: Record) -> Bool {
  state.withdrawals.hides(image, begun.position.last_withdrawal, keys.serial_of(record.key))
}

// Passes on the cursor's observations in address order, and stops after `limit` if there is one.
// Returns a cursor for the rest, or none if there are no more.
pub fn Snapshot.scan<E>(
  self,
  from: Cursor,
  limit: Size?,
  emit: fn(Observation) fails E,
) -> Cursor? {
  // It passes on only what the cursor wants, in ascending order, and so nothing twice.
  claim before emit_record(record, _) {
    from.wants(record.key) and every emit_record(earlier, _) returned _ { earlier.key < record.key }
  }

  // A scan of one batch passes on nothing from outside its run, and nor will the cursor for the
  // rest.
  claim before emit_record(record, _) {
    if from.only is some(run) { run.spans(keys.serial_of(record.key)) }
  }

  claim if succeeds and result is some(rest) { rest.only == from.only }

  // The cursor that it returns wants none of those, and all the rest from where it stopped.
  claim if succeeds and result is some(rest) {
    every key: keys.Key {
      rest.wants(key) == (from.wants(key) and key >= rest.position.first)
    }
  }

  claim if succeeds and result is some(rest) {
    every emit_record(earlier, _) returned _ { not rest.wants(earlier.key) }
  }

  // It makes nothing up, and passes on nothing that had been withdrawn when the scan began. Each
  // other stored record that's wanted is passed on or left to that cursor.
  claim before emit_record(record, _) {
    every image: Image {
      if @pages.reads_as(image) {
        image.tree_holds(@head.root, record) and not is_hidden(@head, image, from, record)
      }
    }
  }

  claim every image: Image {
    every record: Record {
      if succeeds
          and @pages.reads_as(image)
          and image.tree_holds(@head.root, record)
          and from.wants(record.key)
          and not is_hidden(@head, image, from, record) {
        emit_record(record) returned _ or (result is some(rest) and rest.wants(record.key))
      }
    }
  }

  // It answers only a cursor that this store could have given, and gives one that it would take.
  claim before emit_record(_, _) { @is_source_of(from) }
  claim if succeeds {
    @is_source_of(from) and if result is some(rest) { @is_source_of(rest) }
  }

  // It answers only if this store has the batch and the withdrawal that the scan began with, and
  // refuses only if not.
  claim before emit_record(_, _) {
    every image: Image {
      if @pages.reads_as(image) {
        has_batches_of(@head, image, from) and has_withdrawals_of(@head, image, from)
      }
    }
  }

  claim every image: Image {
    if succeeds and @pages.reads_as(image) {
      has_batches_of(@head, image, from) and has_withdrawals_of(@head, image, from)
    }
  }

  claim every image: Image {
    if fails WrongCursor(_) and not emit_record called and @pages.reads_as(image) {
      not (@is_source_of(from)
        and has_batches_of(@head, image, from)
        and has_withdrawals_of(@head, image, from))
    }
  }

  claim if succeeds and result is some(rest) {
    rest.position.horizon == from.position.horizon
      and rest.position.last_batch == from.position.last_batch
      and rest.position.last_withdrawal == from.position.last_withdrawal
  }

  // It gives no cursor for withdrawn records alone.
  claim every image: Image {
    if succeeds and @pages.reads_as(image) and result is some(rest) {
      any record: Record {
        image.tree_holds(@head.root, record)
          and rest.wants(record.key)
          and not is_hidden(@head, image, from, record)
      }
    }
  }

  // It stops early only at its limit, and never goes past it.
  claim if succeeds and result is not none { emit_record.calls.size == limit }
  claim if succeeds and limit is some(most) { emit_record.calls.size <= most }

  if from.position.store_id != @head.store_id { fail WrongCursor.other_store }
  if from.position.horizon > @head.observations { fail WrongCursor.later_state }
  if not @head.history.includes(
    @pages, @head.observations, from.position.horizon, from.position.last_batch,
  ) {
    fail WrongCursor.lost_batches
  }

  if not @head.withdrawals.includes(@pages, from.position.last_withdrawal) {
    fail WrongCursor.lost_withdrawal
  }

  hidden = @head.withdrawals.hidden(@pages, from.position.last_withdrawal)
  if from.only is some(run) and run.is_empty() { return none }

  var walk = tree.Walk.new(@head.root, from.position.first, from.position.last), emitted = 0
  while walk.next(@pages) is some(record) {
    invariant every emit_record(earlier, _) returned _ { walk.is_past(earlier.key) }
    invariant emit_record.calls.size == emitted and if limit is some(most) { emitted <= most }
    invariant every image: Image {
      every stored: Record {
        if @pages.reads_as(image) and walk.has_left(image, stored) {
          image.tree_holds(@head.root, stored)
        }
      }
    }

    invariant every image: Image {
      every stored: Record {
        if @pages.reads_as(image)
            and image.tree_holds(@head.root, stored)
            and from.wants(stored.key)
            and not hidden.has(keys.serial_of(stored.key)) {
          emit_record(stored) returned _ or walk.has_left(image, stored)
        }
      }
    }

    if not from.wants(record.key) {
      walk.skip_to(from.skip_from(record.key))
      continue
    }

    if hidden.until(keys.serial_of(record.key)) is some(end) {
      // A faulty radio may have reported this one address millions of times.
      walk.skip_to(keys.key_of(keys.address_of(record.key), end))
      continue
    }

    if emitted == limit {
      // The cursor counts on this head, whose writer may have died before it was durable.
      @folder.sync()
      return from.stopped_at(record.key)
    }

    emit_record(record, emit)
    emitted += 1
  }

  none
}

// Returns the batches by number, apart from any that earlier versions added.
pub fn Snapshot.batches(self) -> List<Batch> { @head.catalog.list(@pages) }

pub fn Snapshot.withdrawn_batches(self) -> Set<Int> { @head.withdrawals.batch_numbers(@pages) }

pub data Summary { batches: Int, observations: Int, levels: Int, used_pages: Int, free_pages: Int }

// Reads every page in use, and fails unless the tree holds each committed observation just once.
pub fn Snapshot.verify(self) -> Summary {
  used_pages = tree.live_pages(@pages, @head.roots()).count(is_live => is_live)

  // The head's count sets the size of a list below, so it mustn't be believed without a limit.
  if @head.observations > used_pages * @pages.capacity() {
    fail Damaged { problem: "the head counts more than its pages can hold" }
  }

  everything = Prefix.new(0, 0)
  var walk = tree.Walk.new(@head.root, everything.first, everything.last())
  var is_seen = List.filled(@head.observations, false)
  while walk.next(@pages) is some(record) {
    serial = keys.serial_of(record.key)
    if is_seen.get(serial) != false { fail Damaged { problem: "observation {serial} is extra" } }
    is_seen[serial] = true
  }

  if is_seen.find(false) is some(serial) {
    fail Damaged { problem: "observation {serial} is missing" }
  }

  // Each page of the history is checked as it's read.
  var marks = tree.Walk.new(@head.history.older, everything.first, everything.last())
  while marks.next(@pages) is not none {}

  batches = @head.catalog.verify(@pages, @head.batches, @head.observations)
  withdrawn = @head.withdrawals.verify(@pages, batches)

  Summary {
    batches: @head.batches,
    observations: @head.observations - withdrawn,
    levels: if @head.root is some(root) { Int(root.height) + 1 } else { 0 },
    used_pages,
    free_pages: @head.page_count - used_pages,
  }
}

// Waits for the writers' lock, and returns the folder that the path leads to once it's held.
fn lock_folder(path: Path, may_create: Bool) -> (io.Folder, io.Lock) {
  loop {
    folder = if may_create {
      io.Folder.open_or_create(path)
    } else {
      io.Folder.open_to_edit(path) catch io.Error { reason: :missing, .. } { fail NoStore {} }
    }

    // The folder may have just been moved here. `open_or_create` has already made its name durable.
    if not may_create { io.sync_parent(path) }
    lock = folder.lock()

    // Whoever had the lock may have moved the store away, and counts on its being left alone.
    if io.stat(path) is some(named) and folder.stat() is some(held) and named.is_same_file(held) {
      return (folder, lock)
    }
  }
}

// Another hard link may be another store's, whose tree uses pages that are free in this one. The
// head can have such a link, since it's replaced and never written in place.
fn check_unshared(folder: io.Folder) {
  pages = file_details.metadata_in(folder, "pages") else return
  if pages.kind is :file and pages.links > 1 { fail SharedPages {} }
}

// Returns the committed state, and its pages with the free ones marked. It changes neither file.
fn open_to_add(folder: io.Folder, new_page_size: PageSize) -> (Head, PageFile) {
  claim before io.File.lock(_, _, _) { read_head returned _ }

  saved = read_head(folder)
  base = saved else Head { store_id: Random.bytes(8).load_le64(0), page_size: new_page_size }

  // Opening it would create it.
  if base.page_count > 0 and not folder.exists("pages") { fail missing_pages() }
  pages = open_pages(folder, base)
  (base, pages)
}

fn open_pages(folder: io.Folder, base: Head) -> PageFile {
  // No page is freed unless, since the head was read, there has been a moment with no reader.
  claim before PageFile.reuse_all_but(_, _) { io.File.lock(shared: false) returned _ }

  // Every page of the committed trees is in use.
  claim if succeeds {
    result.page_size == base.page_size and result.page_count() == base.page_count
  }

  claim every image: Image {
    every number: u32 {
      if succeeds
          and result.reads_as(image)
          and number < base.page_count
          and base.uses(image, number) {
        result.is_used(number)
      }
    }
  }

  file = folder.open_to_write("pages")
  check_size(file, base)

  // A reader may be in an older tree, whose pages this one no longer uses. Any reader that comes
  // after this test gets this tree or a later one.
  may_reuse = not has_readers(file)
  var pages = PageFile.new(take file, base.page_size, base.page_count)
  if may_reuse { pages.reuse_all_but(tree.live_pages(pages, base.roots())) }

  pages
}

// Makes the committed state safe to build on, however the last writer ended.
fn recover(folder: io.Folder, base: Head, pages: PageFile) {
  claim before save_head(_, next) { next == base }

  // An unfinished batch is cut off first, since it may have filled the disk. Writing over it isn't
  // enough anyway, since a block whose sync failed can stay lost. No earlier head has more pages.
  pages.cut_off_uncounted()

  // A head that can be read may not be durable yet, if its writer died or its sync failed. Until it
  // is, a power loss could bring back the one before, whose pages are about to be reused.
  save_head(folder, base)
}

// A page that was intact a moment ago isn't now, so the disk is failing or another program is
// writing.
fn changed_pages(folder: io.Folder) -> io.Error { folder.error("pages", :changed) }

fn missing_pages() -> Damaged { Damaged { problem: "the file of pages is missing" } }

fn check_size(pages: io.File, saved: Head) {
  if pages.size() < saved.committed_bytes() {
    fail Damaged { problem: "the file of pages is cut short" }
  }
}

fn has_readers(pages: io.File) -> Bool {
  pages.lock(wait: 0s) catch io.Error { reason: :busy, .. } { return true }
  pages.unlock()
  false
}

// Says whether each stored record is numbered below the head's count, as in a new store.
spec fn counts_all(state: Head, image: Image) -> Bool {
  every record: Record {
    if image.tree_holds(state.root, record) { keys.serial_of(record.key) < state.observations }
  }
}

fn commit(
  folder: io.Folder,
  base: Head,
  take pages: PageFile,
  records: [Record],
  entry: Batch,
) -> Head {
  // The entry's run has the serial numbers of this batch, and of no other.
  proved require entry.number == base.batches + 1
  proved require entry.run.first == base.observations and entry.count() == records.size
  proved require every record in records { entry.run.spans(keys.serial_of(record.key)) }

  // The head moves only after the new pages are durable, and success means that it has moved.
  claim before io.Folder.save(_, _, _, _, _) { io.File.sync returned _ }
  claim before io.File.write_at(_, _, _) { io.File.sync never called }
  claim if succeeds { io.Folder.save(durable: true) returned _ }

  // Even if it's stopped partway, it has written over no page that was in use, and none twice.
  claim before io.File.write_at(_, at, written) { pages.may_write(at, written) }
  claim before io.File.write_at(_, at, _) { io.File.write_at(at: at) never returned _ }

  // The head that's saved counts this batch, and is otherwise the same store's.
  claim if succeeds {
    save_head(next: result) returned _
      and result.batches == base.batches + 1
      and result.observations == base.observations + records.size
      and result.store_id == base.store_id
      and result.page_size == base.page_size
      and result.withdrawals == base.withdrawals
  }

  // It counts every page that there was or that was written, so the next run cuts none of them off.
  claim if succeeds { result.page_count >= pages.page_count() }
  claim if succeeds {
    every io.File.write_at(_, at, _) returned _ { at < result.page_count * pages.page_size }
  }

  // Its tree holds all that was stored, and the whole batch, and nothing else.
  claim every image: Image {
    every record: Record {
      if succeeds and pages.ends_as(image) {
        image.tree_holds(result.root, record)
          == (image.tree_holds(base.root, record) or records.has(record))
      }
    }
  }

  // The entry's run has just this batch's observations, and no earlier run gains or loses any.
  claim every image: Image {
    if succeeds and pages.ends_as(image) and counts_all(base, image) {
      counts_all(result, image) and every record: Record {
        if keys.serial_of(record.key) < entry.run.first {
          image.tree_holds(result.root, record) == image.tree_holds(base.root, record)
        } else {
          image.tree_holds(result.root, record) == records.has(record)
        }
      }
    }
  }

  // No scan that has already begun finds more or less than it would have.
  claim every image: Image {
    every begun: Cursor {
      every record: Record {
        if succeeds
            and pages.ends_as(image)
            and begun.position.horizon <= base.observations
            and begun.wants(record.key) {
          image.tree_holds(result.root, record) == image.tree_holds(base.root, record)
        }
      }
    }
  }

  // The store still takes each cursor that it did, and any other that it now takes is this batch's.
  claim every image: Image {
    every begun: Cursor {
      if succeeds and pages.ends_as(image) {
        has_batches_of(result, image, begun)
          == (has_batches_of(base, image, begun)
            or (begun.position.horizon == result.observations
              and begun.position.last_batch == result.history.last))
      }
    }
  }

  // The same head takes the batch's name, and keeps each name that was taken.
  claim every image: Image {
    if succeeds and pages.ends_as(image) {
      result.catalog.has_run_of(image, entry)
        and if entry.name is some(name) { result.catalog.has_name(image, entry.number, name) }
    }
  }

  claim every image: Image {
    every number: BatchNumber {
      every name: Name {
        if succeeds and pages.ends_as(image) and base.catalog.has_name(image, number, name) {
          result.catalog.has_name(image, number, name)
        }
      }
    }
  }

  claim if succeeds and not records.is_empty() { result.history.last is not none }

  root = tree.insert(edit pages, base.root, records)
  next_history = if records.is_empty() {
    base.history
  } else {
    base.history.followed_by(edit pages, random_id(), base.observations)
  }

  next_catalog = base.catalog.followed_by(edit pages, entry)
  pages.sync()
  next = Head {
    ..base,
    page_count: pages.page_count(),
    root,
    batches: base.batches + 1,
    observations: base.observations + records.size,
    history: next_history,
    catalog: next_catalog,
  }

  save_head(folder, next)
  next
}

fn commit_withdrawal(folder: io.Folder, base: Head, take pages: PageFile, batch: Batch) -> Head {
  // It writes and syncs as `commit` does.
  claim before io.Folder.save(_, _, _, _, _) { io.File.sync returned _ }
  claim before io.File.write_at(_, _, _) { io.File.sync never called }
  claim if succeeds { io.Folder.save(durable: true) returned _ }
  claim before io.File.write_at(_, at, written) { pages.may_write(at, written) }
  claim before io.File.write_at(_, at, _) { io.File.write_at(at: at) never returned _ }
  claim if succeeds { result.page_count >= pages.page_count() }
  claim if succeeds {
    every io.File.write_at(_, at, _) returned _ { at < result.page_count * pages.page_size }
  }

  // The head that's saved has the same observations, batches and names, and one more withdrawal.
  claim if succeeds {
    save_head(next: result) returned _
      and result == Head { ..base, page_count: result.page_count, withdrawals: result.withdrawals }
  }

  // A scan that begins later leaves out all of the batch, and nothing else that it wouldn't have.
  claim every image: Image {
    every serial: Serial {
      if succeeds and pages.ends_as(image) and base.withdrawals.are_in_order(image) {
        result.withdrawals.hides(image, result.withdrawals.last, serial)
          == (base.withdrawals.hides(image, base.withdrawals.last, serial)
            or batch.run.spans(serial))
      }
    }
  }

  // One that has begun is still answered, and finds no more or less than it would have.
  claim every image: Image {
    every begun: Cursor {
      every record: Record {
        if succeeds
            and pages.ends_as(image)
            and base.withdrawals.are_in_order(image)
            and has_withdrawals_of(base, image, begun) {
          has_withdrawals_of(result, image, begun)
            and is_hidden(result, image, begun, record) == is_hidden(base, image, begun, record)
        }
      }
    }
  }

  next_withdrawals = base.withdrawals.followed_by(edit pages, batch, random_id())
  pages.sync()
  next = Head { ..base, page_count: pages.page_count(), withdrawals: next_withdrawals }
  save_head(folder, next)
  next
}

fn random_id() -> Int { Int.wrap(Random.bytes(8).load_le64(0)) }

// Returns none if no store has been created in the folder.
fn read_head(folder: io.Folder) -> Head? {
  claim if succeeds and result is not none {
    last io.Folder.read returned saved and head.decode(saved) == result
  }

  // A head that can't be read isn't taken for a new store, and nor is a new store for a damaged
  // one.
  claim if succeeds and result is none { io.Folder.read failed io.Error { reason: :missing, .. } }
  claim before io.Folder.stat(_, _) { io.Folder.read never called }

  // This is asked first because a new store saves its head before it writes any page.
  has_pages = folder.stat("pages") is some(stat) and stat.size > 0
  saved = folder.read("head") catch io.Error { reason: :missing, .. } {
    if has_pages { fail Damaged { problem: "the head is missing" } }
    return none
  }

  head.decode(saved) else fail Damaged { problem: "the head can't be decoded" }
}

fn save_head(folder: io.Folder, next: Head) {
  claim before io.Folder.save(data: saved) { saved == next.encode() }

  folder.save("head", next.encode())
}

// Says whether the record is one of the batch's observations, numbered by its place in the batch.
spec fn is_from_batch(record: Record, batch: [Observation], first_serial: Int) -> Bool {
  batch.get(keys.serial_of(record.key) - first_serial) is some(seen)
    and seen.address == keys.address_of(record.key)
    and seen.time == record.time
    and seen.signal == record.signal
}

// Numbers the observations in the order that they came, and sorts them by key.
fn records_of(batch: [Observation], first_serial: Serial) -> List<Record> {
  claim every record: Record {
    result.has(record) == is_from_batch(record, batch, first_serial)
  }

  claim every i in 1..result.size { result[i - 1].key < result[i].key }

  var records = List.filled_by(batch.size, index => {
    Observation { address, time, signal } = batch[index]
    Record { key: keys.key_of(address, first_serial + index), time, signal }
  })

  // The sort is stable, so each address's serial numbers stay in order.
  records.sort_by_int(record => keys.address_of(record.key))
  records
}

fn emit_record<E>(record: Record, emit: fn(Observation) fails E) {
  emit(Observation {
    address: keys.address_of(record.key),
    time: record.time,
    signal: record.signal,
  })
}
