// Beginning a scan, and telling whether a cursor's scan began in this store.
part of store

// Returns a cursor for the observations that are here now and whose addresses have this prefix.
pub fn Snapshot.begin(self, prefix: Prefix) -> Cursor {
  claim every key: keys.Key {
    result.wants(key) == (prefix.covers(key) and keys.serial_of(key) < @head.observations)
  }

  // The cursor names this state, by its count, its last batch and its last withdrawal.
  claim result.position.horizon == @head.observations
  claim result.position.last_batch == @head.history.last
  claim result.position.last_withdrawal == @head.withdrawals.last
  claim every image: Image { @passed_through(image, result.position) }

  cursor.begin(
    @head.store_id, prefix, @head.observations, @head.history.last, @head.withdrawals.last,
  )
}

// The same, for just the observations that one batch added. It refuses one that was withdrawn.
pub fn Snapshot.begin_in(self, prefix: Prefix, which: NumberOrName) -> Cursor {
  // It wants all of the prefix's keys in the run of the batch that's meant, and no others.
  claim every image: Image {
    if succeeds and @pages.reads_as(image) {
      last find_batch returned batch
        and is_meant(batch, which)
        and @head.catalog.has_entry(image, batch)
        and result.only == batch.run
        and every key: keys.Key {
          result.wants(key)
            == (prefix.covers(key)
              and batch.run.spans(keys.serial_of(key))
              and keys.serial_of(key) < @head.observations)
        }
    }
  }

  // No withdrawn batch passes for one with nothing to show, and no kept one is called withdrawn.
  claim every image: Image {
    if (succeeds or fails WrongBatch(:withdrawn)) and @pages.reads_as(image) {
      last find_batch returned batch
        and is_meant(batch, which)
        and succeeds == (not @head.withdrawals.lists(image, batch.number))
    }
  }

  // It names this state as any cursor does, so a later withdrawal doesn't affect it.
  claim if succeeds { Cursor { ..result, only: none } == @begin(prefix) }

  found = find_batch(@head, @pages, which)
  if @head.withdrawals.has_batch(@pages, found.number) { fail WrongBatch.withdrawn }

  Cursor { ..@begin(prefix), only: found.run }
}

// Refuses a scan that began in a state that this store was never in.
fn Snapshot.check_position(self, begun: Position) {
  claim if succeeds { @is_source_of(begun) }
  claim every image: Image {
    if (succeeds or fails WrongCursor(_)) and @pages.reads_as(image) {
      succeeds == @passed_through(image, begun)
    }
  }

  if begun.store_id != @head.store_id { fail WrongCursor.other_store }
  if begun.horizon > @head.observations { fail WrongCursor.later_state }
  if not @head.history.includes(@pages, @head.observations, begun.horizon, begun.last_batch) {
    fail WrongCursor.lost_batches
  }

  if not @head.withdrawals.includes(@pages, begun.last_withdrawal) {
    fail WrongCursor.lost_withdrawal
  }
}

// Says whether this is the scan's store, and has the batch and the withdrawal that it began with.
spec fn Snapshot.passed_through(self, image: Image, begun: Position) -> Bool {
  @is_source_of(begun)
    and has_batches_of(@head, image, begun)
    and has_withdrawals_of(@head, image, begun)
}

spec fn Snapshot.is_source_of(self, begun: Position) -> Bool {
  begun.store_id == @head.store_id and begun.horizon <= @head.observations
}

spec fn has_batches_of(state: Head, image: Image, begun: Position) -> Bool {
  state.history.passed_through(image, state.observations, begun.horizon, begun.last_batch)
}

spec fn has_withdrawals_of(state: Head, image: Image, begun: Position) -> Bool {
  state.withdrawals.passed_through(image, begun.last_withdrawal)
}
