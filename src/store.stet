// A store is a folder with two files: `pages`, which holds the tree, and `head`, which names its
// root. They also hold the history of its batches, a catalog of them and their withdrawals, each of
// which has a module of its own.
//
// Callers start at `add` and `withdraw` in store/writers.stet, or at `open` in store/readers.stet.
// This file has the ways that those can fail, and what they share.
part store/writers, store/commits, store/recovery
part store/readers, store/cursors, store/verification
part store/files, store/locks

import file_details
import io
import ./batch_name { Name, NumberOrName }
import ./catalog { Batch, BatchNumber }
import ./cursor { Cursor, Position }
import ./head { Head }
import ./image { Image }
import ./keys { Prefix, Serial }
import ./observation { Observation }
import ./page { Link, PageSize, Record }
import ./page_file { Damaged, PageFile }
import ./tree

pub data NoStore {}

pub data SharedPages {}

pub table WrongCursor | message: LogLine {
  other_store         | "the cursor is from another store"
  later_state         | "the cursor is from a later state of this store"
  lost_batches        | "the cursor's scan began with observations that this store lacks"
  lost_withdrawal     | "the cursor's scan began after a withdrawal that this store lacks"
}

// The batch that has this name already has other observations.
pub data NameTaken { batch: BatchNumber }

// The batch that has this name was withdrawn.
pub data NameWithdrawn { batch: BatchNumber }

pub table WrongBatch | message: LogLine {
  unknown            | "there's no such batch in this store"
  unlisted           | "an earlier version added that batch, and didn't record its contents"
  withdrawn          | "that batch was withdrawn"
}

fn find_batch(base: Head, pages: PageFile, which: NumberOrName) -> Batch {
  match which {
    :name(name) => base.catalog.named(pages, name) else fail WrongBatch.unknown
    :number(given) => {
      number = BatchNumber.of(given) else fail WrongBatch.unknown
      if number > base.batches { fail WrongBatch.unknown }

      base.catalog.numbered(pages, number) else fail WrongBatch.unlisted
    }
  }
}

spec fn is_meant(batch: Batch, which: NumberOrName) -> Bool {
  match which {
    :name(name) => batch.name == name
    :number(number) => batch.number == number
  }
}
