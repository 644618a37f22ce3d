// Which batches a store has had, so that it can tell whether it has those that a scan began with.
//
// A count of observations can't say, since a restored copy reaches the same count by other batches.
// So each batch gets a random id. A batch is committed on top of just one state, so a copy that has
// it has all the batches before it too. An empty batch gets none, since no scan would miss it.
//
// The newest ids are in the head. To keep that small, they move a page at a time to a tree of their
// own, in the same file as the observations.
import ./image { Image }
import ./keys { Serial }
import ./page { Link, Record }
import ./page_file { PageFile }
import ./tree

pub type BatchId = Int

// A batch, and how many observations the store had after it.
pub data Mark { observations: Serial, id: BatchId }

pub data History {
  last: BatchId? = none,    // none until a batch has an id
  without_ids: Serial = 0,  // once one has, how many observations came from versions that gave none
  recent: List<Mark> = [],  // the batches just before the last, in order
  older: Link? = none,      // the root of the tree that has the rest
}

// Says whether the history names this batch, as one of those before the last.
pub spec fn History.has_earlier(self, image: Image, mark: Mark) -> Bool {
  @recent.has(mark) or image.tree_holds(@older, mark.record())
}

// What `includes` means, going by what the file holds.
pub spec fn History.passed_through(
  self,
  image: Image,
  observations: Serial,
  horizon: Serial,
  last: BatchId?,
) -> Bool {
  match last {
    some(id) => (horizon == observations and id == @last)
      or @has_earlier(image, Mark { observations: horizon, id })
    none => horizon <= if @last is none { observations } else { @without_ids }
  }
}

// Says whether a store that has `observations` now once had `horizon`, with that last batch.
pub fn History.includes(
  self,
  pages: PageFile,
  observations: Serial,
  horizon: Serial,
  last: BatchId?,
) -> Bool {
  claim every image: Image {
    if succeeds and pages.reads_as(image) {
      result == @passed_through(image, observations, horizon, last)
    }
  }

  id = last else return horizon <= if @last is none { observations } else { @without_ids }
  mark = Mark { observations: horizon, id }
  if (horizon == observations and id == @last) or @recent.has(mark) { return true }

  // The search stops at the mark, so that damage to later ones can't affect the answer.
  wanted = mark.record()
  tree.has_all(pages, @older, [wanted], up_to: wanted.key)
}

// Returns the history after one more batch, in a store that had this many observations before it.
pub fn History.followed_by(
  self,
  edit pages: PageFile,
  id: BatchId,
  observations: Serial,
) -> History {
  // It forgets no batch, and makes none up.
  claim every image: Image {
    every mark: Mark {
      if succeeds and pages.ends_as(image) {
        result.has_earlier(image, mark)
          == (@has_earlier(image, mark) or (mark.observations == observations and mark.id == @last))
      }
    }
  }

  previous = @last else return History { ..self, last: id, without_ids: observations }
  moved = @overflow(pages)
  History {
    ..self,
    last: id,
    recent: @recent[moved.size..] + [Mark { observations, id: previous }],
    older: tree.insert(edit pages, @older, moved),
  }
}

// Reads each page that `followed_by` would read, to find any damage without writing.
pub fn History.check_next(self, pages: PageFile) {
  tree.check_insert(pages, @older, @overflow(pages))
}

// Returns what the next batch moves from the head to the tree.
fn History.overflow(self, pages: PageFile) -> List<Record> {
  if @recent.size < pages.capacity() { [] } else { @recent.map(mark => mark.record()) }
}

// The tree's pages are laid out for observations, so the id goes where a time would.
fn Mark.record(self) -> Record {
  Record { key: keys.key_of(0, @observations), time: @id, signal: 0 }
}
