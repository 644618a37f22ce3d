// What the `check` command does.
part of store

pub data Summary { batches: Int, observations: Int, levels: Int, used_pages: Int, free_pages: Int }

// Reads every page in use, and fails unless the tree holds each committed observation just once.
pub fn Snapshot.verify(self) -> Summary {
  used_pages = tree.live_pages(@pages, @head.roots()).count(is_live => is_live)

  // The head's count sets the size of a list below, so it mustn't be believed without a limit.
  if @head.observations > used_pages * @pages.capacity() {
    fail Damaged { problem: "the head counts more than its pages can hold" }
  }

  everything = Prefix.new(0, 0)
  var walk = tree.Walk.new(@head.root, everything.first, everything.last())
  var is_seen = List.filled(@head.observations, false)
  while walk.next(@pages) is some(record) {
    serial = keys.serial_of(record.key)
    if is_seen.get(serial) != false { fail Damaged { problem: "observation {serial} is extra" } }
    is_seen[serial] = true
  }

  if is_seen.find(false) is some(serial) {
    fail Damaged { problem: "observation {serial} is missing" }
  }

  // Each page of the history is checked as it's read.
  var marks = tree.Walk.new(@head.history.older, everything.first, everything.last())
  while marks.next(@pages) is not none {}

  batches = @head.catalog.verify(@pages, @head.batches, @head.observations)
  withdrawn = @head.withdrawals.verify(@pages, batches)

  Summary {
    batches: @head.batches,
    observations: @head.observations - withdrawn,
    levels: if @head.root is some(root) { Int(root.height) + 1 } else { 0 },
    used_pages,
    free_pages: @head.page_count - used_pages,
  }
}
