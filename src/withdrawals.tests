import io
import system { FakeDisk }
import ./samples { three_slots }

with Fs, Disk, FileInfo, FileControl = FakeDisk.new()

fn empty_file() -> PageFile { PageFile.new(io.open_to_write("pages"), three_slots, 0) }

fn batch_of(number: BatchNumber, first: Serial, end: Serial) -> Batch {
  Batch { number, name: none, run: Run { first, end }, earliest: 0, latest: 0 }
}

test "a check notices withdrawals that aren't of whole batches, or whose trees disagree" {
  var pages = empty_file()
  (one, two) = (batch_of(1, 0, 3), batch_of(2, 3, 5))
  first = Withdrawals {}.followed_by(edit pages, two, 7)
  both = first.followed_by(edit pages, one, 8)
  expect first.verify(pages, [one, two]) == 2 and both.verify(pages, [one, two]) == 5

  expect both.verify(pages, [two]) fails Damaged { .. }
  expect both.verify(pages, [one, batch_of(2, 3, 6)]) fails Damaged { .. }
  mixed = each(
    Withdrawals { ..both, last: first.last },
    Withdrawals { ..both, by_batch: first.by_batch },
    Withdrawals { ..both, by_serial: first.by_serial },
    Withdrawals { ..first, by_serial: both.by_serial },
  )

  expect mixed.verify(pages, [one, two]) fails Damaged { .. }
}

test "runs that overlap are refused, since a search among them could miss one" {
  var pages = empty_file()
  both = Withdrawals {}
    .followed_by(edit pages, batch_of(1, 0, 9), 7)
    .followed_by(edit pages, batch_of(2, 3, 5), 8)
  expect both.hidden(pages, both.last) fails Damaged { problem: "observation 3 is withdrawn twice" }
}
