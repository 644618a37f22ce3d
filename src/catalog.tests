import codec
import io
import system { FakeDisk }
import ./samples { three_slots, two_slots }

with Fs, Disk, FileInfo, FileControl = FakeDisk.new()

fn batch_named(number: BatchNumber, name: Name?) -> Batch {
  Batch { number, name, run: Run { first: 3, end: 5 }, earliest: -2, latest: 9 }
}

test "a batch reads back as it was written" (batch: Batch) {
  in_order = Batch { ..batch, run: Run { ..batch.run, end: max(batch.run.first, batch.run.end) } }
  expect batch_from(in_order.records()) == in_order
}

test "a batch's name of each size reads back as it was written" {
  batch = batch_named(7, "z0123456789-._A".repeat(5)[..each(1..=64)])
  expect batch_from(batch.records()) == batch
}

test "records that no batch would be written as are refused" {
  records = batch_named(7, each<Name?>(none, "north-east")).records()
  expect batch_from(records[..records.size - 1]) fails Damaged { .. }
  expect batch_from(records[..3] + [record_at(7, 4, 9)]) fails Damaged { .. }
  expect batch_from(records + [record_at(7, 9, 0)]) fails Damaged { .. }
  expect batch_from([field(7, :run_first, each(-1, 6))] + records[1..]) fails Damaged { .. }
}

// Existing stores hold these bytes, so they can't change.
test "the layout of a batch is fixed" {
  batch = batch_named(7, "north-east")
  expect (batch.records() + batch.index_records()).map(
    record => codec.hex(page.encode_leaf([record], two_slots)[2..24])
  )
    == [
      "000000000007" + "000000000000" + "0000000000000003" + "0000",
      "000000000007" + "000000000001" + "0000000000000005" + "0000",
      "000000000007" + "000000000002" + "fffffffffffffffe" + "0000",
      "000000000007" + "000000000003" + "0000000000000009" + "0000",
      "000000000007" + "000000000004" + "6e6f7274682d6561" + "000a",
      "000000000007" + "000000000005" + "7374000000000000" + "000a",
      "00008468f866" + "000000000007" + "0000000000000000" + "0000",
    ]
}

test "names with the same hash are told apart" {
  (one, other) = ("vrsvxkqp", "edknxurb")
  expect hash(one) == hash(other)

  var pages = PageFile.new(io.open_to_write("pages"), three_slots, 0)
  first = Catalog {}.followed_by(edit pages, batch_named(1, one))
  expect first.named(pages, other) is none

  both = first.followed_by(edit pages, batch_named(2, other))
  expect both.named(pages, one)?.number == 1 and both.named(pages, other)?.number == 2
}

test "a check notices a name that's missing from the index, or that has no batch" {
  var pages = PageFile.new(io.open_to_write("pages"), three_slots, 0)
  first = Catalog {}.followed_by(edit pages, batch_named(1, "a"))
  second = Batch { ..batch_named(2, "b"), run: Run { first: 5, end: 5 } }
  both = first.followed_by(edit pages, second)
  expect both.verify(pages, 2, 5).size == 2
  expect Catalog { ..both, names: first.names }.verify(pages, 2, 5) fails Damaged { .. }
  expect Catalog { ..first, names: both.names }.verify(pages, 1, 5) fails Damaged { .. }
  expect Catalog { ..first, names: both.names }.named(pages, "b") fails Damaged { .. }
}

test "a check notices batches that skip or repeat a number or an observation" {
  var pages = PageFile.new(io.open_to_write("pages"), three_slots, 0)
  first = Catalog {}.followed_by(edit pages, batch_named(1, none))
  expect first.verify(pages, 1, 5).size == 1
  expect first.verify(pages, 2, 5) fails Damaged { .. }
  expect first.verify(pages, 1, 6) fails Damaged { .. }

  (number, from) = each((2, 4), (2, 6), (3, 5))
  second = Batch { ..batch_named(number, none), run: Run { first: from, end: 9 } }
  both = first.followed_by(edit pages, second)
  expect both.verify(pages, number, 9) fails Damaged { problem: "batch 1 is out of place" }
}
