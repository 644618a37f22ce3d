test "a batch reads back as it was written" (batch: Batch) {
  in_order = Batch { ..batch, end: max(batch.first, batch.end) }
  expect batch_from(in_order.records()) == in_order
}

test "records that no batch would be written as are refused" {
  records = Batch { number: 7, first: 3, end: 5, earliest: -2, latest: 9 }.records()
  expect batch_from(records[..3]) fails Damaged { .. }
  expect batch_from(records[..3] + [field(7, 4, 9)]) fails Damaged { .. }
  expect batch_from([field(7, 0, each(-1, 6))] + records[1..]) fails Damaged { .. }
}
