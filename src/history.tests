import io
import system { FakeDisk }
import ./page_file { Damaged }
import ./samples { three_slots }

with Fs, Disk, FileInfo, FileControl = FakeDisk.new()

test "looking for a batch that the history lacks doesn't meet damage to later batches" {
  var pages = PageFile.new(io.open_to_write("pages"), three_slots, 0)
  later = Mark { observations: 8, id: 1 }
  history = History { last: 2, older: tree.insert(edit pages, none, [later.record()]) }
  expect history.includes(pages, 9, later.observations, later.id)

  io.open_to_write("pages").write_at(0, [0xff])
  expect history.includes(pages, 9, later.observations, later.id) fails Damaged { .. }
  expect not history.includes(pages, 9, 3, later.id)
}
