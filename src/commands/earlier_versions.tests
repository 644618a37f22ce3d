// Stores and cursors that earlier versions saved.
import server/scenarios { run_command, write_file }
import ../main { files_of, in_address_order, numbered, printed, refused, with_machine }

// The built program saved this store and these cursors, in format 1. People have others like them,
// so never make them again: if these tests fail, it's the program that has to change.
//
// The store is `saved_line` 0 to 149 in one batch, and 150 to 199 in another. It has a directory,
// two leaves and a free page. Both cursors were saved between the batches.
const saved_head: [u8] = embed "../golden/head"

const saved_pages: [u8] = embed "../golden/pages"

// From `scan s -n 70`.
const saved_scan_cursor = "84c090929af8bbfeff621bffffff7f1f340000000000ffff1896621bffffffff1fffffff"
  + "ffffffffff1ff049569b6ede96d3904491ad"

// From `lookup s f0:9f:c2:80:00:01 -n 28`.
const saved_lookup_cursor = "84c090929af8bbfeff621b80c29ff01e8f0000000000011896621b80c29ff01effffff"
  + "ffffff011ff049569b6ede96d342ef4b8e"

const saved_addresses = [
  "00:00:00:00:00:00",
  "00:1a:2b:3c:4d:5e",
  "7f:ff:ff:ff:ff:ff",
  "f0:9f:c2:80:00:01",
  "ff:ff:ff:ff:ff:ff",
]

fn saved_line(index: Int) -> Text {
  "{saved_addresses[index % 5]} {1_700_000_000 + index} {-(index % 100)}\n"
}

// Returns the first `count` of those lines, in the order that a scan prints them.
fn saved_rows(count: Int) -> List<Text> { in_address_order(List.filled_by(count, saved_line)) }

// Runs a test's commands on a machine whose store "s" has these two files.
fn with_saved_store(head: [u8], pages: [u8], scene: fn()) {
  with_machine(() => {
    write_file("s/head", head)
    write_file("s/pages", pages)
    scene()
  })
}

test "a store that was saved in format 1 still reads, and takes another batch" with scenarios {
  with_saved_store(saved_head, saved_pages, () => {
    expect run_command("scan s") == printed(saved_rows(200).join(""))
    expect run_command("check s")
      == printed("batches 2\nobservations 200\nlevels 2\nused-pages 3\nfree-pages 1\n")

    more = List.filled_by(10, index => saved_line(200 + index)).join("")
    expect run_command("add s", input: more) == printed("committed batch 3: 10 added\n")
    expect run_command("scan s") == printed(saved_rows(210).join(""))
  })
}

test "cursors that were saved in format 1 still resume where they stopped" with scenarios {
  with_saved_store(saved_head, saved_pages, () => {
    expect run_command("resume s {saved_scan_cursor}") == printed(saved_rows(150)[70..].join(""))
    expect run_command("resume s {saved_lookup_cursor}")
      == printed(saved_line(143) + saved_line(148))
  })
}

test "a cursor that was saved in format 1 still resumes after batches that have ids"
    with scenarios {
  with_saved_store(saved_head, saved_pages, () => {
    for index in 200..203 {
      expect run_command("add s", input: saved_line(index)).exit_code == 0
    }

    expect run_command("resume s {saved_scan_cursor}") == printed(saved_rows(150)[70..].join(""))
  })
}

// The last version that didn't list its batches saved these, so never make them again either. The
// store is `saved_line` 0 to 9 in one batch, and 10 to 14 in another. Both batches have ids.
const head_with_ids: [u8] = embed "../golden/head-with-ids"

const pages_with_ids: [u8] = embed "../golden/pages-with-ids"

// From `scan s -n 3`, between the batches.
const cursor_with_id = "85fd14c090929af8bbfeff1f25ec49d42d0add71621a3c2b1a1f0600000000005e4d0a621b"
  + "ffffffff1fffffffffffffffff1fc4d8af45cf5bc41afdd5e6da"

test "a store and a cursor that were saved with batch ids still work" with scenarios {
  with_saved_store(head_with_ids, pages_with_ids, () => {
    expect run_command("scan s") == printed(saved_rows(15).join(""))
    expect run_command("add s", input: saved_line(15)) == printed("committed batch 3: 1 added\n")
    expect run_command("scan s") == printed(saved_rows(16).join(""))
    expect run_command("resume s {cursor_with_id}") == printed(saved_rows(10)[3..].join(""))
    expect run_command("check s").exit_code == 0
  })
}

test "batches that earlier versions added aren't listed, and later ones are" with scenarios {
  with_saved_store(head_with_ids, pages_with_ids, () => {
    expect run_command("batches s") == printed("")
    expect run_command("add s", input: numbered(4, 7)).exit_code == 0
    expect run_command("batches s") == printed("3 - 3 4 6 kept\n")
  })
}

const unlisted = refused(2, "an earlier version added that batch, and didn't record its contents")

test "an unlisted batch can't be withdrawn, and its cursors outlast a later one's withdrawal"
    with scenarios {
  with_saved_store(head_with_ids, pages_with_ids, () => {
    files = files_of("s")
    expect run_command("withdraw s 2") == unlisted and files_of("s") == files

    expect run_command("add s", input: saved_line(0)).exit_code == 0
    expect run_command("withdraw s 1") == unlisted
    expect run_command("withdraw s 3") == printed("withdrew batch 3: 1 removed\n")
    expect run_command("scan s") == printed(saved_rows(15).join(""))
    expect run_command("resume s {cursor_with_id}") == printed(saved_rows(10)[3..].join(""))
    expect run_command("check s").stdout.starts_with("batches 3\nobservations 15\n")
  })
}

test "an unlisted batch can't be scanned alone, and a later one is scanned without it"
    with scenarios {
  with_saved_store(head_with_ids, pages_with_ids, () => {
    expect run_command("scan s --batch 2") == unlisted

    expect run_command("add s", input: saved_line(0)).exit_code == 0
    expect run_command("lookup s 000000000000 --batch 1") == unlisted
    expect run_command("scan s --batch 3") == printed(saved_line(0))
  })
}
