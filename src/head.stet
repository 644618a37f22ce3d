// The small file that says what's committed. Replacing it is the one step that commits a batch
// or a withdrawal.
import bytes { Bytes }
import ./catalog { Catalog }
import ./checksummed
import ./history { History }
import ./image { Image }
import ./keys { Serial }
import ./page { Link, PageSize }
import ./space { PageCount }
import ./tree
import ./withdrawals { Withdrawals }

// The number is the version of the pages' layout.
const magic = "apradix 1\n"

pub data Head {
  store_id: u64,  // random, so that a cursor can't be used on another store by mistake
  page_size: PageSize,
  page_count: PageCount = 0,  // any pages past this were left by a batch that didn't commit
  root: Link? = none,
  batches: Size = 0,
  observations: Serial = 0,  // this is also the next serial number
  history: History = History {},
  catalog: Catalog = Catalog {},
  withdrawals: Withdrawals = Withdrawals {},
}

Head is Bytes { is_saved = true }

pub spec fn Head.is_new(self) -> Bool {
  @page_count == 0
    and @root is none
    and @batches == 0
    and @observations == 0
    and @history == History {}
    and @catalog == Catalog {}
    and @withdrawals == Withdrawals {}
}

// Says whether any of the committed trees uses this page.
pub spec fn Head.uses(self, image: Image, number: u32) -> Bool {
  image.tree_uses(@root, number)
    or image.tree_uses(@history.older, number)
    or image.tree_uses(@catalog.batches, number)
    or image.tree_uses(@catalog.names, number)
    or image.tree_uses(@withdrawals.by_batch, number)
    or image.tree_uses(@withdrawals.by_serial, number)
}

// Returns the links that lead to every page in use.
pub fn Head.roots(self) -> List<Link> {
  claim every image: Image {
    every number: u32 {
      @uses(image, number) == any root in result { image.leads_to(root, number) }
    }
  }

  tree.as_list(@root) + tree.as_list(@history.older) + @catalog.roots() + @withdrawals.roots()
}

pub fn Head.committed_bytes(self) -> Int { @page_count * @page_size }

pub fn Head.encode(self) -> List<u8> { checksummed.wrap(concat([magic, bytes.encode(self)])) }

pub fn decode(saved: [u8]) -> Head? {
  payload = try checksummed.unwrap(saved)
  bytes.try_decode<Head>(try payload.strip_prefix(magic))
}

pub proof fn a_head_reads_back(head: Head) { claim decode(head.encode()) == head }

test "a head reads back as it was written" (head: Head) { expect decode(head.encode()) == head }

test "a head of another format is refused, though its checksum is good" (head: Head) {
  expect decode(checksummed.wrap(concat(["apradix 2\n", bytes.encode(head)]))) is none
}
