// What the bytes of a file of pages mean. This is only for claims, and none of it runs.
//
// A proof can't know what's in a file. So the claims about a tree are made for every image that
// agrees with the reads and writes that the code makes.
import io
import ./page { Link, PageSize, Record }

pub spec data Image { bytes: List<u8>, page_size: PageSize }

// Says whether each read so far gave what the image has at that place.
pub spec fn Image.agrees_with_reads(self) -> Bool {
  every io.File.read_exact(_, at, _) returned read {
    if read is some(bytes) { appears_at(@bytes, bytes, at) }
  }
}

// Says whether each write so far put there what the image has.
pub spec fn Image.agrees_with_writes(self) -> Bool {
  every io.File.write_at(_, at, written) returned _ { appears_at(@bytes, written, at) }
}

pub spec fn Image.page(self, number: u32) -> [u8] {
  opaque

  claim result.size <= @page_size

  at = Int(number) * @page_size
  if at + @page_size <= @bytes.size { @bytes[at..at + @page_size] } else { [] }
}

pub spec fn Image.leaf(self, link: Link) -> [Record] { page.decode_leaf(@page(link.page)) else [] }

pub spec fn Image.directory(self, link: Link) -> [Link] {
  page.decode_directory(@page(link.page)) else []
}

// A record is stored under a link if it's in a leaf, and each link on the way there covers its key.
pub spec fn Image.holds(self, link: Link, record: Record) -> Bool {
  decreases link.height

  link.prefix.covers(record.key)
    and if link.height == 0 {
      @leaf(link).has(record)
    } else {
      any child in @directory(link) { child.height < link.height and @holds(child, record) }
    }
}

pub spec fn Image.any_holds(self, links: [Link], record: Record) -> Bool {
  any link in links { @holds(link, record) }
}

pub spec fn Image.tree_holds(self, root: Link?, record: Record) -> Bool {
  root is some(link) and @holds(link, record)
}

// Says whether this page is the link's own, or is anywhere below it.
pub spec fn Image.leads_to(self, link: Link, number: u32) -> Bool {
  decreases link.height

  link.page == number
    or (link.height > 0
      and any child in @directory(link) { child.height < link.height and @leads_to(child, number) })
}

pub spec fn Image.tree_uses(self, root: Link?, number: u32) -> Bool {
  root is some(link) and @leads_to(link, number)
}

// A tree depends only on the pages that it uses. So writes to other pages, however many of them
// reach the disk and however they're torn, leave it as it was.
pub proof fn other_pages_dont_matter(before: Image, after: Image, link: Link, record: Record) {
  require every number: u32 {
    if before.leads_to(link, number) { after.page(number) == before.page(number) }
  }

  decreases link.height
  claim after.holds(link, record) == before.holds(link, record)

  // By induction, there's no child on which the two differ.
  if link.height > 0
      and before.directory(link).first_where(
        child => child.height < link.height
          and after.holds(child, record) != before.holds(child, record)
      ) is some(child) {
    other_pages_dont_matter(before, after, child, record)
  }
}
