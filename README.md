# apradix

A crash-safe store for wireless signal observations, indexed by 48-bit hardware address in a paged
radix tree. It has bit-prefix scans, and cursors that a later run can resume.

## Using it

Build it with `stet build -o tmp/apradix`, and put that on your PATH.

    $ cat > survey.txt <<END
    f0:9f:c2:00:00:01 1700000003 -70
    00:1a:2b:3c:4d:5e 1700000000 -61
    f0:9f:c2:80:00:00 1700000001 -48
    00:1a:2b:3c:4d:5e 1700000002 -63
    END
    $ apradix add city survey.txt
    committed batch 1: 4 added
    $ apradix lookup city 00:1a:2b:3c:4d:5e
    00:1a:2b:3c:4d:5e 1700000000 -61
    00:1a:2b:3c:4d:5e 1700000002 -63
    $ apradix scan city f0:9f:c2:80/25
    f0:9f:c2:80:00:00 1700000001 -48
    $ cursor=$(apradix scan city --limit 3 | sed -n 's/^cursor //p')
    $ apradix resume city "$cursor"
    f0:9f:c2:80:00:00 1700000001 -48

| Command | What it does |
|-|-|
| `add STORE [FILE]` | Commits the `ADDRESS TIME SIGNAL` lines of FILE, or of standard input, as one batch. It creates the folder STORE if need be. One bad line refuses the whole batch. |
| `lookup STORE ADDRESS` | Prints one address's observations, in the order that they were added. |
| `scan STORE [PREFIX]` | Prints those whose addresses begin with PREFIX, in address order. A prefix is hex digits (`f0:9f:c`), the first bits of some (`f0:9f:c0/18`), or bits (`bits:10110`). |
| `resume STORE CURSOR` | Goes on with a lookup or a scan. It doesn't see what was added after that began. |
| `check STORE` | Verifies every page in use, and prints the counts of batches, observations and pages. |

`lookup`, `scan` and `resume` take `--limit N`. If more than N remain, the last line is
`cursor CURSOR`. A cursor doesn't expire, and can be used more than once.

The exit code is 1 if a file can't be used, 2 for a bad argument, line or cursor, and 3 if the store
is damaged. If `add` is killed or exits with 1, its batch is stored whole or not at all, and the
counts from `check` say which.

## How it works

A store has two files. `pages` holds the tree in 4,096-byte pages, and `head` names its root.

- **The tree** branches on the bits of the address, and then on those of a serial number, so one
  address can fill many pages. A full page splits at the first bit where its entries differ.
- **A batch** copies the pages that it changes, syncs them, and then replaces `head` atomically.
  There's no log to replay. The next batch reuses the old pages, unless a reader is open.
- **A cursor** holds the next key and the count of observations when the scan began, and no page.
- **Writers** take turns. Readers see one commit, and don't hold up a writer.

Ten million observations took about 2 s to add and 2 s to scan, and 260 to 390 MB on disk. A lookup
reads four pages at that size, and a batch of 1,000 takes about 20 ms. A batch is held in memory, at
up to 80 bytes an observation. Each batch also reads the tree's directory pages, to find free ones.

## What's proved

- A prefix covers just the keys that begin with its bits.
- A scan passes on only records that match its prefix and are numbered below the store's count when
  it began. They come in address order and none comes twice, whatever the file holds. That it leaves
  none out, and that each batch takes the next serial numbers, is only tested.
- The cursor that a scan hands back excludes all that the scan passed on, and covers just the scan's
  matches from the place where it stopped. It reads back unchanged from its text.
- The head is replaced only after the new pages are synced, and a batch is reported only after that.
- A page is written only where the allocator has no page in use. Finding the pages that are in use,
  by walking the tree, is only tested.

## What's only tested, or checked as it runs

- Inserting, splitting and scanning, whole or in pieces with batches between them, are compared
  with a plain list, on pages of as few as two entries. The page layout and the text formats have
  round-trip tests.
- Batches are all or nothing under a simulated kill, power loss or disk error at each file
  operation, and under real kills. Pairs of commands are run at the same time.
- A page's checksum is checked on every read, and its order on every read and write. The head and
  each cursor have a checksum too.
