# apradix

A crash-safe store for wireless signal observations, indexed by 48-bit hardware address in a paged
radix tree. It has bit-prefix scans, and cursors that a later run can resume.

## Using it

Build it with `stet build -o tmp/apradix`, and put that on your PATH.

    $ cat > survey.txt <<END
    f0:9f:c2:00:00:01 1700000003 -70
    00:1a:2b:3c:4d:5e 1700000000 -61
    f0:9f:c2:80:00:00 1700000001 -48
    00:1a:2b:3c:4d:5e 1700000002 -63
    END
    $ apradix add city survey.txt
    committed batch 1: 4 added
    $ apradix lookup city 00:1a:2b:3c:4d:5e
    00:1a:2b:3c:4d:5e 1700000000 -61
    00:1a:2b:3c:4d:5e 1700000002 -63
    $ apradix scan city f0:9f:c2:80/25
    f0:9f:c2:80:00:00 1700000001 -48
    $ cursor=$(apradix scan city --limit 3 | sed -n 's/^cursor //p')
    $ apradix resume city "$cursor"
    f0:9f:c2:80:00:00 1700000001 -48

| Command | What it does |
|-|-|
| `add STORE [FILE]` | Commits the `ADDRESS TIME SIGNAL` lines of FILE, or of standard input, as one batch. It creates the folder STORE if need be. One bad line refuses the whole batch. |
| `lookup STORE ADDRESS` | Prints one address's observations, in the order that they were added. |
| `scan STORE [PREFIX]` | Prints those whose addresses begin with PREFIX, in address order. A prefix is hex digits (`f0:9f:c`), the first bits of some (`f0:9f:c0/18`), or bits (`bits:10110`). |
| `resume STORE CURSOR` | Goes on with a lookup or a scan. It doesn't see what was added after that began. |
| `check STORE` | Verifies every page in use, and prints the counts of batches, observations and pages. |

`lookup`, `scan` and `resume` take `--limit N`. If more than N remain, the last line is
`cursor CURSOR`. A cursor doesn't expire, and can be used more than once.

The exit code is 1 if a file can't be used, 2 for a bad argument, line or cursor, and 3 if the store
is damaged. If `add` is killed or exits with 1, its batch is stored whole or not at all, and the
counts from `check` say which, unless other batches came meanwhile.

Every line of a batch has to end with a newline, unless it's blank. A last line without one may have
been cut short, so it refuses the batch. A cut just after a newline can't be noticed, so compare the
count that `add` prints with the one that you expect.

To back up a store that's in use, hold the writers' lock, as in `flock city cp -r city backup`.
Restore both of its files together. A copy that has all the batches that a scan began with takes its
cursors, whatever came later. One that lacks any of their observations refuses them with exit code
2, even if the same lines were added again.

That check uses an id for each batch, which earlier versions didn't save. Their stores and cursors
still work. But if an earlier version added different batches to two copies, a cursor that was taken
before any batch had an id may be accepted by the wrong copy, and give other observations. Once this
version has run `add` on a store, earlier ones report it as damaged. Nor can they read a cursor that
has an id.

An `add` that exits with 3 leaves both files as it found them, so you can still put the right one
back. But it doesn't read every page. An old `head` whose tree is intact, as far as the batch needs
it, can't be told from a killed batch. So `add` goes ahead, and the later batches are lost for good.

Don't copy a store by hard links, as `cp -al` does. While `pages` has more than one, both stores can
be read, but `add` exits with 1 and changes neither. Remove the other link, or use a real copy.

While a reader is open, no page is reused, so each batch makes the file grow. With one stalled scan,
100 batches of 1,000 took a store from 65 MB to 494 MB. Later batches reuse that room, but it's
never given back.

## How it works

A store has two files. `pages` holds the tree in 4,096-byte pages, and `head` names its root.

- **The tree** branches on the bits of the address, and then on those of a serial number, so one
  address can fill many pages. A full page splits at the first bit where its entries differ.
- **A batch** checks the pages that it will change, copies them, syncs the copies, and then replaces
  `head` atomically. There's no log to replay. The next batch reuses the old pages, unless a reader
  is open.
- **A cursor** holds the next key, and the count of observations and the last batch's id when the
  scan began. It names no page.
- **The history** has a random 64-bit id for each batch that isn't empty. The newest are in `head`,
  and the rest in a second tree in `pages`, at about 35 bytes each. `check` counts those pages too.
- **Writers** take turns. Readers see one commit, and don't hold up a writer.

Ten million observations took about 2 s to add and 2 s to scan, and 260 to 730 MB on disk, depending
on how their addresses cluster. A lookup reads four pages at that size, and a batch of 1,000 takes
about 20 ms. A batch is held in memory, at up to about 80 bytes an observation. Each batch also
reads the directory pages, to find free ones. With 50,000 batches, a small add, a lookup or a resume
took 1 to 2 ms.

## What's proved

These hold for every input. Most are about a call that ends without an error, and that valid calls
do so is only tested.

- **Prefixes.** A prefix covers just the keys that begin with its bits.
- **Scans.** A scan passes on every stored record that matches its prefix and is numbered below the
  store's count when it began, and no other. If it stops early, that's at its limit, and its cursor
  covers just the matches that it hasn't passed on. Whatever the file holds, the records match, come
  in address order and don't repeat. A cursor with another store's id, or with a higher count than
  the store has, is refused.
- **Restores.** A cursor names the last batch that its scan began with, and so does the one for the
  rest. A scan passes nothing on unless the store's history has that batch. A cursor whose store id,
  count and batch all fit isn't refused. A batch drops nothing from the history, and adds only
  itself.
- **Batches.** After a batch, the tree holds all that it did before, and each observation of the
  batch, and nothing else. They take the next serial numbers, in the order that they came, and the
  head's count rises to match. So a batch changes nothing that an earlier cursor covers.
- **Pages in use.** The walk for free pages finds just those that the committed trees don't use. A
  batch writes over no committed page of either, even if it's stopped partway, and writes no page
  twice. What a tree holds depends on no other page.
- **Recovery.** Before a batch, `add` cuts off only pages that the head doesn't count, and saves the
  head just as it found it. The batch's own head counts every earlier page, and each that it wrote.
- **Damage.** An `add` that reports damage has written no page, cut nothing off and saved no head.
  Damage that it meets only after that is reported as a file that has changed, with exit code 1.
- **Hard links.** `add` writes, cuts and saves nothing if, once it has the writers' lock, it finds
  that `pages` has a second hard link.
- **Order.** A batch builds on the head that it read after taking the writers' lock. The head is
  replaced only after the new pages are synced, and a batch is reported only after that. Pages are
  freed only after a test of the readers' lock has found no reader.
- **Formats.** A page, a head and a cursor each read back as they were written.

### Where the proofs stop

- **Each is about one call.** Those about a tree take the file to be one string of bytes that agrees
  with that call's reads and writes, and `src/image.stet` says what such bytes hold. That the next
  run finds those bytes, and that no other run changes a reader's pages, rests on the disk, the
  syncs and the locks, and is only tested.
- **"Stored" means reachable from the head,** by links whose prefixes cover the record's key. It's
  proved that a batch stores its records so. That damage to them is noticed rests on the checksums.
- **An id stands for its batch and all those before it.** That two copies don't give different
  batches one id rests on chance. That ids are random, and so that a copy which lacks an observation
  refuses the cursor, is only tested.
- **The head's count is believed.** If someone writes a wrong one with a good checksum, `check`
  reports it, but a scan may leave records out, and `add` may stop with exit code 101.
- **They begin and end at the engine.** Reading lines, addresses and prefixes, and turning a record
  into a printed line, are only tested. So is `check`.

## What's only tested, or checked as it runs

- A page's order is checked on every read and write, and the proofs rely on that check. That a batch
  never trips it, and where pages split, is only tested.
- A page's checksum is checked on every read. The head and each cursor have a checksum too. Tests
  damage each byte of a store, and build bad trees and heads whose checksums are good.
- That `add` meets all the damage in its way before it changes anything, and that it doesn't create
  a missing `pages`, is tested on generated stores with each page damaged in turn or a file gone.
- Inserting, splitting and scanning, whole or in pieces with batches between them, are compared
  with a plain list, on pages of as few as two entries and at both ends of the address range.
- Batches are all or nothing under a simulated kill, power loss or disk error at each file
  operation, and under real kills. Pairs of commands are run at the same time.
- A store is replaced by another at each file operation of `add`, `scan` and `check`, and is
  copied by hard links at each one of `add`. A batch that fails, as on a full disk, takes no room
  from the next.
- Copies of a store are added to and restored at random, and each cursor is tried on each copy.
- A batch is cut short at each of its bytes, and no part of a line is stored.
- A store (in `src/golden/`) and two cursors that were saved in format 1 still read. Never make them
  again to get a test to pass.
