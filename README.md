# apradix

A crash-safe store for wireless signal observations, indexed by 48-bit hardware address in a paged
radix tree. It has bit-prefix scans, and cursors that a later run can resume. A batch can be named,
so that it's safe to add again. It can be scanned alone, and a wrong one can be withdrawn.

## Using it

Build it with `stet build -o tmp/apradix`, and put that on your PATH.

    $ cat > survey.txt <<END
    f0:9f:c2:00:00:01 1700000003 -70
    00:1a:2b:3c:4d:5e 1700000000 -61
    f0:9f:c2:80:00:00 1700000001 -48
    00:1a:2b:3c:4d:5e 1700000002 -63
    END
    $ apradix add city survey.txt --name north
    committed batch 1: 4 added
    $ apradix add city survey.txt --name north
    already committed batch 1: 4 added
    $ apradix lookup city 00:1a:2b:3c:4d:5e
    00:1a:2b:3c:4d:5e 1700000000 -61
    00:1a:2b:3c:4d:5e 1700000002 -63
    $ apradix scan city f0:9f:c2:80/25
    f0:9f:c2:80:00:00 1700000001 -48
    $ apradix scan city f0:9f:c2:00 --batch north
    f0:9f:c2:00:00:01 1700000003 -70
    $ cursor=$(apradix scan city --limit 3 | sed -n 's/^cursor //p')
    $ apradix withdraw city north
    withdrew batch 1: 4 removed
    $ apradix batches city
    1 north 4 1700000000 1700000003 withdrawn
    $ apradix resume city "$cursor"
    f0:9f:c2:80:00:00 1700000001 -48

| Command | What it does |
|-|-|
| `add STORE [FILE] [--name NAME]` | Commits the `ADDRESS TIME SIGNAL` lines of FILE, or of standard input, as one batch. It creates the folder STORE if need be. One bad line refuses the whole batch. |
| `withdraw STORE BATCH` | Leaves the batch with that number or name out of every lookup and scan that begins later. It can't be undone, and is safe to repeat. |
| `lookup STORE ADDRESS [--batch BATCH]` | Prints one address's observations, in the order that they were added. |
| `scan STORE [PREFIX] [--batch BATCH]` | Prints those whose addresses begin with PREFIX, in address order. A prefix is hex digits (`f0:9f:c`), the first bits of some (`f0:9f:c0/18`), or bits (`bits:10110`). |
| `resume STORE CURSOR` | Goes on with a lookup or a scan. It doesn't see what was added after that began, and still gives what was withdrawn after. |
| `batches STORE` | Prints `NUMBER NAME COUNT EARLIEST LATEST STATE` for each batch. STATE is `kept` or `withdrawn`. A missing name, and each time of an empty batch, is `-`. |
| `check STORE` | Verifies every page in use, and prints the counts of batches, observations and pages. It counts a withdrawn batch, but not its observations. |

`lookup`, `scan` and `resume` take `--limit N`. If more than N remain, the last line is
`cursor CURSOR`. A cursor doesn't expire, and can be used more than once.

With `--batch BATCH`, a number or a name, `lookup` and `scan` print only what that batch added. The
limit counts only those lines, and the cursor keeps to the batch, so `resume` takes no `--batch`. An
unknown batch exits with 2. **A withdrawn batch prints nothing,** though `batches` still has its
count.

The exit code is 1 if a file can't be used, 2 for a bad argument, line, name, batch or cursor, and 3
if the store is damaged. If `add` or `withdraw` is killed or exits with 1, its work is done whole or
not at all. Run it again, unless it was an `add` with no name, which could then be stored twice.

A name is 1 to 64 ASCII letters, digits, dots, underscores and hyphens. It begins with a letter or
digit and isn't all digits, and case matters. It's taken for good when its batch commits, and a
later `add` with it stores nothing. Given the same observations in the same order, that prints
`already committed`, which is as firm as `committed`. If they're different, or the batch was
withdrawn, it exits with 2.

**Withdrawing doesn't erase.** The observations stay in the file, a cursor from before still gives
them, and their room is never given back.

Batches that were added before there was a `batches` command aren't listed, and can't be withdrawn
or scanned alone, since nothing records which observations were theirs. `withdraw` and `--batch` say
so, and exit with 2.

Every line of a batch has to end with a newline, unless it's blank. A last line without one may have
been cut short, so it refuses the batch. A cut just after a newline can't be noticed, so compare the
count that `add` prints with the one that you expect.

To back up a store that's in use, hold the writers' lock, as in `flock city cp -r city backup`.
Restore both of its files together. A copy that has all the batches and withdrawals that a scan
began with takes its cursors, whatever came later. One that lacks any of those observations or
withdrawals refuses them with exit code 2, even if they were added or withdrawn again. A backup has
only the names and withdrawals from before it was made, so repeat any later withdrawal after a
restore.

That check uses an id for each batch, which the first versions didn't save. Their stores and cursors
still work. But if one of them added different batches to two copies, a cursor that was taken before
any batch had an id may be accepted by the wrong copy, and give other observations. Once this
version has run `add` on a store, those without `batches` report it as damaged. Nor can they read
its cursors. A version without `--batch` refuses a cursor that keeps to one batch.

An `add` or a `withdraw` that exits with 3 leaves both files as it found them, so you can still put
the right one back. But it doesn't read every page. An old `head` whose trees are intact, as far as
it needs them, can't be told from a killed batch. So it goes ahead, and the later batches and
withdrawals are lost for good.

Don't copy a store by hard links, as `cp -al` does. While `pages` has more than one, both stores can
be read, but `add` and `withdraw` exit with 1 and change neither. Remove the other link, or use a
real copy.

While a reader is open, no page is reused, so each batch makes the file grow. With one stalled scan,
100 batches of 1,000 took a store from 65 MB to 494 MB. Later batches reuse that room, but it's
never given back.

## How it works

A store has two files. `pages` holds the tree in 4,096-byte pages, and `head` names its root.

- **The tree** branches on the bits of the address, and then on those of a serial number, so one
  address can fill many pages. A full page splits at the first bit where its entries differ.
- **A batch** checks the pages that it will change, copies them, syncs the copies, and then replaces
  `head` atomically. There's no log to replay. The next batch reuses the old pages, unless a reader
  is open.
- **A cursor** holds the next key, and the count of observations, the last batch's id and the last
  withdrawal when the scan began. With `--batch`, it also holds that batch's run of serial numbers.
  It names no page.
- **The history** has a random 64-bit id for each batch that isn't empty. The newest are in `head`,
  and the rest in a second tree in `pages`, at about 35 bytes each. `check` counts those pages too.
- **The catalog** has each batch's name, times and run of serial numbers, and an index of the names.
  A retry is compared with the stored observations themselves.
- **A withdrawal** saves its batch's run, its place in the order of withdrawals and a random id, and
  is committed as a batch is. A scan reads the list of runs, and leaves out those that it began
  with. These and the catalog are trees in `pages` too, and take about 130 to 560 bytes a batch.
- **Writers** take turns. Readers see one commit, and don't hold up a writer.

Ten million observations took about 2 s to add and 2 s to scan, and 260 to 730 MB on disk, depending
on how their addresses cluster. A lookup reads four pages at that size, and a batch of 1,000 takes
about 20 ms. A batch is held in memory, at up to about 80 bytes an observation. Each batch also
reads the directory pages, to find free ones. With 50,000 named batches, 1,000 of them withdrawn, a
small add or a withdrawal took 3 to 4 ms, and a lookup or a resume about 1 ms, which
`slow/many_batches.py` measures. A retry takes up to as long as its add did. A scan still has to
read past withdrawn observations, except where one address has many.

With `--batch`, it reads past other batches' in the same way, at about 0.35 s for ten million. So a
whole scan takes no longer than it would without the option. But with `--limit` it can take longer,
since a small batch's next line may be far off, or there may be none.

## What's proved

These hold for every input. Most are about a call that ends without an error, and that valid calls
do so is only tested.

- **Prefixes.** A prefix covers just the keys that begin with its bits.
- **Scans.** A scan passes on every stored record that matches its prefix and any batch, is numbered
  below the store's count when it began and hadn't been withdrawn by then, and no other. If it stops
  early, that's at its limit, and its cursor covers just the matches that it hasn't passed on, of
  which there's at least one. Whatever the file holds, the records match, come in address order and
  don't repeat. A cursor with another store's id, or with a higher count than the store has, is
  refused.
- **One batch.** `--batch` takes the run of serial numbers that the catalog has for that number or
  name. The scan passes on nothing from outside that run, and its cursor keeps to the same one. A
  batch's run has just its own observations, and no later batch changes what's in it, so long as the
  head's count was right. Which batches are refused, and with what message, is only tested.
- **Restores.** A cursor names the last batch and the last withdrawal that its scan began with, and
  so does the one for the rest. A scan passes nothing on unless the store has both. A cursor whose
  store id, count, batch and withdrawal all fit isn't refused. A batch or a withdrawal drops none
  that came before, and adds only itself.
- **Batches.** After a batch, the tree holds all that it did before, and each observation of the
  batch, and nothing else. They take the next serial numbers, in the order that they came, and the
  head's count rises to match. So a batch changes nothing that an earlier cursor covers.
- **Names.** A named batch is committed only if no batch in the head that it builds on has that
  name. The head that commits it takes the name, and no later batch or withdrawal frees one. An
  `add` that's refused for its name, or is a repeat, writes, cuts and saves nothing. It's a repeat
  only if that batch is kept and has just those observations in that order, and both files and their
  folder are synced first.
- **Withdrawals.** A batch is cataloged with the run of serial numbers that its observations took.
  `withdraw` takes the run of the batch with that number or name. A scan that begins later leaves
  out all of that run, and nothing else that it wouldn't have. A cursor that the store took before
  is still taken, and leaves out just what it did. A batch changes no withdrawal. A `withdraw` is a
  repeat only if its batch was withdrawn, and then it syncs as above and changes nothing.
- **Pages in use.** The walk for free pages finds just those that the committed trees don't use. A
  batch or a withdrawal writes over no committed page, even if it's stopped partway, and writes no
  page twice. What a tree holds depends on no other page.
- **Recovery.** A writer, which is `add` or `withdraw`, first cuts off only pages that the head
  doesn't count, and saves the head just as it found it. Its own head counts every earlier page, and
  each that it wrote.
- **Damage.** A writer that reports damage has written no page, cut nothing off and saved no head.
  Damage that it meets only after that is reported as a file that has changed, with exit code 1.
- **Hard links.** A writer writes, cuts and saves nothing if, once it has the writers' lock, it
  finds that `pages` has a second hard link.
- **Order.** A writer builds on the head that it read after taking the writers' lock. The head is
  replaced only after the new pages are synced, and its work is reported only after that. Pages are
  freed only after a test of the readers' lock has found no reader.
- **Formats.** A page, a head and a cursor each read back as they were written.

### Where the proofs stop

- **Each is about one call.** Those about a tree take the file to be one string of bytes that agrees
  with that call's reads and writes, and `src/image.stet` says what such bytes hold. That the next
  run finds those bytes, and that no other run changes a reader's pages, rests on the disk, the
  syncs and the locks, and is only tested.
- **"Stored" means reachable from the head,** by links whose prefixes cover the record's key. It's
  proved that a batch stores its records so. That damage to them is noticed rests on the checksums.
- **An id stands for its batch and all those before it.** That two copies don't give different
  batches one id rests on chance, and the same goes for withdrawals. That ids are random, and so
  that a copy which lacks an observation or a withdrawal refuses the cursor, is only tested.
- **Withdrawals are taken to be in order:** the head's last one is stored, and none after it. It's
  proved that a new store is so, and that each withdrawal keeps it so.
- **The head's count is believed.** If someone writes a wrong one with a good checksum, `check`
  reports it, but a scan may leave records out, and `add` may stop with exit code 101.
- **They begin and end at the engine.** Reading lines, addresses, prefixes and names, and turning a
  record into a printed line, are only tested. So are `batches` and `check`.

## What's only tested, or checked as it runs

- A page's order is checked on every read and write, and the proofs rely on that check. That a batch
  never trips it, and where pages split, is only tested.
- Each read of a batch's entry checks that it's just what that batch would be written as, and each
  scan checks that no withdrawn runs overlap. The proofs rely on both.
- Names, retries, withdrawals, listings and scans, of all batches or of one, are compared with plain
  lists, with cursors and open readers from before and after each withdrawal.
- A page's checksum is checked on every read. The head and each cursor have a checksum too. Tests
  damage each byte of a store, and build bad trees and heads whose checksums are good.
- That `add` meets all the damage in its way before it changes anything, and that it doesn't create
  a missing `pages`, is tested on generated stores with each page damaged in turn or a file gone.
  `withdraw` and a named `add` are tested so on one store.
- Inserting, splitting and scanning, whole or in pieces with batches between them, are compared
  with a plain list, on pages of as few as two entries and at both ends of the address range.
- Batches and withdrawals are all or nothing, and a retry finishes them just once, under a simulated
  kill, power loss or disk error at each file operation, and under real kills. Pairs of commands are
  run at the same time.
- A store is replaced by another at each file operation of `add`, `withdraw`, `scan` and `check`,
  and is copied by hard links at each one of `add`. A batch that fails, as on a full disk, takes no
  room from the next.
- Copies of a store are added to, withdrawn from and restored at random, and each cursor is tried on
  each copy.
- A batch is cut short at each of its bytes, and no part of a line is stored.
- Two stores (in `src/golden/`) and three cursors that earlier versions saved still read, and two
  more cursors are still spelled as they were. Never make them again to get a test to pass.
