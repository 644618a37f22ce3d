# apradix

A crash-safe store for wireless signal observations, indexed by 48-bit hardware address in a paged
radix tree. It has bit-prefix scans, and cursors that a later run can resume. A batch can be named,
so that it's safe to add again. It can be scanned alone, and a wrong one can be withdrawn.

## Using it

Build it with `stet build -o tmp/apradix`, and put that on your PATH.

    $ cat > survey.txt <<END
    f0:9f:c2:00:00:01 1700000003 -70
    00:1a:2b:3c:4d:5e 1700000000 -61
    f0:9f:c2:80:00:00 1700000001 -48
    00:1a:2b:3c:4d:5e 1700000002 -63
    END
    $ apradix add city survey.txt --name north
    committed batch 1: 4 added
    $ apradix add city survey.txt --name north
    already committed batch 1: 4 added
    $ apradix lookup city 00:1a:2b:3c:4d:5e
    00:1a:2b:3c:4d:5e 1700000000 -61
    00:1a:2b:3c:4d:5e 1700000002 -63
    $ apradix scan city f0:9f:c2:80/25
    f0:9f:c2:80:00:00 1700000001 -48
    $ apradix scan city f0:9f:c2:00 --batch north
    f0:9f:c2:00:00:01 1700000003 -70
    $ cursor=$(apradix scan city --limit 3 | sed -n 's/^cursor //p')
    $ apradix withdraw city north
    withdrew batch 1: 4 removed
    $ apradix batches city
    1 north 4 1700000000 1700000003 withdrawn
    $ apradix resume city "$cursor"
    f0:9f:c2:80:00:00 1700000001 -48

| Command | What it does |
|-|-|
| `add STORE [FILE] [--name NAME]` | Commits the `ADDRESS TIME SIGNAL` lines of FILE, or of standard input, as one batch. It creates the folder STORE if need be. One bad line refuses the whole batch. |
| `withdraw STORE BATCH` | Leaves the batch with that number or name out of every lookup and scan that begins later. It can't be undone, and is safe to repeat. |
| `lookup STORE ADDRESS [--batch BATCH]` | Prints one address's observations, in the order that they were added. |
| `scan STORE [PREFIX] [--batch BATCH]` | Prints those whose addresses begin with PREFIX, in address order. A prefix is hex digits (`f0:9f:c`), the first bits of some (`f0:9f:c0/18`), or bits (`bits:10110`). |
| `resume STORE CURSOR` | Goes on with a lookup or a scan. It doesn't see what was added after that began, and still gives what was withdrawn after. |
| `batches STORE` | Prints `NUMBER NAME COUNT EARLIEST LATEST STATE` for each batch. STATE is `kept` or `withdrawn`. A missing name, and each time of an empty batch, is `-`. |
| `check STORE` | Verifies every page in use, and prints the counts of batches, observations and pages. It counts a withdrawn batch, but not its observations. |

`lookup`, `scan` and `resume` take `--limit N`. If more than N remain, the last line is
`cursor CURSOR`. A cursor doesn't expire, and can be used more than once.

With `--batch BATCH`, a number or a name, `lookup` and `scan` print only what that batch added. The
limit counts only those lines, and the cursor keeps to the batch, so `resume` takes no `--batch`. An
unknown batch exits with 2. So does a withdrawn one, even if it's empty, and the message says that
it was withdrawn. A scan that began before the withdrawal still finishes, and so do its cursors.

`--batch`, `--name` and `--limit` (or `-n`) can each be given only once. A repeat, even with the
same value, exits with 2 and does nothing.

The exit code is 1 if a file can't be used, 2 for a bad argument, line, name, batch or cursor, and 3
if the store is damaged. If `add` or `withdraw` is killed or exits with 1, its work is done whole or
not at all. Run it again, unless it was an `add` with no name, which could then be stored twice.

A name is 1 to 64 ASCII letters, digits, dots, underscores and hyphens. It begins with a letter or
digit and isn't all digits, and case matters. It's taken for good when its batch commits, and a
later `add` with it stores nothing. Given the same observations in the same order, that prints
`already committed`, which is as firm as `committed`. If they're different, or the batch was
withdrawn, it exits with 2.

**Withdrawing doesn't erase.** The observations stay in the file, a cursor from before still gives
them, and their room is never given back.

Batches that were added before there was a `batches` command aren't listed, and can't be withdrawn
or scanned alone, since nothing records which observations were theirs. `withdraw` and `--batch` say
so, and exit with 2.

Every line of a batch has to end with a newline, unless it's blank. A last line without one may have
been cut short, so it refuses the batch. A cut just after a newline can't be noticed, so compare the
count that `add` prints with the one that you expect.

An `add` or a `withdraw` that exits with 3 leaves both files as it found them, so you can still put
the right one back. But it doesn't read every page. An old `head` whose trees are intact, as far as
it needs them, can't be told from a killed batch. So it goes ahead, and the later batches and
withdrawals are lost for good.

Don't copy a store by hard links, as `cp -al` does. While `pages` has more than one, both stores can
be read, but `add` and `withdraw` exit with 1 and change neither. Remove the other link, or use a
real copy.

While a reader is open, no page is reused, so each batch makes the file grow. With one stalled scan,
100 batches of 1,000 took a store from 65 MB to 494 MB. Later batches reuse that room, but it's
never given back.

## Backing up

This copies the store `city` to a new folder `backup`, and checks the copy:

    flock city/ sh -c 'mkdir backup && cp -a city/. backup' &&
      sync backup/pages backup/head backup backup/.. && apradix check backup

The store can be in use. The command holds the writers' lock as it copies, so the backup has every
batch and withdrawal up to then. If `backup` already exists, it fails, says so, and leaves that
folder as it was, so give each backup a new name. If it fails otherwise, or is stopped, remove any
folder that it made. This command and the next need `flock`, and GNU's `cp` and `sync`.

## Restoring

This checks `backup`, and only if it's sound, puts the store `city` back as it was then:

    apradix check backup && mkdir -p city &&
      flock city/ cp -a --remove-destination backup/pages backup/head city/ &&
      sync city/pages city/head city city/..

It holds the writers' lock too. So an `add` or a `withdraw` at the same time comes either wholly
before the restore, and is undone by it even though it reported success, or wholly after. A scan
that's already running isn't affected. A reader that starts during the copy may report a damaged or
missing store, so run it again. If the restore fails or is stopped as it copies, run it again before
you use the store.

A restore undoes every withdrawal since the backup. Afterward, **repeat a withdrawal only for a
batch that `batches` lists in the backup itself,** as in `apradix batches backup`. The numbers and
names of later batches can be given out again, so one of those may now mean a good survey.

A copy that has all the batches and withdrawals that a scan began with takes its cursors, whatever
came later. One that lacks any of those observations or withdrawals refuses them with exit code 2,
even if they were added or withdrawn again.

That rests on an id for each batch, which the first versions didn't save. Their stores and cursors
still work. But if one of them added different batches to two copies, a cursor that was taken before
any batch had an id may be accepted by the wrong copy, and give other observations. Once this
version has run `add` on a store, those without `batches` report it as damaged. Nor can they read
its cursors. A version without `--batch` refuses a cursor that keeps to one batch.

## How it works

A store has two files. `pages` holds the tree in 4,096-byte pages, and `head` names its root.

- **The tree** branches on the bits of the address, and then on those of a serial number, so one
  address can fill many pages. A full page splits at the first bit where its entries differ.
- **A batch** checks the pages that it will change, copies them, syncs the copies, and then replaces
  `head` atomically. There's no log to replay. The next batch reuses the old pages, unless a reader
  is open.
- **A cursor** holds the next key, and the count of observations, the last batch's id and the last
  withdrawal when the scan began. With `--batch`, it also holds that batch's run of serial numbers.
  It names no page.
- **The history** has a random 64-bit id for each batch that isn't empty. The newest are in `head`,
  and the rest in a second tree in `pages`, at about 35 bytes each. `check` counts those pages too.
- **The catalog** has each batch's name, times and run of serial numbers, and an index of the names.
  A retry is compared with the stored observations themselves.
- **A withdrawal** saves its batch's run, its place in the order of withdrawals and a random id, and
  is committed as a batch is. A scan reads the list of runs, and leaves out those that it began
  with. These and the catalog are trees in `pages` too, and take about 130 to 560 bytes a batch.
- **Writers** take turns. Readers see one commit, and don't hold up a writer.

Ten million observations took about 2 s to add and 2 s to scan, and 260 to 730 MB on disk, depending
on how their addresses cluster. A lookup reads four pages at that size, and a batch of 1,000 takes
about 20 ms. A batch is held in memory, at up to about 80 bytes an observation. Each batch also
reads the directory pages, to find free ones. With 50,000 named batches, 1,000 of them withdrawn, a
small add or a withdrawal took 3 to 4 ms, and a lookup or a resume about 1 ms, which
`slow/many_batches.py` measures. A retry takes up to as long as its add did. A scan still has to
read past withdrawn observations, except where one address has many.

With `--batch`, it reads past other batches' in the same way, at about 0.35 s for ten million. So a
whole scan takes no longer than it would without the option. But with `--limit` it can take longer,
since a small batch's next line may be far off, or there may be none.

## What's proved

These hold of the engine for every input, within the limits that follow them. A *writer* is `add` or
`withdraw`.

- **Prefixes.** A prefix matches just the addresses that begin with its bits.
- **Scans.** A scan gives every matching observation that was stored, and not withdrawn, when it
  began, and no other. Whatever the file holds, they match, come in address order and don't repeat.
- **Cursors.** A scan stops early only at its limit, and only if there's more. Its cursor covers
  just the observations that it hasn't given. No later batch or withdrawal changes which those are,
  or makes the store refuse the cursor.
- **One batch.** With `--batch`, a scan and its cursors keep to the serial numbers that the catalog
  has for that batch. A batch is cataloged with just its own observations' numbers, and no later
  batch uses them. The scan begins only if the batch isn't listed as withdrawn, and is refused as
  withdrawn only if it is.
- **Restores.** A cursor gives nothing unless it has this store's id, and the store has the last
  batch and the last withdrawal that the scan began with, and at least as many observations. If all
  that fits, it isn't refused.
- **Batches.** After an `add` commits, the store holds all that it did before, and each observation
  of the batch, and nothing else. The new ones are numbered in the order that they came.
- **Names.** A batch commits under a name only if no batch has that name, which is then taken for
  good. An `add` with a taken name changes nothing. It counts as already committed only if that
  batch is kept and has the same observations in the same order.
- **Withdrawals.** A withdrawal takes all of the batch that was asked for, and nothing else, out of
  every scan that begins later. Adding a batch undoes no withdrawal. A `withdraw` counts as already
  done only if that batch was withdrawn, and then it changes nothing.
- **Pages in use.** A writer never writes over a page that the last commit uses, even if it's
  stopped partway, and what's stored depends on no other page. It takes old pages as free only after
  a test of the readers' lock has found no reader.
- **Recovery.** Clearing up after an unfinished run cuts off no committed page, and changes nothing
  that the head says. A new head counts every page that there was or that its writer wrote.
- **Order.** A writer builds on the head that it read after taking the writers' lock. It syncs its
  new pages, then replaces the head, and only then reports success. One that finds its work already
  done syncs both files and their folder before it says so.
- **Damage and hard links.** A writer that reports damage, or finds that `pages` has a second hard
  link when its turn comes, has written no page, cut nothing off and saved no head.
- **Formats.** A page, a head and a cursor each read back as they were written.

### Where the proofs stop

- **That a valid command succeeds is only tested.** Most of the rules say what's true if it does.
  Which batches `--batch` and `withdraw` refuse as unknown or too old is only tested too.
- **The command around the engine is only tested.** That covers reading lines and arguments, handing
  them to the engine, and printing its answers. It also covers all messages and exit codes, the
  number and count that a writer prints, and all of `batches` and `check`.
- **Each proof is about one run.** It takes the file to agree with that run's reads and writes
  (`src/image.stet`). That a batch survives a kill or a power loss, and that runs at the same time
  don't harm each other, also rests on the disk, the syncs and the locks, and is only tested.
- **That damage is noticed is only tested.** It rests on the checksums. To the proofs, "stored"
  means that the head leads to it, so they say nothing of what a wrong head has lost.
- **That a copy which has gone its own way refuses a cursor is only tested.** The proofs know a
  batch or a withdrawal by its id, and that two copies never pick the same id rests on chance. The
  first versions' batches have no ids, so for those only the count of observations is compared.
- **The head is believed** about its count of observations and which withdrawal was last. It's
  proved that a writer keeps both right if they were. If someone writes a wrong count with a good
  checksum, `check` reports it, but a scan may leave observations out, and `add` may stop with exit
  code 101.

## What's only tested, or checked as it runs

- A page's order is checked on every read and write, and the proofs rely on that check. That a batch
  never trips it, and where pages split, is only tested.
- Each read of a batch's entry checks that it's just what that batch would be written as, and each
  scan checks that no withdrawn runs overlap. The proofs rely on both.
- Names, retries, withdrawals, listings and scans, of all batches or of one, are compared with plain
  lists, with cursors and open readers from before and after each withdrawal.
- That a scan leaves out none of a batch that's listed as kept is tested in that way. It rests on
  the withdrawn runs matching the list of withdrawn batches, which `check` verifies.
- A repeated option is refused. That's tested for each command's options, in each spelling.
- The commands above for backing up and restoring are run as they're shown, by `test/backup.py`,
  beside writers and a scan, and with stores and backups that are missing or damaged.
- A page's checksum is checked on every read. The head and each cursor have a checksum too. Tests
  damage each byte of a store, and build bad trees and heads whose checksums are good.
- That `add` meets all the damage in its way before it changes anything, and that it doesn't create
  a missing `pages`, is tested on generated stores with each page damaged in turn or a file gone.
  `withdraw` and a named `add` are tested so on one store.
- If a page goes bad after `add` has begun to write, it says that the file has changed, and exits
  with 1. That's tested at each file operation.
- Inserting, splitting and scanning, whole or in pieces with batches between them, are compared
  with a plain list, on pages of as few as two entries and at both ends of the address range.
- Batches and withdrawals are all or nothing, and a retry finishes them just once, under a simulated
  kill, power loss or disk error at each file operation, and under real kills. Pairs of commands are
  run at the same time.
- A store is replaced by another at each file operation of `add`, `withdraw`, `scan` and `check`,
  and is copied by hard links at each one of `add`. A batch that fails, as on a full disk, takes no
  room from the next.
- Copies of a store are added to, withdrawn from and restored at random, and each cursor is tried on
  each copy.
- A batch is cut short at each of its bytes, and no part of a line is stored.
- Two stores (in `src/golden/`) and three cursors that earlier versions saved still read, and two
  more cursors are still spelled as they were. Never make them again to get a test to pass.
