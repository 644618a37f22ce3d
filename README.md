# apradix

apradix stores the observations of a wireless survey, and finds them again by hardware address or by
any leading bits of one. An observation is an access point's 48-bit address, a time and a signal
strength. You add them in batches, and a committed batch survives a crash. A long scan can stop
early, and a later run can resume it.

## A first survey

Build the program from the top of this project, and move to a scratch folder:

    stet build -o tmp/apradix && cd tmp && PATH="$PWD:$PATH"

Write a survey with one `ADDRESS TIME SIGNAL` line for each observation, and add it to a store. A
store is a folder, here `city`, and the first `add` creates it.

    $ cat > survey.txt <<END
    f0:9f:c2:00:00:01 1700000003 -70
    00:1a:2b:3c:4d:5e 1700000000 -61
    f0:9f:c2:80:00:00 1700000001 -48
    00:1a:2b:3c:4d:5e 1700000002 -63
    END
    $ apradix add city survey.txt --name north
    committed batch 1: 4 added

Look up one address, and then scan all the addresses that begin with a prefix.

    $ apradix lookup city 00:1a:2b:3c:4d:5e
    00:1a:2b:3c:4d:5e 1700000000 -61
    00:1a:2b:3c:4d:5e 1700000002 -63
    $ apradix scan city f0:9f:c2
    f0:9f:c2:00:00:01 1700000003 -70
    f0:9f:c2:80:00:00 1700000001 -48

Stop a scan after three observations. Its last line has a cursor, which is one long word that says
where it stopped. Give that to `resume` for the rest.

    $ apradix scan city --limit 3 | tee first.txt
    00:1a:2b:3c:4d:5e 1700000000 -61
    00:1a:2b:3c:4d:5e 1700000002 -63
    f0:9f:c2:00:00:01 1700000003 -70
    cursor ...
    $ apradix resume city "$(sed -n 's/^cursor //p' first.txt)"
    f0:9f:c2:80:00:00 1700000001 -48

## Commands

| Command | What it does |
|-|-|
| `add STORE [FILE] [--name NAME]` | It commits the lines of FILE, or of standard input, as one batch. One bad line refuses them all, and so does a last line with no newline. |
| `lookup STORE ADDRESS` | It prints one address's observations, in the order that they were added. |
| `scan STORE [PREFIX]` | It prints the observations under PREFIX, in address order. A prefix is hex digits (`f0:9f:c`), the first bits of some (`f0:9f:c0/18`), or bits (`bits:10110`). |
| `resume STORE CURSOR` | It goes on with a lookup or a scan, and gives the store as it was when that began. A cursor doesn't expire, and can be used again. |
| `batches STORE` | It prints each batch's number, name, count, earliest and latest times, and `kept` or `withdrawn`. |
| `check STORE` | It verifies every page in use, and counts the batches, observations and pages. |
| `withdraw STORE BATCH` | It leaves a batch out of later scans, for good. BATCH is a number or a name. |

`lookup`, `scan` and `resume` take `--limit N`, or `-n N`, and print a cursor if more than N remain.
`lookup` and `scan` take `--batch BATCH`, which keeps them and their cursors to that batch.

The exit code is 1 if a file can't be used, 2 for a bad argument, line, name, batch or cursor, and 3
if the store is damaged.

If `add` or `withdraw` is killed or exits with 1, its work is done whole or not at all. Run it
again, unless it was an `add` with no name, which could then be stored twice. A name makes that
safe, because a later `add` with the same name stores nothing. Given the same observations in the
same order, it prints `already committed`, and otherwise it exits with 2.

A name is 1 to 64 ASCII letters, digits, dots, underscores and hyphens. It begins with a letter or
digit and isn't all digits, and case matters.

## Withdrawing a batch

If a survey turns out to be wrong, withdraw it. **This can't be undone,** and the batch's name can't
be used again.

    $ apradix withdraw city north
    withdrew batch 1: 4 removed
    $ apradix batches city
    1 north 4 1700000000 1700000003 withdrawn

Later lookups and scans leave the batch out, and `--batch` refuses it. But withdrawing doesn't
erase. The observations keep their room in the file, and a scan or a cursor from before still gives
them.

## Backing up

This copies the store `city` to a new folder `backup`, and checks the copy:

    flock city/ sh -c 'mkdir backup && cp -a city/. backup' &&
      sync backup/pages backup/head backup backup/.. && apradix check backup

The store can be in use. The command holds the writers' lock as it copies, so the backup has every
batch and withdrawal up to then. If `backup` already exists, it fails, says so, and leaves that
folder as it was, so give each backup a new name. If it fails otherwise, or is stopped, remove any
folder that it made. This command and the next need `flock`, and GNU's `cp` and `sync`.

## Restoring

This checks `backup`, and only if it's sound, puts the store `city` back as it was then:

    apradix check backup && mkdir -p city &&
      flock city/ cp -a --remove-destination backup/pages backup/head city/ &&
      sync city/pages city/head city city/..

It holds the writers' lock too. So an `add` or a `withdraw` at the same time comes either wholly
before the restore, and is undone by it even though it reported success, or wholly after. A scan
that's already running isn't affected. A reader that starts during the copy may report a damaged or
missing store, so run it again. If the restore fails or is stopped as it copies, run it again before
you use the store.

A restore undoes every withdrawal since the backup. Afterward, **repeat a withdrawal only for a
batch that `batches` lists in the backup itself,** as in `apradix batches backup`. The numbers and
names of later batches can be given out again, so one of those may now mean a good survey.

A copy that has all the batches and withdrawals that a scan began with takes its cursors, whatever
came later. One that lacks any of those observations or withdrawals refuses them with exit code 2,
even if they were added or withdrawn again.

## Limits

- **A survey that's cut between lines looks whole.** Compare the count that `add` prints with the
  one that you expect. A named batch that was cut keeps its name, so withdraw it, and add the whole
  survey under a new one.
- **A batch is held in memory.** Adding ten million observations took about 80 bytes for each with
  random addresses, and 114 with one address.
- **The room on disk depends on the addresses.** Ten million observations took 260 to 730 MB, but
  crafted addresses can take about 600 MB for one million.
- **An open reader makes the file grow,** since no page is reused until it ends. With one stalled
  scan, 100 batches of 1,000 took a store from 65 MB to 494 MB. Later batches reuse that room, but
  it's never given back.
- **A scan reads past other batches, and withdrawn ones,** at about 0.35 s for ten million
  observations. So `--limit` can be slower with `--batch` than without.
- **Writers take turns.** After a long wait for the lock, a writer advises ending the run that holds
  it. Look first, since that may be a healthy backup.
- **A damaged page stops a scan,** but prefixes that avoid that page still read.
- **An old `head` file can pass for the right one.** A writer that exits with 3 leaves both files as
  it found them, so you can put the right one back. But if the pages that it needs are intact, it
  goes ahead, and the later batches and withdrawals are lost for good.
- **Don't copy a store by hard links,** as `cp -al` does. Both stores can be read, but `add` and
  `withdraw` exit with 1 until the other link to `pages` is gone.

Otherwise, ten million observations took about 2 s to add and 2 s to scan. With 50,000 batches, a
small add took 3 to 4 ms and a lookup about 1 ms, which `slow/many_batches.py` measures.

## Earlier versions

Stores and cursors from earlier versions still work, with these exceptions.

- Batches from before the `batches` command aren't listed, and `withdraw` and `--batch` refuse them.
- The first versions gave batches no ids. If one of them added different batches to two copies of a
  store, a cursor from before any batch had an id may be accepted by the wrong copy.
- Versions without `batches` can't read this version's cursors, and report a store that it has added
  to as damaged. A version without `--batch` refuses a cursor that keeps to one batch.

## How it works

A store has two files. `pages` holds a radix tree in 4,096-byte pages, and `head` names its root.
The tree branches on the bits of the address, and then on a serial number that counts the
observations, so one address can fill many pages. Smaller trees in the same file hold the batches'
ids, their catalog and the withdrawals.

A writer, which is `add` or `withdraw`, copies the pages that it changes, syncs the copies, and then
replaces `head` in one step. A cursor holds the next key and names no page, so no split affects it.
To read the code, start at `src/store.stet`.

## What's proved

`stet prove` proves these of the engine, for every input.

- **Prefixes.** A prefix matches just the addresses that begin with its bits.
- **Scans.** A scan gives every matching observation that was stored, and not withdrawn, when it
  began, and no other. Whatever the file holds, they match, come in address order and don't repeat.
- **Cursors.** A scan stops early only at its limit, and only if there's more. Its cursor covers
  just the observations that it hasn't given. No later batch or withdrawal changes which those are,
  or makes the store refuse the cursor.
- **One batch.** With `--batch`, a scan and its cursors keep to the serial numbers that the catalog
  has for that batch. A batch is cataloged with just its own observations' numbers, and no later
  batch uses them. The scan begins only if the batch isn't listed as withdrawn, and is refused as
  withdrawn only if it is.
- **Restores.** A cursor gives nothing unless it has this store's id, and the store has the last
  batch and the last withdrawal that the scan began with, and at least as many observations. If all
  that fits, it isn't refused.
- **Batches.** After an `add` commits, the store holds all that it did before, and each observation
  of the batch, and nothing else. The new ones are numbered in the order that they came.
- **Names.** A batch commits under a name only if no batch has that name, which is then taken for
  good. An `add` with a taken name changes nothing. It counts as already committed only if that
  batch is kept and has the same observations in the same order.
- **Withdrawals.** A withdrawal takes all of the batch that was asked for, and nothing else, out of
  every scan that begins later. Adding a batch undoes no withdrawal. A `withdraw` counts as already
  done only if that batch was withdrawn, and then it changes nothing.
- **Pages in use.** A writer never writes over a page that the last commit uses, even if it's
  stopped partway, and what's stored depends on no other page. It takes old pages as free only after
  a test of the readers' lock has found no reader.
- **Recovery.** Clearing up after an unfinished run cuts off no committed page, and changes nothing
  that the head says. A new head counts every page that there was or that its writer wrote.
- **Order.** A writer builds on the head that it read after taking the writers' lock. It syncs its
  new pages, then replaces the head, and only then reports success. One that finds its work already
  done syncs both files and their folder before it says so.
- **Damage and hard links.** A writer that reports damage, or finds that `pages` has a second hard
  link when its turn comes, has written no page, cut nothing off and saved no head.
- **Formats.** A page, a head and a cursor each read back as they were written.

## What's only tested

`stet test --scripts` tests the rest. It also runs the examples above, and the commands for backing
up and restoring, as they're shown.

- **Only tests show that a valid command succeeds.** Most of the proved rules say what's true if it
  does. Tests compare adds, retries, withdrawals, listings and scans with plain lists, on pages of
  as few as two entries. They also cover where pages split, and which batches are refused as unknown
  or too old.
- **The command around the engine is only tested.** That's reading lines and options, handing them
  to the engine, all that's printed, the exit codes, and all of `batches` and `check`.
- **Surviving crashes, and other runs, is only tested.** Each proof is about one run, and takes the
  file to agree with that run's reads and writes. Tests kill a writer, cut the power, fail the disk
  or replace the store at each file operation, and run commands in pairs.
- **Only tests show that damage is noticed.** That rests on checksums, which are checked on every
  read. Tests damage each byte of a store, and check that a writer meets the damage in its way
  before it changes anything. To the proofs, "stored" means that the head leads to it, so they say
  nothing of what a wrong head has lost.
- **Only tests show that a copy which has gone its own way refuses a cursor.** The proofs know a
  batch or a withdrawal by its random 64-bit id, and that two copies never pick the same one rests
  on chance.
- **Only tests show that a scan leaves out none of a batch that's listed as kept.** That rests on
  the two records of each withdrawal agreeing, which `check` verifies.
- **Only tests show that earlier versions' stores and cursors still read.**

The proofs rely on three things that are checked on every read: a page is in order, a batch's entry
is well formed, and no withdrawn batches overlap. They also believe the head's count of observations
and its last withdrawal, which a writer is proved to keep right. If someone forges a count with a
good checksum, `check` reports it, but a scan may leave observations out, and `add` may stop with
exit code 101.
