# Notes

## Open questions about the spec

None.

## Rules that must always hold

1. A batch that I was told is committed, or already committed, is never lost, whenever a later run
   is killed. Nor is a withdrawal that I was told of.
2. A batch is stored, or withdrawn, whole or not at all, even if the run dies halfway through a
   split.
3. A scan gives me every observation that matches its prefix, is in the batch that I asked for, if
   any, and wasn't withdrawn when it began, and no other, in address order.
4. Resuming a cursor never skips or repeats an observation that was there when the scan began,
   however the pages have split since, and wherever the scan stopped.
5. Runs at the same time never lose each other's batches or withdrawals, and a scan or a listing
   never sees part of one.
6. A damaged file or cursor gets an error, and never a wrong answer.
7. A store or a cursor that an earlier version saved still reads.
8. A line that was cut short is never stored.
9. An add or a withdrawal never harms another store, or one that it reports as damaged.
10. A cursor gives just the rest of its own scan, or is refused.
11. However often I add under one name, one batch at most is stored.
12. A withdrawal takes all of its batch, and nothing else, out of every scan that begins later.
13. A withdrawal changes no scan that had already begun.
14. When I ask for one batch, I never get an observation that another batch added, even on resuming.
15. Without `--batch`, every answer is as it was before that option, cursors included, and as fast.
    The one exception is that a repeated option is refused.
16. Backing up and restoring by README.md's commands, as shown, gives me a sound store with all that
    it had at the backup, whatever writers are running.
17. No option that I give is silently dropped.
18. When a scan or lookup of one batch exits with 0, I have all of that batch's matching
    observations, or a cursor for the rest.

## Other rules

- Identical observations are separate entries, so adding a batch again without a name stores it
  again.
- Time and signal have no fixed unit. A time is a signed 64-bit whole number, and a signal strength
  is a signed 16-bit one.
- An address is 12 hex digits in either case, with `:` or `-` after each pair or with no separators.
  It's printed in lower case with colons.
- In a prefix such as `ff/3`, the bits past the length are ignored, and a length beyond the digits
  given is refused.
- Blank lines in a batch are skipped. An empty batch commits, and gets a number.
- A lookup or a scan that finds nothing prints nothing, and exits with 0, unless its `--batch` is
  refused.
- `--limit 0` prints only a cursor, which fixes the start of a scan for later. If nothing matches,
  there's no cursor either.
- A cursor is refused by another store. A copy of its own that lacks only empty batches takes it,
  even if they have names. One that lacks only the withdrawal of an empty batch refuses it.
- A cursor from a scan of one batch is taken or refused by a copy as any other is. So the copy needs
  all that the store had when the scan began, and not just that batch.
- A command refuses an option that it doesn't take as unknown, and names it as it was typed, even if
  it's repeated.
- A bad name is refused before the batch is read. A BATCH that's neither a number nor a name is
  refused before the store is opened. A batch's number may have leading zeros.
- An `add` with a taken name, and a `withdraw` that's repeated or refused, change neither file. They
  still take their turn, and still refuse a hard-linked store.
- A store can be renamed or replaced while it's in use. A run keeps to the folder that it has
  opened, and a writer opens the one that has the name when its turn comes.
- The store's folder may be reached through a symbolic link, but `head` and `pages` can't be
  symbolic links. A second hard link to `head` alone is harmless, and is allowed.
- If `add` or `withdraw` has done its work, now or earlier, but can't print, it says so on standard
  error and exits with 0.
- A scan that meets a damaged page has already printed the observations before it. It then exits
  with 3, and prints no cursor.
- If a page goes bad after a writer has checked it and begun to write, it exits with 1 and not 3,
  and says that the file has changed.
- A batch that fails or is killed keeps its room on the disk until the next batch, even an empty
  one, or the next withdrawal.
- Otherwise the file of pages never shrinks. It holds at most 2^32 pages, which is 16 TiB.
