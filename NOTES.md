# Notes

## Open questions about the spec

None.

## Rules that must always hold

1. A batch is stored, or withdrawn, whole or not at all, even if the run dies halfway through a
   split. No scan or listing sees part of one.
2. A batch or a withdrawal that I was told is done, or already done, is never lost, whatever runs at
   the same time and whenever a later run is killed.
3. However often I add under one name, one batch at most is stored.
4. A line that was cut short is never stored.
5. A scan or a lookup that exits with 0 gives me just the observations that match it and were stored
   and not withdrawn when it began, in address order, or else the first of them and a cursor for the
   rest. If I ask for one batch, only what that batch added matches. A withdrawal takes out all of
   its batch, and nothing else.
6. A cursor gives just the rest of its own scan, or is refused. Nothing is skipped or repeated,
   wherever the scan stopped, and no later batch, split or withdrawal changes a scan that has begun.
7. A damaged file or cursor gets an error, and never a wrong answer.
8. An add or a withdrawal never harms another store, or one that it reports as damaged.
9. A store or a cursor that an earlier version saved still reads.
10. Backing up and restoring by README.md's commands, as shown, gives me a sound store with all that
    it had at the backup, whatever writers are running.
11. No option that I give is silently dropped.

## Other rules

- Identical observations are separate entries, so adding a batch again without a name stores it
  again.
- Time and signal have no fixed unit. A time is a signed 64-bit whole number, and a signal strength
  is a signed 16-bit one.
- An address is 12 hex digits in either case, with `:` or `-` after each pair or with no separators.
  It's printed in lower case with colons.
- In a prefix such as `ff/3`, the bits past the length are ignored, and a length beyond the digits
  given is refused.
- Blank lines in a batch are skipped, even a last one with no newline. An empty batch commits, and
  gets a number.
- In a listing, a missing name is `-`, and so is each time of an empty batch.
- `check` counts a withdrawn batch, but not its observations. Its counts of pages cover every tree.
- A withdrawal is safe to repeat, and then prints `already withdrew`. An `add` under a withdrawn
  batch's name exits with 2, even with the same observations.
- `--batch` exits with 2 for an unknown batch, and for a withdrawn one even if it's empty, and says
  which. The limit counts only that batch's lines, and `resume` takes no `--batch`.
- A lookup or a scan that finds nothing prints nothing, and exits with 0, unless its `--batch` is
  refused.
- `--limit 0` prints only a cursor, which fixes the start of a scan for later. If nothing matches,
  there's no cursor either.
- A cursor is refused by another store. A copy of its own that lacks only empty batches takes it,
  even if they have names. One that lacks only the withdrawal of an empty batch refuses it.
- A cursor from a scan of one batch is taken or refused by a copy as any other is. So the copy needs
  all that the store had when the scan began, and not just that batch.
- An option that's given twice, even with the same value, exits with 2 and does nothing. But one
  that the command doesn't take is refused as unknown, and named as it was typed.
- A bad name is refused before the batch is read. A BATCH that's neither a number nor a name is
  refused before the store is opened. A batch's number may have leading zeros.
- An `add` with a taken name, and a `withdraw` that's repeated or refused, change neither file. They
  still take their turn, and still refuse a hard-linked store.
- A reader doesn't hold up a writer, or wait for one to finish.
- A store can be renamed or replaced while it's in use. A run keeps to the folder that it has
  opened, and a writer opens the one that has the name when its turn comes.
- The store's folder may be reached through a symbolic link, but `head` and `pages` can't be
  symbolic links. A second hard link to `head` alone is harmless, and is allowed.
- If `add` or `withdraw` has done its work, now or earlier, but can't print, it says so on standard
  error and exits with 0.
- A scan that meets a damaged page has already printed the observations before it. It then exits
  with 3, and prints no cursor.
- If a page goes bad after a writer has checked it and begun to write, it exits with 1 and not 3,
  and says that the file has changed.
- A batch that fails or is killed keeps its room on the disk until the next batch, even an empty
  one, or the next withdrawal.
- Otherwise the file of pages never shrinks. It holds at most 2^32 pages, which is 16 TiB.
