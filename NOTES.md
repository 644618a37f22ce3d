# Notes

## Open questions about the spec

- **Is an observation that is added twice one entry or two?** Two. A beacon can be heard twice in
  one second at one strength, and dropping either would lose data. So adding a batch again after
  it has committed stores it again.
- **What are the units of time and signal strength?** The engine doesn't interpret either. A time
  is a signed 64-bit whole number, such as Unix seconds or microseconds, and a signal strength is
  a signed 16-bit one, such as dBm.
- **Should a cursor notice that its store was restored from a backup, and then added to?** It
  doesn't. Once the restored store has as many observations as the cursor began with, `resume`
  prints newer ones in place of those that were lost, and exits with 0. Refusing it would take a
  saved id for each batch, and so a new format for heads and cursors.
- **May an open reader make the file grow without limit?** It does. With one stalled scan, 100
  batches of 1,000 took a store from 65 MB to 494 MB. Later batches reuse that room, but it's never
  given back. Limiting it would take a record of which commit each reader has.

## Rules that must always hold

1. A batch that I was told is committed is never lost, whenever a later run is killed.
2. A batch is stored whole or not at all, even if the run dies halfway through a split.
3. A scan gives me every observation that matches its prefix and no other, in address order.
4. Resuming a cursor never skips or repeats an observation that was there when the scan began,
   however the pages have split since, and wherever the scan stopped.
5. Runs at the same time never lose each other's batches, and a scan never sees part of one.
6. A damaged file or cursor gets an error, and never a wrong answer.
7. A store or a cursor that an earlier version saved still reads.
8. A line that was cut short is never stored.
9. An add never harms another store, or one that it reports as damaged.

## Other rules

- An address is 12 hex digits in either case, with `:` or `-` after each pair or with no separators.
  It's printed in lower case with colons.
- In a prefix such as `ff/3`, the bits past the length are ignored, and a length beyond the digits
  given is refused.
- Blank lines in a batch are skipped. An empty batch commits, and gets a number.
- A lookup or a scan that finds nothing prints nothing, and exits with 0.
- `--limit 0` prints only a cursor, which fixes the start of a scan for later. If nothing matches,
  there's no cursor either.
- A cursor is refused by another store, and by a copy of its own with fewer observations than it
  began with. A copy of a store counts as the same store.
- A store can be renamed or replaced while it's in use. A run keeps to the folder that it has
  opened, and an `add` opens the one that has the name when its turn comes.
- The store's folder may be reached through a symbolic link, but `head` and `pages` can't be
  symbolic links. A second hard link to `head` alone is harmless, and is allowed.
- If `add` commits but can't print, it says so on standard error and exits with 0.
- A scan that meets a damaged page has already printed the observations before it. It then exits
  with 3, and prints no cursor.
- If a page goes bad after `add` has checked it and begun to write, `add` exits with 1 and not 3,
  and says that the file has changed.
- A batch that fails or is killed keeps its room on the disk until the next `add`,
  even an empty one.
- Otherwise the file of pages never shrinks, and while a reader is open each batch grows it. It
  holds at most 2^32 pages, which is 16 TiB.
