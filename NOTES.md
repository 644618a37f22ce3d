# Notes

## Open questions about the spec

None.

## Rules that must always hold

1. A batch that I was told is committed is never lost, whenever a later run is killed.
2. A batch is stored whole or not at all, even if the run dies halfway through a split.
3. A scan gives me every observation that matches its prefix and no other, in address order.
4. Resuming a cursor never skips or repeats an observation that was there when the scan began,
   however the pages have split since, and wherever the scan stopped.
5. Runs at the same time never lose each other's batches, and a scan never sees part of one.
6. A damaged file or cursor gets an error, and never a wrong answer.
7. A store or a cursor that an earlier version saved still reads.
8. A line that was cut short is never stored.
9. An add never harms another store, or one that it reports as damaged.
10. A cursor gives just the rest of its own scan, or is refused.

## Other rules

- Identical observations are separate entries, so adding a batch again stores it again.
- Time and signal have no fixed unit. A time is a signed 64-bit whole number, and a signal strength
  is a signed 16-bit one.
- An address is 12 hex digits in either case, with `:` or `-` after each pair or with no separators.
  It's printed in lower case with colons.
- In a prefix such as `ff/3`, the bits past the length are ignored, and a length beyond the digits
  given is refused.
- Blank lines in a batch are skipped. An empty batch commits, and gets a number.
- A lookup or a scan that finds nothing prints nothing, and exits with 0.
- `--limit 0` prints only a cursor, which fixes the start of a scan for later. If nothing matches,
  there's no cursor either.
- A cursor is refused by another store. A copy of its own that lacks only empty batches takes it.
- A store can be renamed or replaced while it's in use. A run keeps to the folder that it has
  opened, and an `add` opens the one that has the name when its turn comes.
- The store's folder may be reached through a symbolic link, but `head` and `pages` can't be
  symbolic links. A second hard link to `head` alone is harmless, and is allowed.
- If `add` commits but can't print, it says so on standard error and exits with 0.
- A scan that meets a damaged page has already printed the observations before it. It then exits
  with 3, and prints no cursor.
- If a page goes bad after `add` has checked it and begun to write, `add` exits with 1 and not 3,
  and says that the file has changed.
- A batch that fails or is killed keeps its room on the disk until the next `add`,
  even an empty one.
- Otherwise the file of pages never shrinks. It holds at most 2^32 pages, which is 16 TiB.
