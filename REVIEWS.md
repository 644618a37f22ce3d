# Reviews

## 2027-01-06, of commit 7e7873b

**No bug was found.** Some gaps could still hurt a user, and are listed for the owner.

### What was tried, on the built program

- 80,500 random commands on 161 stores, compared with a plain list: adds, retries, withdrawals,
  prefixes of any length, `--batch`, limits, old cursors, backups and restores. They had the extreme
  addresses, times and signals, and batches that just fill or overflow a page.
- Three writers adding and withdrawing the same names beside a reader, with 880 real kills.
- Each page of a 201-batch store with a bit flipped, swapped for another or cut off, under readers
  and writers. A store overwritten, moved, cut short, removed and added to during a scan.
- Symbolic and hard links, a store inside a store, odd paths, numbers and names, two names with one
  hash, a slow pipe, closed and full streams, and a scan piped into `add` on the same store.
- Stores and cursors from three earlier versions, built from the history.
- Ten million observations in each of six patterns of addresses. No command took over 12 s.

### For the owner to decide

Each of these was seen. README.md and NOTES.md don't mention the first four.

1. **Repeating a withdrawal after a restore can take out a good batch, for good.** Back up after
   batch 1, add a faulty batch 2, and withdraw it. Restore, and add a good survey, which is now
   batch 2. README.md says to "repeat any later withdrawal", and `withdraw STORE 2` withdraws the
   good one. Should it say to do that by name, or before adding anything?
2. **The backup command leaves an old backup if it's run twice.** Run `flock city cp -r city
   backup`, add a batch, and run it again. The new copy goes to `backup/city`, and `scan backup`
   gives the old one with no warning. Should README.md say that `backup` mustn't exist yet?
3. **A pipe that fails between lines commits part of a survey, and takes its name.** With one page
   of a store of 5,000 damaged, `scan bad | add copy --name rescue` printed the scan's error and
   then `committed batch 1: 1524 added`. After `false | add s --name x`, the real upload is refused
   as "different". README.md gives the cut, but not that the name is then lost. Should `add` take an
   expected count?
4. **Crafted addresses take 5.5 GB for ten million,** where README.md measured 260 to 730 MB. Give
   each address 186 observations, and one to each of 30 addresses that differ from it in one bit. A
   real survey is unlikely to do so. Does it matter for uploads from strangers?
5. **A withdrawn batch looks empty to `--batch`.** `batches` prints `1 north 2 1 1 withdrawn`, and
   `scan --batch north` prints nothing and exits with 0, where the ticket asks for COUNT lines.
   NOTES.md asks about this. It also means that a batch withdrawn by mistake, as in 1, can be read
   back only by an earlier cursor. Should it be printed, or refused with a message?
6. **`--batch` with `--limit` is slower than the ticket allows.** For a batch of one among ten
   million, `scan -n 10 --batch 2` took 390 ms, and `scan -n 10` took 2. NOTES.md asks about this.

These limits are in README.md, and are still as it says. Earlier tickets accepted the first three.

- With the `head` from one batch ago put back, `check` passes and `scan` lacks that batch. After
  the next `add`, the right `head` gives only a damaged store.
- Two copies that the first version added `:07` and `:09` to take each other's cursors. `resume`
  gave `:09` in place of `:07`, and exited with 0.
- One stalled scan let 100 batches of 1,000 take a store from 65 MB to 495 MB.
- With a head forged to count 30 of 37 observations, `scan` printed 30, and only `check` complained.

## 2027-01-06, of commit d81ee9a

**No bug was found.** The code is the same as above, so this review looked where that one didn't.
Its gaps still stand.

### What was tried, on the built program

- 5,334 runs of `add`, `withdraw`, `scan`, `resume`, `batches` and `check`, with an error or a kill
  injected at each real system call on a file. Each write was whole or absent, and a retry finished
  it once and left no stray file. No failed sync was reported as success. The only panics came from
  making the system refuse random bytes.
- Input from a terminal, a hung-up terminal, a reset socket and a non-blocking pipe. Non-blocking
  output, low limits on file size and open files, a disk without locks, and kept file modes.
- 6,000 mistyped lines and 6,000 mistyped prefixes, compared with a separate parser. UTF-16, joined
  files, other line endings, and options that are repeated, empty or out of place.
- Four stores of 20,000 batches each, about half of them withdrawn, compared with a plain list.
  Their cursors were resumed a few lines at a time as the stores grew.
- 300 writers queued behind one lock, and 300 races of nine commands on a store that didn't exist.
- All 256 orders in which this version and three earlier ones can add four batches to one store.
- A store of 100 million observations. A lookup took 2 ms, a small add 40 ms and a scan 26 s.

### For the owner to decide

Each of these was seen.

1. **A restore during an `add` can damage the store.** `cp backup/head backup/pages city/`, timed to
   meet an `add`, left a damaged store in 120 of 300 tries. In 76 of those, `add` printed
   `committed`. With `flock city` before the `cp`, none of 300 was damaged. README.md asks for the
   lock only when backing up. Should it ask for it when restoring too?
2. **A repeated option drops its first value, with no warning.** `scan s --batch south --batch
   north` prints only north's lines and exits with 0, so someone who's comparing two radios could
   take it for both. `add --name d --name e` takes only `e`. Should a repeat be refused?
3. **One bad page hides the good ones after it.** With a bit flipped in the first page of a store of
   100,000, `scan` printed nothing and exited with 3, as NOTES.md allows. `scan bits:1` still gave
   50,022 lines. But `scan` and `check` name only "page 0", so rescuing the rest means guessing
   prefixes. Should the message say which addresses are lost?
4. **A writer that waits long advises ending the lock's holder.** Behind a lock that was held for
   65 s, each `add` printed "waiting for the lock on STORE: end the run that has it", and some
   advice about WASI, and then committed. The holder could be a healthy backup. Should it just say
   that it's waiting?
5. **A batch can take more memory than README.md's "up to about 80 bytes an observation".** Adding
   ten million of one address to a store of two took 1,141 MB, where random addresses took 821 MB.
   Should it say 120?
