# Notes

## Open questions about the spec

- **Is an observation that is added twice one entry or two?** Two. A beacon can be heard twice in
  one second at one strength, and dropping either would lose data. So adding a batch again after
  it has committed stores it again.
- **What are the units of time and signal strength?** The engine doesn't interpret either. A time
  is a signed 64-bit whole number, such as Unix seconds or microseconds, and a signal strength is
  a signed 16-bit one, such as dBm.

## Rules that must always hold

1. A batch that I was told is committed is never lost, whenever a later run is killed.
2. A batch is stored whole or not at all, even if the run dies halfway through a split.
3. A scan gives me every observation that matches its prefix and no other, in address order.
4. Resuming a cursor never skips or repeats an observation that was there when the scan began,
   however the pages have split since, and wherever the scan stopped.
5. Runs at the same time never lose each other's batches, and a scan never sees part of one.
6. A damaged file or cursor gets an error, and never a wrong answer.
