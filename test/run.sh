#!/bin/sh
# Drives the built program, $PROGRAM, on a real disk, and compares it with sort and grep.
set -eu

for batch in 1 2 3; do
  awk -v batch=$batch 'BEGIN {
    srand(batch)
    for (i = 0; i < 20000; i++)
      printf "%02x:1a:2b:00:%02x:%02x %d %d\n", rand() * 256, rand() * 2, rand() * 4, i, -rand() * 90
  }' > batch
  "$PROGRAM" add store batch | grep -qx "committed batch $batch: 20000 added"
  cat batch >> added
done

LC_ALL=C sort -s -k1,1 added > expected
"$PROGRAM" scan store | cmp - expected

"$PROGRAM" scan store bits:101 > found
grep '^[ab]' expected | cmp - found

"$PROGRAM" lookup store 7f:1a:2b:00:01:03 > found
grep '^7f:1a:2b:00:01:03 ' expected | cmp - found

# A scan in pieces, with pages splitting between them, gives what was there when it began.
"$PROGRAM" scan store --limit 7001 > piece
grep -v '^cursor ' piece > pieces
while cursor=$(sed -n 's/^cursor //p' piece) && [ -n "$cursor" ]; do
  "$PROGRAM" add store batch > /dev/null
  "$PROGRAM" resume store "$cursor" --limit 7001 > piece
  grep -v '^cursor ' piece >> pieces
done
cmp pieces expected

# Output that can't be written is an error like any other.
for command in scan check; do
  code=0
  "$PROGRAM" $command store > /dev/full 2> error || code=$?
  echo "$code $(cat error)" | grep -x '1 apradix: "standard output": the disk is full'
done
