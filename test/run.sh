#!/bin/sh
# Drives the built program, $PROGRAM, on a real disk, and compares it with sort and grep.
set -eu

for batch in 1 2 3; do
  awk -v batch=$batch 'BEGIN {
    srand(batch)
    for (i = 0; i < 20000; i++)
      printf "%02x:1a:2b:00:%02x:%02x %d %d\n", rand() * 256, rand() * 2, rand() * 4, i, -rand() * 90
  }' > batch
  "$PROGRAM" add store batch | grep -qx "committed batch $batch: 20000 added"
  cat batch >> added
done

LC_ALL=C sort -s -k1,1 added > expected
"$PROGRAM" scan store | cmp - expected

"$PROGRAM" scan store bits:101 > found
grep '^[ab]' expected | cmp - found

"$PROGRAM" lookup store 7f:1a:2b:00:01:03 > found
grep '^7f:1a:2b:00:01:03 ' expected | cmp - found

# A scan in pieces, with pages splitting between them, gives what was there when it began.
"$PROGRAM" scan store --limit 7001 > piece
grep -v '^cursor ' piece > pieces
while cursor=$(sed -n 's/^cursor //p' piece) && [ -n "$cursor" ]; do
  "$PROGRAM" add store batch > /dev/null
  "$PROGRAM" resume store "$cursor" --limit 7001 > piece
  grep -v '^cursor ' piece >> pieces
done
cmp pieces expected

# Output that can't be written is an error like any other.
for command in scan batches check; do
  code=0
  "$PROGRAM" $command store > /dev/full 2> error || code=$?
  echo "$code $(cat error)" | grep -x '1 apradix: "standard output": the disk is full'
done

# A copy by hard links can be read, but neither store is changed until it's gone.
cp -al store linked
for name in store linked; do
  code=0
  "$PROGRAM" add $name batch 2> error || code=$?
  echo "$code $(cat error)" | grep '^1 .*another hard link'
  code=0
  "$PROGRAM" withdraw $name 1 2> error || code=$?
  echo "$code $(cat error)" | grep '^1 .*another hard link'
  "$PROGRAM" check $name > /dev/null
done
rm -r linked

# Two copies go their own ways, for long enough that the cursor's batch leaves the head. They end
# with the same observations but one, and only the copy that has that one takes the cursor.
cp -r store backup
echo '00:00:00:00:00:07 7 -50' | "$PROGRAM" add store > /dev/null
echo '00:00:00:00:00:09 9 -50' | "$PROGRAM" add backup > /dev/null
"$PROGRAM" scan store > expected
cursor=$("$PROGRAM" scan store --limit 0 | sed 's/^cursor //')
for time in $(seq 200); do
  for name in store backup; do
    echo "00:00:00:00:00:01 $time -50" | "$PROGRAM" add $name > /dev/null
  done
done

"$PROGRAM" resume store "$cursor" | cmp - expected
code=0
"$PROGRAM" resume backup "$cursor" > found 2> error || code=$?
echo "$code $(cat found error)" | grep '^2 apradix: .*this store lacks$'

# With no store, a withdrawal creates nothing.
code=0
"$PROGRAM" withdraw missing 1 2> error || code=$?
echo "$code $(cat error)" | grep '^1 .*no store'
[ ! -e missing ]
