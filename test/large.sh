#!/bin/sh
# Runs two million observations through each command. Half are of one address.
set -eu

awk 'BEGIN {
  srand(1)
  for (i = 0; i < 1000000; i++) {
    printf "%02x:%02x:%02x:00:00:%02x %d -50\n", rand() * 256, rand() * 256, rand() * 256, i % 256, i
    printf "80:00:00:00:00:00 %d -60\n", i
  }
}' > all

split -l 500000 all batch.
for batch in batch.*; do "$PROGRAM" add store "$batch" > "receipt.$batch" & done
wait

# The four batches ran at once, so each address's observations may be in any batch's order.
"$PROGRAM" check store > summary
grep -qx 'batches 4' summary
grep -qx 'observations 2000000' summary

export LC_ALL=C
"$PROGRAM" scan store > scanned
sort -c -s -k1,1 scanned
sort all > expected
sort scanned | cmp - expected

"$PROGRAM" lookup store 80:00:00:00:00:00 --limit 654321 > piece
sed '$d' piece > found
"$PROGRAM" resume store "$(tail -n 1 piece | cut -d ' ' -f 2)" >> found
grep '^80:00:00:00:00:00 ' scanned | cmp - found

# Each batch comes back alone, in two pieces.
for batch in batch.*; do
  number=$(sed 's/committed batch \([0-9]*\):.*/\1/' "receipt.$batch")
  "$PROGRAM" scan store --batch "$number" --limit 254321 > piece
  sed '$d' piece > found
  "$PROGRAM" resume store "$(tail -n 1 piece | cut -d ' ' -f 2)" >> found
  sort -s -k1,1 "$batch" | cmp - found
done

# One batch of the largest size that README.md gives is stored to its last line.
largest() {
  yes '80:00:00:00:00:00 1 -60' | head -n 9999999
  echo "00:00:00:00:00:01 $1 -50"
}

largest 2 | "$PROGRAM" add whole --name all | grep -qx 'committed batch 1: 10000000 added'
"$PROGRAM" check whole > summary
grep -qx 'observations 10000000' summary
"$PROGRAM" lookup whole 00:00:00:00:00:01 | grep -qx '00:00:00:00:00:01 2 -50'
"$PROGRAM" scan whole --batch all | wc -l | grep -qx ' *10000000'

# A retry of it is compared to its last line too.
largest 2 | "$PROGRAM" add whole --name all | grep -qx 'already committed batch 1: 10000000 added'
code=0
largest 3 | "$PROGRAM" add whole --name all 2> error || code=$?
echo "$code $(cat error)" | grep -q '^2 .*different'

# Withdrawing it writes two pages.
size=$(wc -c < whole/pages)
"$PROGRAM" withdraw whole all | grep -qx 'withdrew batch 1: 10000000 removed'
[ "$(wc -c < whole/pages)" -eq $((size + 2 * 4096)) ]
"$PROGRAM" scan whole > scanned
[ ! -s scanned ]
code=0
"$PROGRAM" scan whole --batch all > scanned 2> error || code=$?
[ "$code $(cat scanned error)" = '2 apradix: that batch was withdrawn' ]
"$PROGRAM" batches whole | grep -qx '1 all 10000000 1 2 withdrawn'
"$PROGRAM" check whole > summary
grep -qx 'observations 0' summary
