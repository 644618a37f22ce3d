#!/bin/sh
# Runs two million observations through each command. Half are of one address.
set -eu

awk 'BEGIN {
  srand(1)
  for (i = 0; i < 1000000; i++) {
    printf "%02x:%02x:%02x:00:00:%02x %d -50\n", rand() * 256, rand() * 256, rand() * 256, i % 256, i
    printf "80:00:00:00:00:00 %d -60\n", i
  }
}' > all

split -l 500000 all batch.
for batch in batch.*; do "$PROGRAM" add store "$batch" > /dev/null & done
wait

# The four batches ran at once, so each address's observations may be in any batch's order.
"$PROGRAM" check store > summary
grep -qx 'batches 4' summary
grep -qx 'observations 2000000' summary

export LC_ALL=C
"$PROGRAM" scan store > scanned
sort -c -s -k1,1 scanned
sort all > expected
sort scanned | cmp - expected

"$PROGRAM" lookup store 80:00:00:00:00:00 --limit 654321 > piece
sed '$d' piece > found
"$PROGRAM" resume store "$(tail -n 1 piece | cut -d ' ' -f 2)" >> found
grep '^80:00:00:00:00:00 ' scanned | cmp - found

# One batch of the largest size that README.md gives is stored to its last line.
{
  yes '80:00:00:00:00:00 1 -60' | head -n 9999999
  echo '00:00:00:00:00:01 2 -50'
} | "$PROGRAM" add whole | grep -qx 'committed batch 1: 10000000 added'
"$PROGRAM" check whole > summary
grep -qx 'observations 10000000' summary
"$PROGRAM" lookup whole 00:00:00:00:00:01 | grep -qx '00:00:00:00:00:01 2 -50'
