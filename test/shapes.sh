#!/bin/sh
# Checks cameras of 10,000 readouts, in several shapes and listed in several orders.
# A check takes about a second at most, and minutes if its time grows with the cube of the count.
set -eu

# Each shape prints its places, as x1 x2 y1 y2.
grid() {
  awk 'BEGIN { for (x = 1; x <= 100; x++) for (y = 1; y <= 100; y++) print x, x, y, y }'
}

# Two chips that are read in stripes, of which one is turned.
turned() {
  awk 'BEGIN {
    for (y = 1; y <= 5000; y++) print 1, 5000, y, y
    for (x = 5001; x <= 10000; x++) print x, x, 1, 5000
  }'
}

# A row and then a column are taken from what's left, so no two places are alike.
nested() {
  awk 'BEGIN { for (i = 1; i <= 5000; i++) { print i, 5000, i, i; print i, i, i + 1, 5001 } }'
}

# Lists the readouts by a key, which is an awk expression of the line's number.
layout() {
  awk "{ print $1, \$0 }" | sort -n | awk '{
    printf "readout r%d DATASEC=[1:%d,1:%d] DETSEC=[%d:%d,%d:%d]\n",
      NR, $3 - $2 + 1, $5 - $4 + 1, $2, $3, $4, $5
  }'
}

for shape in grid turned nested; do
  # Forward, backward, scattered, and each half with its even lines first.
  for key in 'NR' '0 - NR' 'NR * 3571 % 10000' '(NR > 5000) * 20000 + NR % 2 * 10000 + NR'; do
    echo "$shape, by $key"
    $shape | layout "$key" > camera
    timeout 30 "$PROGRAM" check camera > report
    grep -qF 'from 10,000 readouts' report
  done
done

# A mosaic whose chips were written sideways, so that every readout crosses every chip.
echo "crossed"
awk 'BEGIN {
  for (i = 1; i <= 5000; i++) {
    printf "chip c%d [%d:%d,1:5001]\n", i, i, i
    printf "readout r%d DATASEC=[1:5000,1:1] DETSEC=[1:5000,%d:%d]\n", i, i, i
  }
}' > camera
code=0
timeout 30 "$PROGRAM" check camera > report || code=$?
[ "$code" = 1 ]
[ "$(grep -c '^chip: readout' report)" = 5000 ]
[ "$(grep -c '^gap: .*,5001:5001] on chip' report)" = 5000 ]
