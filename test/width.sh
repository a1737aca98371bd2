#!/bin/sh
# Sets the width of 10,000 strips, in their own raw images and in one frame.
set -eu

# The readouts lie side by side. Binned 4x4, each strip has 13 columns, and then 3 that are spare.
awk 'BEGIN {
  for (n = 0; n < 10000; n++) {
    raw = n * 576; x = n % 100 * 512; y = int(n / 100) * 2000
    printf "readout r%d DATASEC=[%d:%d,1:2000] BIASSEC=[%d:%d,1:2000] DETSEC=[%d:%d,%d:%d]\n",
      n, raw + 11, raw + 522, raw + 523, raw + 576, x + 512, x + 1, y + 1, y + 2000
  }
}' > camera
{ echo 'frame shared'; cat camera; } > shared

"$PROGRAM" bin camera 4x4 --strip-width 54 > exposure
[ "$(awk -F'BIASSEC=.' '{ split($2, x, /[:,]/); n += x[2] - x[1] == 53 } END { print n }' exposure)" = 10000 ]

"$PROGRAM" bin shared 4x4 --strip-width 13 > exposure
grep -qF 'r9999 DATASEC=[1439859:1439986,1:500] BIASSEC=[1439987:1439999,1:500]' exposure

code=0
"$PROGRAM" bin shared 4x4 --strip-width 16 > exposure 2> err || code=$?
[ "$code" = 1 ]
[ ! -s exposure ]
grep -qF "readout r0, because its strip doesn't come last" err

code=0
"$PROGRAM" bin shared 4x4 --strip-width 17 > exposure 2> err || code=$?
[ "$code" = 1 ]
[ ! -s exposure ]
grep -qF 'the strip of r0 and the data of r1 share raw [147:147,1:500]' err

# With rows of its own for each readout, every strip comes last, which takes the longest to find.
awk 'BEGIN { print "frame shared" } {
  rows = "," (NR - 1) * 2000 + 1 ":" NR * 2000 "]"
  sub(/,.*/, rows, $3); sub(/,.*/, rows, $4); print
}' camera > stacked
"$PROGRAM" bin stacked 4x4 --strip-width 16 > exposure
grep -qF 'r9999 DATASEC=[1439859:1439986,4999501:5000000] BIASSEC=[1439987:1440002,' exposure
