#!/bin/sh
# Runs each command on 10,000 readouts. The largest real camera has about 3,000.
set -eu

# The readouts are listed in a scattered order, which leaves the gap search the most to track.
awk 'BEGIN {
  for (i = 0; i < 10000; i++) {
    n = i * 3571 % 10000; x = n % 100 * 512; y = int(n / 100) * 2000
    printf "readout r%d DATASEC=[11:522,1:2000] BIASSEC=[523:576,1:2000] DETSEC=[%d:%d,%d:%d]\n",
      n, x + 512, x + 1, y + 1, y + 2000
  }
}' > camera

start=$(date +%s)
"$PROGRAM" check camera | grep -qF 'one picture of [1:51200,1:200000] from 10,000 readouts'
[ "$("$PROGRAM" to-raw camera 51200,200000)" = 'r9999 11,2000' ]
[ "$("$PROGRAM" to-detector camera r9999 11,2000)" = '51200,200000' ]
"$PROGRAM" crop camera '[5:51196,5:199996]' | "$PROGRAM" bin - 4x4 > exposure
[ "$(grep -c '^readout' exposure)" = 10000 ]

grep -v '^readout r101 ' camera > missing
[ "$("$PROGRAM" check missing)" = 'gap: no readout covers [513:1024,2001:4000]' ]

# When every readout has the same place, the report has a line for each, and not for each pair.
sed 's/DETSEC=.*/DETSEC=[1:512,1:2000]/' camera > piled
[ "$("$PROGRAM" check piled | grep -c '^overlap')" = 9999 ]
echo "10,000 readouts took $(( $(date +%s) - start )) s"

# The same camera in one frame, with the readouts side by side, so no two have the same columns.
awk 'BEGIN { print "frame shared" } {
  x = substr($2, 2) * 576
  printf "readout %s DATASEC=[%d:%d,1:2000] BIASSEC=[%d:%d,1:2000] %s\n",
    $2, x + 11, x + 522, x + 523, x + 576, $5
}' camera > shared

start=$(date +%s)
"$PROGRAM" check shared | grep -qF 'one picture of [1:51200,1:200000] from 10,000 readouts'
"$PROGRAM" crop shared '[5:51196,5:199996]' | "$PROGRAM" bin - 4x4 > exposure
[ "$("$PROGRAM" to-raw exposure 51196,199996)" = 'r9999 1439660,499' ]

# When every readout has the same raw pixels, the report again has a line for each.
{ echo 'frame shared'; cat camera; } > piled
[ "$("$PROGRAM" check piled | grep -c '^frame')" = 9999 ]
echo "10,000 readouts in one frame took $(( $(date +%s) - start )) s"

# A mosaic with a chip for each readout, and an odd width of dead space between them.
awk 'BEGIN {
  for (i = 0; i < 10000; i++) {
    n = i * 3571 % 10000; x = n % 100 * 519; y = int(n / 100) * 2003
    place = sprintf("[%d:%d,%d:%d]", x + 512, x + 1, y + 1, y + 2000)
    printf "chip c%d %s\n", n, place
    printf "readout r%d DATASEC=[11:522,1:2000] BIASSEC=[523:576,1:2000] DETSEC=%s\n", n, place
  }
}' > mosaic

start=$(date +%s)
"$PROGRAM" check mosaic | grep -qF '[1:51893,1:200297] from 10,000 readouts on 10,000 chips'
"$PROGRAM" crop mosaic '[5:51889,5:200293]' | "$PROGRAM" bin - 4x4 > exposure
[ "$("$PROGRAM" to-raw exposure 51889,200293)" = 'r9999 3,499' ]
[ "$("$PROGRAM" to-chip exposure 51893,200297)" = 'c9999 1,2000' ]
[ "$("$PROGRAM" from-chip exposure c9999 1,2000)" = '51893,200297' ]

# When every chip has the same place, each has a line, and so does each readout that's left off.
sed 's/^\(chip [^ ]*\) .*/\1 [1:512,1:2000]/' mosaic > piled
[ "$("$PROGRAM" check piled | grep -c '^chip')" = 19998 ]
echo "10,000 chips took $(( $(date +%s) - start )) s"
