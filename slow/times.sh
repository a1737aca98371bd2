#!/bin/bash
# Measures the times that README.md gives, which takes a few minutes. PROGRAM is an optimized build.
set -eu

layout=$(mktemp)
trap 'rm -f "$layout"' EXIT

# Each shape prints a layout of $1 readouts. A grid has 100 in each row. In the raw image, each has
# rows of its own, so every strip of a shared frame comes last.
grid() {
  awk -v n="$1" 'BEGIN { for (i = 0; i < n; i++) {
    x = i % 100 * 512; y = int(i / 100) * 2000; rows = i * 2000 + 1 ":" (i + 1) * 2000
    printf "readout r%d DATASEC=[1:512,%s] BIASSEC=[513:544,%s] DETSEC=[%d:%d,%d:%d]\n",
      i, rows, rows, x + 1, x + 512, y + 1, y + 2000
  } }'
}

with_chips() { awk '{ print "chip", $2, substr($NF, 8); print }'; }
shared_grid() { echo 'frame shared'; grid "$1"; }
grid_of_chips() { grid "$1" | with_chips; }

# Tall chips of one column, with dead space between them. Each begins a row above the one before.
staggered_chips() {
  awk -v n="$1" 'BEGIN { for (i = 1; i <= n; i++) {
    printf "readout r%d DATASEC=[1:1,1:%d] DETSEC=[%d:%d,%d:%d]\n", i, n, 2 * i, 2 * i, i, i + n - 1
  } }' | with_chips
}

# Every other row and every other column is a readout, which leaves a gap in each mesh.
lattice_of_chips() {
  awk -v n="$1" 'BEGIN { for (i = 2; i <= n; i += 2) {
    printf "readout x%d DATASEC=[1:1,1:%d] DETSEC=[%d:%d,1:%d]\n", i, n, i, i, n
    printf "readout y%d DATASEC=[1:%d,1:1] DETSEC=[1:%d,%d:%d]\n", i, n, n, i, i
  } }' | with_chips
}

# Takes a shape, its size, the exit code that's expected, and a command without its layout.
measure() {
  "$1" "$2" > "$layout"
  TIMEFORMAT="$1 $2, ${*:4}: %R s"
  code=0
  time "$PROGRAM" "$4" "$layout" "${@:5}" > /dev/null || code=$?
  [ "$code" = "$3" ]
}

for size in 3000 10000 30000; do
  measure grid $size 0 check
  measure grid_of_chips $size 0 check
  measure shared_grid $size 0 check
  measure shared_grid $size 0 bin 2x2
  measure shared_grid $size 0 bin 2x2 --strip-width 32
  measure staggered_chips $size 0 check
done

measure lattice_of_chips 3000 1 check
