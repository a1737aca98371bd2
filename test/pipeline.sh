#!/bin/sh
# Runs the built program through real pipes and files.
set -eu

cat > camera <<'END'
readout left  DATASEC=[1:1024,1:4096] BIASSEC=[1025:1056,1:4096] DETSEC=[1:1024,1:4096]
readout right DATASEC=[1:1024,1:4096] BIASSEC=[1025:1056,1:4096] DETSEC=[2048:1025,1:4096]
END

"$PROGRAM" crop camera '[1001:1100,201:300]' | "$PROGRAM" bin - 2x2 > exposure
[ "$("$PROGRAM" to-detector exposure right 1,1)" = '[1099:1100,201:202]' ]
[ "$("$PROGRAM" to-raw exposure 1025,300)" = 'right 38,50' ]

# A refusal writes no strings.
code=0
"$PROGRAM" bin camera 3x3 > out 2> err || code=$?
[ "$code" = 1 ]
[ ! -s out ]
grep -q 'would combine' err
