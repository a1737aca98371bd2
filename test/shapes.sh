#!/bin/sh
# Checks 10,000 readouts that are long stripes, on two chips of which one is turned.
# A check takes under a second, and minutes if its time grows with the cube of the count.
set -eu

awk 'BEGIN {
  for (i = 1; i <= 5000; i++)
    printf "readout h%d DATASEC=[1:5000,1:1] DETSEC=[1:5000,%d:%d]\n", i, i, i
  for (start = 1; start <= 2; start++) for (i = start; i <= 5000; i += 2)
    printf "readout v%d DATASEC=[1:1,1:5000] DETSEC=[%d:%d,1:5000]\n", i, 5000 + i, 5000 + i
}' > camera

timeout 30 "$PROGRAM" check camera > report
grep -qF 'one picture of [1:10000,1:5000] from 10,000 readouts' report
