#!/bin/sh
# Loses the output of every command that the help lists, and of every way to ask for help.
set -eu

if [ ! -c /dev/full ]; then
  echo 'there is no /dev/full' > "$SKIP_FILE"
  exit 0
fi

cat > camera <<'END'
chip a [1:4,1:4]
readout a DATASEC=[1:4,1:4] BIASSEC=[5:5,1:4] DETSEC=[1:4,1:4]
END
"$PROGRAM" check camera > /dev/full 2> complaint || true
grep -q '^sections: standard output: ' complaint

# The command line prints something, and if that's lost, it complains as check does and exits with 2.
loses() {
  echo "$*"
  "$PROGRAM" "$@" > out 2> err
  [ -s out ]
  code=0
  "$PROGRAM" "$@" > /dev/full 2> err || code=$?
  [ "$code" = 2 ] || { echo "exited with $code"; exit 1; }
  tail -n 1 err | cmp - complaint
}

# Each command, with a value for each of its operands.
"$PROGRAM" --help | sed -n 's/^  \([a-z][a-z-]*\( [A-Z][A-Z]*\)*\).*/\1/p' |
  sed 's/LAYOUT/camera/; s/READOUT/a/; s/CHIP/a/; s/PIXEL/1,1/; s/WINDOW/[1:2,1:2]/; s/FACTORS/2x2/' \
  > commands
[ "$(wc -l < commands)" -ge 7 ]

set -f
for help in --help -h help; do loses $help; done
while read -r command operands; do
  loses $command $operands
  loses help $command
  for help in --help -h; do
    loses $help $command
    loses $command $help
    loses $command $operands $help
  done
done < commands

# This binning drops the strip. A warning that's lost leaves the exit code alone.
"$PROGRAM" bin camera 2x2 2>&1 > out | grep -q warning
"$PROGRAM" bin camera 2x2 > out 2> /dev/full
