#!/bin/sh
# Runs the built program, $PROGRAM, on the sample designs.
set -eu

for design in "$(dirname "$0")"/../designs/*.json; do
  "$PROGRAM" "$design" out > report
  grep -q Unplaced report
  test -s out/tile.svg
  test -s out/preview.svg
  test -s out/layout.json
  rm -r out
done

code=0
"$PROGRAM" missing.json out 2> error || code=$?
test "$code" = 2
grep -q 'no such file or folder' error

"$PROGRAM" --help | grep -q usage
