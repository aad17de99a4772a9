#!/bin/sh
# Runs the built demo at the size that the spec speaks of.
set -e

test "$("$PROGRAM" check 800)" = "800 rounds matched"

# This takes about half a second. The limit leaves room for a slow or busy machine.
report=$(timeout 30 "$PROGRAM" bench 30000)
echo "$report"
case "$report" in
  "30000 frames of 332160 dots in "*" ms, with 75527095 flips") ;;
  *) exit 1 ;;
esac

test "$("$PROGRAM" show 0 | wc -l)" -eq 24
test "$("$PROGRAM" play 3 | wc -l)" -eq 72
test "$("$PROGRAM" pbm 0 | wc -l)" -eq 348

# The total comes from the first version of the package, which drew one glyph or tile at a time.
test "$(timeout 30 "$PROGRAM" load 3000)" = "72298633 flips"
