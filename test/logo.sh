#!/bin/sh
# Text that doesn't use a font's wide glyph is the same without it, and at most twice as slow.
set -e

report=$(timeout 120 "$PROGRAM" logo 50000)
echo "$report"
echo "$report" | while read -r percentage pictures _; do
  test "$pictures" = same
  test "$percentage" -le 200
done
