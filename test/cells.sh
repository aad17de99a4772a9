#!/bin/sh
# Lays out text in cells with the built demo, at full size.
set -e

# This takes about half a second. The totals come from the plain version in tests/cell_model.tests.
test "$(timeout 30 "$PROGRAM" cells 50000)" = "336842 shortened, 656000083 lit"

# Each text has a million characters, and takes a few hundredths of a second. If each line went over
# the rest of the text again, that would be minutes.
long() {
  test "$(timeout 5 "$PROGRAM" long "$1" "$2")" = "$3 lines, shortened in one, whole in all"
}

long "a" 999998 100000
long "7" 999998 100000
long "é" 999998 100000
long " " 999998 2
long "a-" 499999 100001  # The first line has 9 characters, the last has 1, and the others 10.
long "
" 999998 999999
