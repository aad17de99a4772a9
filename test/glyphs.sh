#!/bin/sh
# Gives a font many glyphs with the built demo, one at a time.
set -e

# The 1,000 characters from U+4E00 take a few milliseconds.
test "$(timeout 1 "$PROGRAM" glyphs 19968 20967)" = "1000 drawn as A"

# All of Unicode takes a few seconds. If each call went over the whole font, that would be hours.
test "$(timeout 60 "$PROGRAM" glyphs 0 1114111)" = "1112064 drawn as A"
