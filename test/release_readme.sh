#!/bin/sh
# Releases each of README.md's examples, as the only source of a new program.
set -e
. test/lib/importer.sh

# The checksum of what each one prints, in order. A new example needs one too.
set -- 2370032269 1291527771 770084759
test "$(grep -c '^```stet' README.md)" -eq $#

for number in $(seq $#); do
  awk -v number="$number" '/^```/ { on = /stet/ && ++seen == number; next } on' README.md | release
  "$app" > "$folder/printed"
  cat "$folder/printed"
  test "$(cksum < "$folder/printed" | cut -d ' ' -f 1)" = "$1"
  shift
done
