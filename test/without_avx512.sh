#!/bin/sh
# A processor that has AVX-512 never runs the loops that were compiled for AVX2, which are the ones
# that most users get. So this builds the demo without AVX-512, and checks that too.
set -e

folder=$(mktemp -d)
trap 'rm -rf "$folder"' EXIT
stet build src/demo/main.stet --no-avx512 -o "$folder/demo"

test "$("$folder/demo" check 800)" = "800 rounds matched"
test "$("$folder/demo" load 3000)" = "$("$PROGRAM" load 3000)"
