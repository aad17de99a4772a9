#!/bin/sh
# Follows README.md's first steps, and then releases each of its examples as the only source of a
# new program. Each has to print what README.md shows after it.
set -e
. test/lib/importer.sh

# Prints one of README.md's blocks. `block stet 2` is the second that's marked stet.
block() {
  awk -v kind="$1" -v number="$2" '
    /^```/ { on = $0 == "```" kind && ++seen == number; next }
    on
  ' "$package/README.md"
}

mkdir "$folder/board"
(
  cd "$folder/board"
  eval "$(block sh 1 | sed 's|PATH/TO/flipdot|"$package"|')"
  block stet 1 > src/main.stet
  eval "$(block sh 2)" > "$folder/printed"
)
block text 1 | diff - "$folder/printed"

examples=$(grep -c '^```stet' README.md)
test "$(grep -c '^```text' README.md)" -eq "$examples"
for number in $(seq "$examples"); do
  block stet "$number" | release
  "$app" > "$folder/printed"
  block text "$number" | diff - "$folder/printed"
done
