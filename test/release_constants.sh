#!/bin/sh
# Releases programs that keep their fonts in constants.
set -e
. test/lib/importer.sh

release <<'END'
import local/flipdot { classic_font }

const font = classic_font()

fn main() { Console.print(font.render("Oslo").picture()) }
END
test "$("$app")" = "\
.###........##........
#...#........#........
#...#..####..#...###..
#...#.#......#..#...#.
#...#..###...#..#...#.
#...#.....#..#..#...#.
.###..####..###..###..
......................
......................"

release <<'END'
import local/flipdot { classic_font }

const font = classic_font().scaled(2)

fn main() { Console.print("{font.width_of("Oslo")}") }
END
test "$("$app")" = 44
