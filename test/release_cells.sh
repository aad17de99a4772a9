#!/bin/sh
# Releases programs that only ask about a cell, and have no claims of their own.
set -e
. test/lib/importer.sh

release <<'END'
import local/flipdot { classic_font }

fn main() { Console.print("{classic_font().line_count("Oslo", 62) else 0}") }
END
test "$("$app")" = 1

release <<'END'
import local/flipdot { Rect, classic_font }

fn main() { Console.print(classic_font().fit_in_cell("Oslo", Rect(0, 0, 62, 9)).name) }
END
test "$("$app")" = whole
