#!/bin/sh
# Releases a program that makes every call in README.md's table, and has claims that rest on the
# package's.
set -e
. test/lib/importer.sh

release <<'END'
import local/flipdot { Bitmap, Fit, Font, Rect, classic_font }

fn compose(font: Font, icon: Bitmap, edit board: Bitmap, text: Str, area: Rect) -> Fit {
  claim never allocates
  claim never panics
  claim terminates
  claim result == font.fit_in_cell(text, area)
  claim if font.line_count(text, area.width) is none { result == :not_shown }

  board.blit(icon, area, 1, 2, :xor)
  board.blit_within(area, 3, 4, :paint)
  board.draw(icon, 5, 6)
  board.draw_clipped(icon, area, 7, 8)
  board.tile(icon, area, 9, 10)
  board.scroll(area, 1, 1)
  font.draw(edit board, text, 0, 0)
  font.draw_clipped(edit board, text, area, 1, 1)
  board.fill(board.bounds(), :clear)
  board.set(0, 0, true)
  font.draw_in_cell(edit board, text, area, :right, :bottom)
}

fn main() {
  icon = Bitmap.parse("#.\n.#")
  var font = Font(Map(), icon).scaled(2)
  font.set_glyph('A', icon.scaled(2))
  var board = Bitmap(8, 5)
  fit = compose(font, font.render("A"), edit board, "AB", board.bounds())
  Console.print("{fit.name} {board.count_lit()} {board.word(0, 1)} {board.get(0, 0) == true}")
  Console.print("{classic_font().width_of("Oslo")} {font.line_count("AB", 4) else 0}")
  Console.print(font.glyph('B').picture())
}
END
test "$("$app")" = "whole 17 51 true
22 2
##..
##..
..##
..##"
