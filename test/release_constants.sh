#!/bin/sh
# Releases programs that keep their fonts in constants.
set -e
. test/lib/importer.sh

release <<'END'
import local/flipdot { classic_font }

const font = classic_font()

fn main() { Console.print(font.render("Oslo").picture()) }
END
test "$("$app")" = "\
.###........##........
#...#........#........
#...#..####..#...###..
#...#.#......#..#...#.
#...#..###...#..#...#.
#...#.....#..#..#...#.
.###..####..###..###..
......................
......................"

release <<'END'
import local/flipdot { classic_font }

const font = classic_font().scaled(2)

fn main() { Console.print("{font.width_of("Oslo")}") }
END
test "$("$app")" = 44

# Each way to make a font or a bitmap, at sizes on either side of the quicker ways' limits.
release <<'END'
import local/flipdot { Bitmap, Font, Rect, classic_font }

fn speckled(width: Size, height: Size, seed: Int) -> Bitmap {
  var bitmap = Bitmap(width, height)
  for x in 0..width { bitmap.set(x, seed / (x + 1) % height, true) }
  bitmap
}

fn own_font(height: Size) -> Font {
  var glyphs = Map<Char, Bitmap>()
  for code in 32..256 { glyphs[Char(u8(code))] = speckled(5, height, code) }
  Font(glyphs, Bitmap(3, height)) catch e { panic("the glyphs are of one height: {e}") }
}

fn with_glyph(width: Size) -> Font {
  var font = classic_font()
  font.set_glyph('O', speckled(width, 9, 7)) catch e { panic("the glyph is 9 dots high: {e}") }
  font
}

data Style { font: Font, icon: Bitmap }

const low = own_font(2)
const high = own_font(20)
const given = with_glyph(7)
const wide = with_glyph(33)
const sizes = [1, 2, 3, 4, 5, 6].map(factor => classic_font().scaled(factor))
const style = Style { font: classic_font(), icon: Bitmap.parse("#.\n.#") }
const notice = classic_font().render("Now boarding * ".repeat(20))
const icons = List.filled_by(200, i => speckled(16, 16, i))
const backdrop = speckled(960, 346, 1000)

fn show(font: Font, edit board: Bitmap) {
  fit = font.draw_in_cell(edit board, "Oslo", board.bounds())
  Console.print("{font.width_of("Oslo")} {fit.name}")
}

fn main() {
  var board = copy backdrop
  board.tile(notice, Rect(0, 0, 960, 9), 0, 0)
  board.draw(style.icon, 0, 0)
  for icon in icons { board.draw(icon, 0, 0) }
  show(low, edit board)
  show(high, edit board)
  show(given, edit board)
  show(wide, edit board)
  show(style.font, edit board)
  for font in sizes { show(font, edit board) }
}
END
test "$("$app")" = "$(printf '%s whole\n' 20 20 23 49 22 22 44 66 88 110 132)"
