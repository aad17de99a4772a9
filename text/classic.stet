// The built-in font. Its glyphs are in classic.txt, in blocks with an empty line between them. A
// block has a line of characters, and then their pictures side by side, with a space between each.

import ../raster/bitmap { Bitmap }
import ./font as fonts { Font }

const sheet: Str = embed "classic.txt"

// Capitals are 7 dots high, and the tails of g, j, p, q and y hang 2 below them.
const height = 9

const missing = ["#####", "#...#", "#...#", "#...#", "#...#", "#...#", "#####"]

pub fn font() -> Font {
  var glyphs = Map<Char, Bitmap>()
  for block in sheet.split_text("\n\n") {
    lines = block.lines()
    for i, character in lines[0].char_list() {
      glyphs[character] = glyph(lines[1..].map(line => line.split(' ').list()[i]))
    }
  }

  Font(glyphs, glyph(missing)) catch e { panic("the built-in font is damaged: {e}") }
}

// Pads a picture to the font's height, and adds the gap that follows it.
fn glyph(rows: [Str]) -> Bitmap {
  picture = Bitmap.parse(rows.join("\n")) catch e { panic("the built-in font is damaged: {e}") }
  var padded = Bitmap(picture.width + 1, height)
  padded.draw(picture, 0, 0)
  padded
}
