// The plain version of a font: its glyphs in a Map, drawn one dot at a time.
import flipdot { Bitmap, Font, Op, Rect }
import ./model { Dots, is_in, noise }

pub data PlainFont { glyphs: Map<Char, Dots>, missing: Dots }

pub fn PlainFont.font(self) -> Font {
  Font(
    Map.of_pairs(@glyphs.map((character, dots) => (character, dots.bitmap()))),
    @missing.bitmap(),
  )
}

pub fn PlainFont.draw(self, dots: Dots, text: Str, window: Rect, x: Int, y: Int, op: Op) -> Bitmap {
  var bitmap = dots.bitmap(), pen = i128(x)
  for character in text.chars {
    glyph = @glyphs.get(character) else @missing
    for i, is_lit in glyph.lit {
      (column, row) = (pen + i % glyph.width, i128(y) + i / glyph.width)
      if is_in(window, column, row) and dots.at(column, row) is some(was_lit) {
        bitmap.set(Int(column), Int(row), op.apply(is_lit, was_lit))
      }
    }

    pen += glyph.width
  }

  bitmap
}

// Characters of each length in UTF-8. Some of them end in the same byte, as é, ©, ũ and 旉 do.
pub const known = "\u{0}AIW\u{7f}\u{80}©ÀéÿĀũЖ\u{7ff}\u{800}日😀"
pub const unknown = "?\nªèĩЯ旉😁\u{10ffff}"

// The first glyph has no width, and the second is the widest.
pub fn plain_font(widest: Size, height: Size) -> PlainFont {
  var glyphs = Map<Char, Dots>()
  for i, character in known.char_list() {
    glyphs[character] = noise(i * widest % (widest + 1), height, i)
  }

  PlainFont { glyphs, missing: noise(min(widest, 3), height, 99) }
}

// Checks the text in the window, and with none.
pub fn check_text(
  plain: PlainFont,
  font: Font,
  dots: Dots,
  text: Str,
  window: Rect,
  x: Int,
  y: Int,
  op: Op,
) {
  var clipped = dots.bitmap()
  var whole = copy clipped
  font.draw_clipped(edit clipped, text, window, x, y, op)
  expect clipped == plain.draw(dots, text, window, x, y, op)
  font.draw(edit whole, text, x, y, op)
  expect whole == plain.draw(dots, text, whole.bounds(), x, y, op)
}
