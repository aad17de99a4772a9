// A load for giving a font more glyphs.

import flipdot { classic_font }

// Gives the glyph of A to each character in a range of codes, one at a time. Then draws them,
// and says how many come out as A. A code that's no character is passed over.
pub fn give_glyphs(first: u32, last: u32) -> Text {
  var font = classic_font()
  letter = font.render("A")
  for code in first..=last {
    character = Char.of(code) else continue
    font.set_glyph(character, letter) catch e { panic("A came from this font: {e}") }
  }

  var count = 0
  for code in first..=last {
    character = Char.of(code) else continue
    if font.render("{character}") == letter { count += 1 }
  }

  "{count} drawn as A"
}
