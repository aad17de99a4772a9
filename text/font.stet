// Text, drawn with one blit for each character.

import ../raster/bitmap { Bitmap }
import ../raster/op { Op }
import ../raster/rect { Rect }

const ascii_size = 128

// Glyphs are drawn edge to edge, so each includes the gap that follows it. A line of text is then a
// solid rectangle, and an operation such as :negative leaves no stripes in it.
pub type Font {
  pub readonly height: Size,
  ascii: List<Bitmap>,  // Indexed by the character, which is much quicker than the Map.
  others: Map<Char, Bitmap>,
  missing: Bitmap,
} where ascii.size == ascii_size

pub data WrongHeight { character: Char }

WrongHeight is Shown {
  fn text(self) -> Text {
    "the glyph for {@character} isn't as high as the one for missing characters"
  }
}

// `missing` is drawn for any character that has no glyph, and sets the height that all must have.
pub fn Font.new(glyphs: Map<Char, Bitmap>, missing: Bitmap) -> Font fails WrongHeight {
  var font = Font {
    height: missing.height,
    ascii: List.filled(ascii_size, missing),
    others: Map(),
    missing,
  }

  for character, glyph in glyphs {
    if glyph.height != font.height { fail WrongHeight { character } }
    if Int(character) < ascii_size {
      font.ascii[Int(character)] = glyph
    } else {
      font.others[character] = glyph
    }
  }

  font
}

pub fn Font.glyph(self, character: Char) -> read Bitmap {
  if Int(character) < ascii_size { return @ascii[Int(character)] }
  @others.get(character) else @missing
}

// Returns how many dots wide the text is, with the gap after its last character.
pub fn Font.width_of(self, text: Str) -> Size {
  claim never allocates

  var width: Size = 0
  for character in text.chars { width += @glyph(character).width }
  width
}

// Draws one line of text, with its top left corner at (x, y).
pub fn Font.draw(self, edit target: Bitmap, text: Str, x: Int, y: Int, op: Op = :paint) {
  claim never allocates
  claim never panics
  claim terminates

  @draw_clipped(edit target, text, target.bounds(), x, y, op)
}

// Like `draw`, but changes nothing outside the window.
pub fn Font.draw_clipped(
  self,
  edit target: Bitmap,
  text: Str,
  window: Rect,
  x: Int,
  y: Int,
  op: Op = :paint,
) {
  claim never allocates
  claim never panics
  claim terminates

  visible = window.intersection(target.bounds())
  if visible.is_empty() { return }
  right = visible.x + visible.width
  are_rows_visible = visible.y <= y <= visible.y + visible.height - @height
  var pen = x
  for character in text.chars {
    if pen >= right { return }
    glyph = @glyph(character)
    if are_rows_visible and visible.x <= pen <= right - glyph.width {
      target.draw(glyph, pen, y, op)
    } else {
      target.draw_clipped(glyph, visible, pen, y, op)
    }

    pen += glyph.width
  }
}

// Returns the text as a bitmap of its own. Text that's drawn often, such as a notice, is quicker to
// blit from there than to draw a character at a time.
pub fn Font.render(self, text: Str) -> Bitmap {
  var bitmap = Bitmap(@width_of(text), @height)
  @draw(edit bitmap, text, 0, 0)
  bitmap
}

// Returns the font with each dot made a square of `factor` dots a side.
pub fn Font.scaled(self, factor: Size) -> Font {
  missing = @missing.scaled(factor)
  var others = Map<Char, Bitmap>()
  for character, glyph in @others { others[character] = glyph.scaled(factor) }
  Font { height: missing.height, ascii: @ascii.map(glyph => glyph.scaled(factor)), others, missing }
}
