// What a board's software can count on, said through the public calls alone. The claims on those
// calls share their definitions of a drawing, so these would show a slip in one of them.

import ./flipdot { Across, Bitmap, Down, Font, Gap, Op, Rect }
import ./raster/bitmap { same_dots_are_equal }

fn is_in(area: Rect, x: Int, y: Int) -> Bool {
  0 <= i128(x) - area.x < area.width and 0 <= i128(y) - area.y < area.height
}

// A dot can only change if it's in the rectangle that was asked for, and its source is on the
// source bitmap. Then it's what the operation makes of the two.
pub fn blit_works_dot_by_dot(
  before: Bitmap,
  source: Bitmap,
  from: Rect,
  to: (Int, Int),
  op: Op,
  dot: (Int, Int),
) -> Bool {
  claim result

  var after = copy before
  after.blit(source, from, to.0, to.1, op)
  (x, y) = dot
  was_lit = before.get(x, y) else return after.get(x, y) is none
  if is_in(Rect(to.0, to.1, from.width, from.height), x, y)
      and from.x.checked_add(x - to.0) is some(source_x)
      and from.y.checked_add(y - to.1) is some(source_y)
      and source.get(source_x, source_y) is some(is_lit) {
    return after.get(x, y) == op.apply(is_lit, was_lit)
  }

  after.get(x, y) == was_lit
}

pub fn overlap_is_as_though_set_aside(before: Bitmap, from: Rect, x: Int, y: Int, op: Op) -> Bool {
  claim result

  var within = copy before, between = copy before
  within.blit_within(from, x, y, op)
  between.blit(before, from, x, y, op)
  proof same_dots_are_equal(within, between)
  within == between
}

// Whatever is drawn in one part of the board, the rest stays as it was.
pub fn drawing_stays_in_its_area(
  before: Bitmap,
  source: Bitmap,
  font: Font,
  text: Str,
  area: Rect,
  at: (Int, Int),
  op: Op,
  dot: (Int, Int),
) -> Bool {
  claim result

  var after = copy before
  after.fill(area, op)
  after.draw_clipped(source, area, at.0, at.1, op)
  after.tile(source, area, at.0, at.1, op)
  after.scroll(area, at.0, at.1, fill_lit: true)
  font.draw_clipped(edit after, text, area, at.0, at.1, op)
  is_in(area, dot.0, dot.1) or after.get(dot.0, dot.1) == before.get(dot.0, dot.1)
}

// Drawing gives the answer that asking did. It changes no dot outside the cell, and none at all if
// the text isn't shown.
pub fn a_cell_keeps_its_word(
  before: Bitmap,
  font: Font,
  text: Str,
  cell: Rect,
  place: (Across, Down),
  gap: Gap,
  mark: Str,
  op: Op,
  dot: (Int, Int),
) -> Bool {
  claim result

  asked = font.fit_in_cell(text, cell, gap, mark)
  var after = copy before
  told = font.draw_in_cell(edit after, text, cell, place.0, place.1, gap, mark, op)
  may_change = is_in(cell, dot.0, dot.1) and told != :not_shown
  told == asked and (may_change or after.get(dot.0, dot.1) == before.get(dot.0, dot.1))
}

pub fn an_icon_is_a_blit(before: Bitmap, icon: Bitmap, x: Int, y: Int, op: Op) -> Bool {
  claim result

  var drawn = copy before, blitted = copy before
  drawn.draw(icon, x, y, op)
  blitted.blit(icon, icon.bounds(), x, y, op)
  proof same_dots_are_equal(drawn, blitted)
  drawn == blitted
}

// So it doesn't matter which of its forms a glyph is drawn from.
pub fn a_letter_is_its_glyph(
  before: Bitmap,
  font: Font,
  character: Char,
  x: Int,
  y: Int,
  op: Op,
) -> Bool {
  claim result

  is_written_as(before, font, character, font.glyph(character), (x, y), op)
}

// A character is drawn as the bitmap that it was given. Any other is drawn as before, whether or
// not the font has it, and so is every character after a refusal.
pub fn a_new_glyph_shows_only_in_its_character(
  board: Bitmap,
  before: Font,
  given: Char,
  bitmap: Bitmap,
  character: Char,
  at: (Int, Int),
  op: Op,
) -> Bool {
  claim result

  var after = copy before
  _ = after.set_glyph(given, bitmap) catch _ {}
  is_new = character == given and bitmap.height == before.height
  is_written_as(
    board,
    after,
    character,
    if is_new { bitmap } else { before.glyph(character) },
    at,
    op,
  )
}

// Whether a text of just this character gives the same picture as drawing the bitmap.
inline fn is_written_as(
  board: Bitmap,
  font: Font,
  character: Char,
  bitmap: Bitmap,
  at: (Int, Int),
  op: Op,
) -> Bool {
  var text = ""
  text.push_char(character)
  proof utf8_one(Int(character))
  var written = copy board, drawn = copy board
  font.draw(edit written, text, at.0, at.1, op)
  drawn.draw(bitmap, at.0, at.1, op)
  proof if bitmap == font.glyph(character) { same_dots_are_equal(written, drawn) }
  written == drawn
}

pub fn blinking_leaves_no_trace(before: Bitmap, font: Font, text: Str, area: Rect) -> Bool {
  claim result

  var after = copy before
  blink(edit after, font, text, area)
  blink(edit after, font, text, area)
  proof same_dots_are_equal(after, before)
  after == before
}

inline fn blink(edit board: Bitmap, font: Font, text: Str, area: Rect) {
  font.draw(edit board, text, area.x, area.y, :xor)
  board.fill(area, :invert)
}
