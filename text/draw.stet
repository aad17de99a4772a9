// Draws one line of text.

part of font

// What a line of text is: the glyphs of these code points, edge to edge. Returns one of its dots,
// or none if that's outside the line.
spec fn Font.line_dot(self, codes: [Int], x: Int, y: Int) -> Bool? {
  decreases codes.size
  claim (result is not none) == (0 <= x < @spec_width_of(codes) and 0 <= y < @height)

  if codes.is_empty() { return none }
  glyph = @spec_glyph(codes[0])
  if x < glyph.width { glyph.dot(x, y) } else { @line_dot(codes[1..], x - glyph.width, y) }
}

// What drawing text means, with its top left corner at (x, y).
spec fn Font.has_drawn(
  self,
  before: Bitmap,
  after: Bitmap,
  text: Str,
  window: Rect,
  x: Int,
  y: Int,
  op: Op,
) -> Bool {
  is_drawn(
    before,
    after,
    window,
    op,
    (column, row) => @line_dot(utf8_chars(text), column - x, row - y),
  )
}

// Draws one line of text, with its top left corner at (x, y).
pub fn Font.draw(self, edit target: Bitmap, text: Str, x: Int, y: Int, op: Op = :paint) {
  claim never allocates
  claim never panics
  claim terminates
  claim @has_drawn(old target, target, text, target.bounds(), x, y, op)

  if op == :paint and @paint_label(edit target, text, x, y) { return }
  @draw_line(edit target, text, target.bounds(), x, y, op)
}

// Like `draw`, but changes nothing outside the window.
pub fn Font.draw_clipped(
  self,
  edit target: Bitmap,
  text: Str,
  window: Rect,
  x: Int,
  y: Int,
  op: Op = :paint,
) {
  claim never allocates
  claim never panics
  claim terminates
  claim @has_drawn(old target, target, text, window, x, y, op)

  // A label can be cut on its right, but the window has to hold its left edge and all of its rows.
  line = window.intersection(Rect(x, y, Int.max_value(), @height))
  if op == :paint
      and line.x == x
      and line.width > 0
      and line.height == @height
      and @paint_clipped_label(edit target, text, x, y, line.width) {
    return
  }

  @draw_line(edit target, text, window, x, y, op)
}

// These two differ only in that the first has no more arguments than fit in registers.
simd fn Font.paint_label(self, edit target: Bitmap, text: Str, x: Int, y: Int) -> Bool {
  claim result or identical(target, old target)
  claim if result {
    @has_drawn(old target, target, text, target.bounds(), x, y, :paint)
  }

  proof @label_is_the_line(text, x, y)
  @labels is some(labels) and labels.paint(edit target, text, x, y, Int.max_value())
}

simd fn Font.paint_clipped_label(
  self,
  edit target: Bitmap,
  text: Str,
  x: Int,
  y: Int,
  room: Int,
) -> Bool {
  require room > 0
  claim result or identical(target, old target)
  claim if result {
    @has_drawn(old target, target, text, Rect(x, y, room, @height), x, y, :paint)
  }

  proof @label_is_the_line(text, x, y)
  @labels is some(labels) and labels.paint(edit target, text, x, y, room)
}

// Draws any text, in any font, under any operation. It uses stencils where it can, and blits the
// glyphs before and after them.
simd fn Font.draw_line(self, edit target: Bitmap, text: Str, window: Rect, x: Int, y: Int, op: Op) {
  claim @has_drawn(old target, target, text, window, x, y, op)

  shown = window.intersection(target.bounds()).intersection(Rect(0, y, target.width, @height))
  if shown.is_empty() { return }
  if @bands.is_empty() { return @blit_glyphs(edit target, text, shown, x, y, op) }

  right = shown.x + shown.width
  (pen, at) = @blit_leading_glyphs(edit target, text, shown, x, y, op)
  if at >= text.size or pen >= right { return }
  stop = @draw_bands(edit target, text.bytes[at..], shown, pen, y, op)
  if stop < right {
    @blit_glyphs(edit target, text, Rect(stop, shown.y, right - stop, shown.height), x, y, op)
  }
}

// Draws the text a glyph at a time, which is slow but works for any glyph.
inline fn Font.blit_glyphs(
  self,
  edit target: Bitmap,
  text: Str,
  window: Rect,
  x: Int,
  y: Int,
  op: Op,
) {
  proved require @is_clipped(window, target, y)
  claim @has_drawn(old target, target, text, window, x, y, op)

  var pen = x, at: Size = 0
  while at < text.size and pen < window.x + window.width {
    invariant @has_drawn_up_to(old target, target, text, window, x, y, op, pen, at)

    (number, next) = @alphabet.read(text, at)
    (pen, at) = (blit_glyph(edit target, @glyphs[number], window, pen, y, op), next)
  }
}

// Blits the glyphs that bands can't start with: those that start left of the window, and any wide
// ones that come next. Returns where the rest starts, on the target and in the text.
inline fn Font.blit_leading_glyphs(
  self,
  edit target: Bitmap,
  text: Str,
  window: Rect,
  x: Int,
  y: Int,
  op: Op,
) -> (Int, Size) {
  proved require @is_clipped(window, target, y)
  claim result.1 == text.size or result.1 < text.size and result.0 >= window.x
  claim @has_drawn_up_to(old target, target, text, window, x, y, op, result.0, result.1)

  var pen = x, at: Size = 0
  while at < text.size
      and (pen < window.x or @may_have_wide_glyph and pen < window.x + window.width) {
    invariant @has_drawn_up_to(old target, target, text, window, x, y, op, pen, at)

    (number, next) = @alphabet.read(text, at)
    if pen >= window.x and not is_wide(@glyphs[number]) { break }
    (pen, at) = (blit_glyph(edit target, @glyphs[number], window, pen, y, op), next)
  }

  (pen, at)
}

// Returns where the next glyph starts. One that's wholly left of the window costs no call.
inline fn blit_glyph(
  edit target: Bitmap,
  glyph: Bitmap,
  window: Rect,
  x: Int,
  y: Int,
  op: Op,
) -> Int {
  if x + glyph.width > window.x { target.draw_clipped(glyph, window, x, y, op) }
  x + glyph.width
}

// Draws the text from stencils, up to its first wide glyph or else the window's right edge, and
// returns that place.
inline fn Font.draw_bands(
  self,
  edit target: Bitmap,
  text: [u8],
  window: Rect,
  x: Size,
  y: Int,
  op: Op,
) -> Size {
  proved require not @bands.is_empty(), is_utf8(text)
  proved require @is_clipped(window, target, y), window.x <= x < window.x + window.width
  spec codes = utf8_chars(text)
  claim x <= result <= window.x + window.width
  claim is_drawn(old target, target, window, op, (column, row) => {
    if column < result { @line_dot(codes, column - x, row - y) } else { none }
  })

  right = window.x + window.width
  spec reach = first_stop(@bands[0], @alphabet, codes, x, right)
  var stop: Size = right
  for band, stencils in @bands {
    invariant stop == reach or y + band * band_height <= window.y
    invariant is_drawn(old target, target, window, op, (column, row) => {
      is_done = column < reach and row < y + band * band_height
      if is_done { @line_dot(codes, column - x, row - y) } else { none }
    })

    top = y + band * band_height
    first = max(top, window.y)
    end = min(top + band_height, window.y + window.height)
    if first >= end { continue }
    rows = Span { from: first - top, to: first, length: end - first }
    proof @bands_stop_together(band, codes, x, right)
    proof @band_is_part_of_line(band, codes, x, y, right, rows)
    stop = draw_band(edit target, stencils, @alphabet, text, x, right, rows, op)
  }

  stop
}

// Returns the text as a bitmap of its own. Text that's drawn often, such as a notice, is quicker to
// blit from there than to draw a character at a time.
pub fn Font.render(self, text: Str) -> Bitmap {
  claim every x: Int, y: Int { result.dot(x, y) == @line_dot(utf8_chars(text), x, y) }

  var bitmap = Bitmap(@width_of(text), @height)
  @draw(edit bitmap, text, 0, 0)
  bitmap
}
