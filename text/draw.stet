// Draws one line of text.

part of font

// What a line of text is: the glyphs of these code points, edge to edge. Returns one of its dots,
// or none if that's outside the line.
spec fn Font.line_dot(self, codes: [Int], x: Int, y: Int) -> Bool? {
  decreases codes.size
  claim (result is not none) == (0 <= x < @line_width(codes) and 0 <= y < @height)

  if codes.is_empty() { return none }
  glyph = @glyph_of(codes[0])
  if x < glyph.width { glyph.dot(x, y) } else { @line_dot(codes[1..], x - glyph.width, y) }
}

// What drawing text means, with its top left corner at (x, y).
spec fn Font.has_drawn(
  self,
  before: Bitmap,
  after: Bitmap,
  text: Str,
  window: Rect,
  x: Int,
  y: Int,
  op: Op,
) -> Bool {
  is_drawn(
    before,
    after,
    window,
    op,
    (column, row) => @line_dot(utf8_chars(text), column - x, row - y),
  )
}

// Draws one line of text, with its top left corner at (x, y).
pub fn Font.draw(self, edit target: Bitmap, text: Str, x: Int, y: Int, op: Op = :paint) {
  claim never allocates
  claim never panics
  claim terminates
  claim @has_drawn(old target, target, text, target.bounds(), x, y, op)

  if op == :paint and @paint_label(edit target, text, x, y) { return }
  @draw_line(edit target, text, target.bounds(), x, y, op)
}

// Like `draw`, but changes nothing outside the window.
pub fn Font.draw_clipped(
  self,
  edit target: Bitmap,
  text: Str,
  window: Rect,
  x: Int,
  y: Int,
  op: Op = :paint,
) {
  claim never allocates
  claim never panics
  claim terminates
  claim @has_drawn(old target, target, text, window, x, y, op)

  // A label can be cut on its right, but the window has to hold its left edge and all of its rows.
  line = window.intersection(Rect(x, y, Int.max_value(), @height))
  if op == :paint
      and line.x == x
      and line.width > 0
      and line.height == @height
      and @paint_clipped_label(edit target, text, x, y, line.width) {
    return
  }

  @draw_line(edit target, text, window, x, y, op)
}

// These two differ only in that the first has no more arguments than fit in registers.
simd fn Font.paint_label(self, edit target: Bitmap, text: Str, x: Int, y: Int) -> Bool {
  claim result or identical(target, old target)
  claim if result {
    @has_drawn(old target, target, text, target.bounds(), x, y, :paint)
  }

  proof @label_is_the_line(text, x, y)
  @labels is some(labels) and labels.paint(edit target, text, x, y, Int.max_value())
}

simd fn Font.paint_clipped_label(
  self,
  edit target: Bitmap,
  text: Str,
  x: Int,
  y: Int,
  room: Int,
) -> Bool {
  require room > 0
  claim result or identical(target, old target)
  claim if result {
    @has_drawn(old target, target, text, Rect(x, y, room, @height), x, y, :paint)
  }

  proof @label_is_the_line(text, x, y)
  @labels is some(labels) and labels.paint(edit target, text, x, y, room)
}

// Draws any text, in any font, under any operation.
simd fn Font.draw_line(self, edit target: Bitmap, text: Str, window: Rect, x: Int, y: Int, op: Op) {
  claim @has_drawn(old target, target, text, window, x, y, op)

  spec codes = utf8_chars(text)
  shown = window.intersection(target.bounds()).intersection(Rect(0, y, target.width, @height))
  if shown.is_empty() { return }
  right = shown.x + shown.width

  // Glyphs are blitted singly until they're past the window's left edge, or if they have no
  // stencils.
  until = if @bands.is_empty() { right } else { shown.x }
  (pen, at) = @draw_singly(edit target, text, shown, x, y, op, until)
  if at >= text.size or pen >= right { return }
  spec rest = utf8_chars(text.bytes[at..])
  spec reach = first_stop(@bands[0], @alphabet, rest, pen, right)
  var stop: Size = right
  for band, stencils in @bands {
    invariant stop == reach or y + band * band_height <= shown.y
    invariant is_drawn(old target, target, shown, op, (column, row) => {
      if column < pen or column < reach and row < y + band * band_height {
        @line_dot(codes, column - x, row - y)
      } else {
        none
      }
    })

    top = y + band * band_height
    first = max(top, shown.y)
    end = min(top + band_height, shown.y + shown.height)
    if first >= end { continue }
    rows = Span { from: first - top, to: first, length: end - first }
    proof @bands_stop_together(band, rest, pen, right)
    proof @band_is_part_of_line(band, rest, pen, y, right, rows)
    stop = draw_band(edit target, stencils, @alphabet, text.bytes[at..], pen, right, rows, op)
  }

  // They're blitted singly again from the first that's too wide for a stencil.
  if stop < right {
    remainder = Rect(stop, shown.y, right - stop, shown.height)
    _ = @draw_singly(edit target, text, remainder, x, y, op, right)
  }
}

// Blits each glyph that starts left of `until`, and any wide ones that come next. Returns where the
// rest starts, on the target and in the text.
inline fn Font.draw_singly(
  self,
  edit target: Bitmap,
  text: Str,
  window: Rect,
  x: Int,
  y: Int,
  op: Op,
  until: Size,
) -> (Int, Size) {
  spec codes = utf8_chars(text)
  claim x <= result.0, result.1 == text.size or result.1 < text.size and result.0 >= until
  claim is_utf8(text.bytes[result.1..])
  claim is_drawn(old target, target, window, op, (column, row) => {
    if column < result.0 { @line_dot(codes, column - x, row - y) } else { none }
  })

  claim every column: Int, row: Int {
    column < result.0
      or @line_dot(codes, column - x, row - y)
        == @line_dot(utf8_chars(text.bytes[result.1..]), column - result.0, row - y)
  }

  var pen = x, at: Size = 0
  while at < text.size and (pen < until or @may_have_wide_glyph and pen < window.x + window.width) {
    invariant x <= pen and at <= text.size and is_utf8(text.bytes[at..])
    invariant is_drawn(old target, target, window, op, (column, row) => {
      if column < pen { @line_dot(codes, column - x, row - y) } else { none }
    })

    invariant every column: Int, row: Int {
      column < pen
        or @line_dot(codes, column - x, row - y)
          == @line_dot(utf8_chars(text.bytes[at..]), column - pen, row - y)
    }

    (number, next) = @alphabet.read(text, at)
    glyph = @glyphs[number]
    if pen >= until and not is_wide(glyph) { break }
    if pen + glyph.width > window.x { target.draw_clipped(glyph, window, pen, y, op) }
    (pen, at) = (pen + glyph.width, next)
  }

  (pen, at)
}

// Returns the text as a bitmap of its own. Text that's drawn often, such as a notice, is quicker to
// blit from there than to draw a character at a time.
pub fn Font.render(self, text: Str) -> Bitmap {
  claim every x: Int, y: Int { result.dot(x, y) == @line_dot(utf8_chars(text), x, y) }

  var bitmap = Bitmap(@width_of(text), @height)
  @draw(edit bitmap, text, 0, 0)
  bitmap
}
