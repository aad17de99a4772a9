// Fonts, and lines of text.

part cell, lines, proofs/cell, proofs/font, proofs/lines, proofs/whole

import ../raster/bitmap { Bitmap, band_height, is_drawn }
import ../raster/op { Op }
import ../raster/rect { Rect, Span }
import ./alphabet { Alphabet, ascii_size, missing_number }
import ./label { Labels, too_wide }
import ./paragraphs {
  after_spaces, before_blanks, ends_paragraph, has_blank_at, is_blank, next_start,
  paragraph_ends_at, skip_spaces, start_after, starts_word, trimmed_size, word_starts_at,
}
import ./stencil { Stencil, band_dot, draw_band, first_stop, max_stencil_height, max_stencil_width }

// Glyphs are drawn edge to edge, so each includes the gap that follows it. A line of text is then a
// solid rectangle, and an operation such as :negative leaves no stripes in it.
pub type Font {
  pub readonly height: Size,
  alphabet: Alphabet,
  glyphs: List<Bitmap>,  // Indexed by the alphabet's numbers, as each band is.
  // From the top down. It's empty if the font is too high for stencils.
  bands: List<List<Stencil>>,
  labels: Labels?,       // Only a font of one band has them.
  had_wide_glyph: Bool,  // If not, drawing needn't check whether a text starts with one.
  // A font that's in a constant has to meet the claims below. Given only data, the prover goes over
  // it dot by dot, and gives up. This field is never worked out, so it goes by the code that made
  // the font instead. It takes no memory.
  made_by_code: ProofOnly<Bool>,
}
  claim @glyphs.size == @alphabet.size
  claim every i in 0..@bands.size { @bands[i].size == @alphabet.size }
  claim every glyph in @glyphs { glyph.height == @height }
  // The stencils and the labels have the same dots as the glyphs.
  claim @bands.is_empty() or @bands.size == @height.ceil_div(band_height)
  claim every band, stencils in @bands {
    every number, stencil in stencils { stencil.shows(@glyphs[number], band * band_height) }
  }
  claim if @labels is some(labels) { @bands.size == 1 and labels.agree_with(@bands[0], @alphabet) }
  // However the font came by its glyphs, and however wide they are, it has the stencils and the
  // labels that its height allows.
  claim @bands.is_empty() == not 0 < @height <= max_stencil_height
  claim (@labels is none) == (@bands.size != 1)

// `glyph`, for claims.
spec fn Font.glyph_of(self, code: Int) -> Bitmap { @glyphs[@alphabet.number(code)] }

pub data WrongHeight { character: Char }

WrongHeight is Shown {
  fn text(self) -> Text {
    "the glyph for {@character} isn't as high as the one for missing characters"
  }
}

// `missing` is drawn for any character that has no glyph, and sets the height that all must have.
pub fn Font.new(glyphs: Map<Char, Bitmap>, missing: Bitmap) -> Font fails WrongHeight {
  claim fails == any _, glyph in glyphs { glyph.height != missing.height }
  claim if fails WrongHeight { character } {
    glyphs.get(character) is some(glyph) and glyph.height != missing.height
  }

  claim if succeeds {
    result.height == missing.height and every character: Char {
      result.glyph_of(Int(character)) == (glyphs.get(character) else missing)
    }
  }

  other_count = glyphs.count((character, _) => Int(character) >= ascii_size)
  var alphabet = Alphabet(), numbered = List<Bitmap>()
  numbered.reserve(missing_number + 1 + other_count)
  numbered.grow_to(missing_number + 1, missing)
  for character, glyph in glyphs {
    invariant numbered.size == alphabet.size and numbered[missing_number] == missing
    invariant every each in numbered { each.height == missing.height }
    invariant every code in ascii_size..0x11_0000 { alphabet.number(code) >= missing_number }
    invariant every other: Char {
      numbered[alphabet.number(Int(other))]
        == if _rest.has(other) { missing } else { glyphs.get(other) else missing }
    }

    if glyph.height != missing.height { fail WrongHeight { character } }
    if Int(character) < ascii_size {
      numbered[Int(character)] = glyph
    } else {
      alphabet.add(character)
      numbered.push(glyph)
    }
  }

  font_of(alphabet, numbered)
}

fn font_of(take alphabet: Alphabet, take glyphs: List<Bitmap>) -> Font {
  require glyphs.size == alphabet.size
  proved require every glyph in glyphs { glyph.height == glyphs[missing_number].height }
  claim identical(result.alphabet, alphabet), result.glyphs == glyphs

  height = glyphs[missing_number].height
  bands = bands_of(glyphs, height)
  labels = labels_of(bands, alphabet)
  had_wide_glyph = glyphs.any(glyph => glyph.width > max_stencil_width)
  Font { height, alphabet, glyphs, bands, labels, had_wide_glyph, made_by_code: proof_only(true) }
}

fn bands_of(glyphs: [Bitmap], height: Size) -> List<List<Stencil>> {
  band_count = if height <= max_stencil_height { height.ceil_div(band_height) } else { 0 }
  List.filled_by(band_count, band => glyphs.map(glyph => Stencil(glyph, band * band_height)))
}

fn labels_of(bands: [List<Stencil>], alphabet: Alphabet) -> Labels? {
  if bands.size == 1 { Labels(bands[0], alphabet) } else { none }
}

// Makes the bitmap this character's glyph, in place of any that it had. Like every glyph, it
// includes the gap that follows it, and has to be as high as the font. This may allocate.
pub fn Font.set_glyph(edit self, character: Char, take glyph: Bitmap) fails WrongHeight {
  claim fails == (glyph.height != old @height)
  claim if fails WrongHeight { character: named } {
    named == character and identical(self, old self)
  }

  claim if succeeds {
    @height == old @height and every code: Size {
      @glyph_of(code) == if code == Int(character) { old glyph } else { (old self).glyph_of(code) }
    }
  }

  if glyph.height != @height { fail WrongHeight { character } }
  number = @own_number(character)
  proof @alphabet.number_is_not_shared(Int(character))
  for band in 0..@bands.size { @bands[band][number] = Stencil(glyph, band * band_height) }
  if glyph.width > max_stencil_width { @had_wide_glyph = true }
  @glyphs[number] = glyph
  @labels = labels_of(@bands, @alphabet)
}

// Returns a number that the character shares with no other. If it has to be given a new one, that
// starts with a copy of the glyph for missing characters.
fn Font.own_number(edit self, character: Char) -> Size {
  claim result == @alphabet.number(Int(character)), result != missing_number
  claim @height == old @height, every code: Size { @glyph_of(code) == (old self).glyph_of(code) }

  if @alphabet.number_of(Int(character)) == missing_number {
    @alphabet.add(character)
    @glyphs.push(@glyphs[missing_number])
    for edit stencils in @bands { stencils.push(stencils[missing_number]) }
  }

  @alphabet.number_of(Int(character))
}

pub fn Font.glyph(self, character: Char) -> read Bitmap {
  claim result == @glyph_of(Int(character)), result.height == @height

  @glyphs[@alphabet.number_of(Int(character))]
}

// Returns how many dots wide the text is, with the gap after its last character.
pub fn Font.width_of(self, text: Str) -> Size {
  claim never allocates
  claim result == @line_width(utf8_chars(text))

  var width: Size = 0
  for character in text.chars {
    invariant width + @line_width(utf8_chars(_rest)) == @line_width(utf8_chars(text))

    width += @glyph(character).width
  }

  width
}

spec fn Font.line_width(self, codes: [Int]) -> Int {
  decreases codes.size
  claim result >= 0

  if codes.is_empty() { 0 } else { @glyph_of(codes[0]).width + @line_width(codes[1..]) }
}

// What a line of text is: the glyphs of these code points, edge to edge. Returns one of its dots,
// or none if that's outside the line.
spec fn Font.line_dot(self, codes: [Int], x: Int, y: Int) -> Bool? {
  decreases codes.size
  claim (result is not none) == (0 <= x < @line_width(codes) and 0 <= y < @height)

  if codes.is_empty() { return none }
  glyph = @glyph_of(codes[0])
  if x < glyph.width { glyph.dot(x, y) } else { @line_dot(codes[1..], x - glyph.width, y) }
}

// What drawing text means, with its top left corner at (x, y).
spec fn Font.has_drawn(
  self,
  before: Bitmap,
  after: Bitmap,
  text: Str,
  window: Rect,
  x: Int,
  y: Int,
  op: Op,
) -> Bool {
  is_drawn(
    before,
    after,
    window,
    op,
    (column, row) => @line_dot(utf8_chars(text), column - x, row - y),
  )
}

// Draws one line of text, with its top left corner at (x, y).
pub fn Font.draw(self, edit target: Bitmap, text: Str, x: Int, y: Int, op: Op = :paint) {
  claim never allocates
  claim never panics
  claim terminates
  claim @has_drawn(old target, target, text, target.bounds(), x, y, op)

  if op == :paint and @paint_label(edit target, text, x, y) { return }
  @draw_line(edit target, text, target.bounds(), x, y, op)
}

// Like `draw`, but changes nothing outside the window.
pub fn Font.draw_clipped(
  self,
  edit target: Bitmap,
  text: Str,
  window: Rect,
  x: Int,
  y: Int,
  op: Op = :paint,
) {
  claim never allocates
  claim never panics
  claim terminates
  claim @has_drawn(old target, target, text, window, x, y, op)

  // A label can be cut on its right, but the window has to hold its left edge and all of its rows.
  line = window.intersection(Rect(x, y, Int.max_value(), @height))
  if op == :paint
      and line.x == x
      and line.width > 0
      and line.height == @height
      and @paint_clipped_label(edit target, text, x, y, line.width) {
    return
  }

  @draw_line(edit target, text, window, x, y, op)
}

// These two differ only in that the first has no more arguments than fit in registers.
simd fn Font.paint_label(self, edit target: Bitmap, text: Str, x: Int, y: Int) -> Bool {
  claim result or identical(target, old target)
  claim if result {
    @has_drawn(old target, target, text, target.bounds(), x, y, :paint)
  }

  proof @label_is_the_line(text, x, y)
  @labels is some(labels) and labels.paint(edit target, text, x, y, Int.max_value())
}

simd fn Font.paint_clipped_label(
  self,
  edit target: Bitmap,
  text: Str,
  x: Int,
  y: Int,
  room: Int,
) -> Bool {
  require room > 0
  claim result or identical(target, old target)
  claim if result {
    @has_drawn(old target, target, text, Rect(x, y, room, @height), x, y, :paint)
  }

  proof @label_is_the_line(text, x, y)
  @labels is some(labels) and labels.paint(edit target, text, x, y, room)
}

// Draws any text, in any font, under any operation.
simd fn Font.draw_line(self, edit target: Bitmap, text: Str, window: Rect, x: Int, y: Int, op: Op) {
  claim @has_drawn(old target, target, text, window, x, y, op)

  spec codes = utf8_chars(text)
  shown = window.intersection(target.bounds()).intersection(Rect(0, y, target.width, @height))
  if shown.is_empty() { return }
  right = shown.x + shown.width

  // Glyphs are blitted singly until they're past the window's left edge, or if they have no
  // stencils.
  until = if @bands.is_empty() { right } else { shown.x }
  (pen, at) = @draw_singly(edit target, text, shown, x, y, op, until)
  if at >= text.size or pen >= right { return }
  spec rest = utf8_chars(text.bytes[at..])
  spec reach = first_stop(@bands[0], @alphabet, rest, pen, right)
  var stop: Size = right
  for band, stencils in @bands {
    invariant stop == reach or y + band * band_height <= shown.y
    invariant is_drawn(old target, target, shown, op, (column, row) => {
      if column < pen or column < reach and row < y + band * band_height {
        @line_dot(codes, column - x, row - y)
      } else {
        none
      }
    })

    top = y + band * band_height
    first = max(top, shown.y)
    end = min(top + band_height, shown.y + shown.height)
    if first >= end { continue }
    rows = Span { from: first - top, to: first, length: end - first }
    proof @bands_stop_together(band, rest, pen, right)
    proof @band_is_part_of_line(band, rest, pen, y, right, rows)
    stop = draw_band(edit target, stencils, @alphabet, text.bytes[at..], pen, right, rows, op)
  }

  // They're blitted singly again from the first that's too wide for a stencil.
  if stop < right {
    remainder = Rect(stop, shown.y, right - stop, shown.height)
    _ = @draw_singly(edit target, text, remainder, x, y, op, right)
  }
}

// Blits each glyph that starts left of `until`, and any wide ones that come next. Returns where the
// rest starts, on the target and in the text.
inline fn Font.draw_singly(
  self,
  edit target: Bitmap,
  text: Str,
  window: Rect,
  x: Int,
  y: Int,
  op: Op,
  until: Size,
) -> (Int, Size) {
  spec codes = utf8_chars(text)
  claim x <= result.0, result.1 == text.size or result.1 < text.size and result.0 >= until
  claim is_utf8(text.bytes[result.1..])
  claim is_drawn(old target, target, window, op, (column, row) => {
    if column < result.0 { @line_dot(codes, column - x, row - y) } else { none }
  })

  claim every column: Int, row: Int {
    column < result.0
      or @line_dot(codes, column - x, row - y)
        == @line_dot(utf8_chars(text.bytes[result.1..]), column - result.0, row - y)
  }

  var pen = x, at: Size = 0
  while at < text.size and (pen < until or @had_wide_glyph and pen < window.x + window.width) {
    invariant x <= pen and at <= text.size and is_utf8(text.bytes[at..])
    invariant is_drawn(old target, target, window, op, (column, row) => {
      if column < pen { @line_dot(codes, column - x, row - y) } else { none }
    })

    invariant every column: Int, row: Int {
      column < pen
        or @line_dot(codes, column - x, row - y)
          == @line_dot(utf8_chars(text.bytes[at..]), column - pen, row - y)
    }

    (number, next) = @alphabet.read(text, at)
    glyph = @glyphs[number]
    if pen >= until and glyph.width <= max_stencil_width { break }
    if pen + glyph.width > window.x { target.draw_clipped(glyph, window, pen, y, op) }
    (pen, at) = (pen + glyph.width, next)
  }

  (pen, at)
}

// Returns the text as a bitmap of its own. Text that's drawn often, such as a notice, is quicker to
// blit from there than to draw a character at a time.
pub fn Font.render(self, text: Str) -> Bitmap {
  claim every x: Int, y: Int { result.dot(x, y) == @line_dot(utf8_chars(text), x, y) }

  var bitmap = Bitmap(@width_of(text), @height)
  @draw(edit bitmap, text, 0, 0)
  bitmap
}

// Returns the font with each dot made a square of `factor` dots a side.
pub fn Font.scaled(self, factor: Size) -> Font {
  claim every code: Size { @glyph_of(code).scales_to(result.glyph_of(code), factor) }

  font_of(@alphabet, @glyphs.map(glyph => glyph.scaled(factor)))
}
