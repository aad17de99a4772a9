// Draws text one band of rows at a time. Its glyphs are gathered in registers, so each word of the
// target is written once, however many letters it holds.

import ../raster/bitmap { Band, Bitmap, band_height, is_drawn }
import ../raster/op { Op, bit }
import ../raster/rect { Rect, Span }
import ../raster/strip { bits_below, word_size }
import ./alphabet { Alphabet, ascii_size }
import ./proofs/utf8 { character_at }
import ./wide { is_wide, max_narrow_width, stencil_stop_width }

// A higher glyph has so many dots that a blit of its own costs little more, and needs no memory.
pub const max_stencil_height = 5 * band_height

// One band of a glyph, or the stop that ends a band at a wide glyph (see wide.stet). Any rows below
// the glyph's last are dark.
pub type Stencil {
  pub readonly rows: [u32; 8],
  pub readonly last_row: u32,
  pub readonly width: u32,
} where width <= max_narrow_width or width == stencil_stop_width
  claim every x: Int, y: Int { x < @width or not @is_lit(x, y) }

pub inline fn Stencil.is_stop(self) -> Bool { @width == stencil_stop_width }

pub spec fn Stencil.is_lit(self, x: Int, y: Int) -> Bool {
  bit(if y == 8 { @last_row } else { @rows.get(y) else 0 }, x)
}

// Whether this is the band of the glyph that starts at row `top`, or the stop that it needs.
pub spec fn Stencil.shows(self, glyph: Bitmap, top: Int) -> Bool {
  opaque
  if is_wide(glyph) { return @is_stop() }
  @width == glyph.width and every x: Int, y: Int {
    @is_lit(x, y) == (0 <= y < band_height and glyph.is_lit(x, top + y))
  }
}

pub fn Stencil.new(glyph: Bitmap, top: Size) -> Stencil {
  claim result.shows(glyph, top)

  if is_wide(glyph) {
    return Stencil { rows: [0; 8], last_row: 0, width: stencil_stop_width }
  }

  var rows = [u32(0); 8]
  for k in 0..8 { rows[k] = row_of(glyph, top + k) }
  Stencil { rows, last_row: row_of(glyph, top + 8), width: u32(glyph.width) }
}

fn row_of(glyph: Bitmap, y: Int) -> u32 {
  require not is_wide(glyph)
  claim every x: Int { bit(result, x) == glyph.is_lit(x, y) }

  if glyph.has(0, y) { u32(glyph.word(0, y)) } else { 0 }
}

pub inline fn Stencil.band(self) -> Band {
  claim every x: Int, y: Int { result.is_lit(x, y) == @is_lit(x, y) }

  var rows = [u64(0); 8]
  for k in 0..8 { rows[k] = @rows[k] }
  Band { rows, last_row: @last_row }
}

// Returns a dot of one band of a line of characters, or none if it's past either end or a stop.
pub spec fn band_dot(
  stencils: [Stencil],
  alphabet: Alphabet,
  codes: [Int],
  x: Int,
  y: Int,
) -> Bool? {
  require stencils.size == alphabet.size
  decreases codes.size

  if codes.is_empty() or x < 0 { return none }
  stencil = stencils[alphabet.spec_number_of(codes[0])]
  if stencil.is_stop() { return none }
  if x < stencil.width { return stencil.is_lit(x, y) }
  band_dot(stencils, alphabet, codes[1..], x - stencil.width, y)
}

// Returns where the first stop is in a line that starts at x, or `right` if there's none before
// that.
pub spec fn first_stop(
  stencils: [Stencil],
  alphabet: Alphabet,
  codes: [Int],
  x: Int,
  right: Int,
) -> Int {
  require stencils.size == alphabet.size
  decreases codes.size
  claim min(x, right) <= result <= right

  if codes.is_empty() or x >= right { return right }
  stencil = stencils[alphabet.spec_number_of(codes[0])]
  if stencil.is_stop() {
    x
  } else {
    first_stop(stencils, alphabet, codes[1..], x + stencil.width, right)
  }
}

// Draws one band of a line of text, from x up to the first stop or else `right`, and returns that
// place. `stencils` has that band of each of the alphabet's glyphs.
pub inline fn draw_band(
  edit target: Bitmap,
  stencils: [Stencil],
  alphabet: Alphabet,
  text: [u8],
  x: Size,
  right: Size,
  rows: Span,
  op: Op,
) -> Size {
  proved require stencils.size == alphabet.size, stencils.size > ascii_size
  proved require x < right <= target.width
  proved require rows.from + rows.length <= band_height, rows.to + rows.length <= target.height
  proved require is_utf8(text)
  spec codes = utf8_chars(text)
  spec window = Rect(x, rows.to, right - x, rows.length)
  claim is_drawn(old target, target, window, op, (column, row) => {
    band_dot(stencils, alphabet, codes, column - x, rows.source_of(row))
  })

  claim result == first_stop(stencils, alphabet, codes, x, right)

  // The band lines up with one strip of the target, and `pen` and `limit` count from its edge.
  var band = Band.dark(), strip: Size = x / word_size, pen: Size = x % word_size, at: Size = 0
  var limit = min(right - strip * word_size, word_size), mask = ~bits_below(pen), stop = right
  while at < text.size {
    spec edge = strip * word_size

    invariant limit == min(right - edge, word_size) and pen < word_size and x <= edge + pen
    invariant every i in 0..64 { bit(mask, i) == (edge + i >= x) }
    invariant stop == right
      and first_stop(stencils, alphabet, codes, x, right)
        == first_stop(stencils, alphabet, utf8_chars(text[at..]), edge + pen, right)

    // The line is on the target up to the edge, in the band up to the pen, and then still to come.
    invariant is_drawn(old target, target, window, op, (column, row) => {
      if column < edge {
        band_dot(stencils, alphabet, codes, column - x, rows.source_of(row))
      } else {
        none
      }
    })

    invariant every column: Int, k: Int {
      dot = band_dot(stencils, alphabet, codes, column - x, k)
      if column >= edge + pen {
        not band.is_lit(column - edge, k)
          and dot == band_dot(stencils, alphabet, utf8_chars(text[at..]), column - edge - pen, k)
      } else {
        column < max(edge, x) or dot == band.is_lit(column - edge, k)
      }
    }

    proof character_at(text, at)
    var number = Int(text[at])
    if number < ascii_size { at += 1 } else { (number, at) = alphabet.read(text, at) }

    stencil = stencils[number]
    band = band.union(stencil.band().moved_right(pen))
    pen += Int(stencil.width)
    prove every column: Int, k: Int {
      if max(edge, x)
          <= column
          < edge + if stencil.is_stop() { pen - stencil_stop_width } else { min(pen, word_size) } {
        band_dot(stencils, alphabet, codes, column - x, k) == band.is_lit(column - edge, k)
      }
    }

    if pen >= limit {
      if stencil.is_stop() {
        pen -= stencil_stop_width
        stop = min(strip * word_size + pen, right)
        break
      }

      if right - strip * word_size <= word_size { break }

      // The rest of this glyph starts the next strip.
      band.mix(edit target, strip, rows, op, mask)
      (strip, pen, mask) = (strip + 1, pen - word_size, u64.max_value())
      band = stencil.band().moved_left(Int(stencil.width) - pen)
      limit = min(right - strip * word_size, word_size)
    }
  }

  spec end = strip * word_size + min(pen, limit)

  prove every column: Int, k: Int {
    if end <= column < right { band_dot(stencils, alphabet, codes, column - x, k) is none }
  }

  band.mix(edit target, strip, rows, op, mask & bits_below(min(pen, limit)))
  stop
}
