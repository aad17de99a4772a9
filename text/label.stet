// The quickest way to draw a label, which is a short text in a font that's one band high.
//
// A label is less than a word wide, so it's gathered from its last byte to its first, with no test
// for a strip's edge. Nor is it decoded, since every byte has a glyph. In UTF-8 the letters from À
// to ÿ all start with the same byte, which is given an empty glyph, and their second byte gets the
// letter's. Any other first byte gets a stop, as a wide glyph does (see wide.stet), so that its
// text is left to the stencils.

part proofs/label

import ../raster/bitmap { Band, Bitmap, band_height }
import ../raster/op { bit }
import ../raster/strip { bits_below, word_size }
import ./alphabet { Alphabet, ascii_size }
import ./stencil { Stencil, band_dot, first_stop }
import ./wide { label_stop_width }

// A longer text is seldom narrow enough, so it isn't tried.
const max_label_size = 14

pub const max_label_width = label_stop_width - 1

const byte_count = 256
const first_lead_byte = 0xc0
const latin_lead_byte = 0xc3

// Like a stencil, but the loop can use its last row and its width straight from memory.
type ByteGlyph { rows: [u32; 8], last_row: u64, width: u64 } where width <= label_stop_width
  claim every x: Int, y: Int { x < @width or not @is_lit(x, y) }

spec fn ByteGlyph.is_lit(self, x: Int, y: Int) -> Bool {
  bit(if y == 8 { @last_row } else { u64(@rows.get(y) else 0) }, x)
}

// Puts the glyph at the band's left edge, and moves what was there to its right.
inline fn ByteGlyph.prepend_to(self, edit band: Band) {
  claim every x: Int, y: Int {
    band.is_lit(x, y) == (@is_lit(x, y) or x < word_size and (old band).is_lit(x - @width, y))
  }

  for k in 0..8 { band.rows[k] = (band.rows[k] <<% @width) | @rows[k] }
  band.last_row = (band.last_row <<% @width) | @last_row
}

pub type Labels { by_byte: List<ByteGlyph> } where by_byte.size == byte_count

// Whether each byte has the glyph that the top of this file describes.
pub spec fn Labels.agree_with(self, stencils: [Stencil], alphabet: Alphabet) -> Bool {
  opaque
  stencils.size == alphabet.size and every byte, glyph in @by_byte {
    if byte < first_lead_byte {
      code = if byte < 0x80 { byte } else { 0xc0 + byte - 0x80 }
      glyph.is_copy_of(stencils[alphabet.spec_number_of(code)])
    } else if byte == latin_lead_byte {
      glyph.width == 0
    } else {
      glyph.width == label_stop_width
    }
  }
}

spec fn ByteGlyph.is_copy_of(self, stencil: Stencil) -> Bool {
  @width == min(stencil.width, label_stop_width)
    and @rows == stencil.rows
    and @last_row == stencil.last_row
}

pub fn Labels.new(stencils: [Stencil], alphabet: Alphabet) -> Labels {
  require stencils.size == alphabet.size
  claim result.agree_with(stencils, alphabet)

  Labels {
    by_byte: List.filled_by(byte_count, byte => {
      if byte >= first_lead_byte {
        return ByteGlyph {
          rows: [0; 8],
          last_row: 0,
          width: if byte == latin_lead_byte { 0 } else { label_stop_width },
        }
      }

      code = if byte < ascii_size { byte } else { Int('À') + byte - ascii_size }
      stencil = stencils[alphabet.number_of(Size(code))]
      ByteGlyph {
        rows: stencil.rows,
        last_row: stencil.last_row,
        width: min(stencil.width, label_stop_width),
      }
    }),
  }
}

pub spec fn Labels.total_width(self, bytes: [u8]) -> Int {
  decreases bytes.size
  claim result >= 0

  if bytes.is_empty() { 0 } else { @by_byte[bytes[0]].width + @total_width(bytes[1..]) }
}

// Returns a dot of the bytes' glyphs, laid edge to edge.
pub spec fn Labels.is_lit(self, bytes: [u8], x: Int, y: Int) -> Bool {
  decreases bytes.size
  claim if result { 0 <= x < @total_width(bytes) and 0 <= y < band_height }

  if bytes.is_empty() { return false }
  glyph = @by_byte[bytes[0]]
  glyph.is_lit(x, y) or @is_lit(bytes[1..], x - glyph.width, y)
}

// Lights the dots of the text's first `room` columns, and returns true. If the text isn't a label,
// or its band doesn't start on the target and fit in its height, this returns false and draws
// nothing.
pub inline fn Labels.paint(
  self,
  edit target: Bitmap,
  text: Str,
  x: Int,
  y: Int,
  room: Int,
) -> Bool {
  require room > 0
  claim result or identical(target, old target)
  claim if result {
    @total_width(text.bytes) <= max_label_width and every column: Int, row: Int {
      is_painted = column < min(x + room, target.width) and @is_lit(text.bytes, column - x, row - y)
      target.is_lit(column, row) == ((old target).is_lit(column, row) or is_painted)
    }
  }

  if text.size > max_label_size
      or not 0 <= x < target.width
      or not 0 <= y <= target.height - band_height {
    return false
  }

  var band = Band.dark(), total: u64 = 0
  for at, byte in reverse text.bytes {
    invariant total == @total_width(text.bytes[at..])
    invariant every column: Int, row: Int {
      band.is_lit(column, row) == (column < word_size and @is_lit(text.bytes[at..], column, row))
    }

    glyph = @by_byte[byte]
    glyph.prepend_to(edit band)
    total += glyph.width
  }

  if total > max_label_width { return false }
  var width = Int(total)
  if width > room or width > target.width - x {
    width = min(room, target.width - x)
    band = band.masked(bits_below(width))
  }

  band.paint(edit target, x, y, width)
  true
}
