// Why a line of stencils has the dots of a line of glyphs.

part of font

proof fn Font.band_has_the_dot(self, band: Int, codes: [Int], x: Int, y: Int) {
  require 0 <= band < @bands.size, 0 <= y < band_height
  decreases codes.size

  row = band * band_height + y
  dot = band_dot(@bands[band], @alphabet, codes, x, y)
  claim if row < @height { dot == @line_dot(codes, x, row) } else { dot != true }

  if not codes.is_empty() {
    number = @alphabet.number(codes[0])
    unfold @bands[band][number].shows(@glyphs[number], band * band_height)
    @band_has_the_dot(band, codes[1..], x - @glyphs[number].width, y)
  }
}

proof fn Font.band_is_part_of_line(self, band: Int, codes: [Int], x: Int, y: Int, rows: Span) {
  require 0 <= band < @bands.size, rows.to - rows.from == y + band * band_height
  require rows.from + rows.length <= band_height, rows.to + rows.length <= y + @height
  claim every column: Int, row: Int {
    if rows.covers(row) {
      band_dot(@bands[band], @alphabet, codes, column - x, rows.source_of(row))
        == @line_dot(codes, column - x, row - y)
    }
  } by {
    @band_has_the_dot(band, codes, column - x, rows.source_of(row))
  }
}

proof fn Font.label_is_the_line(self, text: [u8], x: Int, y: Int) {
  require is_utf8(text)
  claim every column: Int, row: Int {
    if @labels is some(labels) and labels.width_of(text) < too_wide {
      labels.is_lit(text, column - x, row - y)
        == (@line_dot(utf8_chars(text), column - x, row - y) == true)
    }
  } by {
    if @labels is some(labels) and labels.width_of(text) < too_wide and 0 <= row - y < band_height {
      labels.bytes_have_the_dot(@bands[0], @alphabet, text, column - x, row - y)
      @band_has_the_dot(0, utf8_chars(text), column - x, row - y)
    }
  }
}
