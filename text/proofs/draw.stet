// Why a line of stencils has the dots of a line of glyphs.

part of font

// Whether the window has dots, all of which are on the target and in the rows of a line at y.
spec fn Font.is_clipped(self, window: Rect, target: Bitmap, y: Int) -> Bool {
  0 <= window.x < window.x + window.width <= target.width
    and max(0, y) <= window.y < window.y + window.height <= min(target.height, y + @height)
}

// Like `has_drawn`, for the columns left of the pen. The rest of the line starts there, and is the
// text from the byte `at`.
spec fn Font.has_drawn_up_to(
  self,
  before: Bitmap,
  after: Bitmap,
  text: Str,
  window: Rect,
  x: Int,
  y: Int,
  op: Op,
  pen: Int,
  at: Int,
) -> Bool {
  codes = utf8_chars(text)
  x <= pen
    and 0 <= at <= text.size
    and is_utf8(text.bytes[at..])
    and is_drawn(before, after, window, op, (column, row) => {
      if column < pen { @line_dot(codes, column - x, row - y) } else { none }
    })
    and every column: Int, row: Int {
      column < pen
        or @line_dot(codes, column - x, row - y)
          == @line_dot(utf8_chars(text.bytes[at..]), column - pen, row - y)
    }
}

proof fn Font.band_has_the_dot(
  self,
  band: Int,
  codes: [Int],
  start: Int,
  right: Int,
  x: Int,
  y: Int,
) {
  require 0 <= band < @bands.size, 0 <= y < band_height, x < right
  decreases codes.size

  row = band * band_height + y
  dot = band_dot(@bands[band], @alphabet, codes, x - start, y)
  claim if x >= first_stop(@bands[band], @alphabet, codes, start, right) {
    dot is none
  } else if row < @height {
    dot == @line_dot(codes, x - start, row)
  } else {
    dot != true
  }

  if not codes.is_empty() {
    number = @alphabet.spec_number_of(codes[0])
    unfold @bands[band][number].shows(@glyphs[number], band * band_height)
    @band_has_the_dot(band, codes[1..], start + @glyphs[number].width, right, x, y)
  }
}

proof fn Font.bands_stop_together(self, band: Int, codes: [Int], x: Int, right: Int) {
  require 0 <= band < @bands.size
  decreases codes.size
  claim first_stop(@bands[band], @alphabet, codes, x, right)
    == first_stop(@bands[0], @alphabet, codes, x, right)

  if not codes.is_empty() {
    number = @alphabet.spec_number_of(codes[0])
    @bands_stop_together(band, codes[1..], x + @glyphs[number].width, right)
  }
}

proof fn Font.band_is_part_of_line(
  self,
  band: Int,
  codes: [Int],
  x: Int,
  y: Int,
  right: Int,
  rows: Span,
) {
  require 0 <= band < @bands.size, rows.to - rows.from == y + band * band_height
  require rows.from + rows.length <= band_height, rows.to + rows.length <= y + @height

  stop = first_stop(@bands[band], @alphabet, codes, x, right)
  claim every column: Int, row: Int {
    if column < right and rows.covers(row) {
      band_dot(@bands[band], @alphabet, codes, column - x, rows.source_of(row))
        == if column < stop { @line_dot(codes, column - x, row - y) } else { none }
    }
  } by {
    // It's true of each dot by itself.
    @band_has_the_dot(band, codes, x, right, column, rows.source_of(row))
  }
}

proof fn Font.label_is_the_line(self, text: [u8], x: Int, y: Int) {
  require is_utf8(text)
  claim every column: Int, row: Int {
    if @labels is some(labels) and labels.total_width(text) <= max_label_width {
      labels.is_lit(text, column - x, row - y)
        == (@line_dot(utf8_chars(text), column - x, row - y) == true)
    }
  } by {
    if @labels is some(labels)
        and labels.total_width(text) <= max_label_width
        and 0 <= row - y < band_height {
      labels.bytes_have_the_dot(@bands[0], @alphabet, text, column - x, row - y)
      labels.has_no_stop(@bands[0], @alphabet, text, x, column + 1)
      @band_has_the_dot(0, utf8_chars(text), x, column + 1, column, row - y)
    }
  }
}
