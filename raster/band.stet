// Nine rows of 64 dots, held in registers. Text is gathered in a band before it goes to a bitmap.

part of bitmap

// The built-in font is one band high, and a scaled one is a whole number of them.
pub const band_height = 9

// A vector holds eight rows, so the last has a register to itself.
pub data Band { rows: [u64; 8], last_row: u64 }

pub spec fn Band.is_lit(self, x: Int, y: Int) -> Bool { bit(@row(y), x) }

spec fn Band.row(self, y: Int) -> u64 {
  if y == 8 { @last_row } else { @rows.get(y) else 0 }
}

pub inline fn Band.dark() -> Band {
  claim every x: Int, y: Int { not result.is_lit(x, y) }

  Band { rows: [0; 8], last_row: 0 }
}

pub inline fn Band.moved_right(self, distance: Shift) -> Band {
  claim every x: Int, y: Int {
    result.is_lit(x, y) == (x < word_size and @is_lit(x - distance, y))
  }

  var rows = @rows
  for k in 0..8 { rows[k] = rows[k] <<% distance }
  Band { rows, last_row: @last_row <<% distance }
}

pub inline fn Band.moved_left(self, distance: Shift) -> Band {
  claim every x: Int, y: Int { result.is_lit(x, y) == (x >= 0 and @is_lit(x + distance, y)) }

  var rows = @rows
  for k in 0..8 { rows[k] = rows[k] >> distance }
  Band { rows, last_row: @last_row >> distance }
}

pub inline fn Band.union(self, other: Band) -> Band {
  claim every x: Int, y: Int { result.is_lit(x, y) == (@is_lit(x, y) or other.is_lit(x, y)) }

  var rows = @rows
  for k in 0..8 { rows[k] |= other.rows[k] }
  Band { rows, last_row: @last_row | other.last_row }
}

pub inline fn Band.masked(self, mask: u64) -> Band {
  claim every x: Int, y: Int { result.is_lit(x, y) == (@is_lit(x, y) and bit(mask, x)) }

  var rows = @rows
  for k in 0..8 { rows[k] &= mask }
  Band { rows, last_row: @last_row & mask }
}

// Lights the band's dots, with its top left corner at (x, y). It has none past its first `width`
// columns.
pub inline fn Band.paint(self, edit target: Bitmap, x: Size, y: Size, width: Shift) {
  require x < target.width, x + width <= target.width, y + band_height <= target.height
  proved require every column: Int, row: Int { column < width or not @is_lit(column, row) }
  claim every column: Int, row: Int {
    target.is_lit(column, row) == ((old target).is_lit(column, row) or @is_lit(column - x, row - y))
  }

  (strip, shift) = (x / word_size, x % word_size)
  @moved_right(shift).paint_strip(edit target, strip, y)
  if shift + width > word_size {
    @moved_left(word_size - shift).paint_strip(edit target, strip + 1, y)
  }
}

inline fn Band.paint_strip(self, edit target: Bitmap, strip: Size, y: Size) {
  require strip * word_size < target.width, y + band_height <= target.height
  spec edge = strip * word_size
  proved require every column: Int, row: Int {
    edge + column < target.width or not @is_lit(column, row)
  }

  claim every column: Int, row: Int {
    target.is_lit(column, row)
      == ((old target).is_lit(column, row) or @is_lit(column - edge, row - y))
  }

  edit words = target.words[strip * target.height + y..][..band_height]
  for k in 0..8 { words[k] |= @rows[k] }
  words[8] |= @last_row
  proof band_is_painted(old target.words, target.words, target.height, self, strip, y)
}

// Combines some of the band's rows into the masked columns of one strip of the target.
pub inline fn Band.mix(self, edit target: Bitmap, strip: Size, rows: Span, op: Op, mask: u64) {
  require strip * word_size < target.width
  require rows.from + rows.length <= band_height, rows.to + rows.length <= target.height
  spec edge = strip * word_size
  proved require every i in 0..64 { edge + i < target.width or not bit(mask, i) }
  claim is_drawn(old target, target, Rect(edge, rows.to, word_size, rows.length), op, (x, y) => {
    if bit(mask, x - edge) { some(@is_lit(x - edge, rows.source_of(y))) } else { none }
  })

  mix_run(
    edit target.words[strip * target.height + rows.to..][..rows.length],
    self,
    rows,
    Mixer(op, mask),
  )
  proof band_is_mixed(old target.words, target.words, target.height, self, strip, rows, op, mask)
}

inline fn mix_run(edit words: [u64], band: Band, rows: Span, mixer: Mixer) {
  require words.size == rows.length, rows.from + rows.length <= band_height
  claim every k in 0..words.size {
    words[k] == mixer.mix(band.row(rows.from + k), (old words)[k])
  }

  if rows.length == band_height {
    for k in 0..8 { words[k] = mixer.mix(band.rows[k], words[k]) }
    words[8] = mixer.mix(band.last_row, words[8])
  } else {
    var all_rows = [band.last_row; band_height]
    for k in 0..8 { all_rows[k] = band.rows[k] }
    source = all_rows[rows.from..][..rows.length]
    combine(edit words, source, source, 0, mixer)
  }
}
