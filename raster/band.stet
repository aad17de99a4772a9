// Nine rows of 64 dots, held in registers. Text is gathered in a band before it goes to a bitmap.

part of bitmap

// The built-in font is one band high, and a scaled one is a whole number of them.
pub const band_height = 9

// A vector holds eight rows, so the last has a register to itself.
pub data Band { rows: [u64; 8], last_row: u64 }

pub inline fn Band.dark() -> Band { Band { rows: [0; 8], last_row: 0 } }

pub inline fn Band.moved_right(self, distance: Shift) -> Band {
  var rows = @rows
  for k in 0..8 { rows[k] = rows[k] <<% distance }
  Band { rows, last_row: @last_row <<% distance }
}

pub inline fn Band.moved_left(self, distance: Shift) -> Band {
  var rows = @rows
  for k in 0..8 { rows[k] = rows[k] >> distance }
  Band { rows, last_row: @last_row >> distance }
}

pub inline fn Band.union(self, other: Band) -> Band {
  var rows = @rows
  for k in 0..8 { rows[k] |= other.rows[k] }
  Band { rows, last_row: @last_row | other.last_row }
}

pub inline fn Band.masked(self, mask: u64) -> Band {
  var rows = @rows
  for k in 0..8 { rows[k] &= mask }
  Band { rows, last_row: @last_row & mask }
}

// Lights the band's dots, with its top left corner at (x, y). It has none past its first `width`
// columns.
pub inline fn Band.paint(self, edit target: Bitmap, x: Size, y: Size, width: Shift) {
  require x < target.width, x + width <= target.width, y + band_height <= target.height

  (strip, shift) = (x / word_size, x % word_size)
  @moved_right(shift).paint_strip(edit target, strip, y)
  if shift + width > word_size {
    @moved_left(word_size - shift).paint_strip(edit target, strip + 1, y)
  }
}

inline fn Band.paint_strip(self, edit target: Bitmap, strip: Size, y: Size) {
  require strip * word_size < target.width, y + band_height <= target.height

  edit words = target.words[strip * target.height + y..][..band_height]
  for k in 0..8 { words[k] |= @rows[k] }
  words[8] |= @last_row
}

// Combines some of the band's rows into one strip of the target.
pub inline fn Band.mix(self, edit target: Bitmap, strip: Size, rows: Span, mixer: Mixer) {
  require strip * word_size < target.width
  require rows.from + rows.length <= band_height, rows.to + rows.length <= target.height

  edit words = target.words[strip * target.height + rows.to..][..rows.length]
  if rows.length == band_height {
    for k in 0..8 { words[k] = mixer.mix(@rows[k], words[k]) }
    words[8] = mixer.mix(@last_row, words[8])
  } else {
    var all_rows = [@last_row; band_height]
    for k in 0..8 { all_rows[k] = @rows[k] }
    source = all_rows[rows.from..][..rows.length]
    combine(edit words, source, source, 0, mixer)
  }
}
