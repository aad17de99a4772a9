// Why an icon's two strips add up to the right picture.

part of bitmap

// Returns what a dot in one of the icon's rows becomes.
spec fn icon_dot(
  before: [u64],
  height: Int,
  source: Bitmap,
  x: Int,
  y: Int,
  cover: u64,
  column: Int,
  row: Int,
) -> Bool {
  dot_in(before, height, column, row) and not bit(cover, column - x)
    or 0 <= column - x < word_size and source.is_lit(column - x, row - y)
}

spec fn icon_is_in_strip(
  before: [u64],
  after: [u64],
  height: Int,
  source: Bitmap,
  x: Int,
  y: Int,
  cover: u64,
  strip: Int,
) -> Bool {
  every column: Int, row: Int {
    dot_in(after, height, column, row)
      == if column >= 0 and column / word_size == strip and y <= row < y + source.height {
        icon_dot(before, height, source, x, y, cover, column, row)
      } else {
        dot_in(before, height, column, row)
      }
  }
}

proof fn overlay_works_bit_by_bit(target: u64, cover: u64, dots: u64, shift: Shift, i: Shift) {
  claim bit((target & ~(cover <<% shift)) | (dots <<% shift), i)
    == (bit(target, i) and not bit(cover, i - shift) or bit(dots, i - shift))
  claim if shift > 0 {
    back = word_size - shift
    bit((target & ~(cover >> back)) | (dots >> back), i)
      == (bit(target, i) and not bit(cover, i + back) or bit(dots, i + back))
  }
}

proof fn left_of_icon_is_put(
  before: [u64],
  after: [u64],
  height: Int,
  source: Bitmap,
  x: Size,
  y: Size,
  cover: u64,
) {
  (strip, shift) = (x / word_size, x % word_size)
  start = strip * height + y

  require 0 < source.width <= word_size
  require has_run(before, height, strip, y, source.height), after.size == before.size
  require every i in 0..after.size {
    after[i]
      == if start <= i < start + source.height {
        (before[i] & ~(cover <<% shift)) | (source.words[i - start] <<% shift)
      } else {
        before[i]
      }
  }

  claim icon_is_in_strip(before, after, height, source, x, y, cover, strip)

  prove every column: Int, row: Int {
    if column >= 0 and column / word_size == strip and y <= row < y + source.height {
      dot_in(after, height, column, row)
        == icon_dot(before, height, source, x, y, cover, column, row)
    }
  } by {
    overlay_works_bit_by_bit(
      before[strip * height + row],
      cover,
      source.words[row - y],
      shift,
      column % word_size,
    )
  }
}

proof fn right_of_icon_is_put(
  before: [u64],
  after: [u64],
  height: Int,
  source: Bitmap,
  x: Size,
  y: Size,
  cover: u64,
) {
  (strip, shift) = (x / word_size + 1, x % word_size)
  start = strip * height + y

  require 0 < source.width <= word_size, shift > 0
  require has_run(before, height, strip, y, source.height), after.size == before.size
  require every i in 0..after.size {
    after[i]
      == if start <= i < start + source.height {
        (before[i] & ~(cover >> (word_size - shift)))
          | (source.words[i - start] >> (word_size - shift))
      } else {
        before[i]
      }
  }

  claim icon_is_in_strip(before, after, height, source, x, y, cover, strip)

  run_has_dots(source.words, source.height, 0, 0, source.height)
  prove every column: Int, row: Int {
    if column >= 0 and column / word_size == strip and y <= row < y + source.height {
      dot_in(after, height, column, row)
        == icon_dot(before, height, source, x, y, cover, column, row)
    }
  } by {
    overlay_works_bit_by_bit(
      before[strip * height + row],
      cover,
      source.words[row - y],
      shift,
      column % word_size,
    )
  }
}
