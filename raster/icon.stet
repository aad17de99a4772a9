// The quickest way to draw an icon, which is a small source that needs no clipping. Setting up a
// blit would be most of its cost.

part of bitmap

const max_icon_height = 16

// Draws the source under :replace, or under :paint if it isn't opaque, and returns true. If the
// source isn't an icon, this returns false and draws nothing.
simd fn Bitmap.draw_icon(edit self, source: Bitmap, x: Int, y: Int, is_opaque: Bool) -> Bool {
  claim result or identical(self, old self)
  claim if result { is_icon_drawn(old self, self, source, x, y, is_opaque) }

  (width, height) = (source.width, source.height)
  if not (0 < width <= word_size and 0 < height <= max_icon_height) { return false }
  if not (0 <= x <= @width - width and 0 <= y <= @height - height) { return false }

  cover = if is_opaque { u64.max_value() >> (word_size - width) } else { 0 }
  if height > 8 {
    @put_icon<8>(source, x, y, cover)
  } else if height >= 4 {
    @put_icon<4>(source, x, y, cover)
  } else if height >= 2 {
    @put_icon<2>(source, x, y, cover)
  } else {
    @put_icon<1>(source, x, y, cover)
  }

  true
}

// Darkens the columns of `cover`, and lights the source's dots, in a block of n rows at each end.
inline fn Bitmap.put_icon<n>(edit self, source: Bitmap, x: Size, y: Size, cover: u64) {
  require 0 < source.width <= word_size, n <= source.height <= 2 * n
  require x + source.width <= @width, y + source.height <= @height
  proved require cover == 0 or every i in 0..64 { bit(cover, i) == (i < source.width) }
  claim is_icon_drawn(old self, self, source, x, y, cover != 0)

  (strip, shift) = (x / word_size, x % word_size)
  rows = source.words[..source.height]
  put_ends<n>(edit @words[strip * @height + y..][..rows.size], rows, cover, word => word <<% shift)
  spec halfway = @words
  proof left_of_icon_is_put(old @words, halfway, @height, source, x, y, cover)
  if shift + source.width > word_size {
    edit next = @words[(strip + 1) * @height + y..][..rows.size]
    put_ends<n>(edit next, rows, cover, word => word >> (word_size - shift))
    proof right_of_icon_is_put(halfway, @words, @height, source, x, y, cover)
  }
}

inline fn put_ends<n>(edit target: [u64], rows: [u64], cover: u64, moved: pure fn(u64) -> u64) {
  require rows.size == target.size, n <= target.size <= 2 * n
  claim every k in 0..target.size {
    target[k] == ((old target)[k] & ~moved(cover)) | moved(rows[k])
  }

  last = target.size - n
  kept = ~moved(cover)
  var first_block = [u64(0); n], last_block = [u64(0); n]
  for k in 0..n { first_block[k] = (target[k] & kept) | moved(rows[k]) }
  for k in 0..n {
    last_block[k] = (target[last + k] & kept) | moved(rows[last + k])
  }

  for k in 0..n { target[k] = first_block[k] }
  for k in 0..n { target[last + k] = last_block[k] }
}

spec fn is_icon_drawn(
  before: Bitmap,
  after: Bitmap,
  source: Bitmap,
  x: Int,
  y: Int,
  is_opaque: Bool,
) -> Bool {
  op: Op = if is_opaque { :replace } else { :paint }
  is_drawn(before, after, before.bounds(), op, (column, row) => source.dot(column - x, row - y))
}
