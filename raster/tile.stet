// Repeats one bitmap over an area of another.

part of bitmap

// Covers the area with copies of the source, side by side and one above another, placed so that one
// would have its top left corner at (x, y). Lowering x in each frame makes a notice go round and
// round. A source with no dots draws nothing.
pub fn Bitmap.tile(edit self, source: Bitmap, area: Rect, x: Int, y: Int, op: Op = :replace) {
  claim never allocates
  claim never panics
  claim terminates

  visible = area.intersection(@bounds())
  if visible.is_empty() or source.bounds().is_empty() { return }
  first_top = tile_start(visible.y, y, source.height)
  first_left = tile_start(visible.x, x, source.width)
  if source.width <= word_size {
    columns = Span { from: visible.x - first_left, to: visible.x, length: visible.width }
    rows = Span { from: visible.y - first_top, to: visible.y, length: visible.height }
    return @tile_narrow(source, columns, rows, op)
  }

  for top in first_top..visible.y + visible.height by source.height {
    for left in first_left..visible.x + visible.width by source.width {
      @draw_clipped(source, visible, left, top, op)
    }
  }
}

// Returns the start of the tile that holds `dot`, given that some tile starts at `origin`.
fn tile_start(dot: Size, origin: Int, size: Size) -> Int {
  require size > 0

  dot - (dot - origin.floor_mod(size)).floor_mod(size)
}

// How many rows of a narrow pattern are laid out on the stack at a time.
const pattern_height = 32

// A blit for each narrow tile would write a word many times over. So this repeats each row across
// two words, from which a funnel shift can take 64 dots at any offset into the tile. Each span's
// `from` says how far into a tile the area starts.
simd fn Bitmap.tile_narrow(edit self, source: Bitmap, columns: Span, rows: Span, op: Op) {
  require 0 < source.width <= word_size, rows.from < source.height
  require columns.length > 0,
    columns.to + columns.length <= @width,
    rows.to + rows.length <= @height

  period = source.width
  copies = every_nth_bit(period)
  step = word_size % period
  first_offset = (columns.from - columns.to % word_size).floor_mod(period)
  var left = [u64(0); pattern_height], right = [u64(0); pattern_height], source_y = rows.from
  for top in 0..rows.length by pattern_height {
    count = min(rows.length - top, pattern_height)
    for y in 0..count {
      // The product has a copy of the row at each of those bits, and the last is cut short.
      left[y] = source.words[source_y] *% copies
      right[y] = if step == 0 { left[y] } else { (left[y] >> step) | (left[y] <<% (period - step)) }
      source_y = if source_y + 1 == source.height { 0 } else { source_y + 1 }
    }

    var offset = first_offset
    for strip in first_strip(columns)..end_strip(columns) {
      edit target = @words[strip * @height + rows.to + top..][..count]
      next = if offset == 0 { left[..count] } else { right[..count] }
      combine(edit target, left[..count], next, offset, Mixer(op, strip_mask(columns, strip)))
      offset = if offset + step < period { offset + step } else { offset + step - period }
    }
  }
}

// Returns a word in which bits 0, n, 2n and so on are set.
inline fn every_nth_bit(n: Size) -> u64 {
  require n > 0

  var bits: u64 = 1, filled = n
  while filled < word_size {
    bits |= bits <<% filled
    filled *= 2
  }

  bits
}
