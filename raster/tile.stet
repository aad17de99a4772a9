// Repeats one bitmap over an area of another.

part of bitmap

// Covers the area with copies of the source, side by side and one above another, placed so that one
// would have its top left corner at (x, y). Lowering x in each frame makes a notice go round and
// round. A source with no dots draws nothing.
pub fn Bitmap.tile(edit self, source: Bitmap, area: Rect, x: Int, y: Int, op: Op = :replace) {
  claim never allocates
  claim never panics
  claim terminates
  claim is_drawn(old self, self, area, op, (column, row) => source.tiled_dot(column - x, row - y))

  visible = area.intersection(@bounds())
  if visible.is_empty() or source.bounds().is_empty() { return }
  first_top = tile_start(visible.y, y, source.height)
  first_left = tile_start(visible.x, x, source.width)
  if source.width <= word_size {
    columns = Span { from: visible.x - first_left, to: visible.x, length: visible.width }
    rows = Span { from: visible.y - first_top, to: visible.y, length: visible.height }
    proof tiles_repeat(first_left, x, source.width)
    proof tiles_repeat(first_top, y, source.height)
    return @tile_narrow(source, columns, rows, op)
  }

  for top in first_top..visible.y + visible.height by source.height {
    invariant wrapped(top - y, source.height) == 0
    invariant is_drawn(old self, self, visible, op, (column, row) => {
      if row < top { source.tiled_dot(column - x, row - y) } else { none }
    })

    for left in first_left..visible.x + visible.width by source.width {
      invariant wrapped(left - x, source.width) == 0
      invariant is_drawn(old self, self, visible, op, (column, row) => {
        is_done = row < top or row < top + source.height and column < left
        if is_done { source.tiled_dot(column - x, row - y) } else { none }
      })

      proof one_tile_follows_another(left, x, source.width)
      proof one_tile_follows_another(top, y, source.height)
      @draw_clipped(source, visible, left, top, op)
    }
  }
}

// Returns a dot of the endless pattern that the bitmap makes, or none if it has no dots.
spec fn Bitmap.tiled_dot(self, x: Int, y: Int) -> Bool? {
  if @width == 0 or @height == 0 { return none }
  @is_lit(wrapped(x, @width), wrapped(y, @height))
}

// Returns how far into its tile a dot is.
spec fn wrapped(dot: Int, size: Int) -> Int {
  opaque

  require size > 0
  claim 0 <= result < size
  claim if 0 <= dot < size { result == dot }

  (dot % size + size) % size
}

// Returns the start of the tile that holds `dot`, given that some tile starts at `origin`.
fn tile_start(dot: Size, origin: Int, size: Size) -> Int {
  require size > 0
  claim dot - size < result <= dot, wrapped(result - origin, size) == 0

  proof {
    phase = wrapped(origin, size)
    floor_mod_wraps(origin, size)
    tiles = tile_number(dot - phase, size) - tile_number(origin, size)
    whole_tiles_are_ignored(dot - wrapped(dot - phase, size) - origin, 0, tiles, size)
  }

  dot - (dot - origin.floor_mod(size)).floor_mod(size)
}

// How many rows of a narrow pattern are laid out on the stack at a time.
const pattern_height = 32

// A blit for each narrow tile would write a word many times over. So this repeats each row across
// two words, from which a funnel shift can take 64 dots at any offset into the tile. Each span's
// `from` says how far into a tile the area starts.
simd fn Bitmap.tile_narrow(edit self, source: Bitmap, columns: Span, rows: Span, op: Op) {
  require 0 < source.width <= word_size, rows.from < source.height
  require columns.length > 0,
    columns.to + columns.length <= @width,
    rows.to + rows.length <= @height
  claim is_drawn(
    old self,
    self,
    Rect(columns.to, rows.to, columns.length, rows.length),
    op,
    (x, y) => { source.tiled_dot(columns.source_of(x), rows.source_of(y)) },
  )

  period = source.width
  copies = every_nth_bit(period)
  step = word_size % period
  first_offset = (columns.from - columns.to % word_size).floor_mod(period)
  spec pattern = Pattern { source, columns, rows, op, height: @height }
  var left = [u64(0); pattern_height], right = [u64(0); pattern_height], source_y = rows.from
  for top in 0..rows.length by pattern_height {
    invariant source_y == wrapped(rows.from + top, source.height)

    // The rows above `top` are done.
    invariant pattern.is_done(old @words, @words, top, 0, 0)

    count = min(rows.length - top, pattern_height)
    for y in 0..count {
      invariant source_y == wrapped(rows.from + top + y, source.height)
      invariant every k in 0..y { pattern.has_row(left[k], right[k], top + k) }

      // The product has a copy of the row at each of those bits, and the last is cut short.
      left[y] = source.words[source_y] *% copies
      right[y] = if step == 0 { left[y] } else { (left[y] >> step) | (left[y] <<% (period - step)) }
      proof pattern.row_is_laid_out(copies, left[y], right[y], top + y)

      proof next_dot_wraps(rows.from + top + y, 1, source.height)
      source_y = if source_y + 1 == source.height { 0 } else { source_y + 1 }
    }

    var offset = first_offset
    for strip in first_strip(columns)..end_strip(columns) {
      invariant offset == wrapped(columns.source_of(strip * word_size), period)

      // These rows are done in the strips to the left.
      invariant pattern.is_done(old @words, @words, top, count, strip)

      spec before = @words
      edit target = @words[strip * @height + rows.to + top..][..count]
      next = if offset == 0 { left[..count] } else { right[..count] }
      combine(edit target, left[..count], next, offset, Mixer(op, strip_mask(columns, strip)))
      proof pattern.strip_is_done(old @words, before, @words, left, right, top, count, strip)

      proof next_dot_wraps(columns.source_of(strip * word_size), word_size, period)
      offset = if offset + step < period { offset + step } else { offset + step - period }
    }
  }
}

// Returns a word in which bits 0, n, 2n and so on are set.
inline fn every_nth_bit(n: Size) -> u64 {
  require n > 0
  claim if n <= word_size { repeats_rows(result, n, word_size) }

  var bits: u64 = 1, filled = n
  while filled < word_size {
    // Multiplying a row by the bits so far repeats it across `filled` dots.
    invariant if n <= word_size { repeats_rows(bits, n, filled) }

    proof doubling_repeats_rows(bits, n, filled)
    bits |= bits <<% filled
    filled *= 2
  }

  bits
}
