// Why tiles line up, and why a word that's multiplied out repeats its row.

part of bitmap

spec fn tile_number(dot: Int, size: Int) -> Int {
  opaque

  require size > 0
  claim dot == result * size + wrapped(dot, size) by { unfold wrapped(dot, size) }

  if dot % size < 0 { dot / size - 1 } else { dot / size }
}

proof fn whole_tiles_are_ignored(a: Int, b: Int, tiles: Int, size: Int) {
  require size > 0, a == b + tiles * size
  claim wrapped(a, size) == wrapped(b, size)

  scaling_keeps_order(tile_number(a, size), tile_number(b, size) + tiles, size)
}

proof fn floor_mod_wraps(dot: Int, size: Size) {
  require size > 0
  claim dot.floor_mod(size) == wrapped(dot, size)
}

proof fn sums_wrap(a: Int, b: Int, size: Int) {
  require size > 0
  claim wrapped(wrapped(a, size) + b, size) == wrapped(a + b, size)
}

// Any tile's start will do as the origin.
proof fn tiles_repeat(start: Int, origin: Int, size: Int) {
  require size > 0, wrapped(start - origin, size) == 0
  claim every dot: Int { wrapped(dot - origin, size) == wrapped(dot - start, size) }
}

proof fn one_tile_follows_another(start: Int, origin: Int, size: Int) {
  require size > 0, wrapped(start - origin, size) == 0
  claim every dot: Int {
    if start <= dot < start + size { wrapped(dot - origin, size) == dot - start }
  }

  claim wrapped(start + size - origin, size) == 0
}

proof fn next_dot_wraps(dot: Int, distance: Int, size: Int) {
  require size > 0, distance >= 0

  sum = wrapped(dot, size) + distance % size
  claim wrapped(dot + distance, size) == if sum < size { sum } else { sum - size }

  whole_tiles_are_ignored(dot + distance, sum, tile_number(dot, size) + distance / size, size)
}

spec fn fits_in(word: u64, width: Int) -> Bool {
  every i in 0..64 { i < width or not bit(word, i) }
}

// Whether the word's first `width` bits repeat the row, and the rest are 0.
spec fn repeats(word: u64, row: u64, period: Int, width: Int) -> Bool {
  require period > 0

  every i in 0..64 { bit(word, i) == (i < width and bit(row, wrapped(i, period))) }
}

spec fn repeats_rows(copies: u64, period: Int, width: Int) -> Bool {
  require period > 0

  every row: u64 {
    if fits_in(row, period) { repeats(row *% copies, row, period, width) }
  }
}

// The copies of a row don't overlap, so adding them, as a product does, just joins them.
proof fn doubling_never_carries(word: u64, width: Shift) {
  require fits_in(word, width)
  claim word +% (word <<% width) == word | (word <<% width)

  disjoint_bits_add(word, word <<% width)
}

proof fn disjoint_bits_add(a: u64, b: u64) {
  require a & b == 0
  claim a +% b == a | b
}

proof fn products_double(row: u64, copies: u64, width: Shift) {
  claim row *% (copies +% (copies <<% width)) == (row *% copies) +% ((row *% copies) <<% width)
}

proof fn doubling_repeats_a_row(word: u64, row: u64, period: Int, width: Shift) {
  require period > 0, wrapped(width, period) == 0, repeats(word, row, period, width)
  claim every i in 0..64 {
    bit(word | (word <<% width), i) == (i < 2 * width and bit(row, wrapped(i, period)))
  } by {
    sums_wrap(width, i - width, period)
  }
}

proof fn doubling_repeats_rows(copies: u64, period: Int, width: Shift) {
  require period > 0,
    wrapped(width, period) == 0,
    fits_in(copies, width),
    repeats_rows(copies, period, width)

  doubled = copies | (copies <<% width)
  claim wrapped(2 * width, period) == 0
  claim fits_in(doubled, 2 * width)
  claim every row: u64 {
    if fits_in(row, period) { repeats(row *% doubled, row, period, 2 * width) }
  } by {
    doubling_never_carries(copies, width)
    doubling_never_carries(row *% copies, width)
    products_double(row, copies, width)
    doubling_repeats_a_row(row *% copies, row, period, width)
  }
}

// A narrow tiling once it has been clipped, into a target of this height.
spec data Pattern { source: Bitmap, columns: Span, rows: Span, op: Op, height: Int }
  where 0 < source.width <= word_size and source.height > 0

// Returns a dot of the pattern, in the area's row `k`.
spec fn Pattern.dot(self, x: Int, k: Int) -> Bool {
  @source.is_lit(wrapped(x, @source.width), wrapped(@rows.from + k, @source.height))
}

// Whether two words hold the first 128 dots of the pattern, in the area's row `k`.
spec fn Pattern.has_row(self, left: u64, right: u64, k: Int) -> Bool {
  opaque
  every i in 0..64 {
    bit(left, i) == @dot(i, k) and bit(right, i) == @dot(i + word_size, k)
  }
}

// Whether the area's first `top` rows are done, and `count` more in the strips before `end`.
spec fn Pattern.is_done(self, before: [u64], after: [u64], top: Int, count: Int, end: Int) -> Bool {
  every x: Int, y: Int {
    k = y - @rows.to
    was_lit = dot_in(before, @height, x, y)
    is_reached = k < top or k < top + count and x / word_size < end
    dot_in(after, @height, x, y)
      == if @columns.covers(x) and @rows.covers(y) and is_reached {
        @op.apply(@dot(@columns.source_of(x), k), was_lit)
      } else {
        was_lit
      }
  }
}

proof fn Pattern.row_is_laid_out(self, copies: u64, left: u64, right: u64, k: Int) {
  period = @source.width
  step = word_size % period
  source_y = wrapped(@rows.from + k, @source.height)

  require repeats_rows(copies, period, word_size)
  require left == @source.words[source_y] *% copies
  require right == if step == 0 { left } else { (left >> step) | (left <<% (period - step)) }

  claim @has_row(left, right, k)

  row = @source.words[source_y]
  prove every i in 0..64 { bit(row, i) == @source.is_lit(i, source_y) }

  prove fits_in(row, period)
  prove every i in 0..64 { bit(left, i) == @dot(i, k) }
  prove every i in 0..64 { bit(right, i) == @dot(i + word_size, k) } by {
    whole_tiles_are_ignored(i + word_size, i + step, word_size / period, period)
    whole_tiles_are_ignored(i + step, i + step - period, 1, period)
  }
}

proof fn Pattern.word_is_done(self, was: u64, left: u64, right: u64, x: Int, k: Int) {
  strip = x / word_size

  require x >= 0,
    @columns.length > 0,
    first_strip(@columns) <= strip < end_strip(@columns),
    @has_row(left, right, k)

  offset = wrapped(@columns.source_of(strip * word_size), @source.width)
  next = if offset == 0 { left } else { right }
  mask = strip_mask(@columns, strip)
  i = x % word_size
  claim bit(combined(was, left, next, offset, Mixer(@op, mask)), i)
    == if @columns.covers(x) {
      @op.apply(@dot(@columns.source_of(x), k), bit(was, i))
    } else {
      bit(was, i)
    }

  unfold @has_row(left, right, k)
  sums_wrap(@columns.source_of(strip * word_size), i, @source.width)
  combining_works_bit_by_bit(was, left, next, offset, @op, mask, i)
}

proof fn Pattern.strip_is_done(
  self,
  first: [u64],
  before: [u64],
  after: [u64],
  left: [u64],
  right: [u64],
  top: Int,
  count: Int,
  strip: Size,
) {
  require @columns.length > 0, first_strip(@columns) <= strip < end_strip(@columns)
  require top >= 0, top + count <= @rows.length, count <= left.size, count <= right.size
  require every k in 0..count { @has_row(left[k], right[k], top + k) }
  require has_run(before, @height, strip, @rows.to + top, count), after.size == before.size

  start = strip * @height + @rows.to + top
  offset = wrapped(@columns.source_of(strip * word_size), @source.width)
  mixer = Mixer(@op, strip_mask(@columns, strip))

  require every i in 0..after.size {
    k = i - start
    after[i]
      == if 0 <= k < count {
        combined(before[i], left[k], if offset == 0 { left[k] } else { right[k] }, offset, mixer)
      } else {
        before[i]
      }
  }

  require @is_done(first, before, top, count, strip)

  claim @is_done(first, after, top, count, strip + 1)

  only_a_run_changed(before, after, @height, strip, @rows.to + top, count)
  prove every x: Int, y: Int {
    if x >= 0 and x / word_size == strip and top <= y - @rows.to < top + count {
      was_lit = dot_in(before, @height, x, y)
      dot_in(after, @height, x, y)
        == if @columns.covers(x) {
          @op.apply(@dot(@columns.source_of(x), y - @rows.to), was_lit)
        } else {
          was_lit
        }
    }
  } by {
    k = y - @rows.to - top
    @word_is_done(before[start + k], left[k], right[k], x, top + k)
  }
}
