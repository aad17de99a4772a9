// Why the strips of a blit add up to the right picture.

part of bitmap

// A blit once it has been clipped, into a target of this height.
spec data Plan {
  height: Int,
  source: List<u64>,
  source_height: Int,
  columns: Span,
  rows: Span,
  op: Op,
}

spec fn Bitmap.plan(self, source: Bitmap, columns: Span, rows: Span, op: Op) -> Plan {
  Plan { height: @height, source: source.words, source_height: source.height, columns, rows, op }
}

// Returns what the blit makes of one dot.
spec fn Plan.dot(self, before: [u64], x: Int, y: Int) -> Bool {
  was_lit = dot_in(before, @height, x, y)
  if not (@columns.covers(x) and @rows.covers(y)) { return was_lit }
  @op.apply(dot_in(@source, @source_height, @columns.source_of(x), @rows.source_of(y)), was_lit)
}

// Whether the blit has been done in strips `first..end`, and no other dot has changed.
spec fn Plan.is_done(self, before: [u64], after: [u64], first: Int, end: Int) -> Bool {
  every x: Int, y: Int {
    dot_in(after, @height, x, y)
      == if first <= x / word_size < end {
        @dot(before, x, y)
      } else {
        dot_in(before, @height, x, y)
      }
  }
}

proof fn Plan.strip_is_done(self, before: [u64], after: [u64], strip: Size) {
  require @columns.length > 0, first_strip(@columns) <= strip < end_strip(@columns)

  feed = Feed(@columns, strip)
  start = strip * @height + @rows.to
  left = feed.left * @source_height + @rows.from
  right = feed.right * @source_height + @rows.from

  require has_run(before, @height, strip, @rows.to, @rows.length), after.size == before.size
  require has_run(@source, @source_height, feed.left, @rows.from, @rows.length)
  require has_run(@source, @source_height, feed.right, @rows.from, @rows.length)
  require every i in 0..after.size {
    k = i - start
    after[i]
      == if 0 <= k < @rows.length {
        combined(
          before[i],
          @source[left + k],
          @source[right + k],
          feed.shift,
          Mixer(@op, feed.mask),
        )
      } else {
        before[i]
      }
  }

  claim @is_done(before, after, strip, strip + 1)

  only_a_run_changed(before, after, @height, strip, @rows.to, @rows.length)
  run_has_dots(@source, @source_height, feed.left, @rows.from, @rows.length)
  run_has_dots(@source, @source_height, feed.right, @rows.from, @rows.length)
  prove every x: Int, y: Int {
    if x >= 0 and x / word_size == strip and @rows.covers(y) {
      dot_in(after, @height, x, y) == @dot(before, x, y)
    }
  } by {
    k = y - @rows.to
    (was, a, b) = (before[start + k], @source[left + k], @source[right + k])
    combining_works_bit_by_bit(was, a, b, feed.shift, @op, feed.mask, x % word_size)
  }
}

proof fn Plan.whole_strips_are_done(self, before: [u64], after: [u64], strips: Int) {
  require @columns.from == 0, @columns.to == 0, 0 <= strips * word_size <= @columns.length
  require @rows.from == 0, @rows.to == 0, @rows.length == @height, @source_height == @height
  require 0 <= strips * @height <= min(before.size, @source.size), after.size == before.size
  require every i in 0..after.size {
    after[i]
      == if i < strips * @height {
        combined(before[i], @source[i], @source[i], 0, Mixer(@op, u64.max_value()))
      } else {
        before[i]
      }
  }

  claim @is_done(before, after, 0, strips)

  prove every x: Int, y: Int {
    if 0 <= x < strips * word_size and 0 <= y < @height {
      dot_in(after, @height, x, y) == @dot(before, x, y)
    }
  } by {
    at = x / word_size * @height + y
    word = @source[at]
    combining_works_bit_by_bit(before[at], word, word, 0, @op, u64.max_value(), x % word_size)
  }
}

// Whether the area has been filled in strips `first..end`, and no other dot has changed.
spec fn strips_are_filled(
  before: [u64],
  after: [u64],
  height: Int,
  columns: Span,
  rows: Span,
  op: Op,
  first: Int,
  end: Int,
) -> Bool {
  every x: Int, y: Int {
    was_lit = dot_in(before, height, x, y)
    is_covered = columns.covers(x) and rows.covers(y) and first <= x / word_size < end
    dot_in(after, height, x, y) == if is_covered { op.apply(true, was_lit) } else { was_lit }
  }
}

proof fn strip_is_filled(
  before: [u64],
  after: [u64],
  height: Int,
  columns: Span,
  rows: Span,
  op: Op,
  strip: Size,
) {
  require columns.length > 0, first_strip(columns) <= strip < end_strip(columns)

  mask = strip_mask(columns, strip)
  start = strip * height + rows.to

  require has_run(before, height, strip, rows.to, rows.length), after.size == before.size
  require every i in 0..after.size {
    is_in_run = start <= i < start + rows.length
    after[i] == if is_in_run { Mixer(op, mask).mix(u64.max_value(), before[i]) } else { before[i] }
  }

  claim strips_are_filled(before, after, height, columns, rows, op, strip, strip + 1)

  prove every x: Int, y: Int {
    if x >= 0 and x / word_size == strip and rows.covers(y) {
      was_lit = dot_in(before, height, x, y)
      dot_in(after, height, x, y)
        == if columns.covers(x) { op.apply(true, was_lit) } else { was_lit }
    }
  } by {
    mixing_works_bit_by_bit(op, mask, u64.max_value(), before[strip * height + y], x % word_size)
  }
}
