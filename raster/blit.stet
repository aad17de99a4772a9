// Combines rectangles: clips them, and then hands each strip of the target to an inner loop.

part of bitmap

// Combines the rectangle `from` of the source into this bitmap, with its top left corner at (x, y).
// Whatever lies off either bitmap is left out.
pub simd fn Bitmap.blit(edit self, source: Bitmap, from: Rect, x: Int, y: Int, op: Op) {
  claim never allocates
  claim never panics
  claim terminates
  claim is_blit(old self, self, source, from, x, y, op)

  columns = clip(from.x, x, from.width, source.width, @width) else return
  rows = clip(from.y, y, from.height, source.height, @height) else return
  spec plan = @plan(source, columns, rows, op)
  var first = first_strip(columns)
  if columns.from == 0 and @is_from_start(columns, rows) and source.height == @height {
    first = columns.length / word_size
    combine_aligned(edit @words[..first * @height], source.words[..first * @height], op)
    proof plan.whole_strips_are_done(old @words, @words, first)
  }

  for strip in first..end_strip(columns) {
    invariant plan.is_done(old @words, @words, 0, strip)

    spec before = @words
    feed = Feed(columns, strip)
    left = source.words[feed.left * source.height + rows.from..][..rows.length]
    right = source.words[feed.right * source.height + rows.from..][..rows.length]
    edit target = @words[strip * @height + rows.to..][..rows.length]
    combine(edit target, left, right, feed.shift, Mixer(op, feed.mask))
    proof plan.strip_is_done(before, @words, strip)
  }
}

// Returns whether the dots start at the left edge and take up the whole height. All their strips
// but a ragged last one are then a single run of words, which is how most whole frames are handled.
inline fn Bitmap.is_from_start(self, columns: Span, rows: Span) -> Bool {
  columns.to == 0 and rows.length == @height
}

// Like `blit`, with this bitmap as its own source. The two rectangles may overlap, and the result
// is as though the source had been set aside first.
pub simd fn Bitmap.blit_within(edit self, from: Rect, x: Int, y: Int, op: Op) {
  claim never allocates
  claim never panics
  claim terminates
  claim is_blit(old self, self, old self, from, x, y, op)

  columns = clip(from.x, x, from.width, @width, @width) else return
  rows = clip(from.y, y, from.height, @height, @height) else return
  spec plan = @plan(self, columns, rows, op)
  (first, end) = (first_strip(columns), end_strip(columns))
  for done in 0..end - first {
    invariant if columns.to > columns.from {
      plan.is_done(old @words, @words, end - done, end)
    } else {
      plan.is_done(old @words, @words, first, first + done)
    }

    spec before = @words

    // Dots that move right come from this strip or those to its left, so those are written later.
    strip = if columns.to > columns.from { end - 1 - done } else { first + done }
    feed = Feed(columns, strip)
    runs = Runs {
      target: strip * @height + rows.to,
      left: feed.left * @height + rows.from,
      right: feed.right * @height + rows.from,
      count: rows.length,
    }

    proof scaling_keeps_order(feed.left, strip, @height)
    proof scaling_keeps_order(feed.right, strip, @height)
    if op == :replace and feed.shift == 0 and feed.mask == u64.max_value() {
      @words.copy_items(runs.left, runs.target, runs.count)
      proof replacing_whole_words_copies_them()
    } else {
      combine_within(edit @words, runs, rows.to > rows.from, feed.shift, Mixer(op, feed.mask))
    }

    proof Plan { ..plan, source: before }.strip_is_done(before, @words, strip)
  }
}

// Combines all of the source into this bitmap, with its top left corner at (x, y).
pub fn Bitmap.draw(edit self, source: Bitmap, x: Int, y: Int, op: Op = :replace) {
  claim never allocates
  claim never panics
  claim terminates
  claim is_drawn(old self, self, @bounds(), op, (column, row) => source.dot(column - x, row - y))

  if op is :replace | :paint and @draw_icon(source, x, y, op == :replace) { return }
  @blit(source, source.bounds(), x, y, op)
}

// Like `draw`, but changes nothing outside the window.
pub fn Bitmap.draw_clipped(
  edit self,
  source: Bitmap,
  window: Rect,
  x: Int,
  y: Int,
  op: Op = :replace,
) {
  claim never allocates
  claim never panics
  claim terminates
  claim is_drawn(old self, self, window, op, (column, row) => source.dot(column - x, row - y))

  shown = window.intersection(Rect(x, y, source.width, source.height))
  if shown.is_empty() { return }
  @blit(source, Rect { ..shown, x: shown.x - x, y: shown.y - y }, shown.x, shown.y, op)
}

// Combines lit dots into every dot of the area. So :set lights it, :clear darkens it, and :invert
// flips it.
pub simd fn Bitmap.fill(edit self, area: Rect, op: Op) {
  claim never allocates
  claim never panics
  claim terminates
  claim is_drawn(old self, self, area, op, (_, _) => some(true))

  columns = clip(area.x, area.x, area.width, @width, @width) else return
  rows = clip(area.y, area.y, area.height, @height, @height) else return
  var first = first_strip(columns)
  if op == :clear and @is_from_start(columns, rows) {
    first = columns.length / word_size
    clear_backward(edit @words[..first * @height])
    proof only_first_strips_changed(old @words, @words, @height, first)
    proof first_strips_have_dots(@words, @height, first)
  }

  for strip in first..end_strip(columns) {
    invariant strips_are_filled(old @words, @words, @height, columns, rows, op, 0, strip)

    spec before = @words
    fill_run(
      edit @words[strip * @height + rows.to..][..rows.length],
      Mixer(op, strip_mask(columns, strip)),
    )
    proof strip_is_filled(before, @words, @height, columns, rows, op, strip)
  }
}

inline fn fill_run(edit words: [u64], mixer: Mixer) {
  claim every k in 0..words.size { words[k] == mixer.mix(u64.max_value(), (old words)[k]) }

  for edit word in words { word = mixer.mix(u64.max_value(), word) }
}

fn clear_backward(edit words: [u64]) {
  claim every i in 0..words.size { words[i] == 0 }

  for page in reverse 0..words.size.ceil_div(page_size) {
    words[page * page_size..].first_items(page_size).fill(0)
  }
}

// What a blit means, one dot at a time.
spec fn is_blit(
  before: Bitmap,
  after: Bitmap,
  source: Bitmap,
  from: Rect,
  x: Int,
  y: Int,
  op: Op,
) -> Bool {
  after.bounds() == before.bounds() and every column: Int, row: Int {
    (source_x, source_y) = (column - x + from.x, row - y + from.y)
    was_lit = before.is_lit(column, row)
    is_covered = before.bounds().covers(column, row)
      and from.covers(source_x, source_y)
      and source.bounds().covers(source_x, source_y)
    after.is_lit(column, row)
      == if is_covered { op.apply(source.is_lit(source_x, source_y), was_lit) } else { was_lit }
  }
}

// What any other drawing means. Each dot of the bitmap that's in the window, and for which there is
// a source, is combined with it. No other dot changes.
pub spec fn is_drawn(
  before: Bitmap,
  after: Bitmap,
  window: Rect,
  op: Op,
  source_at: fn(Int, Int) -> Bool?,
) -> Bool {
  after.bounds() == before.bounds() and every x: Int, y: Int {
    was_lit = before.is_lit(x, y)
    after.is_lit(x, y)
      == if before.bounds().covers(x, y) and window.covers(x, y) and source_at(x, y) is some(dot) {
        op.apply(dot, was_lit)
      } else {
        was_lit
      }
  }
}
