// What drawing in a cell means.

part of font

// True if the cell has room for the plan's lines, and for its mark.
spec fn Font.is_sound(self, plan: Plan, cell: Rect, gap: Int, mark: Str) -> Bool {
  @has_room(plan.line_count, cell.height, gap)
    and (plan.line_count == 0 or cell.width > 0)
    and (plan.mark_width is not some(width)
      or width == @spec_width_of(utf8_chars(mark)) <= cell.width)
}

spec fn Font.has_drawn_cell(
  self,
  before: Bitmap,
  after: Bitmap,
  text: Str,
  cell: Rect,
  plan: Plan,
  across: Across,
  down: Down,
  gap: Int,
  mark: Str,
  op: Op,
) -> Bool {
  lines = @shown_lines(text, cell.width, plan, mark)
  above = down.spec_margin(cell.height - @block_height(plan.line_count, gap))
  is_drawn(before, after, before.bounds(), op, (x, y) => {
    @block_dot(lines, plan.line_count, cell.width, across, gap, x - cell.x, y - cell.y - above)
  })
}

// Returns the characters of each line that's shown.
spec fn Font.shown_lines(self, text: Str, width: Int, plan: Plan, mark: Str) -> [[Int]] {
  opaque

  claim result.size == plan.line_count
  claim every number in 0..plan.line_count {
    result[number] == @shown_line(text, width, plan, mark, number)
  }

  @first_lines(text, width, plan, mark, plan.line_count)
}

// This isn't a `map`, since that's code, and so couldn't be given a proof's text.
spec fn Font.first_lines(
  self,
  text: Str,
  width: Int,
  plan: Plan,
  mark: Str,
  count: Int,
) -> [[Int]] {
  decreases count
  claim result.size == max(count, 0)
  claim every number in 0..count {
    result[number] == @shown_line(text, width, plan, mark, number)
  }

  if count <= 0 { return [] }
  @first_lines(text, width, plan, mark, count - 1)
    + [@shown_line(text, width, plan, mark, count - 1)]
}

spec fn Font.shown_line(self, text: Str, width: Int, plan: Plan, mark: Str, number: Int) -> [Int] {
  start = @line_start(text, width, number)
  if number < plan.line_count - 1 or plan.mark_width is none {
    return codes_between(text, start, @spec_wrapped_line_end(text, start, width))
  }

  end = @spec_longest_line_end(
    text,
    start,
    width - @spec_width_of(utf8_chars(mark)),
    :outside_numbers,
    text.size,
  )
  codes_between(text, start, end) + utf8_chars(mark)
}

// True if the last line is a piece of the text and then the mark, and that piece doesn't stop at a
// digit which has another after it. This doesn't go by the rule for where a line ends.
spec fn Font.cuts_no_number(self, text: Str, width: Int, plan: Plan, mark: Str) -> Bool {
  start = @line_start(text, width, plan.line_count - 1)
  last = @shown_lines(text, width, plan, mark).last() else return false
  any end in start..=text.size {
    text.is_boundary(end)
      and last == codes_between(text, start, end) + utf8_chars(mark)
      and (end == start or not every at in end - 1..=end { text.get(at) is some('0'..='9') })
  }
}

// Returns a dot of the first `count` lines, one below another, or none if it's in none of them.
spec fn Font.block_dot(
  self,
  lines: [[Int]],
  count: Int,
  width: Int,
  across: Across,
  gap: Int,
  x: Int,
  y: Int,
) -> Bool? {
  decreases count
  claim if result is not none and gap >= 0 { 0 <= y < @block_height(count, gap) }

  if count <= 0 { return none }
  last = lines.get(count - 1) else return none
  left = across.spec_margin(width - @spec_width_of(last))
  @line_dot(last, x - left, y - (count - 1) * (@height + gap))
    else @block_dot(lines, count - 1, width, across, gap, x, y)
}

proof fn Font.block_is_in_the_cell(
  self,
  text: Str,
  cell: Rect,
  plan: Plan,
  across: Across,
  down: Down,
  gap: Int,
  mark: Str,
) {
  require @is_sound(plan, cell, gap, mark), gap >= 0

  lines = @shown_lines(text, cell.width, plan, mark)
  above = down.spec_margin(cell.height - @block_height(plan.line_count, gap))
  claim every x: Int, y: Int {
    cell.covers(x, y)
      or @block_dot(lines, plan.line_count, cell.width, across, gap, x - cell.x, y - cell.y - above)
        is none
  } by {
    @block_is_no_wider(
      text,
      cell,
      plan,
      across,
      gap,
      mark,
      plan.line_count,
      x - cell.x,
      y - cell.y - above,
    )
  }
}

proof fn Font.block_is_no_wider(
  self,
  text: Str,
  cell: Rect,
  plan: Plan,
  across: Across,
  gap: Int,
  mark: Str,
  count: Int,
  x: Int,
  y: Int,
) {
  require @is_sound(plan, cell, gap, mark), count <= plan.line_count
  decreases count

  lines = @shown_lines(text, cell.width, plan, mark)
  claim 0 <= x < cell.width or @block_dot(lines, count, cell.width, across, gap, x, y) is none

  if count > 0 {
    @shown_line_fits(text, cell, plan, gap, mark, count - 1)
    @block_is_no_wider(text, cell, plan, across, gap, mark, count - 1, x, y)
  }
}

proof fn Font.shown_line_fits(
  self,
  text: Str,
  cell: Rect,
  plan: Plan,
  gap: Int,
  mark: Str,
  number: Int,
) {
  require @is_sound(plan, cell, gap, mark), 0 <= number < plan.line_count
  claim @spec_width_of(@shown_line(text, cell.width, plan, mark, number)) <= cell.width

  start = @line_start(text, cell.width, number)
  end = @spec_longest_line_end(
    text,
    start,
    cell.width - @spec_width_of(utf8_chars(mark)),
    :outside_numbers,
    text.size,
  )
  @lines_join(codes_between(text, start, end), utf8_chars(mark))
}
