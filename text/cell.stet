// Text in a cell.

part of font

// How much of a text a cell shows.
pub type Fit = whole | shortened | not_shown

// Where each line goes in a cell, and where the block of lines goes.
pub type Across = left | center | right
pub type Down = top | middle | bottom

// The dots between one line and the next.
pub type Gap = Int where it >= 0

const default_gap = 1
const default_mark = "..."

// What a cell shows: its number of lines, and the width of the mark if the last ends in one.
data Plan { line_count: Size, mark_width: Int? }

// Breaks the text into lines that fit the cell, and draws as many as it has room for. If that isn't
// all of them, the last ends in the mark.
pub fn Font.draw_in_cell(
  self,
  edit target: Bitmap,
  text: Str,
  cell: Rect,
  across: Across = :left,
  down: Down = :top,
  gap: Gap = default_gap,
  mark: Str = default_mark,
  op: Op = :paint,
) -> Fit {
  claim never allocates
  claim never panics
  claim terminates
  claim result == @fit_in_cell(text, cell, gap, mark)
  claim (result == :not_shown) == (@plan(text, cell, gap, mark) is none)
  claim if result == :not_shown { identical(target, old target) }
  claim if @plan(text, cell, gap, mark) is some(plan) {
    @has_drawn_cell(old target, target, text, cell, plan, across, down, gap, mark, op)
  }

  // No line is clipped to the cell, so this also says that the cell cuts through no character.
  claim every x: Int, y: Int {
    cell.covers(x, y) or target.is_lit(x, y) == (old target).is_lit(x, y)
  }

  claim if result == :whole and @plan(text, cell, gap, mark) is some(plan) {
    without_spaces(@shown_lines(text, cell.width, plan, mark)) == without_blanks(utf8_chars(text))
  }

  claim if result == :shortened and @plan(text, cell, gap, mark) is some(plan) {
    @cuts_no_number(text, cell.width, plan, mark)
  }

  plan = @plan(text, cell, gap, mark) else return :not_shown
  @draw_plan(edit target, text, cell, plan, across, down, gap, mark, op)
  proof @block_is_in_the_cell(text, cell, plan, across, down, gap, mark)
  proof if plan.mark_width is none { @nothing_is_lost(text, cell.width, plan, mark) }
  plan.fit()
}

fn Font.draw_plan(
  self,
  edit target: Bitmap,
  text: Str,
  cell: Rect,
  plan: Plan,
  across: Across,
  down: Down,
  gap: Gap,
  mark: Str,
  op: Op,
) {
  proved require @is_sound(plan, cell, gap, mark)
  claim never panics
  claim terminates
  claim @has_drawn_cell(old target, target, text, cell, plan, across, down, gap, mark, op)

  if plan.line_count == 0 { return }
  height = plan.line_count * @height + (plan.line_count - 1) * gap
  above = down.margin(cell.height - height)
  spec lines = @shown_lines(text, cell.width, plan, mark)
  var start = skip_spaces(text, 0)
  for number in 0..plan.line_count {
    invariant number == plan.line_count or start == @line_start(text, cell.width, number)
    invariant is_drawn(old target, target, target.bounds(), op, (x, y) => {
      @block_dot(lines, number, cell.width, across, gap, x - cell.x, y - cell.y - above)
    })

    top = above + number * @height + number * gap
    if number == plan.line_count - 1 and plan.mark_width is some(mark_width) {
      line = @longest_line(text, start, cell.width - mark_width, :outside_numbers)
      @place_line(edit target, text, line, mark, mark_width, cell, across, top, op)
    } else {
      line = @wrapped_line(text, start, cell.width)
      @place_line(edit target, text, line, "", 0, cell, across, top, op)
      start = next_start(text, line.end)
    }
  }
}

// Places a line and its mark across the cell as one, and draws them this far below its top.
inline fn Font.place_line(
  self,
  edit target: Bitmap,
  text: Str,
  line: Line,
  mark: Str,
  mark_width: Int,
  cell: Rect,
  across: Across,
  top: Int,
  op: Op,
) {
  proved require top >= 0, mark_width == @spec_width_of(utf8_chars(mark)) <= cell.width
  proved require text.is_boundary(line.start),
    @is_line(text, line, line.start, cell.width - mark_width)
  spec codes = codes_between(text, line.start, line.end) + utf8_chars(mark)
  spec margin = across.spec_margin(cell.width - @spec_width_of(codes))
  claim never panics
  claim terminates
  claim is_drawn(old target, target, target.bounds(), op, (x, y) => {
    @line_dot(codes, x - cell.x - margin, y - cell.y - top)
  })

  proof @lines_join(codes_between(text, line.start, line.end), utf8_chars(mark))
  left = across.margin(cell.width - line.width - mark_width)
  prove left == margin
  @draw_inside(edit target, text[line.start..line.end], cell, left, top, op)
  if not mark.is_empty() {
    @draw_inside(edit target, mark, cell, left + line.width, top, op)
  }
}

// These return how many of the spare dots go before a line, or above the block.
fn Across.margin(self, spare: Int) -> Int {
  match self {
    :left => 0
    :center => spare / 2
    :right => spare
  }
}

spec fn Across.spec_margin(self, spare: Int) -> Int {
  if self == :left { 0 } else if self == :right { spare } else { spare.floor_div(2) }
}

fn Down.margin(self, spare: Int) -> Int {
  match self {
    :top => 0
    :middle => spare / 2
    :bottom => spare
  }
}

spec fn Down.spec_margin(self, spare: Int) -> Int {
  if self == :top { 0 } else if self == :bottom { spare } else { spare.floor_div(2) }
}

// Draws a line this far from the cell's corner. It isn't clipped to the cell, since it fits.
fn Font.draw_inside(self, edit target: Bitmap, text: Str, cell: Rect, left: Int, top: Int, op: Op) {
  proved require left >= 0, top >= 0
  claim never panics
  claim terminates
  claim @has_drawn(old target, target, text, target.bounds(), cell.x + left, cell.y + top, op)

  // A place that's past the largest Int is past the edge of any bitmap.
  x = cell.x.checked_add(left) else return
  y = cell.y.checked_add(top) else return
  @draw(edit target, text, x, y, op)
}

// Returns what `draw_in_cell` would, without drawing.
pub fn Font.fit_in_cell(
  self,
  text: Str,
  cell: Rect,
  gap: Gap = default_gap,
  mark: Str = default_mark,
) -> Fit {
  claim never allocates
  claim never panics
  claim terminates
  claim result == match @line_count(text, cell.width) {
    none => :not_shown
    some(needed) if @has_room(needed, cell.height, gap) => :whole
    some(_) if not @has_room(1, cell.height, gap) => :not_shown
    some(_) => if @spec_width_of(utf8_chars(mark)) <= cell.width { :shortened } else { :not_shown }
  }

  plan = @plan(text, cell, gap, mark) else return :not_shown
  plan.fit()
}

fn Plan.fit(self) -> Fit {
  if @mark_width is none { :whole } else { :shortened }
}

// Returns none if the text isn't shown.
fn Font.plan(self, text: Str, cell: Rect, gap: Gap, mark: Str) -> Plan? {
  claim if result is some(plan) { @is_sound(plan, cell, gap, mark) }

  // A text is only shortened if it has another line, and there's no room for that.
  claim if result is some(plan) {
    @line_count(text, cell.width) is some(needed)
      and if plan.mark_width is none {
        plan.line_count == needed
      } else {
        0 < plan.line_count < needed and not @has_room(plan.line_count + 1, cell.height, gap)
      }
  }

  needed = try @line_count(text, cell.width)
  shown = @lines_with_room(needed, cell.height, gap)
  if shown == needed { return Plan { line_count: shown, mark_width: none } }
  if shown == 0 { return none }
  Plan { line_count: shown, mark_width: try @width_within(mark, cell.width) }
}

// Returns how many of `count` lines a cell of this height has room for.
fn Font.lines_with_room(self, count: Size, height: Int, gap: Gap) -> Size {
  claim result <= count, @has_room(result, height, gap)
  claim every more in result + 1..=count { not @has_room(more, height, gap) }

  if height <= 0 or height < @height { return 0 }
  if count <= 1 { return count }
  pitch = gap.checked_add(@height) else return 1
  if pitch == 0 { count } else { 1 + min(count - 1, (height - @height) / pitch) }
}

spec fn Font.has_room(self, count: Int, height: Int, gap: Int) -> Bool {
  count == 0 or height > 0 and @block_height(count, gap) <= height
}

spec fn Font.block_height(self, count: Int, gap: Int) -> Int { count * @height + (count - 1) * gap }
