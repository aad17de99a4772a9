// Text in a cell.

part of font

// How much of a text a cell shows.
pub type Fit = whole | shortened | not_shown

// The dots between one line and the next.
pub type Gap = Int where it >= 0

const default_gap = 1
const default_mark = "..."

// What a cell shows: its number of lines, and the width of the mark if the last ends in one.
data Plan { line_count: Size, mark_width: Int? }

// Returns what `draw_in_cell` would, without drawing.
pub fn Font.fit_in_cell(
  self,
  text: Str,
  cell: Rect,
  gap: Gap = default_gap,
  mark: Str = default_mark,
) -> Fit {
  plan = @plan(text, cell, gap, mark) else return :not_shown
  plan.fit()
}

fn Plan.fit(self) -> Fit {
  if @mark_width is none { :whole } else { :shortened }
}

// Returns none if the text isn't shown.
fn Font.plan(self, text: Str, cell: Rect, gap: Gap, mark: Str) -> Plan? {
  needed = try @line_count(text, cell.width)
  shown = @lines_with_room(needed, cell.height, gap)
  if shown == needed { return Plan { line_count: shown, mark_width: none } }
  if shown == 0 { return none }
  Plan { line_count: shown, mark_width: try @width_within(mark, cell.width) }
}

// Returns how many of `count` lines a cell of this height has room for.
fn Font.lines_with_room(self, count: Size, height: Int, gap: Gap) -> Size {
  if height <= 0 or height < @height { return 0 }
  if count <= 1 { return count }
  pitch = gap.checked_add(@height) else return 1
  if pitch == 0 { count } else { 1 + min(count - 1, (height - @height) / pitch) }
}

// Like `width_of`, but returns none as soon as the text is wider than the limit.
fn Font.width_within(self, text: Str, limit: Int) -> Int? {
  var width = 0
  for character in text.chars {
    if @glyph(character).width > limit - width { return none }
    width += @glyph(character).width
  }

  width
}
