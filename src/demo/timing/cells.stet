// Loads for text in cells: a board of many short texts, and single texts that are very long.

import flipdot { Across, Bitmap, Font, Rect, classic_font }
import ./load { cities }

const columns = 8
const rows = 16

// Returns how many of the 128 cities were shortened. Every other row has room for two lines.
fn compose(font: Font, edit board: Bitmap, frame: Size) -> Size {
  claim never allocates

  board.fill(board.bounds(), :clear)
  var shortened: Size = 0
  for place in 0..columns * rows {
    (column, row) = (place / rows, place % rows)
    cell = Rect(column * 75, row * 21, 70, if row % 2 == 0 { 9 } else { 19 })
    city = cities[(frame + place) % cities.size]
    if font.draw_in_cell(edit board, city, cell, Across.all[column % 3], :middle) == :shortened {
      shortened += 1
    }
  }

  shortened
}

// Composes that many frames, and says what was in them.
pub fn lay_out_cities(frames: Size) -> Text {
  font = classic_font()
  var board = Bitmap(960, 346), shortened = 0, lit = 0
  for frame in 0..frames {
    shortened += compose(font, edit board, frame)
    lit += board.count_lit()
  }

  "{shortened} shortened, {lit} lit"
}

// Lays out a piece of text that's repeated between two letters, in a cell of one line and in one as
// high as can be, and says what came of it.
pub fn lay_out_long_text(piece: Str, count: Size) -> Text {
  (font, text) = (classic_font(), "a{piece.repeat(count)}a")
  var board = Bitmap(60, 346)
  low = font.draw_in_cell(edit board, text, Rect(0, 0, 60, 9))
  high = font.draw_in_cell(edit board, text, Rect(0, 0, 60, Int.max_value()))
  lines = font.line_count(text, 60) else return "too narrow"
  "{lines} lines, {low.name} in one, {high.name} in all"
}
