import flipdot { Bitmap, Font, Rect, classic_font }
import sim
import ./cell_model { any_font, any_mark, any_notice, plain_layout }

test "a text is whole if the cell has room for its lines, with gaps only between them" {
  (font, text) = (classic_font(), "Self check-in closes at 09:40")
  expect font.fit_in_cell(text, Rect(0, 0, 62, 29)) == :whole
  expect font.fit_in_cell(text, Rect(0, 0, 62, 28)) == :shortened
  expect font.fit_in_cell(text, Rect(0, 0, 62, 27), gap: 0) == :whole
  expect font.fit_in_cell(text, Rect(0, 0, 62, 26), gap: 0) == :shortened
  expect font.fit_in_cell(text, Rect(0, 0, 62, 8)) == :not_shown
}

test "a mark that's too wide only matters if it's needed" {
  font = classic_font()
  expect font.fit_in_cell("Oslo", Rect(0, 0, 6, 9), mark: "....") == :not_shown
  expect font.fit_in_cell("Oslo", Rect(0, 0, 6, 39), mark: "....") == :whole
}

test "a character that's too wide counts, even on a line that there's no room for" {
  font = classic_font()
  expect font.fit_in_cell("i\ni\ni", Rect(0, 0, 5, 9), mark: "") == :shortened
  expect font.fit_in_cell("i\ni\nO", Rect(0, 0, 5, 9), mark: "") == :not_shown
}

test "a font with no height has room for any number of lines, but not in an empty cell" {
  font = Font(Map(), Bitmap(1, 0))
  expect font.fit_in_cell("Oslo", Rect(0, 0, 1, 1), gap: 0) == :whole
  expect font.fit_in_cell("Oslo", Rect(0, 0, 1, 1), mark: ".") == :shortened
  expect font.fit_in_cell("Oslo", Rect(0, 0, 9, 0), gap: 0) == :not_shown
}

test "a gap or a mark may be too large to add up" {
  (font, largest) = (classic_font(), Int.max_value())
  everywhere = Rect(0, 0, largest, largest)
  expect font.fit_in_cell("A\nB", everywhere, gap: largest - 18) == :whole
  expect font.fit_in_cell("A\nB", everywhere, gap: each(largest - 17, largest)) == :shortened
  wide = Font(Map(), Bitmap(1 << 54, 0))
  expect wide.fit_in_cell("A\nB", Rect(0, 0, largest, 1), 2, ".".repeat(511)) == :shortened
  expect wide.fit_in_cell("A\nB", Rect(0, 0, largest, 1), 2, ".".repeat(512)) == :not_shown
}

test "the answer matches the plain version" (seed: u8) {
  font = any_font()
  for _ in 0..5 {
    (text, gap, mark) = (any_notice(), Sim.below(4), any_mark())
    cell = Rect(0, 0, Sim.below(30 + seed % 30) - 1, Sim.below(50) - 1)
    expect font.fit_in_cell(text, cell, gap, mark) == plain_layout(font, text, cell, gap, mark).0
  }
}
