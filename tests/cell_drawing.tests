import flipdot { Across, Bitmap, Down, Fit, Font, Gap, Op, Rect, classic_font }
import sim
import ./cell_model { any_font, any_mark, any_notice, any_numbers, plain_draw, plain_layout }
import ./model { extremes, near, noise }

// Checks the answer in the built-in font, and that the picture is these lines at these places.
fn check(
  text: Str,
  cell: Rect,
  fit: Fit,
  lines: [(Str, Int, Int)],
  across: Across = :left,
  down: Down = :top,
  gap: Gap = 1,
  mark: Str = "...",
) {
  font = classic_font()
  var board = Bitmap(100, 40), expected = Bitmap(100, 40)
  expect font.draw_in_cell(edit board, text, cell, across, down, gap, mark) == fit
  expect font.fit_in_cell(text, cell, gap, mark) == fit
  for (line, x, y) in lines { font.draw(edit expected, line, x, y) }
  expect board.picture() == expected.picture()
}

const notice = "Self check-in closes at 09:40"

test "by default a text is painted at the top left, with a gap of 1, and ends in three dots" {
  font = classic_font()
  var board = noise(80, 40, 1).bitmap()
  var expected = copy board
  expect font.draw_in_cell(edit board, notice, Rect(3, 2, 62, 28)) == :shortened
  font.draw(edit expected, "Self check-", 3, 2)
  font.draw(edit expected, "in closes...", 3, 12)
  expect board == expected
}

test "an odd spare dot goes on the right and below" {
  cell = Rect(10, 5, 41, 14)
  check("Oslo", cell, :whole, [("Oslo", 10, 5)])
  check("Oslo", cell, :whole, [("Oslo", 19, 7)], :center, :middle)
  check("Oslo", cell, :whole, [("Oslo", 29, 10)], :right, :bottom)
}

test "the operation leaves the rest of the cell alone" {
  font = classic_font()
  var board = Bitmap(60, 20), expected = Bitmap(60, 20)
  expect font.draw_in_cell(edit board, "Oslo", Rect(10, 5, 41, 14), op: :negative) == :whole
  expected.fill(Rect(10, 5, 22, 9), :set)
  font.draw(edit expected, "Oslo", 10, 5, :erase)
  expect board == expected
}

test "a shortened line takes as many characters as fit with the mark" {
  city = "Frankfurt am Main"
  check(city, Rect(0, 0, 91, 9), :whole, [(city, 0, 0)])
  check(city, Rect(0, 0, 90, 9), :shortened, [("Frankfurt am Ma...", 0, 0)])
  check(city, Rect(0, 0, 70, 9), :shortened, [("Frankfurt a...", 0, 0)])
  check(city, Rect(0, 0, 64, 9), :shortened, [("Frankfurt...", 0, 0)])
  check(city, Rect(0, 0, 70, 9), :shortened, [("Frankfurt am.", 0, 0)], mark: ".")
  check(city, Rect(0, 0, 70, 9), :shortened, [("Frankfurt am", 0, 0)], mark: "")
}

test "a shortened line loses all of a number that it would have cut" {
  gate = "Gate B12 closed"
  check(gate, Rect(0, 0, each(45, 50), 9), :shortened, [("Gate B...", 0, 0)])
  check(gate, Rect(0, 0, 51, 9), :shortened, [("Gate B12...", 0, 0)])
  check(gate, Rect(0, 0, 40, 9), :shortened, [("Gate B", 0, 0)], mark: "")
  check(gate, Rect(0, 0, 45, 9), :shortened, [("Gate B12", 0, 0)], mark: "")
}

test "the spaces before a lost number are dropped, and the line is placed without it" {
  check("Gate 112 closed", Rect(0, 0, 45, 9), :shortened, [("Gate...", 0, 0)])
  check("Gate 112 closed", Rect(0, 0, 45, 9), :shortened, [("Gate...", 16, 0)], :right)
}

test "a shortened line keeps the minus sign of a number that it loses" {
  check("Oslo -15 C", Rect(0, 0, 36, 9), :shortened, [("Oslo...", 0, 0)])
  check("Oslo -15 C", Rect(0, 0, each(37, 48), 9), :shortened, [("Oslo -...", 0, 0)])
  check("Oslo -15 C", Rect(0, 0, 49, 9), :shortened, [("Oslo -15...", 0, 0)])
}

test "a colon ends a run of digits" {
  check("Delayed to 10:45", Rect(0, 0, 80, 9), :shortened, [("Delayed to 10:...", 0, 0)])
}

test "a number that's too wide is split between lines, but never by the mark" {
  check("1234567890", Rect(0, 0, 40, 9), :shortened, [("...", 0, 0)])
  check("1234567890", Rect(0, 0, 40, 19), :whole, [("123456", 0, 0), ("7890", 0, 10)])
  check("1234567890123456", Rect(0, 0, 40, 19), :shortened, [("123456", 0, 0), ("...", 0, 10)])
}

test "each line is centered, with any mark" {
  (first, second, third) = ("Self check-", "in closes", "at 09:40")
  check(
    notice,
    Rect(0, 0, 62, 29),
    :whole,
    [(first, 1, 0), (second, 7, 10), (third, 10, 20)],
    :center,
  )
  check(notice, Rect(0, 0, 62, 28), :shortened, [(first, 1, 0), ("in closes...", 4, 10)], :center)
  close_up = [(first, 1, 0), (second, 7, 9), (third, 10, 18)]
  check(notice, Rect(0, 0, 62, 28), :whole, close_up, :center, gap: 0)
}

test "a cell that's partly off the board keeps its layout" {
  lines = [("Self check-", -19, -10), ("in closes", -13, 0), ("at 09:40", -10, 10)]
  check(notice, Rect(-20, -10, 62, 29), :whole, lines, :center)
  check(notice, Rect(0, 0, Int.max_value(), Int.max_value()), :whole, [(notice, 0, 0)])
}

test "spaces inside a line are kept, and a blank paragraph is a line" {
  text = "  Gate  B12 \r\n\nClosed\n"
  check(text, Rect(0, 0, 70, 29), :whole, [("Gate  B12", 0, 0), ("Closed", 0, 20)])
  check(text, Rect(0, 0, 70, 19), :shortened, [("Gate  B12", 0, 0), ("...", 0, 10)])
  check(text, Rect(0, 0, 70, 9), :shortened, [("Gate  B12...", 0, 0)])
}

test "a word that's too long starts a line, and is split" {
  lines = [("To", 0, 0), ("Johann", 0, 10), ("esburg", 0, 20)]
  check("To Johannesburg", Rect(0, 0, 40, 29), :whole, lines)
}

test "a minus sign stays with its number" {
  check("Oslo -5 C", Rect(0, 0, 32, 19), :whole, [("Oslo", 0, 0), ("-5 C", 0, 10)])
  check("-1234", Rect(0, 0, 20, 19), :whole, [("-12", 0, 0), ("34", 0, 10)])
}

test "a line still ends after any other hyphen, before a space, or where it has to" {
  check("Oslo - Bergen", Rect(0, 0, 40, 19), :whole, [("Oslo -", 0, 0), ("Bergen", 0, 10)])
  check("09:40-10:15", Rect(0, 0, 40, 19), :whole, [("09:40-", 0, 0), ("10:15", 0, 10)])
  check("Oslo (-5)", Rect(0, 0, 36, 19), :whole, [("Oslo (-", 0, 0), ("5)", 0, 10)])
  check("-5", Rect(0, 0, 6, 19), :whole, [("-", 0, 0), ("5", 0, 10)])
}

test "a separate accent is a box, and the text is still whole" {
  expect classic_font().width_of("Zu\u{308}rich") == 39
  check("Zu\u{308}rich", Rect(0, 0, 62, 9), :whole, [("Zu☃rich", 0, 0)])
}

test "nothing is drawn of a text that isn't shown" {
  check("Oslo", Rect(0, 0, 70, 8), :not_shown, [])
  check("Oslo", Rect(0, 0, 5, 90), :not_shown, [])
  check("Oslo", Rect(0, 0, 6, 9), :shortened, [("...", 0, 0)])
  check("Oslo", Rect(0, 0, 6, 9), :not_shown, [], mark: "....")
  check(" \n", Rect(0, 0, 0, 0), :whole, [])
}

test "a mark is drawn as it's given, with its spaces" {
  check("\nOslo", Rect(0, 0, 70, 9), :shortened, [(" >", 0, 0)], mark: " >")
}

fn check_with_plain(
  font: Font,
  before: Bitmap,
  text: Str,
  cell: Rect,
  across: Across,
  down: Down,
  gap: Gap,
  mark: Str,
  op: Op,
) {
  (fit, lines) = plain_layout(font, text, cell, gap, mark)
  var board = copy before, expected = copy before
  expect font.draw_in_cell(edit board, text, cell, across, down, gap, mark, op) == fit
  expect font.fit_in_cell(text, cell, gap, mark) == fit
  plain_draw(font, edit expected, lines, cell, across, down, gap, op)
  expect board == expected
}

test "a cell matches the plain version" (across: Across, down: Down, op: Op, seed: u8) {
  (font, dots) = (any_font(), noise(70, 30, seed))
  for each_op in [op, :paint, :xor] {
    cell = Rect(near(40), near(12), Sim.below(50) - 1, Sim.below(45) - 1)
    (text, gap, mark) = (any_notice(), Sim.below(4), any_mark())
    check_with_plain(font, dots.bitmap(), text, cell, across, down, gap, mark, each_op)
  }
}

test "a cell of numbers matches the plain version" (across: Across, seed: u8) {
  (font, board) = (any_font(), Bitmap(50, 40))
  for _ in 0..5 {
    cell = Rect(0, 0, 1 + Sim.below(20 + seed % 30), (font.height + 1) * (1 + Sim.below(3)))
    check_with_plain(font, board, any_numbers(), cell, across, :top, 1, any_mark(), :paint)
  }
}

test "a cell may be anywhere and of any size, with any gap" {
  (font, board, text) = (classic_font(), noise(40, 30, 1).bitmap(), "Gate B12\nOslo")
  (at, length) = (each(extremes), each(extremes))
  for (across, down) in [(Across.left, Down.top), (:center, :middle), (:right, :bottom)] {
    for gap in [0, Int.max_value() - 18, Int.max_value()] {
      for cell in [Rect(at, 0, length, 25), Rect(0, at, 40, length), Rect(at, at, length, length)] {
        check_with_plain(font, board, text, cell, across, down, gap, "...", :xor)
      }
    }
  }
}

// This doesn't go by the plain version. Every letter lights its own dots, and a space lights none.
test "a whole text lights as many dots as its letters have, and all of them in the cell" (
  across: Across,
  down: Down,
) {
  (font, text) = (classic_font(), any_notice())
  cell = Rect(3, 3, Sim.below(50), Sim.below(150))
  var board = Bitmap(60, 160)
  fit = font.draw_in_cell(edit board, text, cell, across, down, Sim.below(3))
  letters = text.replace("\r\n", "").replace("\n", "")
  if fit == :whole { expect board.count_lit() == font.render(letters).count_lit() }
  board.fill(cell, :clear)
  expect board.count_lit() == 0
}

test "a million letters with no space are split into lines, or shortened" {
  letters = "a".repeat(1_000_000)
  expect classic_font().line_count(letters, 60) == 100_000
  check(letters, Rect(0, 0, 60, 9), :shortened, [("aaaaaaaaa...", 0, 0)])
}

test "a million digits are shortened to the mark alone" {
  check("1234567890".repeat(100_000), Rect(0, 0, 60, 9), :shortened, [("...", 0, 0)])
}
