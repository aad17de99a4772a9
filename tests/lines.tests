import flipdot { Bitmap, Font, classic_font }
import sim
import ./cell_model { any_font, any_notice, any_numbers, plain_lines }

test "lines end before a space, after a hyphen, or else where they're full" {
  font = classic_font()
  expect font.line_count("Self check-in closes at 09:40", 62) == 3
  expect font.line_count("To Johannesburg", 40) == 3
  expect font.line_count("Frankfurt am Main", 91) == 1
  expect font.line_count("Frankfurt am Main", 90) == 2
}

test "a hyphen starts a word if it's first in its paragraph, but not just first in its line" {
  font = classic_font()
  expect font.line_count("-1234", 20) == 2
  expect font.line_count(each("A\n-1234", "A\r\n-1234", "A\n -1234"), 20) == 3
  expect font.line_count("123-1234", 20) == 4
}

test "a blank paragraph is a line, unless it's at the very end" {
  font = classic_font()
  expect font.line_count("  Gate  B12 \r\n\nClosed\n", 70) == 3
  expect font.line_count("\n  \r\nOslo \n \r\n ", 70) == 3
  expect font.line_count("Oslo      \nOslo", 22) == 2
  expect font.line_count(each("", " \n", "\r\n"), each(Int.min_value(), 0, 70)) == 0
}

test "a carriage return alone, a tab and a no-break space are characters" {
  font = classic_font()
  other = each("\r", "\t", "\u{a0}")
  expect font.line_count(other, 70) == 1
  expect font.line_count("Oslo{other}\r\n", 22) == 2
}

test "a width is too narrow if any character is wider" {
  font = classic_font()
  expect font.line_count("Oslo", each(Int.min_value(), 0, 5)) is none
  expect font.line_count("Oslo", 6) == 4
  expect font.line_count("i i\niO", 5) is none
}

test "a width of nothing is too narrow even for glyphs that have none" {
  font = Font(Map(), Bitmap(0, 9))
  expect font.line_count("Oslo", 0) is none
  expect font.line_count("Oslo", 1) == 1
}

test "a text may be wider than the largest whole number" {
  font = Font(Map(), Bitmap(1 << 54, 0))
  expect font.line_count("a".repeat(511), Int.max_value()) == 1
  expect font.line_count("a".repeat(1023), Int.max_value()) == 3
}

test "the number of lines matches the plain version" (seed: u8) {
  font = any_font()
  for _ in 0..5 {
    for text in [any_notice(), any_numbers()] {
      width = Sim.below(30 + seed % 30) - 1
      expect font.line_count(text, width) == plain_lines(font, text, width)?.size
    }
  }
}
