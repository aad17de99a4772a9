import ./classic

fn tiny() -> Font {
  glyphs = [('I', "#.\n#."), ('L', "#..\n##."), ('é', ".#.\n#..")]
  Font(
    Map.of(glyphs, ((character, picture)) => (character, Bitmap.parse(picture))),
    Bitmap.parse("#\n."),
  )
}

test "glyphs follow each other, each at its own width" {
  expect tiny().width_of("LIé") == 8
  expect tiny().render("LIé").picture() == "#..#..#.\n##.#.#.."
  expect tiny().render("") == Bitmap(0, 2)
}

test "a glyph with no width can be saved as a picture, and loaded into a font again" {
  saved = tiny().render("").picture()
  glyphs = Map.of_pairs([(Char('\u{ad}'), Bitmap.parse(saved))])
  expect Font(glyphs, tiny().glyph('?')).width_of("\u{ad}") == 0
}

test "a character with no glyph shows as missing" {
  expect tiny().render("I?日\n").picture() == "#.###\n#...."
}

test "negative text has no stripes between its letters" {
  var board = Bitmap(7, 2)
  tiny().draw(edit board, "IL", 1, 0, :negative)
  expect board.picture() == "..#.##.\n..#..#."
}

test "text in a window is the same as a blit of all of it" (
  text: Str,
  window: (i8, i8, u8, u8),
  op: Op,
) {
  font = tiny()
  line = "LIé{text}".repeat(12)
  area = Rect(window.0, window.1 % 3, window.2, window.3)
  for x in [Int.min_value(), -31, 0, 5, Int.max_value()] {
    var drawn = Bitmap(100, 4)
    drawn.fill(Rect(0, 2, 100, 2), :set)
    var expected = copy drawn
    font.draw_clipped(edit drawn, line, area, x, 1, op)
    expected.draw_clipped(font.render(line), area, x, 1, op)
    expect drawn == expected
  }
}

test "a scaled font draws scaled text" {
  expect tiny().scaled(3).height == 6
  expect tiny().scaled(3).render("Lé?") == tiny().render("Lé?").scaled(3)
}

test "a glyph of the wrong height is refused" {
  glyphs = Map.of_pairs([(Char('A'), Bitmap(3, 4))])
  expect Font(glyphs, Bitmap(3, 5)) fails WrongHeight { character: 'A' }
}

test "a window's edge may cut a letter at any dot" {
  font = tiny()
  area = Rect(each(0..4), each(0..3), each(0..7), each(0..4))
  var drawn = Bitmap(9, 4), expected = Bitmap(9, 4)
  font.draw_clipped(edit drawn, "LI", area, 1, 1, :set)
  expected.fill(area.intersection(Rect(1, 1, 5, 2)), :set)
  expect drawn == expected
}

// The claims would all hold if a shortcut were never taken, and drawing would just be slower.
test "a short text in the built-in font is painted as a label" {
  (font, text) = (classic.font(), each("", "B12", "Go to gate", "Jyväskylä"))
  var board = Bitmap(100, 9)
  expect font.paint_label(edit board, text, 0, 0)
  expect font.paint_clipped_label(edit board, text, 99, 0, 1)
}

test "the built-in font has stencils, up to five times its size" {
  factor = each(1..=5)
  expect classic.font().scaled(factor).bands.size == factor
}

test "the built-in font keeps its quicker ways when it's given ordinary letters" {
  var font = classic.font()
  for character in "0àâçèêëîïôøùûÅÆÉÖØÜßăąćčęğıłńőřśšźżŁŠŽ’…".chars {
    font.set_glyph(character, font.glyph('o'))
  }

  var board = Bitmap(100, 9)
  expect font.bands.size == 1
  expect font.paint_label(edit board, each("B10", "Jyväskylä", "København"), 0, 0)
}

test "a wide glyph only keeps its own text from being a label, until it's replaced" {
  var font = classic.font(), board = Bitmap(100, 9)
  for character in "AŁ".chars { font.set_glyph(character, Bitmap(33, 9)) }
  expect font.paint_label(edit board, "B1", 0, 0)
  expect not font.paint_label(edit board, "A1", 0, 0)
  font.set_glyph('A', Bitmap(32, 9))
  expect font.paint_label(edit board, "A1", 0, 0)
}
