import flipdot { Bitmap, Fit, Font, Op, Rect, WrongHeight, classic_font }
import sim
import ./font_model { check_text, known, plain_font, unknown }
import ./model { any_text, noise, solid }

fn barred_l() -> Bitmap {
  Bitmap.parse(".#.....\n.#.....\n.#.#...\n.##....\n##.....\n.#.....\n.#####.\n.......\n.......")
}

fn box() -> Bitmap { classic_font().glyph('☃') }

// Returns a cell's answer, and its picture on a board that has other dots already.
fn in_cell(font: Font, text: Str, cell: Rect, mark: Str = "...", op: Op = :paint) -> (Fit, Text) {
  var board = noise(80, 20, 1).bitmap()
  fit = font.draw_in_cell(edit board, text, cell, mark: mark, op: op)
  expect font.fit_in_cell(text, cell, mark: mark) == fit
  (fit, board.picture())
}

// Returns that same board with one line drawn on it.
fn as_line(text: Str, op: Op = :paint) -> Text {
  var board = noise(80, 20, 1).bitmap()
  classic_font().draw(edit board, text, 0, 0, op)
  board.picture()
}

test "a character that the font lacked is given a glyph, and the others are still boxes" {
  var font = classic_font()
  expect font.width_of("Łódź") == 24
  font.set_glyph('Ł', barred_l())
  expect font.width_of("Łódź") == 25

  var drawn = Bitmap(30, 9), expected = Bitmap(30, 9)
  font.draw(edit drawn, "Łódź", 0, 0)
  expected.draw(barred_l(), 0, 0)
  classic_font().draw(edit expected, "ód☃", 7, 0)
  expect drawn.picture() == expected.picture()
  expect font.render("ł") == box()
}

test "the last glyph that's given counts" {
  var font = classic_font()
  font.set_glyph('Ł', barred_l())
  font.set_glyph('Ł', font.glyph('L'))
  expect font.width_of("Łódź") == 24
  expect font.render("Łódź") == font.render("Lódź")
}

test "a glyph that the font came with can be replaced" {
  var font = classic_font()
  character: Char = each('0', 'é')
  font.set_glyph(character, barred_l())
  expect font.render("{character}") == barred_l()
}

test "a cell uses a glyph that was given" {
  var font = classic_font()
  (cell, op) = (Rect(0, 0, 31, 9), each(Op.paint, Op.negative))
  expect font.width_of("O’Hare") == 35
  expect font.fit_in_cell("O’Hare", cell) == :shortened
  font.set_glyph('’', font.glyph('\''))
  expect font.width_of("O’Hare") == 31
  expect in_cell(font, "O’Hare", cell, op: op) == (:whole, as_line("O'Hare", op))
}

test "so does a cell's mark, which keeps its own spaces" {
  var font = classic_font()
  font.set_glyph('…', font.render("..."))
  (text, cell) = ("Frankfurt am Main", Rect(0, 0, 70, 9))
  expect in_cell(font, text, cell, "…") == (:shortened, in_cell(font, text, cell).1)
  expect in_cell(font, text, cell, " >") == (:shortened, as_line("Frankfurt a >"))
}

test "spaces, hyphens and paragraph ends break lines whatever their glyphs" {
  var font = classic_font()
  for character in " -\r\n".chars { font.set_glyph(character, font.glyph('A')) }
  for (text, first_line) in [("AA BB", "AA"), ("A-BBB", "AA"), ("A\nB", "A"), ("A\r\nB", "A")] {
    expect font.line_count(text, 24) == 2
    var board = Bitmap(24, 9), expected = Bitmap(24, 9)
    expect font.draw_in_cell(edit board, text, Rect(0, 0, 24, 19)) == :whole
    font.draw(edit expected, first_line, 0, 0)
    expect board == expected
  }
}

test "a wide glyph is drawn edge to edge with its neighbors" {
  var font = classic_font(), expected = Bitmap(45, 9)
  logo = noise(33, 9, 1).bitmap()
  font.set_glyph('✈', logo)
  expected.draw(font.glyph('A'), 0, 0)
  expected.draw(logo, 6, 0)
  expected.draw(font.glyph('B'), 39, 0)
  expect font.render("A✈B") == expected
}

test "a wide glyph may be a cell's mark" {
  var font = classic_font(), board = Bitmap(60, 9), expected = Bitmap(60, 9)
  font.set_glyph('✈', solid(33, 9, true).bitmap())
  (width, fit, line) =
    each((50, Fit.shortened, "Fra✈"), (33, Fit.shortened, "✈"), (32, Fit.not_shown, ""))
  expect font.draw_in_cell(edit board, "Frankfurt am Main", Rect(0, 0, width, 9), mark: "✈") == fit
  font.draw(edit expected, line, 0, 0)
  expect board == expected
}

test "only a font that's scaled later has the glyph" {
  var font = classic_font()
  (copied, earlier) = (copy font, font.scaled(2))
  font.set_glyph('Ł', barred_l())
  later = font.scaled(2)
  expect earlier.width_of("Łódź") == 48
  expect later.width_of("Łódź") == 50
  expect later.render("Ł") == barred_l().scaled(2)
  expect copied.width_of("Łódź") == 24
  expect classic_font().width_of("Łódź") == 24
}

test "a scaled font takes a glyph of its own height" {
  font = classic_font()
  var large = font.scaled(2)
  expect large.set_glyph('Ł', barred_l()) fails WrongHeight { character: 'Ł' }
  large.set_glyph('Ł', barred_l().scaled(2))
  expect large.render("Ł") == barred_l().scaled(2)
  expect font.render("Ł") == box()
}

test "changing the bitmap afterwards doesn't change the font" {
  var font = classic_font(), bitmap = barred_l()
  font.set_glyph('Ł', bitmap)
  bitmap.fill(bitmap.bounds(), :clear)
  expect bitmap.count_lit() == 0
  expect font.render("Ł") == barred_l()
  expect font.glyph('Ł') == barred_l()
}

test "a thousand characters are given glyphs, one at a time" {
  var font = classic_font()
  for code in 0x4e00..0x4e00 + 1000 {
    font.set_glyph(Char.of(u32(code)) else panic("these are all characters"), font.glyph('A'))
  }

  expect font.render("\u{4e00}\u{51e7}\u{51e8}") == classic_font().render("AA☃")
}

test "a glyph of the wrong height is refused, and changes nothing" {
  var font = classic_font()
  character: Char = each('A', 'Ł')
  expect font.set_glyph(character, Bitmap(6, each(0, 8, 10))) fails WrongHeight { .. }
  expect font.render("AŁ") == classic_font().render("AŁ")
}

test "a refusal names the character in words" {
  var font = classic_font(), words = ""
  font.set_glyph('Ł', Bitmap(6, 8)) catch e { words = "{e}" }
  expect words == "the glyph for Ł isn't as high as the one for missing characters"
}

// A glyph may be too wide for a stencil, so a character can lose its quicker ways and get them
// back.
test "a font that's given glyphs matches the plain version after each one" (op: Op, seed: u8) {
  var plain = plain_font(sim.one_of([0, 7, 32, 33]), sim.one_of([0, 1, 9, 9, 10, 19, 46]))
  var font = plain.font()
  dots = noise(100, 20, seed)
  characters = sim.one_of(["I?éèЯ", known + unknown]).char_list()
  for step in 0..Sim.below(8) {
    character = sim.one_of(characters)
    glyph = noise(sim.one_of([0, 1, 5, 8, 32, 33, 70]), font.height, seed + step)
    font.set_glyph(character, glyph.bitmap())
    plain.glyphs[character] = glyph
    for other in (known + unknown).chars {
      expect font.glyph(other) == (plain.glyphs.get(other) else plain.missing).bitmap()
    }

    text = "{character}{any_text(characters, 6)}"
    check_text(plain, font, dots, text, dots.any_area(), Sim.below(30), 1, sim.one_of([:paint, op]))
  }
}

test "a label tells a glyph that was given from those that end in the same byte" {
  var plain = plain_font(20, 3)
  var font = plain.font()
  (given, dots) = (each((known + unknown).char_list()), noise(30, 9, 1))
  plain.glyphs[given] = noise(11, 3, 7)
  font.set_glyph(given, noise(11, 3, 7).bitmap())
  for character in (known + unknown).chars {
    check_text(plain, font, dots, "{character}", Rect(0, 0, 30, 9), 1, 0, :paint)
  }
}
