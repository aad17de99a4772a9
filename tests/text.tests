import flipdot { Bitmap, Font, Op, Rect, classic_font }
import sim
import ./font_model { PlainFont, check_text, known, plain_font, unknown }
import ./model { Height, Width, any_text, extremes, near, noise, solid }

test "by default text in a window is painted, and so darkens no dot" {
  var board = solid(22, 9, true).bitmap()
  classic_font().draw_clipped(edit board, "Oslo", Rect(0, 0, 12, 9), 0, 0)
  expect board.count_lit() == 198
}

test "text matches the plain version" (size: (Width, Height), op: Op, seed: u8) {
  plain = plain_font(Sim.below(36), Sim.below(21))
  dots = noise(size.0, size.1, seed)
  text = any_text((known + unknown).char_list(), 30)
  (x, y) = (near(dots.width) - Sim.below(40), near(dots.height))
  check_text(plain, plain.font(), dots, text, dots.any_area(), x, y, op)
}

test "every operation, in fonts on either side of a band's height and a stencil's width" {
  (widest, height) = each((6, 1), (6, 8), (32, 9), (33, 9), (6, 10), (70, 18), (12, 18))
  plain = plain_font(widest, height)
  (font, dots) = (plain.font(), noise(150, 20, 1))
  for op in Op.all {
    check_text(plain, font, dots, known + unknown, Rect(9, 2, 125, 15), 3, 1, op)
  }
}

test "a line may start at any shift, and be cut at any dot" {
  plain = plain_font(each(7, 32), 2)
  (font, dots) = (plain.font(), noise(140, 2, 1))
  for x in 0..66 {
    check_text(plain, font, dots, "AIéWAЖAI", dots.bitmap().bounds(), x, 0, :negative)
    check_text(plain, font, dots, "AIéWAЖAI", Rect(x, 0, x, 2), 40, 0, :negative)
  }
}

test "a glyph that's too wide for a stencil may start at any shift, and be cut at any dot" {
  var plain = plain_font(7, each(2, 10))
  plain.glyphs['✈'] = noise(33, plain.missing.height, 5)
  (font, dots, text) = (plain.font(), noise(140, 10, 1), each("✈", "AI✈é", "W✈✈A✈"))
  for x in 0..66 {
    check_text(plain, font, dots, text, Rect(x, 0, x, 10), 40, 0, :xor)
    check_text(plain, font, dots, text, Rect(0, 9 - x % 10, 70, 10), x, 0, :negative)
  }
}

// Painting a short text in a low font has code of its own.
test "a label matches the plain version" (size: (Width, Height), seed: u8) {
  plain = plain_font(Sim.below(14), Sim.below(11))
  (font, dots) = (plain.font(), noise(size.0, size.1, seed))
  text = any_text(sim.one_of(["AIW?Àéèÿ", known + unknown]).char_list(), 12)
  (x, y) = (near(dots.width), near(dots.height))
  window = Rect(x + 1 - Sim.below(5), y + 1 - Sim.below(5), Sim.below(70), Sim.below(16))
  check_text(plain, font, dots, text, window, x, y, :paint)
}

test "a label tells apart characters that end in the same byte" {
  plain = plain_font(20, 3)
  (font, dots) = (plain.font(), noise(30, 9, 1))
  for character in (known + unknown).chars {
    check_text(plain, font, dots, "{character}", Rect(0, 0, 30, 9), 1, 0, :paint)
  }
}

test "a label may start at any shift, and be cut at any dot" {
  plain = plain_font(9, each(7, 9))
  (font, dots) = (plain.font(), noise(100, 10, 1))
  for x in -1..=100 {
    check_text(plain, font, dots, "AéW?ÿ", Rect(50, 0, x - 50, 10), 50, 1, :paint)
    check_text(plain, font, dots, "AéW?ÿ", Rect(0, 1, 200, 9), x, x % 3, :paint)
  }
}

test "a text may be just narrow enough for a label, or just too wide" {
  glyphs = Map.of_pairs([
    (Char('W'), noise(30, 9, 1)),
    (Char('I'), noise(1, 9, 2)),
    (Char('©'), noise(5, 9, 4)),
  ])
  plain = PlainFont { glyphs, missing: noise(0, 9, 3) }
  text = each("WWII", "WWIII", "WWIIII", "WWIIIII", "©", "I©", "é")
  check_text(
    plain,
    plain.font(),
    noise(140, 9, 1),
    text,
    Rect(0, 0, 130, 9),
    each(0, 63),
    0,
    :paint,
  )
}

test "text and its window may be anywhere" {
  plain = plain_font(6, 9)
  (font, dots) = (plain.font(), noise(20, 10, 1))
  (at, origin) = (each(extremes), each(extremes))
  for length in extremes {
    check_text(plain, font, dots, "AéW", Rect(at, 0, length, 10), origin, 0, :paint)
    check_text(plain, font, dots, "AéW", Rect(0, at, 20, length), 0, origin, :paint)
  }
}

test "a very tall font is drawn, and takes no more memory than its glyphs" {
  plain = plain_font(3, each(45, 46))
  check_text(plain, plain.font(), noise(20, 50, 1), "AéW", Rect(1, 1, 18, 48), 2, 2, :xor)
  expect Font(Map(), Bitmap(0, 1 << 40)).width_of("A") == 0
}

test "each character has its own glyph and width" {
  plain = plain_font(20, 2)
  font = plain.font()
  for character in (known + unknown).chars {
    glyph = plain.glyphs.get(character) else plain.missing
    expect font.glyph(character) == glyph.bitmap()
    expect font.width_of("{character}") == glyph.width
  }
}
