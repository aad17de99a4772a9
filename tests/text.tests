import flipdot { Bitmap, Font, Op, Rect }
import sim
import ./model { Dots, Height, Width, extremes, is_in, near, noise }

// The plain version of a font: its glyphs in a Map, drawn one dot at a time.
data PlainFont { glyphs: Map<Char, Dots>, missing: Dots }

fn PlainFont.font(self) -> Font {
  Font(
    Map.of_pairs(@glyphs.map((character, dots) => (character, dots.bitmap()))),
    @missing.bitmap(),
  )
}

fn PlainFont.draw(self, dots: Dots, text: Str, window: Rect, x: Int, y: Int, op: Op) -> Bitmap {
  var bitmap = dots.bitmap(), pen = i128(x)
  for character in text.chars {
    glyph = @glyphs.get(character) else @missing
    for i, is_lit in glyph.lit {
      (column, row) = (pen + i % glyph.width, i128(y) + i / glyph.width)
      if is_in(window, column, row) and dots.at(column, row) is some(was_lit) {
        bitmap.set(Int(column), Int(row), op.apply(is_lit, was_lit))
      }
    }

    pen += glyph.width
  }

  bitmap
}

// Characters of each length in UTF-8. Some of them end in the same byte, as é, ©, ũ and 旉 do.
const known = "\u{0}AIW\u{7f}\u{80}©ÀéÿĀũЖ\u{7ff}\u{800}日😀"
const unknown = "?\nªèĩЯ旉😁\u{10ffff}"

// The first glyph has no width, and the second is the widest.
fn plain_font(widest: Size, height: Size) -> PlainFont {
  var glyphs = Map<Char, Dots>()
  for i, character in known.char_list() {
    glyphs[character] = noise(i * widest % (widest + 1), height, i)
  }

  PlainFont { glyphs, missing: noise(min(widest, 3), height, 99) }
}

// Checks the text in the window, and with none.
fn check_text(
  plain: PlainFont,
  font: Font,
  dots: Dots,
  text: Str,
  window: Rect,
  x: Int,
  y: Int,
  op: Op,
) {
  var clipped = dots.bitmap()
  var whole = copy clipped
  font.draw_clipped(edit clipped, text, window, x, y, op)
  expect clipped == plain.draw(dots, text, window, x, y, op)
  font.draw(edit whole, text, x, y, op)
  expect whole == plain.draw(dots, text, whole.bounds(), x, y, op)
}

fn any_text(characters: Str, size: Size) -> Text {
  choices = characters.char_list()
  var text = ""
  for _ in 0..size { text.push_char(sim.one_of(choices)) }
  text
}

test "text matches the plain version" (size: (Width, Height), op: Op, seed: u8) {
  plain = plain_font(Sim.below(36), Sim.below(21))
  dots = noise(size.0, size.1, seed)
  text = any_text(known + unknown, Sim.below(30))
  (x, y) = (near(dots.width) - Sim.below(40), near(dots.height))
  check_text(plain, plain.font(), dots, text, dots.any_area(), x, y, op)
}

test "every operation, in fonts on either side of a band's height and a stencil's width" {
  (widest, height) = each((6, 1), (6, 8), (32, 9), (33, 9), (6, 10), (70, 18), (12, 18))
  plain = plain_font(widest, height)
  (font, dots) = (plain.font(), noise(150, 20, 1))
  for op in Op.all {
    check_text(plain, font, dots, known + unknown, Rect(9, 2, 125, 15), 3, 1, op)
  }
}

test "a line may start at any shift, and be cut at any dot" {
  plain = plain_font(each(7, 32), 2)
  (font, dots) = (plain.font(), noise(140, 2, 1))
  for x in 0..66 {
    check_text(plain, font, dots, "AIéWAЖAI", dots.bitmap().bounds(), x, 0, :negative)
    check_text(plain, font, dots, "AIéWAЖAI", Rect(x, 0, x, 2), 40, 0, :negative)
  }
}

test "a glyph that's too wide for a stencil may start at any shift, and be cut at any dot" {
  var plain = plain_font(7, each(2, 10))
  plain.glyphs['✈'] = noise(33, plain.missing.height, 5)
  (font, dots, text) = (plain.font(), noise(140, 10, 1), each("✈", "AI✈é", "W✈✈A✈"))
  for x in 0..66 {
    check_text(plain, font, dots, text, Rect(x, 0, x, 10), 40, 0, :xor)
    check_text(plain, font, dots, text, Rect(0, 9 - x % 10, 70, 10), x, 0, :negative)
  }
}

// Painting a short text in a low font has code of its own.
test "a label matches the plain version" (size: (Width, Height), seed: u8) {
  plain = plain_font(Sim.below(14), Sim.below(11))
  (font, dots) = (plain.font(), noise(size.0, size.1, seed))
  text = any_text(sim.one_of(["AIW?Àéèÿ", known + unknown]), Sim.below(12))
  (x, y) = (near(dots.width), near(dots.height))
  window = Rect(x + 1 - Sim.below(5), y + 1 - Sim.below(5), Sim.below(70), Sim.below(16))
  check_text(plain, font, dots, text, window, x, y, :paint)
}

test "a label tells apart characters that end in the same byte" {
  plain = plain_font(20, 3)
  (font, dots) = (plain.font(), noise(30, 9, 1))
  for character in (known + unknown).chars {
    check_text(plain, font, dots, "{character}", Rect(0, 0, 30, 9), 1, 0, :paint)
  }
}

test "a label may start at any shift, and be cut at any dot" {
  plain = plain_font(9, each(7, 9))
  (font, dots) = (plain.font(), noise(100, 10, 1))
  for x in -1..=100 {
    check_text(plain, font, dots, "AéW?ÿ", Rect(50, 0, x - 50, 10), 50, 1, :paint)
    check_text(plain, font, dots, "AéW?ÿ", Rect(0, 1, 200, 9), x, x % 3, :paint)
  }
}

test "a text may be just narrow enough for a label, or just too wide" {
  glyphs = Map.of_pairs([
    (Char('W'), noise(30, 9, 1)),
    (Char('I'), noise(1, 9, 2)),
    (Char('©'), noise(5, 9, 4)),
  ])
  plain = PlainFont { glyphs, missing: noise(0, 9, 3) }
  text = each("WWII", "WWIII", "WWIIII", "WWIIIII", "©", "I©", "é")
  check_text(
    plain,
    plain.font(),
    noise(140, 9, 1),
    text,
    Rect(0, 0, 130, 9),
    each(0, 63),
    0,
    :paint,
  )
}

test "text and its window may be anywhere" {
  plain = plain_font(6, 9)
  (font, dots) = (plain.font(), noise(20, 10, 1))
  (at, origin) = (each(extremes), each(extremes))
  for length in extremes {
    check_text(plain, font, dots, "AéW", Rect(at, 0, length, 10), origin, 0, :paint)
    check_text(plain, font, dots, "AéW", Rect(0, at, 20, length), 0, origin, :paint)
  }
}

test "a very tall font is drawn, and takes no more memory than its glyphs" {
  plain = plain_font(3, each(45, 46))
  check_text(plain, plain.font(), noise(20, 50, 1), "AéW", Rect(1, 1, 18, 48), 2, 2, :xor)
  expect Font(Map(), Bitmap(0, 1 << 40)).width_of("A") == 0
}

test "each character has its own glyph and width" {
  plain = plain_font(20, 2)
  font = plain.font()
  for character in (known + unknown).chars {
    glyph = plain.glyphs.get(character) else plain.missing
    expect font.glyph(character) == glyph.bitmap()
    expect font.width_of("{character}") == glyph.width
  }
}

// A glyph may be too wide for a stencil, so a character can lose its quicker ways and get them
// back.
test "a font that's given glyphs matches the plain version after each one" (op: Op, seed: u8) {
  var plain = plain_font(sim.one_of([0, 7, 32, 33]), sim.one_of([0, 1, 9, 9, 10, 19, 46]))
  var font = plain.font()
  dots = noise(100, 20, seed)
  characters = sim.one_of(["I?éèЯ", known + unknown])
  for step in 0..Sim.below(8) {
    character = sim.one_of(characters.char_list())
    glyph = noise(sim.one_of([0, 1, 5, 8, 32, 33, 70]), font.height, seed + step)
    font.set_glyph(character, glyph.bitmap())
    plain.glyphs[character] = glyph
    for other in (known + unknown).chars {
      expect font.glyph(other) == (plain.glyphs.get(other) else plain.missing).bitmap()
    }

    text = "{character}{any_text(characters, Sim.below(6))}"
    check_text(plain, font, dots, text, dots.any_area(), Sim.below(30), 1, sim.one_of([:paint, op]))
  }
}

test "a label tells a glyph that was given from those that end in the same byte" {
  var plain = plain_font(20, 3)
  var font = plain.font()
  (given, dots) = (each((known + unknown).char_list()), noise(30, 9, 1))
  plain.glyphs[given] = noise(11, 3, 7)
  font.set_glyph(given, noise(11, 3, 7).bitmap())
  for character in (known + unknown).chars {
    check_text(plain, font, dots, "{character}", Rect(0, 0, 30, 9), 1, 0, :paint)
  }
}
