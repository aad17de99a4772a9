// Times single calls, including tiny and unusual ones that a board's load wouldn't show.
//
//   stet build bench/calls.stet -o tmp/calls && tmp/calls

import flipdot { Bitmap, Rect, classic_font }

// Prints the time of one call in the best of many rounds, which suits a busy machine.
fn time(name: Str, calls: Size, draw: fn(edit Bitmap, Int)) {
  var board = Bitmap(960, 346), best: Duration = 1h
  for _ in 0..40 {
    start = Clock.monotonic()
    for i in 0..calls { draw(edit board, i) }
    best = min(best, Clock.monotonic() - start)
  }

  nanoseconds = (best.float_seconds() * 1e9 / F64(calls)).to_fixed(1)
  Console.print("{name.pad_end(28)}{nanoseconds.pad_start(10)} ns  ({board.count_lit()} lit)")
}

fn speckled(width: Size, height: Size) -> Bitmap {
  var bitmap = Bitmap(width, height)
  for y in 0..height {
    for x in 0..width { bitmap.set(x, y, (x * x + 3 * y) % 5 < 2) }
  }

  bitmap
}

// Places that don't repeat soon, and have every shift.
fn x_of(i: Int) -> Int { (i * 37) & 511 }
fn y_of(i: Int) -> Int { (i * 11) & 127 }

fn time_blits() {
  for (width, height, calls) in [
    (1, 1, 20_000),
    (9, 7, 20_000),
    (16, 16, 20_000),
    (400, 1, 5000),
    (1, 200, 5000),
    (200, 100, 1000),
  ] {
    size = "{width} by {height}"
    source = speckled(width, height)
    time("draw {size}", calls, (edit b, i) => b.draw(source, x_of(i), y_of(i), :xor))
    time(
      "fill {size}",
      calls,
      (edit b, i) => b.fill(Rect(x_of(i), y_of(i), width, height), :invert),
    )
    time(
      "scroll {size}",
      calls,
      (edit b, i) => b.scroll(Rect(x_of(i), y_of(i), width, height), 3, 0, true),
    )
  }

  whole = speckled(960, 346)
  time("clear the board", 200, (edit b, _) => b.fill(b.bounds(), :clear))
  time("copy the board", 200, (edit b, _) => b.draw(whole, 0, 0))
  time("xor the board", 200, (edit b, _) => b.draw(whole, 0, 0, :xor))
  time("xor the board, shifted", 200, (edit b, _) => b.draw(whole, 3, 1, :xor))
  time("count the board", 200, (edit b, i) => b.set(i, 0, b.count_lit() % 2 == 0))
  time("scroll the board up", 200, (edit b, _) => b.scroll(b.bounds(), 0, -1, true))
  time("scroll the board aslant", 200, (edit b, _) => b.scroll(b.bounds(), 1, 1, true))
}

fn time_tiles() {
  for (width, height) in [(2, 2), (7, 40), (64, 1), (100, 1), (500, 9)] {
    source = speckled(width, height)
    time(
      "tile a row, {width} by {height}",
      100,
      (edit b, i) => b.tile(source, Rect(x_of(i), y_of(i), 240, 10), i, 0, :xor),
    )
    time(
      "tile it all, {width} by {height}",
      3,
      (edit b, i) => b.tile(source, b.bounds(), i, i, :xor),
    )
  }
}

fn time_text() {
  font = classic_font()
  texts = [
    ("nothing", ""),
    ("a letter", "A"),
    ("a word", "Boarding"),
    ("accents", "áéíóüñãö"),
    ("missing", "日本語☃😀"),
    ("a long line", "Mind the gap. ".repeat(6)),
  ]
  for (name, text) in texts {
    time("text: {name}", 2000, (edit b, i) => font.draw(edit b, text, x_of(i), y_of(i)))
  }

  word = texts[2].1
  time("text: negative", 2000, (edit b, i) => font.draw(edit b, word, x_of(i), y_of(i), :negative))
  time("text: cut at the top", 2000, (edit b, i) => font.draw(edit b, word, x_of(i), -3))
  time("text: cut at the left", 2000, (edit b, i) => font.draw(edit b, word, -(i & 31), y_of(i)))
  time("text: off the board", 2000, (edit b, i) => font.draw(edit b, word, x_of(i), 400))
  for factor in [2, 5, 12] {
    large = font.scaled(factor)
    time(
      "text: {factor} times the size",
      500,
      (edit b, i) => large.draw(edit b, word, x_of(i), y_of(i)),
    )
  }

  time("width of a word", 2000, (edit b, i) => b.set(font.width_of(texts[2 + i % 2].1), 0, true))
  time("make the font", 5, (edit b, _) => b.set(classic_font().height, 0, true))
  time("scale the font", 5, (edit b, _) => b.set(font.scaled(2).height, 0, true))
}

fn time_cells() {
  font = classic_font()
  texts = [
    ("a word", "Boarding"),
    ("two lines", "Frankfurt am Main"),
    ("shortened", "Self check-in closes at 09:40"),
  ]
  for (name, text) in texts {
    time("cell: {name}", 2000, (edit b, i) => {
      _ = font.draw_in_cell(edit b, text, Rect(x_of(i), y_of(i), 70, 19), :center)
    })
  }
}

// The texts' times should match those in `time_text`.
fn time_given_glyphs() {
  var font = classic_font()
  letter = font.render("o")
  for character in "àâçèêëîïôøùûÅÆÉÖØÜßăąćčęğıłńőřśšźżŁŠŽ’…".chars {
    font.set_glyph(character, letter)
  }

  for (name, text) in [("a word", "Boarding"), ("accents", "áéíóüñãö"), ("new letters", "Łódź")] {
    time("given: {name}", 2000, (edit b, i) => font.draw(edit b, text, x_of(i), y_of(i)))
  }

  time("give a glyph", 100, (edit _, _) => {
    font.set_glyph('Ł', letter) catch e { panic("o came from this font: {e}") }
  })
}

// Only the texts that have the logo should be slower than those in `time_text`.
fn time_wide_glyph() {
  var font = classic_font()
  font.set_glyph('✈', speckled(33, 9)) catch e { panic("the logo is 9 dots high: {e}") }
  for text in ["Boarding", "✈", "A✈B", "✈ Boarding", "Boarding ✈"] {
    time("logo: {text}", 2000, (edit b, i) => font.draw(edit b, text, x_of(i), y_of(i)))
  }

  large = font.scaled(5)
  time("logo: ✈, 5 times the size", 500, (edit b, i) => large.draw(edit b, "✈", x_of(i), y_of(i)))
}

fn main() {
  time_blits()
  time_tiles()
  time_text()
  time_cells()
  time_given_glyphs()
  time_wide_glyph()
}
