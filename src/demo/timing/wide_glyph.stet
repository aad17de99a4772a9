// Times text in a font that has a wide glyph, a logo, which the text doesn't use.

import flipdot { Bitmap, Font, Rect, classic_font }

const flight = "GU148 09:05 São Paulo C14 Go to gate"
const notice = "Mind the gap. ".repeat(100)

// A frame of labels is too quick for the clock, so frames are timed in batches.
const batch_size = 50

fn with_logo(take font: Font, width: Size) -> Font {
  var logo = Bitmap(width, font.height)
  logo.fill(logo.bounds(), :set)
  font.set_glyph('✈', logo) catch e { panic("the logo is as high as the font: {e}") }
  font
}

// Draws 128 times in each frame, with each font in turn. Prints the second font's time as a
// percentage of the first's, going by their best batches, which suits a busy machine.
fn compare(name: Str, fonts: [Font; 2], frames: Size, draw: fn(Font, edit Bitmap, Int, Int)) {
  var boards = [Bitmap(960, 346), Bitmap(960, 346)], best: [Duration; 2] = [1h, 1h]
  for _ in 0..frames.ceil_div(batch_size) {
    for i, font in fonts {
      start = Clock.monotonic()
      for _ in 0..batch_size {
        for place in 0..128 {
          draw(font, edit boards[i], place / 32 * 240, place % 32 * 10)
        }
      }

      best[i] = min(best[i], Clock.monotonic() - start)
    }
  }

  percentage = 100 * best[1].float_seconds() / best[0].float_seconds()
  pictures = if boards[0] == boards[1] { "same" } else { "different" }
  Console.print("{percentage.to_fixed(0)} {pictures} {name}")
}

// Flights get all of the frames, and each other kind of text gets a tenth.
pub fn time_unused_logo(frames: Size) {
  fonts = [classic_font(), with_logo(classic_font(), 33)]
  compare("flights", fonts, frames, (font, edit board, x, y) => font.draw(edit board, flight, x, y))

  few = frames.ceil_div(10)
  for text in ["B12", "Jyväskylä", "Łódź 日本 😀"] {
    compare(text, fonts, few, (font, edit board, x, y) => font.draw(edit board, text, x, y))
  }

  compare("a long notice", fonts, few, (font, edit board, x, y) => {
    font.draw_clipped(edit board, notice, Rect(x, y, 200, 9), x - 20, y, :negative)
  })

  compare("cells", fonts, few, (font, edit board, x, y) => {
    _ = font.draw_in_cell(edit board, flight, Rect(x, y, 70, 19))
  })

  // The logo only becomes wide when it's scaled.
  large = [classic_font().scaled(5), with_logo(classic_font(), 7).scaled(5)]
  compare("scaled", large, few, (font, edit board, x, y) => font.draw(edit board, "Oslo", x, y))
}
