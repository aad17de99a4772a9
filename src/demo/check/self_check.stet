// Compares the blitter with working one dot at a time, on bitmaps as large as a board. It's in the
// demo because only an optimized build uses the processor's vector instructions, and tests don't.

import flipdot { Bitmap, Font, Op, Rect, classic_font }
import random
import ./plain

// Describes the first drawing that gives the wrong picture, if any does.
pub fn first_mismatch(rounds: Size) -> Text? {
  first_blit_mismatch(rounds)
    else first_small_mismatch(10 * rounds)
    else first_frame_mismatch(rounds / 6)
}

fn noise(width: Size, height: Size, edit rng: random.Rng) -> Bitmap {
  var bitmap = Bitmap(width, height)
  for y in 0..height {
    for x in 0..width { bitmap.set(x, y, rng.below(2) == 1) }
  }

  bitmap
}

// Returns the first blit that gives the wrong picture, if any does.
fn first_blit_mismatch(rounds: Size) -> Text? {
  var rng = random.new(1)
  before = noise(1000, 350, edit rng)
  other = noise(901, 377, edit rng)
  for round in 0..rounds {
    op = Op.all[round % 16]
    from = Rect(rng.below(300) - 50, rng.below(100) - 20, rng.below(1100), rng.below(400))

    // Short moves overlap within a word or a vector, and long ones across them.
    reach = if rng.below(2) == 0 { 9 } else { 150 }
    x = from.x + rng.below(2 * reach + 1) - reach
    y = from.y + rng.below(2 * reach + 1) - reach
    var between = copy before, within = copy before
    between.blit(other, from, x, y, op)
    within.blit_within(from, x, y, op)
    if between != plain.blit(before, other, from, x, y, op)
        or within != plain.blit(before, before, from, x, y, op) {
      return "{op.name} from {from} to ({x}, {y})"
    }
  }

  none
}

const texts = [
  "B12",
  "Go to gate",
  "Jyväskylä",
  "Łódź 日本",
  "A✈B",
  "Santiago de Querétaro, by way of Málaga",
]

// Returns the built-in font with new glyphs, for characters that it had and that it lacked. The
// last is too wide for a stencil.
fn font_with_more_glyphs(edit rng: random.Rng) -> Font {
  var font = classic_font()
  for character in "1äŁ日✈".chars {
    font.set_glyph(
      character,
      noise(if character == '✈' { 33 } else { 7 }, font.height, edit rng),
    ) catch e {
      panic("the glyph is as high as the font: {e}")
    }
  }

  font
}

table SmallCall | label: Str {
  icon          | "an icon"
  move          | "a move"
  clipped_icon  | "a clipped icon"
  tiling        | "a tiling"
  text          | "text"
  clipped_text  | "clipped text"
}

// The arguments that one round gives to each small call.
data Trial { piece: Bitmap, font: read Font, text: Str, area: Rect, x: Int, y: Int, op: Op }

fn Trial.drawn(self, call: SmallCall, take board: Bitmap) -> Bitmap {
  match call {
    :icon => board.draw(@piece, @x, @y, @op)
    :move => board.blit_within(@area, @x, @y, @op)
    :clipped_icon => board.draw_clipped(@piece, @area, @x, @y, @op)
    :tiling => board.tile(@piece, @area, @x, @y, @op)
    :text => @font.draw(edit board, @text, @x, @y, @op)
    :clipped_text => @font.draw_clipped(edit board, @text, @area, @x, @y, @op)
  }

  board
}

fn Trial.expected(self, call: SmallCall, board: Bitmap) -> Bitmap {
  match call {
    :icon => plain.blit(board, @piece, @piece.bounds(), @x, @y, @op)
    :move => plain.blit(board, board, @area, @x, @y, @op)
    :clipped_icon => plain.draw_clipped(board, @piece, @area, @x, @y, @op)
    :tiling => plain.tile(board, @piece, @area, @x, @y, @op)
    :text => plain.draw_text(board, @font, @text, board.bounds(), @x, @y, @op)
    :clipped_text => plain.draw_text(board, @font, @text, @area, @x, @y, @op)
  }
}

// Small pieces have loops of their own. Returns the first that gives the wrong picture, if any
// does.
fn first_small_mismatch(rounds: Size) -> Text? {
  var rng = random.new(2)
  before = noise(300, 60, edit rng)
  fonts = [classic_font(), classic_font().scaled(2), font_with_more_glyphs(edit rng)]
  for round in 0..rounds {
    op: Op = [:paint, :replace, Op.all[rng.below(16)]][round % 3]
    piece = noise(1 + rng.below(70), 1 + rng.below(20), edit rng)
    (x, y) = (rng.below(310) - 10, rng.below(60) - 5)
    area = Rect(x - rng.below(9) + 2, y - rng.below(9) + 2, rng.below(200), rng.below(50))
    (font, text) = (fonts[rng.below(fonts.size)], texts[rng.below(texts.size)])
    trial = Trial { piece, font, text, area, x, y, op }
    for call in SmallCall.all {
      if trial.drawn(call, copy before) != trial.expected(call, before) {
        return "{call.label} under {op.name} at ({x}, {y}), in round {round}"
      }
    }
  }

  none
}

// Boards with and without a ragged edge, whose words end on either side of a page's and a vector's.
const frame_sizes = [(960, 346), (1000, 77), (128, 256), (130, 171), (70, 9), (64, 7)]

// Whole frames are handled as one run of words, and filling, scrolling and counting have loops of
// their own. Returns the first of those that gives the wrong answer, if any does.
fn first_frame_mismatch(rounds: Size) -> Text? {
  var rng = random.new(3)
  for (width, height) in frame_sizes {
    (before, other) = (noise(width, height, edit rng), noise(width + 70, height, edit rng))
    for round in 0..rounds {
      op = Op.all[round % 16]

      // Each operation in turn gets the whole frame, then its left part, and then any area.
      area = match round / 16 % 4 {
        0 => before.bounds()
        1 => Rect(0, 0, rng.below(width + 9), height)
        else => Rect(rng.below(width) - 9, rng.below(height) - 3, rng.below(width), rng.below(99))
      }

      place = "of {area} on {width} by {height}, in round {round}"

      var board = copy before
      board.blit(other, area, area.x, area.y, op)
      if board != plain.blit(before, other, area, area.x, area.y, op) { return "a blit {place}" }

      board = copy before
      board.fill(area, op)
      if board != plain.fill(before, area, op) { return "a fill {place}" }
      if board.count_lit() != plain.count_lit(board) { return "a count after a fill {place}" }

      // A move by whole words is a plain copy.
      right = [0, -64, 64, rng.below(141) - 70][round % 4]
      (down, fill_lit) = (rng.below(21) - 10, rng.below(2) == 1)
      board = copy before
      board.scroll(area, right, down, fill_lit)
      if board != plain.scroll(before, area, right, down, fill_lit) { return "a scroll {place}" }
    }
  }

  none
}
