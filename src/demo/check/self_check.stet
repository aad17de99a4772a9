// Compares the blitter with working one dot at a time, on bitmaps as large as a board. It's in the
// demo because only an optimized build uses the processor's vector instructions, and tests don't.

import flipdot { Bitmap, Font, Op, Rect, classic_font }
import random

fn noise(width: Size, height: Size, edit rng: random.Rng) -> Bitmap {
  var bitmap = Bitmap(width, height)
  for y in 0..height {
    for x in 0..width { bitmap.set(x, y, rng.below(2) == 1) }
  }

  bitmap
}

fn dot_by_dot(target: Bitmap, source: Bitmap, from: Rect, x: Int, y: Int, op: Op) -> Bitmap {
  var after = target
  for down in 0..from.height {
    for right in 0..from.width {
      source_dot = source.get(from.x + right, from.y + down) else continue
      target_dot = target.get(x + right, y + down) else continue
      after.set(x + right, y + down, op.apply(source_dot, target_dot))
    }
  }

  after
}

// Returns the first blit that gives the wrong picture, if any does.
pub fn first_mismatch(rounds: Size) -> Text? {
  var rng = random.new(1)
  before = noise(1000, 350, edit rng)
  other = noise(901, 377, edit rng)
  for round in 0..rounds {
    op = Op.all[round % 16]
    from = Rect(rng.below(300) - 50, rng.below(100) - 20, rng.below(1100), rng.below(400))

    // Short moves overlap within a word or a vector, and long ones across them.
    reach = if rng.below(2) == 0 { 9 } else { 150 }
    x = from.x + rng.below(2 * reach + 1) - reach
    y = from.y + rng.below(2 * reach + 1) - reach
    var between = copy before, within = copy before
    between.blit(other, from, x, y, op)
    within.blit_within(from, x, y, op)
    if between != dot_by_dot(before, other, from, x, y, op)
        or within != dot_by_dot(before, before, from, x, y, op) {
      return "{op.name} from {from} to ({x}, {y})"
    }
  }

  none
}

// Returns the board with `source_at` combined into each dot of the area for which it has one.
fn over_area(take board: Bitmap, area: Rect, op: Op, source_at: fn(Int, Int) -> Bool?) -> Bitmap {
  for y in area.y..area.y + area.height {
    for x in area.x..area.x + area.width {
      target_dot = board.get(x, y) else continue
      source_dot = source_at(x, y) else continue
      board.set(x, y, op.apply(source_dot, target_dot))
    }
  }

  board
}

fn glyph_by_glyph(
  board: Bitmap,
  font: Font,
  text: Str,
  window: Rect,
  x: Int,
  y: Int,
  op: Op,
) -> Bitmap {
  var after = board, pen = x
  for character in text.chars {
    glyph = font.glyph(character)
    area = window.intersection(Rect(pen, y, glyph.width, glyph.height))
    after = over_area(after, area, op, (column, row) => glyph.get(column - pen, row - y))
    pen += glyph.width
  }

  after
}

const texts = [
  "B12",
  "Go to gate",
  "Jyväskylä",
  "Łódź 日本",
  "A✈B",
  "Santiago de Querétaro, by way of Málaga",
]

// Returns the built-in font with new glyphs, for characters that it had and that it lacked. The
// last is too wide for a stencil.
fn font_with_more_glyphs(edit rng: random.Rng) -> Font {
  var font = classic_font()
  for character in "1äŁ日✈".chars {
    font.set_glyph(
      character,
      noise(if character == '✈' { 33 } else { 7 }, font.height, edit rng),
    ) catch e {
      panic("the glyph is as high as the font: {e}")
    }
  }

  font
}

// Small pieces have loops of their own. Returns the first that gives the wrong picture, if any
// does.
pub fn first_small_mismatch(rounds: Size) -> Text? {
  var rng = random.new(2)
  before = noise(300, 60, edit rng)
  fonts = [classic_font(), classic_font().scaled(2), font_with_more_glyphs(edit rng)]
  for round in 0..rounds {
    op: Op = [:paint, :replace, Op.all[rng.below(16)]][round % 3]
    piece = noise(1 + rng.below(70), 1 + rng.below(20), edit rng)
    (x, y) = (rng.below(310) - 10, rng.below(60) - 5)
    area = Rect(x - rng.below(9) + 2, y - rng.below(9) + 2, rng.below(200), rng.below(50))
    (font, text) = (fonts[rng.below(fonts.size)], texts[rng.below(texts.size)])
    place = "under {op.name} at ({x}, {y}), in round {round}"

    var board = copy before
    board.draw(piece, x, y, op)
    if board != dot_by_dot(before, piece, piece.bounds(), x, y, op) { return "an icon {place}" }

    board = copy before
    board.blit_within(area, x, y, op)
    if board != dot_by_dot(before, before, area, x, y, op) { return "a move {place}" }

    board = copy before
    board.draw_clipped(piece, area, x, y, op)
    if board != over_area(copy before, area, op, (column, row) => piece.get(column - x, row - y)) {
      return "a clipped icon {place}"
    }

    board = copy before
    board.tile(piece, area, x, y, op)
    tiled = over_area(
      copy before,
      area,
      op,
      (column, row) => piece.get(
        (column - x).floor_mod(piece.width),
        (row - y).floor_mod(piece.height),
      ),
    )
    if board != tiled { return "a tiling {place}" }

    board = copy before
    font.draw(edit board, text, x, y, op)
    if board != glyph_by_glyph(before, font, text, before.bounds(), x, y, op) {
      return "text {place}"
    }

    board = copy before
    font.draw_clipped(edit board, text, area, x, y, op)
    if board != glyph_by_glyph(before, font, text, area, x, y, op) { return "clipped text {place}" }
  }

  none
}

fn plain_count(bitmap: Bitmap) -> Int {
  var count = 0
  for y in 0..bitmap.height {
    for x in 0..bitmap.width {
      if bitmap.get(x, y) == true { count += 1 }
    }
  }

  count
}

fn plain_scroll(before: Bitmap, area: Rect, right: Int, down: Int, fill_lit: Bool) -> Bitmap {
  over_area(copy before, area, :replace, (x, y) => {
    is_inside = 0 <= x - right - area.x < area.width and 0 <= y - down - area.y < area.height
    moved = if is_inside { before.get(x - right, y - down) } else { none }
    moved else fill_lit
  })
}

// Boards with and without a ragged edge, whose words end on either side of a page's and a vector's.
const frame_sizes = [(960, 346), (1000, 77), (128, 256), (130, 171), (70, 9), (64, 7)]

// Whole frames are handled as one run of words, and filling, scrolling and counting have loops of
// their own. Returns the first of those that gives the wrong answer, if any does.
pub fn first_frame_mismatch(rounds: Size) -> Text? {
  var rng = random.new(3)
  for (width, height) in frame_sizes {
    (before, other) = (noise(width, height, edit rng), noise(width + 70, height, edit rng))
    for round in 0..rounds {
      op = Op.all[round % 16]

      // Each operation in turn gets the whole frame, then its left part, and then any area.
      area = match round / 16 % 4 {
        0 => before.bounds()
        1 => Rect(0, 0, rng.below(width + 9), height)
        else => Rect(rng.below(width) - 9, rng.below(height) - 3, rng.below(width), rng.below(99))
      }

      place = "of {area} on {width} by {height}, in round {round}"

      var board = copy before
      board.blit(other, area, area.x, area.y, op)
      if board != dot_by_dot(before, other, area, area.x, area.y, op) { return "a blit {place}" }

      board = copy before
      board.fill(area, op)
      if board != over_area(copy before, area, op, (_, _) => true) { return "a fill {place}" }
      if board.count_lit() != plain_count(board) { return "a count after a fill {place}" }

      // A move by whole words is a plain copy.
      right = [0, -64, 64, rng.below(141) - 70][round % 4]
      (down, fill_lit) = (rng.below(21) - 10, rng.below(2) == 1)
      board = copy before
      board.scroll(area, right, down, fill_lit)
      if board != plain_scroll(before, area, right, down, fill_lit) { return "a scroll {place}" }
    }
  }

  none
}
