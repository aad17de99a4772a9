// The package's calls, worked one dot at a time. Each that draws returns the new picture.

import flipdot { Bitmap, Font, Op, Rect }

// Returns the board with `source_at` combined into each dot of the area for which it has one.
fn over_area(take board: Bitmap, area: Rect, op: Op, source_at: fn(Int, Int) -> Bool?) -> Bitmap {
  for y in area.y..area.y + area.height {
    for x in area.x..area.x + area.width {
      target_dot = board.get(x, y) else continue
      source_dot = source_at(x, y) else continue
      board.set(x, y, op.apply(source_dot, target_dot))
    }
  }

  board
}

pub fn blit(before: Bitmap, source: Bitmap, from: Rect, x: Int, y: Int, op: Op) -> Bitmap {
  over_area(before, Rect { ..from, x, y }, op, (column, row) => {
    source.get(column - x + from.x, row - y + from.y)
  })
}

pub fn draw_clipped(
  before: Bitmap,
  source: Bitmap,
  window: Rect,
  x: Int,
  y: Int,
  op: Op,
) -> Bitmap {
  over_area(before, window, op, (column, row) => source.get(column - x, row - y))
}

pub fn fill(before: Bitmap, area: Rect, op: Op) -> Bitmap {
  over_area(before, area, op, (_, _) => true)
}

pub fn tile(before: Bitmap, source: Bitmap, area: Rect, x: Int, y: Int, op: Op) -> Bitmap {
  over_area(before, area, op, (column, row) => {
    source.get((column - x).floor_mod(source.width), (row - y).floor_mod(source.height))
  })
}

pub fn scroll(before: Bitmap, area: Rect, right: Int, down: Int, fill_lit: Bool) -> Bitmap {
  over_area(before, area, :replace, (x, y) => {
    is_inside = 0 <= x - right - area.x < area.width and 0 <= y - down - area.y < area.height
    moved = if is_inside { before.get(x - right, y - down) } else { none }
    moved else fill_lit
  })
}

pub fn draw_text(
  board: Bitmap,
  font: Font,
  text: Str,
  window: Rect,
  x: Int,
  y: Int,
  op: Op,
) -> Bitmap {
  var after = board, pen = x
  for character in text.chars {
    glyph = font.glyph(character)
    area = window.intersection(Rect(pen, y, glyph.width, glyph.height))
    after = over_area(after, area, op, (column, row) => glyph.get(column - pen, row - y))
    pen += glyph.width
  }

  after
}

pub fn count_lit(bitmap: Bitmap) -> Int {
  var count = 0
  for y in 0..bitmap.height {
    for x in 0..bitmap.width {
      if bitmap.get(x, y) == true { count += 1 }
    }
  }

  count
}
