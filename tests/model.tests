// The plain version: a Bool for each dot, and drawing that visits one dot at a time.
import flipdot { Bitmap, Op, Rect }
import random
import sim

pub data Dots { width: Size, height: Size, lit: List<Bool> }

pub fn noise(width: Size, height: Size, seed: Int) -> Dots {
  var rng = random.new(seed)
  Dots { width, height, lit: List.filled_by(width * height, _ => rng.below(2) == 1) }
}

pub fn solid(width: Size, height: Size, is_lit: Bool) -> Dots {
  Dots { width, height, lit: List.filled(width * height, is_lit) }
}

// Comparing with this bitmap also catches a stray bit past the right edge.
pub fn Dots.bitmap(self) -> Bitmap {
  var bitmap = Bitmap(@width, @height)
  for i, is_lit in @lit { bitmap.set(i % @width, i / @width, is_lit) }
  bitmap
}

pub fn Dots.at(self, x: i128, y: i128) -> Bool? {
  if 0 <= x < @width and 0 <= y < @height { @lit[Int(y) * @width + Int(x)] } else { none }
}

pub fn is_in(area: Rect, x: i128, y: i128) -> Bool {
  0 <= x - area.x < area.width and 0 <= y - area.y < area.height
}

// Returns a new picture, so the source is never changed while it's read.
pub fn Dots.blit(self, source: Dots, from: Rect, x: Int, y: Int, op: Op) -> Dots {
  var lit = copy @lit
  for row in 0..@height {
    for column in 0..@width {
      source_x = i128(column) - x + from.x
      source_y = i128(row) - y + from.y
      if is_in(from, source_x, source_y) and source.at(source_x, source_y) is some(dot) {
        lit[row * @width + column] = op.apply(dot, @lit[row * @width + column])
      }
    }
  }

  Dots { width: @width, height: @height, lit }
}

// Sizes for generated tests. They span a few words, and a few vectors of rows.
pub type Width = Int where 0 <= it <= 200
pub type Height = Int where 0 <= it <= 40

// Returns a position on a side of this size, or a little off either end.
pub fn near(size: Size) -> Int { Sim.below(size + 9) - 6 }

// Returns a rectangle that usually overlaps the picture, and often sticks out of it.
pub fn Dots.any_area(self) -> Rect {
  Rect(near(@width), near(@height), Sim.below(@width + 9), Sim.below(@height + 9))
}

// Returns a text of fewer than `limit` pieces, which are characters or strings.
pub fn any_text<Piece: Shown + Copy>(pieces: [Piece], limit: Size) -> Text {
  var text = ""
  for _ in 0..Sim.below(limit) { text.add("{sim.one_of(pieces)}") }
  text
}

pub const extremes = [Int.min_value(), 3 - Int.max_value(), -1, 0, 65, Int.max_value()]

// Checks that `draw` combines `source_at` into just the dots of the area for which it has one.
pub fn check_area(
  dots: Dots,
  area: Rect,
  op: Op,
  source_at: fn(Int, Int) -> Bool?,
  draw: fn(edit Bitmap),
) {
  var expected = dots.bitmap()
  for y in 0..dots.height {
    for x in 0..dots.width {
      if is_in(area, x, y) and source_at(x, y) is some(dot) {
        expected.set(x, y, op.apply(dot, dots.at(x, y) == true))
      }
    }
  }

  var bitmap = dots.bitmap()
  draw(edit bitmap)
  expect bitmap == expected
}
