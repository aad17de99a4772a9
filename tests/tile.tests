import flipdot { Bitmap, Op, Rect }
import ./model { Dots, Height, Width, check_area, extremes, near, noise }

fn wrapped(distance: i128, size: Size) -> i128 {
  if size == 0 { 0 } else { (distance % size + size) % size }
}

fn check_tile(dots: Dots, source: Dots, area: Rect, x: Int, y: Int, op: Op) {
  check_area(
    dots,
    area,
    op,
    (column, row) => source.at(
      wrapped(i128(column) - x, source.width),
      wrapped(i128(row) - y, source.height),
    ),
    (edit bitmap) => bitmap.tile(source.bitmap(), area, x, y, op),
  )
}

test "a notice that leaves on the left comes back on the right" {
  var board = Bitmap(9, 1)
  board.tile(Bitmap.parse("##.#."), Rect(1, 0, 7, 1), 0, 0)
  expect board.picture() == ".#.#.##.."
}

test "by default tiles replace the dots in their area" {
  var row = Bitmap.parse("######")
  row.tile(Bitmap.parse("#."), Rect(1, 0, 4, 1), 0, 0)
  expect row.picture() == "#.#.##"
}

test "tiling matches the plain version" (a: (Width, Height), b: (Width, Height), op: Op) {
  (dots, source) = (noise(a.0, a.1, 1), noise(b.0, b.1, 2))
  check_tile(dots, source, dots.any_area(), near(dots.width), near(dots.height), op)
}

test "tiles of every width up to a word's, and just over" {
  check_tile(noise(200, 3, 1), noise(each(1..=66), 2, 2), Rect(5, 0, 190, 3), each(0, -7), 1, :xor)
}

test "narrow tiles down a tall area" {
  check_tile(noise(70, 75, 1), noise(3, each(1, 5, 32, 40), 2), Rect(2, 3, 66, 70), 1, 9, :xor)
}

test "a tile may be anywhere" {
  (at, length, origin) = (each(extremes), each(extremes), each(extremes))
  check_tile(noise(70, 2, 1), noise(7, 2, 2), Rect(at, 0, length, 2), origin, 0, :xor)
  check_tile(noise(2, 70, 1), noise(2, 7, 2), Rect(0, at, 2, length), 0, origin, :xor)
}
