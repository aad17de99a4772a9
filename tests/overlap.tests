import flipdot { Bitmap, Op, Rect }
import ./model { Dots, Height, Width, extremes, near, noise }

fn check_within(dots: Dots, from: Rect, x: Int, y: Int, op: Op) {
  var bitmap = dots.bitmap()
  bitmap.blit_within(from, x, y, op)
  expect bitmap == dots.blit(dots, from, x, y, op).bitmap()
}

test "a dot that's copied onto its neighbor doesn't smear" {
  var board = Bitmap.parse("#...\n....\n....")
  board.blit_within(board.bounds(), 1, 1, :paint)
  expect board.picture() == "#...\n.#..\n...."
}

test "a bitmap may be passed as its own source" {
  row = Bitmap.parse("##.#..")
  var blitted = copy row, drawn = copy row, tiled = copy row
  blitted.blit(blitted, Rect(0, 0, 4, 1), 1, 0, :xor)
  expect blitted.picture() == "#.###."
  drawn.draw(drawn, 2, 0)
  expect drawn.picture() == "####.#"
  tiled.tile(tiled, row.bounds(), -1, 0)
  expect tiled.picture() == "#.#..#"
}

test "a blit within a bitmap matches the plain version" (size: (Width, Height), op: Op, seed: u8) {
  dots = noise(size.0, size.1, seed)
  check_within(dots, dots.any_area(), near(dots.width), near(dots.height), op)
}

// 19 rows make two blocks and three rows that are left over.
test "every direction, by less and more than a word or a block" {
  dots = noise(200, 28, 1)
  for right in [-65, -64, -63, -1, 0, 1, 63, 64, 65] {
    for down in [-8, -7, -1, 0, 1, 7, 8] {
      from = Rect(max(0, -right) + 1, max(0, -down), 133, 19)
      check_within(dots, from, from.x + right, from.y + down, :xor)
    }
  }
}

test "every number of rows, moving up or down" {
  dots = noise(66, 28, 1)
  down = each(-1, 1)
  for height in 0..=25 {
    check_within(dots, Rect(1, 1, 64, height), 2, 1 + down, :xor)
  }
}

test "whole words that move without a shift" {
  check_within(noise(260, 20, 1), Rect(64, 1, 130, 18), each(0, 64, 128), each(0, 1, 2), :replace)
}

test "every operation, on rectangles that overlap" {
  check_within(noise(140, 12, 1), Rect(2, 1, 135, 10), each(0, 5), each(0, 2), each(Op.all))
}

test "a rectangle within a bitmap may be anywhere, and of any size" {
  (from, to, length) = (each(extremes), each(extremes), each(extremes))
  check_within(noise(70, 2, 1), Rect(from, 0, length, 2), to, 0, :replace)
  check_within(noise(2, 70, 1), Rect(0, from, 2, length), 0, to, :replace)
}
