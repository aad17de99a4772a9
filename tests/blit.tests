import flipdot { Bitmap, Op, Rect }
import ./model { Dots, Height, Width, extremes, near, noise }

fn check_blit(target: Dots, source: Dots, from: Rect, x: Int, y: Int, op: Op) {
  var bitmap = target.bitmap()
  bitmap.blit(source.bitmap(), from, x, y, op)
  expect bitmap == target.blit(source, from, x, y, op).bitmap()
}

test "a blit, worked by hand" {
  var board = Bitmap.parse("#####\n.....\n#####")
  board.blit(Bitmap.parse("...\n.##\n.#."), Rect(1, 1, 2, 2), 2, 0, :xor)
  expect board.picture() == "##..#\n..#..\n#####"
  board.draw(Bitmap.parse("#.\n.#"), -1, 1)
  expect board.picture() == "##..#\n..#..\n#####"
  board.draw(Bitmap.parse("#.\n.#"), 4, 1)
  expect board.picture() == "##..#\n..#.#\n####."
}

test "a blit matches the plain version" (a: (Width, Height), b: (Width, Height), op: Op, seed: u8) {
  target = noise(a.0, a.1, seed)
  source = noise(b.0, b.1, seed + 256)
  check_blit(target, source, source.any_area(), near(target.width), near(target.height), op)
}

test "every operation, across several strips and many rows" {
  check_blit(noise(200, 40, 1), noise(190, 41, 2), Rect(5, 2, 170, 37), 21, 1, each(Op.all))
}

test "every shift, with edges at and around a word's" {
  target = noise(192, 1, 1)
  source = noise(192, 1, 2)
  for from in 0..64 {
    for x in [0, 1, 37, 63] {
      for width in [1, 63, 64, 65, 128] {
        check_blit(target, source, Rect(from, 0, width, 1), x, 0, :xor)
      }
    }
  }
}

test "every number of rows, since each has its own blocks" {
  (target, source) = (noise(70, 27, 1), noise(70, 27, 2))
  for height in 0..=25 {
    check_blit(target, source, Rect(3, 2, 66, height), 1, 1, :xor)
  }
}

test "whole frames, with and without a ragged edge" {
  (target_width, source_width) = each((128, 128), (130, 130), (130, 200), (200, 130), (9, 9))
  (target, source) = (noise(target_width, 7, 1), noise(source_width, each(7, 8), 2))
  whole = Rect(0, 0, 200, 8)
  for op in Op.all { check_blit(target, source, whole, 0, 0, op) }
  check_blit(target, source, whole, 64, 0, :replace)
  check_blit(target, source, Rect(64, 0, 200, 8), 0, 0, :replace)
}

test "a rectangle may be anywhere, and of any size" {
  (from, to, length) = (each(extremes), each(extremes), each(extremes))
  check_blit(noise(70, 2, 1), noise(70, 2, 2), Rect(from, 0, length, 2), to, 0, :replace)
  check_blit(noise(2, 70, 1), noise(2, 70, 2), Rect(0, from, 2, length), 0, to, :replace)
}

test "only the clipped rectangle changes" {
  var board = Bitmap(100, 10)
  board.blit(Bitmap(8, 8), Rect(-2, 5, 50, 50), 60, 1, :set)
  expect board.count_lit() == 8 * 3
  board.fill(Rect(62, 1, 8, 3), :clear)
  expect board.count_lit() == 0
}
