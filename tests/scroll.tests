import flipdot { Bitmap, Rect }
import sim
import ./model { Dots, Height, Width, check_area, extremes, is_in, noise }

fn check_scroll(dots: Dots, area: Rect, right: Int, down: Int, fill_lit: Bool) {
  check_area(
    dots,
    area,
    :replace,
    (x, y) => {
      (from_x, from_y) = (i128(x) - right, i128(y) - down)
      moved = if is_in(area, from_x, from_y) { dots.at(from_x, from_y) } else { none }
      moved else fill_lit
    },
    (edit bitmap) => bitmap.scroll(area, right, down, fill_lit),
  )
}

test "a scroll, worked by hand" {
  var board = Bitmap.parse("##.##\n#.#.#\n#####")
  board.scroll(Rect(1, 0, 3, 2), -1, 0)
  expect board.picture() == "#.#.#\n##..#\n#####"
}

test "a scroll matches the plain version" (width: Width, height: Height, fill_lit: Bool, seed: u8) {
  dots = noise(width, height, seed)
  check_scroll(dots, dots.any_area(), Sim.below(141) - 70, Sim.below(19) - 9, fill_lit)
}

test "a scroll may be anywhere, and by any distance" {
  (at, length, distance) = (each(extremes), each(extremes), each(extremes))
  check_scroll(noise(70, 2, 1), Rect(at, 0, length, 2), distance, 0, false)
  check_scroll(noise(2, 70, 1), Rect(0, at, 2, length), 0, distance, true)
}
