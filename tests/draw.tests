// `draw` and `draw_clipped`, of a bitmap.
import flipdot { Bitmap, Op, Rect }
import sim
import ./model { Dots, Height, Width, check_area, extremes, near, noise }

fn check_draw(target: Dots, source: Dots, x: Int, y: Int, op: Op) {
  var bitmap = target.bitmap()
  bitmap.draw(source.bitmap(), x, y, op)
  expect bitmap == target.blit(source, Rect(0, 0, source.width, source.height), x, y, op).bitmap()
}

fn check_clipped(dots: Dots, source: Dots, window: Rect, x: Int, y: Int, op: Op) {
  check_area(
    dots,
    window,
    op,
    (column, row) => source.at(i128(column) - x, i128(row) - y),
    (edit bitmap) => bitmap.draw_clipped(source.bitmap(), window, x, y, op),
  )
}

test "drawing a small source matches the plain version" (size: (Width, Height), op: Op, seed: u8) {
  target = noise(size.0, size.1, seed)
  source = noise(Sim.below(67), Sim.below(19), seed + 256)
  check_draw(
    target,
    source,
    near(target.width),
    near(target.height),
    sim.one_of([:replace, :paint, op]),
  )
}

test "an icon of every height, up against each edge and over it" {
  (target, op) = (noise(70, 19, 1), each(Op.replace, Op.paint))
  for height in 0..=17 {
    icon = noise(9, height, 2)
    for (x, y) in [(0, 0), (61, 19 - height), (-1, 0), (0, -1), (62, 0), (0, 20 - height)] {
      check_draw(target, icon, x, y, op)
    }
  }
}

test "an icon at every shift" {
  (target, icon) = (noise(130, 2, 1), noise(each(1, 9, 63, 64, 65), 2, 2))
  for x in 0..=65 { check_draw(target, icon, x, 0, :replace) }
}

test "by default a source replaces the dots in its window" {
  var row = Bitmap.parse("######")
  row.draw_clipped(Bitmap.parse("..#."), Rect(2, 0, 3, 1), 1, 0)
  expect row.picture() == "##.#.#"
}

test "clipped drawing matches the plain version" (a: (Width, Height), b: (Width, Height), op: Op) {
  (dots, source) = (noise(a.0, a.1, 1), noise(b.0, b.1, 2))
  check_clipped(dots, source, dots.any_area(), near(dots.width), near(dots.height), op)
}

test "a window may be anywhere" {
  (at, length, origin) = (each(extremes), each(extremes), each(extremes))
  check_clipped(noise(70, 2, 1), noise(7, 2, 2), Rect(at, 0, length, 2), origin, 0, :xor)
  check_clipped(noise(2, 70, 1), noise(2, 7, 2), Rect(0, at, 2, length), 0, origin, :xor)
}
