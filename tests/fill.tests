import flipdot { Op, Rect }
import ./model { Height, Width, noise, solid }

test "a fill is a blit from lit dots" (width: Width, height: Height, op: Op, seed: u8) {
  dots = noise(width, height, seed)
  area = dots.any_area()
  var bitmap = dots.bitmap()
  bitmap.fill(area, op)
  expect bitmap == dots.blit(solid(width, height, true), area, area.x, area.y, op).bitmap()
}

test "a fill of the whole height clears just its own columns" {
  dots = noise(200, 3, 1)
  area = Rect(each(-1, 0, 1, 64), 0, each(63, 64, 130, 201), 3)
  var bitmap = dots.bitmap()
  bitmap.fill(area, :clear)
  expect bitmap == dots.blit(dots, area, area.x, area.y, :clear).bitmap()
}
