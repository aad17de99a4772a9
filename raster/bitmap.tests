test "a dot is set by itself, on either side of a word's edge" {
  x = each(0, 63, 64, 129)
  var bitmap = Bitmap(130, 3)
  bitmap.set(x, 1, true)
  expect bitmap.get(x, 1) == true and bitmap.count_lit() == 1
  bitmap.set(x, 1, false)
  expect bitmap == Bitmap(130, 3)
}

test "a dot off the bitmap can't be read or set" {
  (x, y) = each((-1, 0), (5, 0), (0, -1), (0, 2), (Int.max_value(), Int.min_value()))
  var bitmap = Bitmap(5, 2)
  bitmap.set(x, y, true)
  expect bitmap.get(x, y) is none and bitmap.count_lit() == 0
}

test "a word has its leftmost dot in its lowest bit" {
  var bitmap = Bitmap(70, 2)
  bitmap.set(64, 1, true)
  bitmap.set(66, 1, true)
  expect bitmap.word(1, 1) == 0b101 and bitmap.word(0, 1) == 0 and bitmap.word(1, 0) == 0
}

expect Bitmap.parse("#.\n.#").scaled(2).picture() == "##..\n##..\n..##\n..##"

test "a very tall bitmap with no width is scaled at once" {
  expect Bitmap(0, 1 << 40).scaled(2) == Bitmap(0, 1 << 41)
}

test "a tall picture moves up or down over itself" {
  var bitmap = Bitmap(70, 20)
  for y in 0..20 { bitmap.set(3 * y, y, true) }
  down = each(-1, 1)
  bitmap.blit_within(bitmap.bounds(), 9, down, :replace)
  expect bitmap.get(39, 10 + down) == true
}

test "a frame is counted and cleared whole, however its words fall into pages" {
  height = each(page_size / 2 - 1, page_size / 2, page_size / 2 + 1, page_size + 7)
  var bitmap = Bitmap(128, height)
  bitmap.fill(bitmap.bounds(), :set)
  expect bitmap.count_lit() == 128 * height
  bitmap.fill(bitmap.bounds(), :clear)
  expect bitmap == Bitmap(128, height)
}

// The claims would all hold if a shortcut were never taken, and drawing would just be slower.
test "a small source that's wholly on the target takes the icons' shortcut" {
  (width, height) = each((1, 1), (9, 7), (64, 16))
  var bitmap = Bitmap(100, 20)
  expect bitmap.draw_icon(Bitmap(width, height), 0, 0, each(false, true))
  expect bitmap.draw_icon(Bitmap(width, height), 100 - width, 20 - height, true)
}
