import flipdot { Bitmap, Rect }
import ./model { Height, Width, noise }

test "a picture is read and written" {
  bitmap = Bitmap.parse("#..\n.##\n")
  expect bitmap.bounds() == Rect(0, 0, 3, 2)
  expect bitmap.get(0, 0) == true and bitmap.get(0, 1) == false
  expect bitmap.picture() == "#..\n.##"
  expect Bitmap.parse("") == Bitmap(0, 0)
}

test "a bad picture is refused, with the place" {
  expect Bitmap.parse("##\n#") fails :ragged(2)
  expect Bitmap.parse("##\n#é") fails :not_a_dot(2, 2)
}

// A picture with no lines has nowhere to show a width, so only that is lost.
test "parse reads back what picture writes" (width: Width, height: Height, seed: u8) {
  bitmap = noise(width, height, seed).bitmap()
  expect Bitmap.parse(bitmap.picture()) == if height == 0 { Bitmap(0, 0) } else { bitmap }
}
