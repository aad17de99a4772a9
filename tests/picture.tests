import flipdot { Bitmap }
import ./model { Height, Width, noise }

// A picture with no lines has nowhere to show a width, so only that is lost.
test "parse reads back what picture writes" (width: Width, height: Height, seed: u8) {
  bitmap = noise(width, height, seed).bitmap()
  expect Bitmap.parse(bitmap.picture()) == if height == 0 { Bitmap(0, 0) } else { bitmap }
}
