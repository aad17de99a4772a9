import flipdot { Bitmap, Rect }
import ./model { Height, Width, noise }

test "a picture is read and written" {
  bitmap = Bitmap.parse("#..\n.##\n")
  expect bitmap.bounds() == Rect(0, 0, 3, 2)
  expect bitmap.get(0, 0) == true and bitmap.get(0, 1) == false
  expect bitmap.picture() == "#..\n.##"
  expect Bitmap.parse("") == Bitmap(0, 0)
}

test "a bad picture is refused, with the place" {
  expect Bitmap.parse("##\n#") fails :ragged(2)
  expect Bitmap.parse("##\n#é") fails :not_a_dot(2, 2)
}

fn refusal(picture: Str) -> Text? {
  _ = Bitmap.parse(picture) catch e { return "{e}" }
  none
}

test "a refusal says in words what's wrong" {
  expect refusal("##\n#") == "line 2 of the picture isn't as long as the first"
  expect refusal("##\n#x") == "line 2, column 2 of the picture isn't # or ."
}

test "a line may end in a carriage return and a newline, and an empty one is still a row" {
  expect Bitmap.parse("#.\r\n.#\r\n") == Bitmap.parse("#.\n.#\n")
  expect Bitmap.parse("#.\r\n.#\r\n").bounds() == Rect(0, 0, 2, 2)
  expect Bitmap.parse(each("#.\r\n\r\n.#\r\n", "#.\n\n.#\n")) fails :ragged(2)
}

// A picture with no lines has nowhere to show a width, so only that is lost.
test "parse reads back what picture writes" (width: Width, height: Height, seed: u8) {
  bitmap = noise(width, height, seed).bitmap()
  expect Bitmap.parse(bitmap.picture()) == if height == 0 { Bitmap(0, 0) } else { bitmap }
}
