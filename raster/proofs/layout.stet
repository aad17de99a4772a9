// Lemmas that go from places in the list of words to strips and rows.

part of bitmap

// Whether `count` rows of a strip, from `top` down, are among the words.
spec fn has_run(words: [u64], height: Int, strip: Int, top: Int, count: Int) -> Bool {
  strip >= 0
    and top >= 0
    and count >= 0
    and top + count <= height
    and 0 <= strip * height
    and strip * height + top + count <= words.size
}

proof fn run_has_dots(words: [u64], height: Int, strip: Int, top: Int, count: Int) {
  require has_run(words, height, strip, top, count)
  claim every x: Int, y: Int {
    if x >= 0 and x / word_size == strip and top <= y < top + count {
      dot_in(words, height, x, y) == bit(words[strip * height + y], x % word_size)
    }
  }
}

// Writing to a run of words changes just that strip's dots, in just those rows.
proof fn only_a_run_changed(
  before: [u64],
  after: [u64],
  height: Int,
  strip: Int,
  top: Int,
  count: Int,
) {
  start = strip * height + top

  require has_run(before, height, strip, top, count), after.size == before.size
  require every i in 0..after.size { start <= i < start + count or after[i] == before[i] }

  claim every x: Int, y: Int {
    if x >= 0 and x / word_size == strip and top <= y < top + count {
      dot_in(before, height, x, y) == bit(before[strip * height + y], x % word_size)
        and dot_in(after, height, x, y) == bit(after[strip * height + y], x % word_size)
    } else {
      dot_in(after, height, x, y) == dot_in(before, height, x, y)
    }
  }
}

// The first strips of a bitmap are the first of its words.
proof fn first_strips_have_dots(words: [u64], height: Int, strips: Int) {
  require height >= 0, strips >= 0, strips * height <= words.size
  claim every x: Int, y: Int {
    at = x / word_size * height + y
    if 0 <= x < strips * word_size and 0 <= y < height {
      0 <= at < strips * height and dot_in(words, height, x, y) == bit(words[at], x % word_size)
    }
  }
}

proof fn only_first_strips_changed(before: [u64], after: [u64], height: Int, strips: Int) {
  require height >= 0, strips >= 0, 0 <= strips * height <= before.size, after.size == before.size
  require every i in strips * height..after.size { after[i] == before[i] }
  claim every x: Int, y: Int {
    0 <= x < strips * word_size and 0 <= y < height
      or dot_in(after, height, x, y) == dot_in(before, height, x, y)
  }
}

proof fn word_has_dots(bitmap: Bitmap, strip: Int, y: Int) {
  require 0 <= strip < strip_count(bitmap.width), 0 <= y < bitmap.height
  claim every i in 0..64 {
    bit(bitmap.words[strip * bitmap.height + y], i)
      == (bitmap.dot(strip * word_size + i, y) == true)
  }

  run_has_dots(bitmap.words, bitmap.height, strip, y, 1)
}

proof fn same_bits_are_equal(a: u64, b: u64) {
  require every i in 0..64 { bit(a, i) == bit(b, i) }
  claim a == b by bits
}
