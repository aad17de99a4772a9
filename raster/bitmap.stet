// A picture of one bit a dot.
//
// A word holds 64 dots of one row, with the leftmost in its lowest bit. The picture is cut into
// upright strips, one word wide, and each strip's words are stored together from top to bottom:
//
//   words[0]  words[height]      words[2 * height]
//   words[1]  words[height + 1]  …
//
// All the way down a strip, a blit has the same shift and the same edge mask. So its inner loop has
// no special first or last word, and runs on vectors even for something as narrow as a letter.

part band, blit, icon, scroll, tile
part proofs/band, proofs/blit, proofs/count, proofs/icon, proofs/layout, proofs/picture, proofs/tile

import ./op { Mixer, Op, bit, mixing_works_bit_by_bit }
import ./rect { Rect, Span, clip }
import ./strip {
  Feed, Runs, Shift, combine, combine_aligned, combine_within, combined, combining_works_bit_by_bit,
  end_strip, first_strip, replacing_whole_words_copies_them, strip_mask, word_size,
}

pub type Bitmap { pub readonly width: Size, pub readonly height: Size, words: List<u64> }
  where words.size == strip_count(width) * height
  // The bits past the right edge are always 0.
  claim every x: Int, y: Int {
    if dot_in(@words, @height, x, y) { 0 <= x < @width and 0 <= y < @height }
  }

pub Bitmap is Equal

// `==` compares words, which comes to the same as comparing dots.
pub proof fn same_dots_are_equal(a: Bitmap, b: Bitmap) {
  require a.bounds() == b.bounds(), every x: Int, y: Int { a.dot(x, y) == b.dot(x, y) }
  claim a == b

  prove every at in 0..a.words.size { a.words[at] == b.words[at] } by {
    (strip, y) = (at / a.height, at % a.height)
    word_has_dots(a, strip, y)
    word_has_dots(b, strip, y)
    same_bits_are_equal(a.words[at], b.words[at])
  }
}

fn strip_count(width: Size) -> Size { (width + word_size - 1) / word_size }

// Returns a bitmap whose dots are all dark.
pub fn Bitmap.new(width: Size, height: Size) -> Bitmap {
  claim result.width == width, result.height == height
  claim every x: Int, y: Int { not result.is_lit(x, y) }

  Bitmap { width, height, words: List.filled(strip_count(width) * height, u64(0)) }
}

pub fn Bitmap.bounds(self) -> Rect { Rect(0, 0, @width, @height) }

pub fn Bitmap.has(self, x: Int, y: Int) -> Bool { 0 <= x < @width and 0 <= y < @height }

// Claims describe a picture by this. It's what `get` and `word` read, and is false off the bitmap.
pub spec fn Bitmap.is_lit(self, x: Int, y: Int) -> Bool { dot_in(@words, @height, x, y) }

// Like `get`, for a position that may be too far away to fit in an Int.
pub spec fn Bitmap.dot(self, x: Int, y: Int) -> Bool? {
  if @bounds().covers(x, y) { @is_lit(x, y) } else { none }
}

// The layout, for words that may be in the middle of a change.
spec fn dot_in(words: [u64], height: Int, x: Int, y: Int) -> Bool {
  opaque
  x >= 0 and bit(word_in(words, height, x / word_size, y), x % word_size)
}

spec fn word_in(words: [u64], height: Int, strip: Int, y: Int) -> u64 {
  opaque
  if strip >= 0 and 0 <= y < height { words.get(strip * height + y) else 0 } else { 0 }
}

// Returns whether a dot is lit, or none if it's off the bitmap.
pub fn Bitmap.get(self, x: Int, y: Int) -> Bool? {
  claim never allocates
  claim never panics
  claim result == @dot(x, y)

  if not @has(x, y) { return none }
  (@word(x / word_size, y) >> (x % word_size)) & 1 == 1
}

// Lights or darkens one dot. Like all drawing, it ignores a dot that's off the bitmap.
pub fn Bitmap.set(edit self, x: Int, y: Int, is_lit: Bool) {
  claim never allocates
  claim never panics
  claim every column: Int, row: Int {
    @is_lit(column, row)
      == if column == x and row == y and @has(x, y) {
        is_lit
      } else {
        (old self).is_lit(column, row)
      }
  }

  if not @has(x, y) { return }
  dot = u64(1) << (x % word_size)
  edit word = @words[x / word_size * @height + y]
  word = if is_lit { word | dot } else { word & ~dot }
  proof only_a_run_changed(old @words, @words, @height, x / word_size, y, 1)
}

// Returns the 64 dots of row y that start at x = 64 * strip, with the leftmost in the lowest bit.
// This is the quick way for a board's driver to read a frame.
pub fn Bitmap.word(self, strip: Int, y: Int) -> u64 {
  require 0 <= strip < strip_count(@width), 0 <= y < @height
  claim never allocates
  claim never panics
  claim every i in 0..64 { bit(result, i) == @is_lit(strip * word_size + i, y) }

  @words[strip * @height + y]
}

pub simd fn Bitmap.count_lit(self) -> Int {
  claim never allocates
  claim never panics
  claim terminates
  claim result == @spec_count_lit(@width, @height)

  var count = 0
  for page in reverse 0..@words.size.ceil_div(page_size) {
    invariant count == ones_in(@words[min(page * page_size, @words.size)..])

    spec later = count
    words = @words[page * page_size..].first_items(page_size)
    for at, word in words {
      invariant count == later + ones_in(words[..at])

      count += word.count_ones()
    }
  }

  proof @ones_are_lit_dots()
  count
}

// Returns how many dots are lit in the top left corner of this size.
spec fn Bitmap.spec_count_lit(self, width: Int, height: Int) -> Int {
  range_list(0, height).sum(y => range_list(0, width).count(x => @is_lit(x, y)))
}

// A frame or two is about as large as a processor's first cache. Blits go forward, and leave a
// frame's end there, so counting and clearing go backward, by pages of this many words.
const page_size = 512

// Returns a copy in which each dot is a square of `factor` dots a side.
pub fn Bitmap.scaled(self, factor: Size) -> Bitmap {
  claim @scales_to(result, factor)

  var larger = Bitmap(@width * factor, @height * factor)

  // A bitmap with no width may have more rows than could ever be visited.
  if @width == 0 { return larger }
  for y in 0..@height {
    for x in 0..@width {
      invariant @is_scaled_before(larger, factor, x, y)

      if @get(x, y) == true {
        larger.fill(Rect(x * factor, y * factor, factor, factor), :set)
      }
    }
  }

  larger
}

pub spec fn Bitmap.scales_to(self, larger: Bitmap, factor: Int) -> Bool {
  larger.width == @width * factor and larger.height == @height * factor and every x: Int, y: Int {
    if larger.bounds().covers(x, y) {
      factor > 0 and larger.is_lit(x, y) == @is_lit(x / factor, y / factor)
    }
  }
}

// Lines and columns are counted from 1.
pub type BadPicture = ragged(line: Int) | not_a_dot(line: Int, column: Int)

BadPicture is Shown {
  fn text(self) -> Text {
    match self {
      :ragged(line) => "line {line} of the picture isn't as long as the first"
      :not_a_dot(line, column) => "line {line}, column {column} of the picture isn't # or ."
    }
  }
}

// Reads a picture that has a line for each row, with # for a lit dot and . for a dark one.
pub fn Bitmap.parse(picture: Str) -> Bitmap fails BadPicture {
  spec lines = picture.lines()
  claim succeeds == every line in lines {
    line.size == lines[0].size and every c in line.bytes { c == '#' or c == '.' }
  }

  claim if succeeds {
    result.height == lines.size and every y, line in lines {
      result.width == line.size and every x, c in line.bytes { result.is_lit(x, y) == (c == '#') }
    }
  }

  // A refusal names a place that really is wrong.
  claim if fails :ragged(line) {
    1 <= line <= lines.size and lines[line - 1].size != lines[0].size
  }

  claim if fails :not_a_dot(line, column) {
    1 <= line <= lines.size
      and 1 <= column <= lines[line - 1].size
      and lines[line - 1].bytes[column - 1] is not '#' | '.'
  }

  rows = picture.lines()
  width = rows.first()?.size else 0
  for y, row in rows {
    if row.bytes.find_where(c => c != '#' and c != '.') is some(x) { fail :not_a_dot(y + 1, x + 1) }
    if row.size != width { fail :ragged(y + 1) }
  }

  var bitmap = Bitmap(width, rows.size)
  for y, row in rows {
    for x, c in row.bytes { bitmap.set(x, y, c == '#') }
  }

  bitmap
}

// Returns the picture as `parse` reads it. The last row has no newline after it unless it's empty,
// since it would then be no line at all. A bitmap with no rows is an empty text, whatever its
// width.
pub fn Bitmap.picture(self) -> Text {
  var picture = ""
  for y in 0..@height {
    for x in 0..@width {
      picture.push(if @get(x, y) == true { '#' } else { '.' })
    }

    if y + 1 < @height or @width == 0 { picture.push('\n') }
  }

  picture
}
