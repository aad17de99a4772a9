// Why counting the ones in every word counts the lit dots.

part of bitmap

spec fn ones_in(words: [u64]) -> Int { words.sum(word => word.count_ones()) }

spec fn ones_below(word: u64, end: Int) -> Int {
  if end <= 0 { 0 } else { ones_below(word, end - 1) + Int(bit(word, end - 1)) }
}

proof fn ones_are_bits(word: u64) { claim word.count_ones() == ones_below(word, 64) }

spec fn Bitmap.lit_in_row(self, width: Int, y: Int) -> Int {
  range_list(0, width).count(x => @is_lit(x, y))
}

proof fn Bitmap.word_adds_to_row(self, word: u64, edge: Int, y: Int, end: Int) {
  require edge >= 0, 0 <= end <= 64, every i in 0..64 { bit(word, i) == @is_lit(edge + i, y) }
  decreases end
  claim @lit_in_row(edge + end, y) == @lit_in_row(edge, y) + ones_below(word, end)

  if end > 0 { @word_adds_to_row(word, edge, y, end - 1) }
}

proof fn Bitmap.strip_adds_to_count(self, strip: Int, rows: Int) {
  require has_run(@words, @height, strip, 0, rows)
  decreases rows

  (edge, start) = (strip * word_size, strip * @height)
  claim @spec_count_lit(edge + word_size, rows)
    == @spec_count_lit(edge, rows) + ones_in(@words[start..start + rows])

  if rows > 0 {
    word = @words[start + rows - 1]
    @strip_adds_to_count(strip, rows - 1)
    ones_are_bits(word)
    @word_adds_to_row(word, edge, rows - 1, 64)
  }
}

proof fn Bitmap.strips_add_up(self, strips: Int) {
  require strips >= 0, 0 <= strips * @height <= @words.size
  decreases strips
  claim @spec_count_lit(strips * word_size, @height) == ones_in(@words[..strips * @height])

  if strips > 0 {
    @strips_add_up(strips - 1)
    @strip_adds_to_count(strips - 1, @height)
  }
}

proof fn Bitmap.ones_are_lit_dots(self) {
  claim ones_in(@words) == @spec_count_lit(@width, @height)

  @strips_add_up(strip_count(@width))
  prove every y in 0..@height {
    @lit_in_row(strip_count(@width) * word_size, y) == @lit_in_row(@width, y)
  }
}
