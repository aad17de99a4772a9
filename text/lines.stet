// Breaks a text into lines that fit a width.

part of font

// The bytes `start..end` of a text, which are `width` dots wide.
data Line { start: Size, end: Size, width: Int }

// Where a line may be cut from the rest of its paragraph. A shortened one is cut outside numbers.
type Cut = between_words | outside_numbers | anywhere

// Returns how many lines the text needs, or none if the width is too narrow to show it.
pub fn Font.line_count(self, text: Str, width: Int) -> Size? {
  claim never allocates
  claim never panics
  claim terminates
  claim (result is none) == @is_too_narrow(text, width)
  claim if result is some(count) { @has_lines(text, width, count) }

  size = trimmed_size(text)
  if size > 0 and width <= 0 { return none }
  var count: Size = 0, start = skip_spaces(text, 0)
  while start < size {
    decreases text.size - start
    invariant count <= start, start == @line_start(text, width, count)
    invariant every at in 0..start { not @overflows_at(text, at, width) }

    line = @wrapped_line(text, start, width)
    proof @only_an_overflow_stops_a_line(text, start, width)
    if line.end == start and not ends_paragraph(text, start) { return none }
    count += 1
    start = next_start(text, line.end)
  }

  count
}

spec fn Font.is_too_narrow(self, text: Str, width: Int) -> Bool {
  width <= 0 and spec_trimmed_size(text, text.size) > 0
    or any at in 0..text.size { @overflows_at(text, at, width) }
}

// True if a character that's wider than this starts at the byte, and isn't a blank.
spec fn Font.overflows_at(self, text: Str, at: Int, width: Int) -> Bool {
  0 <= at < text.size
    and text.is_boundary(at)
    and not spec_is_blank(text, at)
    and @width_between(text, at, at + utf8_width(text[at])) > width
}

// True if there's more than blanks left at the start of just this many lines.
spec fn Font.has_lines(self, text: Str, width: Int, count: Int) -> Bool {
  size = spec_trimmed_size(text, text.size)
  @line_start(text, width, count) >= size
    and every number in 0..count { @line_start(text, width, number) < size }
}

// Returns the byte at which a line starts. The first line's number is 0.
spec fn Font.line_start(self, text: Str, width: Int, number: Int) -> Int {
  decreases number
  claim 0 <= result <= text.size, text.is_boundary(result), text.get(result) != ' '

  if number <= 0 { return spec_skip_spaces(text, 0) }
  spec_next_start(text, @spec_wrapped_line_end(text, @line_start(text, width, number - 1), width))
}

// Returns the line that starts at this byte. It's empty if its paragraph is blank, or if its first
// character is too wide.
fn Font.wrapped_line(self, text: Str, start: Size, width: Int) -> Line {
  proved require text.is_boundary(start)
  claim never panics
  claim terminates
  claim @is_line(text, result, start, width),
    result.end == @spec_wrapped_line_end(text, start, width)
  claim if text.get(start) != ' ' { @keeps_a_minus_sign(text, start, result.end, width) } by {
    @only_a_narrow_cell_parts_a_sign(text, start, width)
  }

  line = @longest_line(text, start, width, :between_words)
  if line.end > start { line } else { @longest_line(text, start, width, :anywhere) }
}

// If the line ends between the sign and the first digit of a negative number that starts a word,
// this is only true if no line could hold them both. It doesn't go by the rule for hyphens.
spec fn Font.keeps_a_minus_sign(self, text: Str, start: Int, end: Int, width: Int) -> Bool {
  is_parted = end > start
    and text.get(end - 2) is none | some(' ' | '\n')
    and text.get(end - 1) == '-'
    and text.get(end) is some('0'..='9')
  not is_parted or @width_between(text, end - 1, end + 1) > width
}

// A line only splits a word if it can't end anywhere else.
spec fn Font.spec_wrapped_line_end(self, text: Str, start: Int, width: Int) -> Int {
  end = @spec_longest_line_end(text, start, width, :between_words, text.size)
  if end > start {
    end
  } else {
    @spec_longest_line_end(text, start, width, :anywhere, text.size)
  }
}

spec fn Font.is_line(self, text: Str, line: Line, start: Int, width: Int) -> Bool {
  line.start == start <= line.end
    and text.is_boundary(line.end)
    and line.width == @width_between(text, start, line.end)
    and 0 <= line.width <= max(width, 0)
}

// Returns the longest line from this byte that fits, stays in its paragraph, doesn't end in a space
// and may be cut where it ends. It looks no further than the first character that doesn't fit, so a
// text takes time in line with its size.
inline fn Font.longest_line(self, text: Str, start: Size, width: Int, cut: Cut) -> Line {
  proved require text.is_boundary(start)
  claim never panics
  claim terminates
  claim @is_line(text, result, start, width)
  claim result.end == @spec_longest_line_end(text, start, width, cut, text.size)

  var line = Line { start, end: start, width: 0 }, at = start, used = 0
  while not ends_paragraph(text, at) {
    decreases text.size - at
    invariant start <= line.end <= at, text.is_boundary(at), @is_line(text, line, start, width)
    invariant used == @width_between(text, start, at), 0 <= used <= max(width, 0)
    invariant every before in start..at { not spec_ends_paragraph(text, before) }
    invariant line.end == start or @may_end(text, start, line.end, width, cut)
    invariant every end in line.end + 1..=at { not @may_end(text, start, end, width, cut) }

    proof character_at(text, at)
    proof @a_character_adds_its_width(text, start, at)
    (number, next) = @alphabet.read(text, at)
    if @glyphs[number].width > width - used { break }
    used += @glyphs[number].width
    if text[at] != ' ' and cut.is_allowed(text, at, next) {
      line = Line { start, end: next, width: used }
    }

    at = next
  }

  line
}

// True if a line may be cut after the character at `at..next`.
inline fn Cut.is_allowed(self, text: Str, at: Size, next: Size) -> Bool {
  require at < text.size

  match self {
    :between_words => text[at] == '-' and not starts_word(text, at) or is_blank(text, next)
    :outside_numbers => not (text[at].is_digit() and next < text.size and text[next].is_digit())
    :anywhere => true
  }
}

// Returns the last byte up to the limit at which a line may end, or its start if there's none.
spec fn Font.spec_longest_line_end(
  self,
  text: Str,
  start: Int,
  width: Int,
  cut: Cut,
  limit: Int,
) -> Int {
  decreases limit - start
  claim result == start or result <= limit and @may_end(text, start, result, width, cut)
  claim every end in result + 1..=limit { not @may_end(text, start, end, width, cut) }

  if limit <= start { return start }
  if @may_end(text, start, limit, width, cut) { return limit }
  @spec_longest_line_end(text, start, width, cut, limit - 1)
}

spec fn Font.may_end(self, text: Str, start: Int, end: Int, width: Int, cut: Cut) -> Bool {
  0 <= start < end
    and text.is_boundary(end)
    and @width_between(text, start, end) <= width
    and text[end - 1] != ' '
    and cut.spec_is_allowed(text, end)
    and every at in start..end { not spec_ends_paragraph(text, at) }
}

spec fn Cut.spec_is_allowed(self, text: Str, end: Int) -> Bool {
  (before, after) = (text.get(end - 1), text.get(end))
  match self {
    :between_words =>
      before == '-' and not spec_starts_word(text, end - 1) or spec_is_blank(text, end)
    :outside_numbers => before is not some('0'..='9') or after is not some('0'..='9')
    :anywhere => true
  }
}

// The characters in some of a text's bytes.
spec fn codes_between(text: Str, start: Int, end: Int) -> [Int] {
  if 0 <= start <= end <= text.size { utf8_chars(text.bytes[start..end]) } else { [] }
}

spec fn Font.width_between(self, text: Str, start: Int, end: Int) -> Int {
  opaque

  claim result >= 0

  @spec_width_of(codes_between(text, start, end))
}
