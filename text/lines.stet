// Breaks a text into lines that fit a width.

part of font

// The bytes `start..end` of a text, which are `width` dots wide.
data Line { start: Size, end: Size, width: Int }

// Returns how many lines the text needs, or none if the width is too narrow to show it.
pub fn Font.line_count(self, text: Str, width: Int) -> Size? {
  size = trimmed_size(text)
  if size > 0 and width <= 0 { return none }
  var count: Size = 0, start = skip_spaces(text, 0)
  while start < size {
    line = @line_at(text, start, width)
    if line.end == start and not ends_paragraph(text, start) { return none }
    count += 1
    start = next_start(text, line.end)
  }

  count
}

// Returns the line that starts at this byte. It's empty if its paragraph is blank, or if its first
// character is too wide.
fn Font.line_at(self, text: Str, start: Size, width: Int) -> Line {
  line = @longest_line(text, start, width, splits_words: false)
  if line.end > start { line } else { @longest_line(text, start, width, splits_words: true) }
}

// Returns the longest line from this byte that fits, stays in its paragraph and doesn't end in a
// space. Unless it may split a word, it has to end before a blank or after a hyphen. It looks no
// further than the first character that doesn't fit, so a text takes time in line with its size.
inline fn Font.longest_line(self, text: Str, start: Size, width: Int, splits_words: Bool) -> Line {
  var line = Line { start, end: start, width: 0 }, at = start, used = 0
  while not ends_paragraph(text, at) {
    (number, next) = @alphabet.read(text, at)
    if @glyphs[number].width > width - used { break }
    used += @glyphs[number].width
    if text[at] != ' ' and (splits_words or text[at] == '-' or is_blank(text, next)) {
      line = Line { start, end: next, width: used }
    }

    at = next
  }

  line
}
