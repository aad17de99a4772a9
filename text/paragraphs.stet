// What separates a text's words and paragraphs. Positions are in bytes.
//
// Claims use each function's `spec_` twin, and never the code. A proof's text may be of any size,
// so a program that imports the package couldn't prove a claim that passed one to code.

pub inline fn ends_paragraph(text: [u8], at: Size) -> Bool {
  claim result == spec_ends_paragraph(text, at)

  at >= text.size or text[at] == '\n' or text[at] == '\r' and text.get(at + 1) == '\n'
}

// True at a newline, at a carriage return that has one after it, and at the end of the text.
pub spec fn spec_ends_paragraph(text: [u8], at: Int) -> Bool {
  at >= text.size or text.get(at) == '\n' or text.get(at) == '\r' and text.get(at + 1) == '\n'
}

pub inline fn is_blank(text: [u8], at: Size) -> Bool {
  claim result == spec_is_blank(text, at)

  ends_paragraph(text, at) or text[at] == ' '
}

// True at a space or the end of a paragraph.
pub spec fn spec_is_blank(text: [u8], at: Int) -> Bool {
  spec_ends_paragraph(text, at) or text.get(at) == ' '
}

pub inline fn starts_word(text: [u8], at: Size) -> Bool {
  require at < text.size
  claim result == spec_starts_word(text, at)

  at == 0 or text[at - 1] == ' ' or text[at - 1] == '\n'
}

// True at the first byte of a paragraph, and straight after a space.
pub spec fn spec_starts_word(text: [u8], at: Int) -> Bool {
  at == 0 or text.get(at - 1) is some(' ' | '\n')
}

// Returns where the text ends, without the spaces and paragraph ends that it finishes with.
pub fn trimmed_size(text: [u8]) -> Size {
  claim result == spec_trimmed_size(text, text.size)

  var size: Size = text.size
  while size > 0 and is_blank(text, size - 1) { size -= 1 }
  size
}

// It's of the text's first `end` bytes.
pub spec fn spec_trimmed_size(text: [u8], end: Int) -> Int {
  require end >= 0
  decreases end
  claim 0 <= result <= end, result == 0 or not spec_is_blank(text, result - 1)
  claim every at in result..end { spec_is_blank(text, at) }

  if end > 0 and spec_is_blank(text, end - 1) { spec_trimmed_size(text, end - 1) } else { end }
}

pub fn skip_spaces(text: Str, from: Size) -> Size {
  proved require text.is_boundary(from)
  claim result == spec_skip_spaces(text, from)

  var at = from
  while at < text.size and text[at] == ' ' { at += 1 }
  at
}

pub spec fn spec_skip_spaces(text: Str, from: Int) -> Int {
  require text.is_boundary(from)
  decreases text.size - from
  claim from <= result <= text.size, text.is_boundary(result), text.get(result) != ' '
  claim every at in from..result { text[at] == ' ' }

  if text.get(from) == ' ' { spec_skip_spaces(text, from + 1) } else { from }
}

// Returns where the next line starts. That's past the spaces after this one, and if they finish its
// paragraph, past that paragraph's end and the spaces that the next begins with.
pub fn next_start(text: Str, line_end: Size) -> Size {
  proved require text.is_boundary(line_end)
  claim result == spec_next_start(text, line_end)

  at = skip_spaces(text, line_end)
  if at >= text.size or not ends_paragraph(text, at) { return at }
  skip_spaces(text, at + if text[at] == '\r' { 2 } else { 1 })
}

pub spec fn spec_next_start(text: Str, line_end: Int) -> Int {
  require text.is_boundary(line_end)
  claim line_end <= result <= text.size, text.is_boundary(result), text.get(result) != ' '
  claim if line_end < text.size and spec_is_blank(text, line_end) { line_end < result }
  claim every at in line_end..result { spec_is_blank(text, at) }

  at = spec_skip_spaces(text, line_end)
  if text.get(at) == '\n' { return spec_skip_spaces(text, at + 1) }
  if text.get(at) == '\r' and text.get(at + 1) == '\n' {
    spec_skip_spaces(text, at + 2)
  } else {
    at
  }
}
