// What separates a text's words and paragraphs. Positions are in bytes.
//
// Claims use the spec functions, and never the code beside them. A proof's text may be of any size,
// so a program that imports the package couldn't prove a claim that passed one to code.

pub inline fn ends_paragraph(text: [u8], at: Size) -> Bool {
  claim result == paragraph_ends_at(text, at)

  at >= text.size or text[at] == '\n' or text[at] == '\r' and text.get(at + 1) == '\n'
}

// True at a newline, at a carriage return that has one after it, and at the end of the text.
pub spec fn paragraph_ends_at(text: [u8], at: Int) -> Bool {
  at >= text.size or text.get(at) == '\n' or text.get(at) == '\r' and text.get(at + 1) == '\n'
}

pub inline fn is_blank(text: [u8], at: Size) -> Bool {
  claim result == has_blank_at(text, at)

  ends_paragraph(text, at) or text[at] == ' '
}

// True at a space or the end of a paragraph.
pub spec fn has_blank_at(text: [u8], at: Int) -> Bool {
  paragraph_ends_at(text, at) or text.get(at) == ' '
}

pub inline fn starts_word(text: [u8], at: Size) -> Bool {
  require at < text.size
  claim result == word_starts_at(text, at)

  at == 0 or text[at - 1] == ' ' or text[at - 1] == '\n'
}

// True at the first byte of a paragraph, and straight after a space.
pub spec fn word_starts_at(text: [u8], at: Int) -> Bool {
  at == 0 or text.get(at - 1) is some(' ' | '\n')
}

// Returns where the text ends, without the spaces and paragraph ends that it finishes with.
pub fn trimmed_size(text: [u8]) -> Size {
  claim result == before_blanks(text, text.size)

  var size: Size = text.size
  while size > 0 and is_blank(text, size - 1) { size -= 1 }
  size
}

pub spec fn before_blanks(text: [u8], end: Int) -> Int {
  require end >= 0
  decreases end
  claim 0 <= result <= end, result == 0 or not has_blank_at(text, result - 1)
  claim every at in result..end { has_blank_at(text, at) }

  if end > 0 and has_blank_at(text, end - 1) { before_blanks(text, end - 1) } else { end }
}

pub fn skip_spaces(text: Str, from: Size) -> Size {
  proved require text.is_boundary(from)
  claim result == after_spaces(text, from)

  var at = from
  while at < text.size and text[at] == ' ' { at += 1 }
  at
}

pub spec fn after_spaces(text: Str, from: Int) -> Int {
  require text.is_boundary(from)
  decreases text.size - from
  claim from <= result <= text.size, text.is_boundary(result), text.get(result) != ' '
  claim every at in from..result { text[at] == ' ' }

  if text.get(from) == ' ' { after_spaces(text, from + 1) } else { from }
}

// Returns where the next line starts. That's past the spaces after this one, and if they finish its
// paragraph, past that paragraph's end and the spaces that the next begins with.
pub fn next_start(text: Str, line_end: Size) -> Size {
  proved require text.is_boundary(line_end)
  claim result == start_after(text, line_end)

  at = skip_spaces(text, line_end)
  if at >= text.size or not ends_paragraph(text, at) { return at }
  skip_spaces(text, at + if text[at] == '\r' { 2 } else { 1 })
}

pub spec fn start_after(text: Str, line_end: Int) -> Int {
  require text.is_boundary(line_end)
  claim line_end <= result <= text.size, text.is_boundary(result), text.get(result) != ' '
  claim if line_end < text.size and has_blank_at(text, line_end) { line_end < result }
  claim every at in line_end..result { has_blank_at(text, at) }

  at = after_spaces(text, line_end)
  if text.get(at) == '\n' { return after_spaces(text, at + 1) }
  if text.get(at) == '\r' and text.get(at + 1) == '\n' { after_spaces(text, at + 2) } else { at }
}
