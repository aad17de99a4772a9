// What separates a text's words and paragraphs. Positions are in bytes.

// True at a newline, at a carriage return that has one after it, and at the end of the text.
pub inline fn ends_paragraph(text: [u8], at: Size) -> Bool {
  at >= text.size or text[at] == '\n' or text[at] == '\r' and text.get(at + 1) == '\n'
}

// True at a space or the end of a paragraph.
pub inline fn is_blank(text: [u8], at: Size) -> Bool { ends_paragraph(text, at) or text[at] == ' ' }

// Returns where the text ends, without the spaces and paragraph ends that it finishes with.
pub fn trimmed_size(text: [u8]) -> Size {
  claim result <= text.size, result == 0 or not is_blank(text, result - 1)
  claim every at in result..text.size { is_blank(text, at) }

  var size: Size = text.size
  while size > 0 and is_blank(text, size - 1) { size -= 1 }
  size
}

pub fn skip_spaces(text: Str, from: Size) -> Size {
  proved require text.is_boundary(from)
  claim result == after_spaces(text, from)

  var at = from
  while at < text.size and text[at] == ' ' { at += 1 }
  at
}

pub spec fn after_spaces(text: Str, from: Int) -> Int {
  require text.is_boundary(from)
  decreases text.size - from
  claim from <= result <= text.size, text.is_boundary(result), text.get(result) != ' '
  claim every at in from..result { text[at] == ' ' }

  if text.get(from) == ' ' { after_spaces(text, from + 1) } else { from }
}

// Returns where the next line starts. That's past the spaces after this one, and if they finish its
// paragraph, past that paragraph's end and the spaces that the next begins with.
pub fn next_start(text: Str, line_end: Size) -> Size {
  proved require text.is_boundary(line_end)
  claim result == start_after(text, line_end)

  at = skip_spaces(text, line_end)
  if at >= text.size or not ends_paragraph(text, at) { return at }
  skip_spaces(text, at + if text[at] == '\r' { 2 } else { 1 })
}

pub spec fn start_after(text: Str, line_end: Int) -> Int {
  require text.is_boundary(line_end)
  claim line_end <= result <= text.size, text.is_boundary(result), text.get(result) != ' '
  claim if line_end < text.size and is_blank(text, line_end) { line_end < result }
  claim every at in line_end..result { is_blank(text, at) }

  at = after_spaces(text, line_end)
  if text.get(at) == '\n' { return after_spaces(text, at + 1) }
  if text.get(at) == '\r' and text.get(at + 1) == '\n' { after_spaces(text, at + 2) } else { at }
}
