// What separates a text's words and paragraphs. Positions are in bytes.

// True at a newline, at a carriage return that has one after it, and at the end of the text.
pub inline fn ends_paragraph(text: [u8], at: Size) -> Bool {
  at >= text.size or text[at] == '\n' or text[at] == '\r' and text.get(at + 1) == '\n'
}

// True at a space or the end of a paragraph.
pub inline fn is_blank(text: [u8], at: Size) -> Bool { ends_paragraph(text, at) or text[at] == ' ' }

// Returns where the text ends, without the spaces and paragraph ends that it finishes with.
pub fn trimmed_size(text: [u8]) -> Size {
  var size: Size = text.size
  while size > 0 and is_blank(text, size - 1) { size -= 1 }
  size
}

pub fn skip_spaces(text: [u8], from: Size) -> Size {
  var at = from
  while at < text.size and text[at] == ' ' { at += 1 }
  at
}

// Returns where the next line starts. That's past the spaces after this one, and if they finish its
// paragraph, past that paragraph's end and the spaces that the next begins with.
pub fn next_start(text: [u8], line_end: Size) -> Size {
  at = skip_spaces(text, line_end)
  if at >= text.size or not ends_paragraph(text, at) { return at }
  skip_spaces(text, at + if text[at] == '\r' { 2 } else { 1 })
}
