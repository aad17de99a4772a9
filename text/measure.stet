// Measures one line of text.

part of font

// Returns how many dots wide the text is, with the gap after its last character.
pub fn Font.width_of(self, text: Str) -> Size {
  claim never allocates
  claim result == @spec_width_of(utf8_chars(text))

  var width: Size = 0
  for character in text.chars {
    invariant width + @spec_width_of(utf8_chars(_rest)) == @spec_width_of(utf8_chars(text))

    width += @glyph(character).width
  }

  width
}

spec fn Font.spec_width_of(self, codes: [Int]) -> Int {
  decreases codes.size
  claim result >= 0

  if codes.is_empty() { 0 } else { @spec_glyph(codes[0]).width + @spec_width_of(codes[1..]) }
}

// Like `width_of`, but returns none as soon as the text is wider than the limit.
fn Font.width_within(self, text: Str, limit: Int) -> Int? {
  proved require limit >= 0
  claim (result is not none) == (@spec_width_of(utf8_chars(text)) <= limit)
  claim if result is some(width) { width == @spec_width_of(utf8_chars(text)) }

  var width = 0
  for character in text.chars {
    invariant 0 <= width <= limit
    invariant width + @spec_width_of(utf8_chars(_rest)) == @spec_width_of(utf8_chars(text))

    if @glyph(character).width > limit - width { return none }
    width += @glyph(character).width
  }

  width
}
