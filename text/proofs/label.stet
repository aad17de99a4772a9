// Why a label's bytes have the dots of its characters.

part of label

pub proof fn Labels.bytes_have_the_dot(
  self,
  stencils: [Stencil],
  alphabet: Alphabet,
  text: [u8],
  x: Int,
  y: Int,
) {
  require stencils.size == alphabet.size,
    @agree_with(stencils, alphabet),
    is_utf8(text),
    @total_width(text) <= max_label_width
  decreases text.size
  claim @is_lit(text, x, y) == (band_dot(stencils, alphabet, utf8_chars(text), x, y) == true)

  if not text.is_empty() {
    stencil = stencils[alphabet.spec_number_of(utf8_point(text, 0))]
    size = utf8_width(text[0])

    // Any longer character would have made the text too wide, and the last byte has the glyph.
    prove size <= 2 and @by_byte[text[size - 1]].is_copy_of(stencil)

    @bytes_have_the_dot(stencils, alphabet, text[size..], x - stencil.width, y)
  }
}

pub proof fn Labels.has_no_stop(
  self,
  stencils: [Stencil],
  alphabet: Alphabet,
  text: [u8],
  x: Int,
  right: Int,
) {
  require stencils.size == alphabet.size,
    @agree_with(stencils, alphabet),
    is_utf8(text),
    @total_width(text) <= max_label_width
  decreases text.size
  claim first_stop(stencils, alphabet, utf8_chars(text), x, right) == right

  if not text.is_empty() {
    stencil = stencils[alphabet.spec_number_of(utf8_point(text, 0))]
    size = utf8_width(text[0])
    @has_no_stop(stencils, alphabet, text[size..], x + stencil.width, right)
  }
}
