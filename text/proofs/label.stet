// Why a label's bytes have the dots of its characters.

part of label

pub proof fn Labels.bytes_have_the_dot(
  self,
  stencils: [Stencil],
  alphabet: Alphabet,
  text: [u8],
  x: Int,
  y: Int,
) {
  require stencils.size == alphabet.size,
    @agree_with(stencils, alphabet),
    is_utf8(text),
    @width_of(text) < too_wide
  decreases text.size
  claim @is_lit(text, x, y) == (band_dot(stencils, alphabet, utf8_chars(text), x, y) == true)

  if not text.is_empty() {
    first_character(text, 0)
    unfold @agree_with(stencils, alphabet)
    stencil = stencils[alphabet.number(utf8_point(text, 0))]
    size = utf8_width(text[0])
    prove size <= 2 and @by_byte[text[size - 1]].is_copy_of(stencil)
    prove @width_of(text) == stencil.width + @width_of(text[size..]) by { unfold @width_of(text) 2 }
    prove @is_lit(text, x, y)
        == (stencil.is_lit(x, y) or @is_lit(text[size..], x - stencil.width, y)) by {
      unfold @is_lit(text, x, y) 2
    }

    @bytes_have_the_dot(stencils, alphabet, text[size..], x - stencil.width, y)
  }
}
