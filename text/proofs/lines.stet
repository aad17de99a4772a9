// Why a line is the sum of its parts, and where it can end.

part of font

proof fn Font.lines_join(self, first: [Int], second: [Int]) {
  decreases first.size
  claim @spec_width_of(first + second) == @spec_width_of(first) + @spec_width_of(second)
  claim every x: Int, y: Int {
    @line_dot(first + second, x, y)
      == if x < @spec_width_of(first) {
        @line_dot(first, x, y)
      } else {
        @line_dot(second, x - @spec_width_of(first), y)
      }
  }

  if not first.is_empty() {
    prove (first + second)[1..] == first[1..] + second
    @lines_join(first[1..], second)
  }
}

proof fn pieces_join(text: Str, start: Int, middle: Int, end: Int) {
  require start <= middle <= end <= text.size, text.is_boundary(start), text.is_boundary(middle)
  claim codes_between(text, start, end)
    == codes_between(text, start, middle) + codes_between(text, middle, end)

  prove text.bytes[start..end] == text.bytes[start..middle] + text.bytes[middle..end]
}

proof fn Font.pieces_add_up(self, text: Str, start: Int, middle: Int, end: Int) {
  require start <= middle <= end <= text.size, text.is_boundary(start), text.is_boundary(middle)
  claim @width_between(text, start, end)
    == @width_between(text, start, middle) + @width_between(text, middle, end)

  pieces_join(text, start, middle, end)
  @lines_join(codes_between(text, start, middle), codes_between(text, middle, end))
}

proof fn Font.a_character_adds_its_width(self, text: Str, start: Int, at: Int) {
  require start <= at < text.size, text.is_boundary(start), text.is_boundary(at)

  next = at + utf8_width(text[at])
  claim @width_between(text, at, next) == @spec_glyph(utf8_point(text.bytes, at)).width
  claim @width_between(text, start, next)
    == @width_between(text, start, at) + @width_between(text, at, next)
  claim every end in next..=text.size {
    @width_between(text, start, end) >= @width_between(text, start, next)
  } by {
    @pieces_add_up(text, start, next, end)
  }

  character_at(text, at)
}

proof fn Font.only_an_overflow_stops_a_line(self, text: Str, start: Int, width: Int) {
  require start < text.size, text.is_boundary(start), text[start] != ' '

  end = @spec_wrapped_line_end(text, start, width)
  claim if end == start {
    spec_ends_paragraph(text, start) or @overflows_at(text, start, width)
  } by {
    character_at(text, start)
  }

  claim every at in start..end { not @overflows_at(text, at, width) } by {
    if text.is_boundary(at) { @a_character_adds_its_width(text, start, at) }
  }
}

proof fn Font.only_a_narrow_cell_parts_a_sign(self, text: Str, start: Int, width: Int) {
  require text.is_boundary(start), text.get(start) != ' '
  claim @keeps_a_minus_sign(text, start, @spec_wrapped_line_end(text, start, width), width)

  sign = @spec_wrapped_line_end(text, start, width) - 1
  if sign >= start
      and spec_starts_word(text, sign)
      and text[sign] == '-'
      and text.get(sign + 1) is some('0'..='9') {
    // The word was split, so it's first in its line, or the line could have ended before it.
    prove @spec_longest_line_end(text, start, width, :between_words, text.size) == start
    if sign > start {
      end = spec_trimmed_size(text, sign)
      @pieces_add_up(text, start, end, sign + 1)
    }
  }
}
