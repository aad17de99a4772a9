// Why the width of a line is the sum of its parts.

part of font

proof fn Font.widths_add_up(self, first: [Int], second: [Int]) {
  decreases first.size
  claim @line_width(first + second) == @line_width(first) + @line_width(second)

  if not first.is_empty() { @widths_add_up(first[1..], second) }
}

proof fn spans_join(text: Str, start: Int, middle: Int, end: Int) {
  require start <= middle <= end <= text.size, text.is_boundary(start), text.is_boundary(middle)
  claim span(text, start, end) == span(text, start, middle) + span(text, middle, end)

  prove text.bytes[start..end] == text.bytes[start..middle] + text.bytes[middle..end]
}

proof fn Font.spans_add_up(self, text: Str, start: Int, middle: Int, end: Int) {
  require start <= middle <= end <= text.size, text.is_boundary(start), text.is_boundary(middle)
  claim @span_width(text, start, end)
    == @span_width(text, start, middle) + @span_width(text, middle, end)

  spans_join(text, start, middle, end)
  @widths_add_up(span(text, start, middle), span(text, middle, end))
}

proof fn character_at(text: Str, at: Int) {
  require at < text.size, text.is_boundary(at)

  next = at + utf8_width(text[at])
  claim is_utf8(text.bytes[at..]), utf8_whole(text.bytes, at), text.is_boundary(next)
  claim every inside in at + 1..next { 128 <= text[inside] < 192 }
  claim span(text, at, next) == [utf8_point(text.bytes, at)]
}

proof fn Font.span_takes_a_character(self, text: Str, start: Int, at: Int) {
  require start <= at < text.size, text.is_boundary(start), text.is_boundary(at)

  next = at + utf8_width(text[at])
  claim is_utf8(text.bytes[at..]), utf8_whole(text.bytes, at), text.is_boundary(next)
  claim every inside in at + 1..next { 128 <= text[inside] < 192 }
  claim @span_width(text, at, next) == @glyph_of(utf8_point(text.bytes, at)).width
  claim @span_width(text, start, next) == @span_width(text, start, at) + @span_width(text, at, next)
  claim every end in next..=text.size {
    @span_width(text, start, end) >= @span_width(text, start, next)
  } by {
    @spans_add_up(text, start, next, end)
  }
}

proof fn Font.only_a_wide_character_stops_a_line(self, text: Str, start: Int, width: Int) {
  require start < text.size, text.is_boundary(start), text[start] != ' '

  end = @line_end(text, start, width)
  claim if end == start {
    paragraph_ends_at(text, start) or @is_too_wide(text, start, width)
  } by {
    character_at(text, start)
  }

  claim every at in start..end { not @is_too_wide(text, at, width) } by {
    if text.is_boundary(at) { @span_takes_a_character(text, start, at) }
  }
}

proof fn Font.only_a_narrow_cell_parts_a_sign(self, text: Str, start: Int, width: Int) {
  require text.is_boundary(start), text.get(start) != ' '
  claim @keeps_a_minus_sign(text, start, @line_end(text, start, width), width)

  sign = @line_end(text, start, width) - 1
  if sign >= start
      and word_starts_at(text, sign)
      and text[sign] == '-'
      and text.get(sign + 1) is some('0'..='9') {
    // The word was split, so it's first in its line, or the line could have ended before it.
    prove @last_end(text, start, width, :between_words, text.size) == start
    if sign > start {
      end = before_blanks(text, sign)
      @spans_add_up(text, start, end, sign + 1)
    }
  }
}
