// Why the lines of a whole text have all of its characters, once each and in order.

part of font

// Leaves out the spaces and paragraph ends. It goes by characters, and shares nothing with the
// code.
spec fn without_blanks(codes: [Int]) -> [Int] {
  decreases codes.size

  first = codes.first() else return []
  is_dropped = first == ' ' or first == '\n' or first == '\r' and codes.get(1) == '\n'
  if is_dropped { without_blanks(codes[1..]) } else { [first] + without_blanks(codes[1..]) }
}

spec fn without_spaces(lines: [[Int]]) -> [Int] {
  decreases lines.size

  first = lines.first() else return []
  first.filter(code => code != ' ') + without_spaces(lines[1..])
}

spec fn kept_from(text: Str, at: Int) -> [Int] {
  without_blanks(codes_between(text, at, text.size))
}

proof fn blanks_are_dropped(text: Str, start: Int, end: Int) {
  require start <= end <= text.size,
    text.is_boundary(start),
    every at in start..end { spec_is_blank(text, at) }
  decreases end - start
  claim kept_from(text, start) == kept_from(text, end)

  if start < end { blanks_are_dropped(text, start + 1, end) }
}

proof fn a_line_is_kept(text: Str, start: Int, end: Int) {
  require start <= end, text.is_boundary(start), text.is_boundary(end)
  require every at in start..end { not spec_ends_paragraph(text, at) }
  decreases end - start
  claim kept_from(text, start)
    == codes_between(text, start, end).filter(code => code != ' ') + kept_from(text, end)

  if start < end {
    next = start + utf8_width(text[start])
    character_at(text, start)
    a_line_is_kept(text, next, end)
  }
}

proof fn Font.the_rest_is_kept(self, text: Str, width: Int, plan: Plan, mark: Str, number: Int) {
  require plan.mark_width is none,
    @has_lines(text, width, plan.line_count),
    0 <= number <= plan.line_count
  decreases plan.line_count - number

  lines = @shown_lines(text, width, plan, mark)
  start = @line_start(text, width, number)
  claim without_spaces(lines[number..]) == kept_from(text, start)

  if number == plan.line_count {
    blanks_are_dropped(text, start, text.size)
  } else {
    end = @spec_wrapped_line_end(text, start, width)
    a_line_is_kept(text, start, end)
    blanks_are_dropped(text, end, @line_start(text, width, number + 1))
    @the_rest_is_kept(text, width, plan, mark, number + 1)
  }
}

proof fn Font.nothing_is_lost(self, text: Str, width: Int, plan: Plan, mark: Str) {
  require plan.mark_width is none, @has_lines(text, width, plan.line_count)
  claim without_spaces(@shown_lines(text, width, plan, mark)) == without_blanks(utf8_chars(text))

  blanks_are_dropped(text, 0, @line_start(text, width, 0))
  @the_rest_is_kept(text, width, plan, mark, 0)
}
