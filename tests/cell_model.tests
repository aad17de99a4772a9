// The plain version of a cell, written from the rules in NOTES.md. It cuts the text into strings,
// and tries every length of line.
import flipdot { Across, Bitmap, Down, Fit, Font, Gap, Op, Rect, classic_font }
import sim
import ./model { any_text, noise }

const digits = ascii_set("0123456789")

fn paragraphs(text: Str) -> List<Text> {
  kept = text.replace("\r\n", "\n").trim_end_chars(ascii_set(" \n"))
  if kept.is_empty() { [] } else { kept.split('\n').map(paragraph => copy paragraph) }
}

// Returns every way to cut the text between two characters, with the shortest start first.
fn cuts(text: Str) -> List<(Text, Text)> {
  var found = List<(Text, Text)>()
  for at in 0..=text.size {
    if text.is_boundary(at) { found.push((text[..at], text[at..])) }
  }

  found
}

fn is_too_narrow(font: Font, text: Str, width: Int) -> Bool {
  paragraphs(text).any(paragraph => {
    width <= 0 or paragraph.char_list().any(c => c != ' ' and font.glyph(c).width > width)
  })
}

// `rest` is the line and all that follows it in its paragraph.
pub data PlainLine { text: Text, rest: Text }

// Returns none if the width is too narrow.
pub fn plain_lines(font: Font, text: Str, width: Int) -> List<PlainLine>? {
  if is_too_narrow(font, text, width) { return none }
  var lines = List<PlainLine>()
  for paragraph in paragraphs(text) {
    trimmed = paragraph.trim_chars(" ")
    var rest: Text = trimmed
    if rest.is_empty() { lines.push(PlainLine { text: "", rest: "" }) }
    while not rest.is_empty() {
      fitting = cuts(rest).filter(((line, _)) => font.width_of(line) <= width)
      at_breaks = fitting.filter(((line, after)) => {
        word_so_far = " {trimmed[..trimmed.size - after.size]}".cut_last(' ').1
        after.is_empty() or after.starts_with(" ") or line.ends_with("-") and word_so_far != "-"
      })

      (line, after) = copy (at_breaks.last() else fitting[fitting.size - 1])
      lines.push(PlainLine { text: line.trim_end_chars(" "), rest })
      rest = after.trim_start_chars(" ")
    }
  }

  lines
}

fn block_height(font: Font, count: Size, gap: Gap) -> i128 {
  i128(count) * font.height + (i128(count) - 1) * gap
}

// Returns the answer, and the lines that are shown, with any mark.
pub fn plain_layout(font: Font, text: Str, cell: Rect, gap: Gap, mark: Str) -> (Fit, List<Text>) {
  if paragraphs(text).is_empty() { return (:whole, []) }
  if cell.is_empty() or font.height > cell.height { return (:not_shown, []) }
  lines = plain_lines(font, text, cell.width) else return (:not_shown, [])
  var shown = lines.map(line => line.text)
  while block_height(font, shown.size, gap) > cell.height { _ = shown.pop() }
  if shown.size == lines.size { return (:whole, shown) }

  fitting = cuts(lines[shown.size - 1].rest).filter(((start, _)) => {
    font.width_of(start.trim_end_chars(" ") + mark) <= cell.width
  })

  (longest, lost) = fitting.last() else return (:not_shown, [])
  loses_a_digit = lost.trim_start_chars(digits) != lost
  kept = if loses_a_digit { longest.trim_end_chars(digits) } else { longest[..] }
  shown[shown.size - 1] = kept.trim_end_chars(" ") + mark
  (:shortened, shown)
}

// Draws each line a glyph at a time.
pub fn plain_draw(
  font: Font,
  edit board: Bitmap,
  lines: [Text],
  cell: Rect,
  across: Across,
  down: Down,
  gap: Gap,
  op: Op,
) {
  spare_height = cell.height - block_height(font, lines.size, gap)
  var y = cell.y + match down {
    :top => 0
    :middle => spare_height / 2
    :bottom => spare_height
  }

  for line in lines {
    spare = i128(cell.width) - font.width_of(line)
    var x = cell.x + match across {
      :left => 0
      :center => spare / 2
      :right => spare
    }

    for character in line.chars {
      if x < board.width and y < board.height {
        board.draw(font.glyph(character), Int(x), Int(y), op)
      }

      x += font.glyph(character).width
    }

    y += i128(font.height) + gap
  }
}

pub fn any_mark() -> Text { sim.one_of(["...", "...", ".", "", " é", "W ", "\n"]) }

// Mostly letters and spaces, with all that a cell treats specially, and some that it mustn't.
pub fn any_notice() -> Text {
  any_text(
    ["a", "Wi", "lé", "日", "😀", " ", " ", " ", "-", "\n", "\r\n", "\r", "\t", "\u{a0}", "."],
    20,
  )
}

// Mostly numbers. The slash and the colon are next to the digits in ASCII, and ٣ isn't 0 to 9.
pub fn any_numbers() -> Text {
  any_text(
    ["0", "9", "12", "345", "678", "a", " ", " ", "-", "-", "/", ":", "٣", "\n", "\r\n", "\r"],
    16,
  )
}

// The built-in font, or one whose glyphs may have no width or height, or a space wider than a cell.
pub fn any_font() -> Font {
  if Sim.below(4) == 0 { return classic_font() }
  height = sim.one_of([0, 1, 3, 9, 11])
  var glyphs = Map<Char, Bitmap>()
  for character in "aWié日019 -.\r\n".chars {
    width = sim.one_of([0, 1, 2, 3, 4, 5, 7, if Sim.below(4) == 0 { 35 } else { 2 }])
    glyphs[character] = noise(width, height, Int(character)).bitmap()
  }

  Font(glyphs, noise(Sim.below(5), height, 1).bitmap())
}
