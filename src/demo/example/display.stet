// Shows a board in a terminal, or as a picture.

import flipdot { Bitmap }
import ./board { Board }

pub fn snapshot(take board: Board, frame: Size) -> Bitmap {
  board.compose(frame)
  board.dots
}

pub fn play(frames: Size) {
  var board = Board.small()
  for frame in 0..frames {
    board.compose(frame)
    back_to_top = if frame == 0 { "" } else { "\u{1b}[{board.dots.height.ceil_div(4)}A" }
    Console.print("{back_to_top}{braille(board.dots)}")
    if Timer.sleep(50ms) is not :woke { return }
  }
}

// The bit of a Braille character for each of its dots, which are two across and four down.
const braille_bits = [[0x01, 0x08], [0x02, 0x10], [0x04, 0x20], [0x40, 0x80]]

pub fn braille(dots: Bitmap) -> Text {
  var text = ""
  for top in 0..dots.height by 4 {
    if top > 0 { text.push('\n') }
    for left in 0..dots.width by 2 {
      var code = 0x2800
      for y in 0..4 {
        for x in 0..2 {
          if dots.get(left + x, top + y) == true { code |= braille_bits[y][x] }
        }
      }

      text.push_char(Char.of(u32(code)) else panic("every Braille pattern is a character"))
    }
  }

  text
}

// In this format 1 is black.
pub fn pbm(dots: Bitmap) -> Text {
  "P1\n{dots.width} {dots.height}\n{dots.picture().replace("#", "0").replace(".", "1")}"
}
