// Times the example's large board.

import flipdot { Bitmap }
import ../example/board { Board }

// Also counts the dots that a real board would have to flip, so no frame's work can be skipped.
pub fn time_large_board(frames: Size) {
  var board = Board.large()
  var previous = Bitmap(board.dots.width, board.dots.height), flips = 0
  start = Clock.monotonic()
  for frame in 0..frames {
    board.compose(frame)
    previous.draw(board.dots, 0, 0, :xor)
    flips += previous.count_lit()
    previous.draw(board.dots, 0, 0)
  }

  elapsed = Clock.monotonic() - start
  dots = previous.width * previous.height
  Console.print("{frames} frames of {dots} dots in {elapsed.ms()} ms, with {flips} flips")
}
