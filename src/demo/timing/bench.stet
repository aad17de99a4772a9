// Times the example's large board.

import ../example/board { Board }
import ./flips { Flips }

pub fn time_large_board(frames: Size) {
  var board = Board.large()
  var flips = Flips(board.dots.width, board.dots.height)
  start = Clock.monotonic()
  for frame in 0..frames {
    board.compose(frame)
    flips.add(board.dots)
  }

  elapsed = Clock.monotonic() - start
  dots = board.dots.width * board.dots.height
  Console.print("{frames} frames of {dots} dots in {elapsed.ms()} ms, with {flips.count} flips")
}
