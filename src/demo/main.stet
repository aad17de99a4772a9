// The demo's commands. The example to learn from is in example/, and starts at board.stet. The
// benchmarks are in timing/, and check/ tests the optimized build.

import cli
import ./check/self_check
import ./example/board { Board }
import ./example/display { braille, pbm, play, snapshot }
import ./timing/bench
import ./timing/cells
import ./timing/glyphs
import ./timing/load
import ./timing/wide_glyph

// A simulated flip-dot departure board.
data Demo { command: Command }

type Command =
  | show(frame: Size)  // print a frame of the small board, for a terminal of 120 by 25
  | play(frames: Size)  // animate the small board there, at 20 frames a second
  | pbm(frame: Size)  // print a frame of the large board as a PBM picture
  | bench(frames: Size)  // time that many frames of the large board
  | load(frames: Size)  // time that many frames of a board that uses every kind of drawing
  | cells(frames: Size)  // time that many frames of 128 cities, each laid out in a cell
  | long(piece: Text, count: Size)  // lay out a text that repeats a piece that many times
  | glyphs(first: u32, last: u32)  // give a glyph to each character with a code from first to last
  | logo(frames: Size)  // time that many frames of text, with and without an unused wide glyph
  | check(rounds: Size)  // compare random drawing with working one dot at a time

Demo is cli.Cli { command as "COMMAND" }

fn main() -> u8 {
  demo = cli.read<Demo>("demo") catch e { return cli.report(e) }
  match demo.command {
    :show(frame) => Console.print(braille(snapshot(Board.small(), frame)))
    :play(frames) => play(frames)
    :pbm(frame) => Console.print(pbm(snapshot(Board.large(), frame)))
    :bench(frames) => bench.time_large_board(frames)
    :load(frames) => time_frames(frames, () => "{load.count_flips(frames)} flips")
    :cells(frames) => time_frames(frames, () => cells.lay_out_cities(frames))
    :long(piece, count) => Console.print(cells.lay_out_long_text(piece, count))
    :glyphs(first, last) => Console.print(glyphs.give_glyphs(first, last))
    :logo(frames) => wide_glyph.time_unused_logo(frames)
    :check(rounds) => return check(rounds)
  }

  0
}

// Prints what came of the frames, and logs how long they took.
fn time_frames(frames: Size, run: fn() -> Text) {
  start = Clock.monotonic()
  Console.print(run())
  Log.line("{frames} frames in {(Clock.monotonic() - start).ms()} ms")
}

fn check(rounds: Size) -> u8 {
  if self_check.first_mismatch(rounds) is some(drawing) {
    Log.line("this gives the wrong picture: {drawing}")
    return 1
  }

  Console.print("{rounds} rounds matched")
  0
}
