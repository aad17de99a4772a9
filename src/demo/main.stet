import cli
import flipdot { Bitmap }
import ./board { Board }
import ./cells
import ./glyphs
import ./load
import ./logo
import ./self_check

// A simulated flip-dot departure board.
data Demo { command: Command }

type Command =
  | show(frame: Size)  // print a frame of the small board, for a terminal of 120 by 25
  | play(frames: Size)  // animate the small board there, at 20 frames a second
  | pbm(frame: Size)  // print a frame of the large board as a PBM picture
  | bench(frames: Size)  // time that many frames of the large board
  | load(frames: Size)  // time that many frames of a board that uses every kind of drawing
  | cells(frames: Size)  // time that many frames of 128 cities, each laid out in a cell
  | long(piece: Text, count: Size)  // lay out a text that repeats a piece that many times
  | glyphs(first: u32, last: u32)  // give a glyph to each character with a code from first to last
  | logo(frames: Size)  // time that many frames of text, with and without an unused wide glyph
  | check(rounds: Size)  // compare random drawing with working one dot at a time

Demo is cli.Cli { command as "COMMAND" }

fn main() -> u8 {
  demo = cli.read<Demo>("demo") catch e { return cli.report(e) }
  match demo.command {
    :show(frame) => Console.print(braille(snapshot(Board.small(), frame)))
    :play(frames) => play(frames)
    :pbm(frame) => Console.print(pbm(snapshot(Board.large(), frame)))
    :bench(frames) => bench(frames)
    :load(frames) => time_load(frames)
    :cells(frames) => time_cells(frames)
    :long(piece, count) => Console.print(cells.lay_out_long_text(piece, count))
    :glyphs(first, last) => Console.print(glyphs.give_glyphs(first, last))
    :logo(frames) => logo.time_unused_logo(frames)
    :check(rounds) => return check(rounds)
  }

  0
}

fn snapshot(take board: Board, frame: Size) -> Bitmap {
  board.compose(frame)
  board.dots
}

fn play(frames: Size) {
  var board = Board.small()
  for frame in 0..frames {
    board.compose(frame)
    back_to_top = if frame == 0 { "" } else { "\u{1b}[{board.dots.height.ceil_div(4)}A" }
    Console.print("{back_to_top}{braille(board.dots)}")
    if Timer.sleep(50ms) is not :woke { return }
  }
}

// Also counts the dots that a real board would have to flip, so no frame's work can be skipped.
fn bench(frames: Size) {
  var board = Board.large()
  var previous = Bitmap(board.dots.width, board.dots.height), flips = 0
  start = Clock.monotonic()
  for frame in 0..frames {
    board.compose(frame)
    previous.draw(board.dots, 0, 0, :xor)
    flips += previous.count_lit()
    previous.draw(board.dots, 0, 0)
  }

  elapsed = Clock.monotonic() - start
  dots = previous.width * previous.height
  Console.print("{frames} frames of {dots} dots in {elapsed.ms()} ms, with {flips} flips")
}

fn time_load(frames: Size) {
  start = Clock.monotonic()
  Console.print("{load.count_flips(frames)} flips")
  Log.line("{frames} frames in {(Clock.monotonic() - start).ms()} ms")
}

fn time_cells(frames: Size) {
  start = Clock.monotonic()
  Console.print(cells.lay_out_cities(frames))
  Log.line("{frames} frames in {(Clock.monotonic() - start).ms()} ms")
}

fn check(rounds: Size) -> u8 {
  mismatch = self_check.first_mismatch(rounds)
    else self_check.first_small_mismatch(10 * rounds)
    else self_check.first_frame_mismatch(rounds / 6)
  if mismatch is some(drawing) {
    Log.line("this gives the wrong picture: {drawing}")
    return 1
  }

  Console.print("{rounds} rounds matched")
  0
}

// The bit of a Braille character for each of its dots, which are two across and four down.
const braille_bits = [[0x01, 0x08], [0x02, 0x10], [0x04, 0x20], [0x40, 0x80]]

fn braille(dots: Bitmap) -> Text {
  var text = ""
  for top in 0..dots.height by 4 {
    if top > 0 { text.push('\n') }
    for left in 0..dots.width by 2 {
      var code = 0x2800
      for y in 0..4 {
        for x in 0..2 {
          if dots.get(left + x, top + y) == true { code |= braille_bits[y][x] }
        }
      }

      text.push_char(Char.of(u32(code)) else panic("every Braille pattern is a character"))
    }
  }

  text
}

// In this format 1 is black.
fn pbm(dots: Bitmap) -> Text {
  "P1\n{dots.width} {dots.height}\n{dots.picture().replace("#", "0").replace(".", "1")}"
}
