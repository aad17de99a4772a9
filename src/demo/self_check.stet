// Compares the blitter with working one dot at a time, on bitmaps as large as a board. It's in the
// demo because only an optimized build uses the processor's vector instructions, and tests don't.

import flipdot { Bitmap, Op, Rect }
import random

fn noise(width: Size, height: Size, edit rng: random.Rng) -> Bitmap {
  var bitmap = Bitmap(width, height)
  for y in 0..height {
    for x in 0..width { bitmap.set(x, y, rng.below(2) == 1) }
  }

  bitmap
}

fn dot_by_dot(target: Bitmap, source: Bitmap, from: Rect, x: Int, y: Int, op: Op) -> Bitmap {
  var after = target
  for down in 0..from.height {
    for right in 0..from.width {
      source_dot = source.get(from.x + right, from.y + down) else continue
      target_dot = target.get(x + right, y + down) else continue
      after.set(x + right, y + down, op.apply(source_dot, target_dot))
    }
  }

  after
}

// Returns the first blit that gives the wrong picture, if any does.
pub fn first_mismatch(rounds: Size) -> Text? {
  var rng = random.new(1)
  before = noise(1000, 350, edit rng)
  other = noise(901, 377, edit rng)
  for round in 0..rounds {
    op = Op.all[round % 16]
    from = Rect(rng.below(300) - 50, rng.below(100) - 20, rng.below(1100), rng.below(400))

    // Short moves overlap within a word or a vector, and long ones across them.
    reach = if rng.below(2) == 0 { 9 } else { 150 }
    x = from.x + rng.below(2 * reach + 1) - reach
    y = from.y + rng.below(2 * reach + 1) - reach
    var between = copy before, within = copy before
    between.blit(other, from, x, y, op)
    within.blit_within(from, x, y, op)
    if between != dot_by_dot(before, other, from, x, y, op)
        or within != dot_by_dot(before, before, from, x, y, op) {
      return "{op.name} from {from} to ({x}, {y})"
    }
  }

  none
}
