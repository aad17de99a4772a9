// Counts the dots that a real board would have to flip, so that no frame's work can be skipped.

import flipdot { Bitmap }

pub type Flips { pub readonly count: Int, previous: Bitmap }

// The board starts dark.
pub fn Flips.new(width: Size, height: Size) -> Flips {
  Flips { count: 0, previous: Bitmap(width, height) }
}

pub fn Flips.add(edit self, frame: Bitmap) {
  @previous.draw(frame, 0, 0, :xor)
  @count += @previous.count_lit()
  @previous.draw(frame, 0, 0)
}
