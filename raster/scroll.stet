// Scrolling, built on the blitter.

part of bitmap

// Moves the dots in the area right and down, or left and up by a negative distance. Those that
// leave the area or the bitmap are lost, and the space behind them is dark unless `fill_lit`.
pub fn Bitmap.scroll(edit self, area: Rect, right: Int, down: Int, fill_lit: Bool = false) {
  claim never allocates
  claim never panics
  claim terminates
  claim is_drawn(old self, self, area, :replace, (x, y) => {
    moved = if area.covers(x - right, y - down) {
      (old self).dot(x - right, y - down)
    } else {
      none
    }

    some(moved else fill_lit)
  })

  visible = area.intersection(@bounds())
  if visible.is_empty() { return }
  Rect { x, y, width, height } = visible

  // Moving by the area's whole size already empties it.
  (dx, dy) = (right.clamp(-width, width), down.clamp(-height, height))
  kept = Rect(x + max(-dx, 0), y + max(-dy, 0), width - dx.abs(), height - dy.abs())
  @blit_within(kept, kept.x + dx, kept.y + dy, :replace)

  op: Op = if fill_lit { :set } else { :clear }
  @fill(Rect(if dx < 0 { x + kept.width } else { x }, y, dx.abs(), height), op)
  @fill(Rect(x, if dy < 0 { y + kept.height } else { y }, width, dy.abs()), op)
}
