// Scrolling, built on the blitter.

part of bitmap

// Moves the dots in the area right and down, or left and up by a negative distance. Those that
// leave the area or the bitmap are lost, and the space behind them is dark unless `fill_lit`.
pub fn Bitmap.scroll(edit self, area: Rect, right: Int, down: Int, fill_lit: Bool = false) {
  claim never allocates
  claim never panics
  claim terminates

  visible = area.intersection(@bounds())
  if visible.is_empty() { return }
  Rect { x, y, width, height } = visible

  // Moving by the area's whole size already empties it.
  (dx, dy) = (right.clamp(-width, width), down.clamp(-height, height))
  kept = Rect(x + max(-dx, 0), y + max(-dy, 0), width - dx.abs(), height - dy.abs())
  @blit_within(kept, kept.x + dx, kept.y + dy, :replace)

  op: Op = if fill_lit { :set } else { :clear }
  @fill(Rect(if dx < 0 { x + kept.width } else { x }, y, dx.abs(), height), op)
  @fill(Rect(x, if dy < 0 { y + kept.height } else { y }, width, dy.abs()), op)
}

// Covers the area with copies of the source, side by side and one above another, placed so that one
// would have its top left corner at (x, y). Lowering x in each frame makes a notice go round and
// round. A source with no dots draws nothing.
pub fn Bitmap.tile(edit self, source: Bitmap, area: Rect, x: Int, y: Int, op: Op = :replace) {
  claim never allocates
  claim never panics
  claim terminates

  visible = area.intersection(@bounds())
  if visible.is_empty() or source.bounds().is_empty() { return }
  first_top = tile_start(visible.y, y, source.height)
  first_left = tile_start(visible.x, x, source.width)
  for top in first_top..visible.y + visible.height by source.height {
    for left in first_left..visible.x + visible.width by source.width {
      @draw_clipped(source, visible, left, top, op)
    }
  }
}

// Returns the start of the tile that holds `dot`, given that some tile starts at `origin`.
fn tile_start(dot: Size, origin: Int, size: Size) -> Int {
  require size > 0

  dot - (dot - origin.floor_mod(size)).floor_mod(size)
}
