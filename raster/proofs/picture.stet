// What the loop that scales a bitmap has done so far.

part of bitmap

// Whether `larger` has a square for each lit dot that comes before (x, y), and nothing else.
spec fn Bitmap.is_scaled_before(self, larger: Bitmap, factor: Int, x: Int, y: Int) -> Bool {
  factor <= 0 or every column: Size, row: Size {
    (from_x, from_y) = (column / factor, row / factor)
    larger.is_lit(column, row)
      == ((from_y < y or from_y == y and from_x < x) and @is_lit(from_x, from_y))
  }
}
