// One-bit bitmaps, and a blitter that combines their rectangles a word at a time.

pub module

import ./raster/op
import ./raster/rect

pub type Op = op.Op
pub type Rect = rect.Rect
