// One-bit bitmaps, and a blitter that combines their rectangles a word at a time.

pub module

import ./raster/op

pub type Op = op.Op
