// One-bit bitmaps, and a blitter that combines their rectangles a word at a time.

pub module

import ./raster/bitmap
import ./raster/op
import ./raster/rect
import ./text/font

pub type Op = op.Op
pub type Rect = rect.Rect
pub type Bitmap = bitmap.Bitmap
pub type BadPicture = bitmap.BadPicture
pub type Font = font.Font
pub type WrongHeight = font.WrongHeight
