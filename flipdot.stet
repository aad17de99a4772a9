// One-bit bitmaps, and a blitter that combines their rectangles a word at a time.

pub module

import ./raster/bitmap
import ./raster/op
import ./raster/rect
import ./text/classic
import ./text/font

pub type Op = op.Op
pub type Rect = rect.Rect
pub type Bitmap = bitmap.Bitmap
pub type BadPicture = bitmap.BadPicture
pub type Font = font.Font
pub type WrongHeight = font.WrongHeight
pub type Fit = font.Fit
pub type Across = font.Across
pub type Down = font.Down
pub type Gap = font.Gap

// Returns the built-in font, which is 9 dots high. It has all of printable ASCII and the letters
// áãäéíñóöü, and its digits are all as wide as each other, so that times line up.
pub fn classic_font() -> Font { classic.font() }
