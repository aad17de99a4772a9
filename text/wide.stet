// Wide glyphs, such as a logo, which don't fit in a stencil's 32-bit rows. They're measured and
// laid out like any other. In the quicker forms of a font, a wide glyph's place is taken by a stop,
// which has no dots. So this is how a line that has one is drawn:
//
// - It's never a label, since a stop alone is wider than any label.
// - If it starts with wide glyphs, those are blitted.
// - What follows is drawn from stencils, as far as the first stop.
// - From there on, every glyph is blitted, whether or not it's wide.
//
// Each stop's width is chosen to fail a test that its loop makes anyway, so a font's wide glyphs
// cost the other letters nothing.

import ../raster/bitmap { Bitmap }
import ../raster/strip { word_size }

pub const max_narrow_width = 32

pub inline fn is_wide(glyph: Bitmap) -> Bool { glyph.width > max_narrow_width }

// This always reaches a strip's edge, so a band needn't look for a stop anywhere else.
pub const stencil_stop_width = word_size

// A label's rows are shifted by each byte's width, and this is the largest shift.
pub const label_stop_width = word_size - 1
