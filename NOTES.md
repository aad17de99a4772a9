# Notes

## Open questions about the spec
- The spec doesn't say what a rectangle is clipped to. Here it's clipped to both bitmaps, so a dot whose source lies off the source bitmap is left alone, even by an operation that ignores its source.

## Rules that must always hold
1. Every blit gives the same picture as working one dot at a time, under each of the sixteen operations.
2. Dots outside the clipped rectangle never change. Nor do those outside the area or window of a fill, a scroll, a tiling, an icon or a text.
3. Copying within one bitmap behaves as though the source had been set aside first.
4. A rectangle may be anywhere and of any size. Drawing clips it, and never crashes or hangs.
5. Drawing allocates nothing.
6. Tens of thousands of frames, for a board of a few hundred thousand dots, take seconds.
7. The bits past a bitmap's right edge are 0, so a driver that reads whole words sees no stray dots.
8. A quicker way of drawing gives the same picture as the general one. So every form in which a font keeps a glyph has the same dots, and every glyph is as high as its font.

## Other rules
- A rectangle whose width or height is zero or negative is empty. It isn't turned round.
- `scroll` moves only the part of its area that's on the bitmap, and no dot comes in from outside the area. With `fill_lit`, the space behind is lit.
- Tiling with a source that has no dots draws nothing.
- Text is one line. A character that the font lacks, including a newline, is drawn as its `missing` glyph, which in the built-in font is a box.
- A glyph includes the gap after it, so a text's width does too. A font whose glyphs differ in height is refused.
- A picture is refused if its lines differ in length, or have anything but `#` and `.`.
- `parse` reads back what `picture` writes, even for a bitmap with no width, whose picture is a newline for each row. A bitmap with no rows comes back with no width.
