# Notes

## Open questions about the spec
None.

## Rules that must always hold
1. Every blit gives the same picture as working one dot at a time, under each of the sixteen operations.
2. A blit's rectangle is clipped to both bitmaps, so a dot whose source lies off the source bitmap is left alone, even by an operation that ignores its source. Dots outside the clipped rectangle never change. Nor do those outside the area or window of a fill, a scroll, a tiling, an icon or a text.
3. Copying within one bitmap behaves as though the source had been set aside first.
4. A rectangle or a cell may be anywhere and of any size. Drawing clips it. Drawing, laying out, and asking for a cell's answer or a number of lines never crash or hang.
5. Drawing, laying out and measuring allocate nothing, whatever glyphs the font has been given.
6. Tens of thousands of frames, for a board of a few hundred thousand dots, take seconds. So does laying out 128 cities in each of 50,000 frames.
7. A few dozen more ordinary letters don't slow the built-in font's drawing. Text with no glyph over 32 dots wide takes at most twice as long to draw in a font that has one as it would without.
8. The bits past a bitmap's right edge are 0, so a driver that reads whole words sees no stray dots.
9. A quicker way of drawing gives the same picture as the general one. So every form in which a font keeps a glyph has the same dots, and every glyph is as high as its font.
10. A cell never cuts through a character, and no dot outside it changes.
11. Text is never lost silently. If a cell's answer is whole, every character but the dropped spaces and paragraph ends is laid out once, in order. Asking without drawing gives the same answer.
12. Shortening never cuts between two digits, with any mark, even an empty one.
13. Giving a character a glyph changes no other character, even one that the font lacks, and no other font: not a copy, one that was scaled earlier, or a fresh built-in font.
14. A program that imports the package and uses it as README.md shows can be released, with no claims or proofs of its own.

## Other rules
- A rectangle whose width or height is zero or negative is empty. It isn't turned round.
- `scroll` moves only the part of its area that's on the bitmap, and no dot comes in from outside the area. With `fill_lit`, the space behind is lit.
- Tiling with a source that has no dots draws nothing.
- Outside a cell, text is one line, and a newline is a character like any other. So it is in a cell's mark.
- A text's width includes the gap after its last character.
- Measuring one line has a limit: `width_of` panics for a text wider than 2^56 dots.
- A glyph is taken at the size that it's given, even by a scaled font.
- Giving 1,000 glyphs, one at a time, takes under a second.
- The picture of a bitmap with no width is a newline for each row, and `parse` reads that back. A bitmap with no rows comes back with no width.

In a cell:
- A newline, or a carriage return and a newline, ends a paragraph. A carriage return alone is a character. Only the ordinary space is a space. Spaces, hyphens and paragraph ends break lines whatever their glyphs.
- Spaces and paragraph ends at the very end of the text are dropped. Any other blank paragraph is one blank line. Spaces at the start and end of a line are dropped, and those inside it are kept.
- Each line is the longest that's no wider than the cell and ends at its paragraph's end, before a space, or after a hyphen (-) that doesn't start a word. If there's no such line, it takes as many characters as fit, even among digits.
- A cell has room for as many lines as fit in its height whole, with gaps only between them.
- If the text needs more lines than that, the last line shown ends in the mark. That line starts where it would have, and takes as many characters of the rest of its paragraph as fit with the mark, even none. If that would cut it between two digits (0 to 9), it loses all of that run of digits, even if only the mark is left. Spaces before the mark are then dropped.
- A mark is measured and drawn just as it's given, with its own spaces. So " >" keeps its space, even on a line of its own.
- A line and its mark are placed as one. In centering, an odd spare dot goes on the right or below.
- Each line is drawn as a line of text is, so the operation leaves the rest of the cell alone. A cell that's partly off the board keeps the layout of the whole cell.
- A text with no lines is whole in any cell, and needs 0 lines at any width. Any other is not shown, and nothing is drawn, if the cell is empty, has room for no line, or is narrower than one of the text's characters (spaces and paragraph ends aside), or if the mark is needed and is wider than the cell.
- A character that's too wide counts even if shortening would have left it out. A width of 0 or less is too narrow even for characters that have no width, since such a cell is empty.
