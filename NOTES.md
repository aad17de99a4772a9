# Notes

## Open questions about the spec
None.

## Rules that must always hold
1. Every blit gives the same picture as working one dot at a time, under each of the sixteen operations.
2. A blit's rectangle is clipped to both bitmaps, so a dot whose source lies off the source bitmap is left alone, even by an operation that ignores its source. Dots outside the clipped rectangle never change. Nor do those outside the area or window of a fill, a scroll, a tiling, an icon or a text.
3. Copying within one bitmap behaves as though the source had been set aside first.
4. A rectangle may be anywhere and of any size. Drawing clips it, and never crashes or hangs.
5. Drawing allocates nothing.
6. Tens of thousands of frames, for a board of a few hundred thousand dots, take seconds.
7. The bits past a bitmap's right edge are 0, so a driver that reads whole words sees no stray dots.
8. A quicker way of drawing gives the same picture as the general one. So every form in which a font keeps a glyph has the same dots, and every glyph is as high as its font.
9. A cell never cuts through a character, and no dot outside it changes.
10. Text is never lost silently. If a cell's answer is whole, every character but the dropped spaces and paragraph ends is laid out once, in order. Asking without drawing gives the same answer.
11. Laying out and measuring allocate nothing. Laying out, and asking for a cell's answer or a number of lines, never crash or hang, wherever the cell is and whatever its size. Laying out 128 cities in each of 50,000 frames takes seconds.
12. Giving a character a glyph changes no other character, and those that the font still lacks are drawn as before.
13. It changes no other font: not a copy, one that was scaled earlier, or a fresh built-in font.
14. Once the built-in font has been given a few dozen ordinary letters, it draws as quickly as it did without them, and still allocates nothing.
15. A program that imports the package and uses it as README.md shows can be released, with no claims or proofs of its own.
16. Shortening never cuts between two digits, with any mark, even an empty one.
17. Text with no glyph over 32 dots wide takes at most twice as long to draw in a font that has one as it would without.

## Other rules
- A rectangle whose width or height is zero or negative is empty. It isn't turned round.
- `scroll` moves only the part of its area that's on the bitmap, and no dot comes in from outside the area. With `fill_lit`, the space behind is lit.
- Tiling with a source that has no dots draws nothing.
- Outside a cell, text is one line, and a newline is a character like any other. So it is in a cell's mark. A character that the font lacks is drawn as its `missing` glyph, which in the built-in font is a box.
- A glyph includes the gap after it, so a text's width does too. A font whose glyphs differ in height is refused.
- Measuring one line has a limit: `width_of` panics for a text wider than 2^56 dots.
- Any character may be given a glyph in any font, and the last one given counts. The font keeps its own copy of the bitmap, and uses it wherever it draws, measures, renders or lays out text. So does a font that's later scaled from it.
- A glyph is taken at the size that it's given, even by a scaled font. One that isn't as high as the font is refused, and the font stays as it was.
- Giving a glyph may allocate. Giving 1,000, one at a time, takes under a second.
- A picture is refused if its lines differ in length, or have anything but `#` and `.`.
- `parse` reads back what `picture` writes, even for a bitmap with no width, whose picture is a newline for each row. A bitmap with no rows comes back with no width.

In a cell:
- A newline, or a carriage return and a newline, ends a paragraph. A carriage return alone is a character. Only the ordinary space is a space. Spaces, hyphens and paragraph ends break lines whatever their glyphs.
- Spaces and paragraph ends at the very end of the text are dropped. Any other blank paragraph is one blank line. Spaces at the start and end of a line are dropped, and those inside it are kept.
- Each line is the longest that's no wider than the cell and ends at its paragraph's end, before a space, or after a hyphen (-) that doesn't start a word. A hyphen starts a word if it's first in its paragraph, or comes straight after a space. If there's no such line, it takes as many characters as fit, even among digits.
- The gap between lines is 0 or more dots, and 1 by default. A cell has room for as many lines as fit in its height whole, with gaps only between them.
- If the text needs more lines than that, the last line shown ends in a mark, which is "..." by default and may be empty. That line starts where it would have, and takes as many characters of the rest of its paragraph as fit with the mark, even none. If that would cut it between two digits (0 to 9), it loses all of that run of digits, even if only the mark is left. Spaces before the mark are then dropped.
- A mark is measured and drawn just as it's given, with its own spaces. So " >" keeps its space, even on a line of its own.
- Each line, with any mark, goes left, center or right, and the lines go top, middle or bottom as one block. The defaults are left and top. In centering, an odd spare dot goes on the right or below.
- Each line is drawn as a line of text is, so the operation leaves the rest of the cell alone. A cell that's partly off the board keeps the layout of the whole cell.
- A text with no lines is whole in any cell, and needs 0 lines at any width. Any other is not shown, and nothing is drawn, if the cell is empty, has room for no line, or is narrower than one of the text's characters (spaces and paragraph ends aside), or if the mark is needed and is wider than the cell.
- A character that's too wide counts even if shortening would have left it out. A width of 0 or less is too narrow even for characters that have no width, since such a cell is empty.
