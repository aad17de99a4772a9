# Notes

## Open questions about the spec
- The spec doesn't say what a rectangle is clipped to. Here it's clipped to both bitmaps, so a dot whose source lies off the source bitmap is left alone, even by an operation that ignores its source.

## Rules that must always hold
1. Every blit gives the same picture as working one dot at a time, under each of the sixteen operations.
2. Dots outside the clipped rectangle never change.
3. Copying within one bitmap behaves as though the source had been set aside first.
4. A rectangle may be anywhere and of any size. Drawing clips it, and never crashes or hangs.
5. Drawing allocates nothing.
6. Tens of thousands of frames, for a board of a few hundred thousand dots, take seconds.
