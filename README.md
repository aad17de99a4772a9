# flipdot
One-bit bitmaps and a word-at-a-time blitter, for a flip-dot departure board.
