# flipdot
This is a Stet package for the software behind a flip-dot board, such as an airport's list of departures. It keeps the board's picture in a bitmap of one bit a dot, and draws text, icons and scrolling notices on it. Underneath is a blitter, which combines any rectangle of one bitmap with another under any of the sixteen raster operations. Make your bitmaps and fonts once, in `main` or in constants, and drawing then allocates nothing.

## Your first board
In an empty folder, make a program and add the package to it. In place of PATH/TO/flipdot, give the folder that this README.md is in.

```sh
stet new . tool empty
stet add PATH/TO/flipdot local/flipdot
```

Replace src/main.stet with this program. It draws ten frames of a small board, and prints the last.

```stet
import local/flipdot { Bitmap, Rect, classic_font }

fn main() {
  font = classic_font()
  plane = Bitmap.parse("..#...\n#.##..\n######\n#.##..\n..#...")
  notice = font.render("Now boarding * ")
  var board = Bitmap(72, 20)

  for frame in 0..10 {
    board.fill(board.bounds(), :clear)
    board.draw(plane, 1, 2)
    font.draw(edit board, "Oslo  B12", 10, 1)
    if frame % 2 == 1 { board.fill(Rect(39, 0, 19, 9), :invert) }  // The gate blinks.
    board.tile(notice, Rect(0, 11, 72, 9), -frame, 11)  // The notice moves left.
  }

  Console.print(board.picture())
}
```

Then run it from the same folder.

```sh
stet run
```

It prints a `#` for each lit dot. The gate is in the middle of a blink, and the notice has moved nine dots to the left.

```text
.......................................###################..............
...........###........##...............#....####.####...##..............
...#......#...#........#...............#.###.##..###.###.#..............
.#.##.....#...#..####..#...###.........#.###.###.#######.#..............
.######...#...#.#......#..#...#........#....####.######.##..............
.#.##.....#...#..###...#..#...#........#.###.###.#####.###..............
...#......#...#.....#..#..#...#........#.###.###.####.####..............
...........###..####..###..###.........#....###...##.....#..............
.......................................###################..............
........................................................................
........................................................................
.............#..........................#..#............................
.............#..........................#.......................#.......
#..#...#.....####...###...###..#.##..####.##..####...####.....#.#.#.....
.#.#...#.....#...#.#...#.....#.##...#...#..#..#...#.#...#......###......
.#.#.#.#.....#...#.#...#..####.#....#...#..#..#...#.#...#.....#.#.#.....
.#.#.#.#.....#...#.#...#.#...#.#....#...#..#..#...#.#...#.......#.......
#...#.#......####...###...####.#.....####.###.#...#..####...............
........................................................#...............
.....................................................###................
```

A real board's driver would read each frame with `board.word`, 64 dots at a time.

## Text in a cell
A cell is a rectangle that a text is laid out in. The text is broken into lines, before spaces and after hyphens, and is shortened if there's no room for them all.

```stet
import local/flipdot { Bitmap, Rect, classic_font }

fn main() {
  font = classic_font()
  var board = Bitmap(62, 19)
  cell = Rect(0, 0, 62, 19)
  fit = font.draw_in_cell(edit board, "Self check-in closes at 09:40", cell, :center)
  Console.print("{fit.name}\n{board.picture()}")
}
```

That prints the answer, and then the picture.

```text
shortened
..####.......##....##...........#.................#...........
.#............#...#.............#.................#...........
.#......###...#..####......####.####...###...####.#..#........
..###..#...#..#...#.......#.....#...#.#...#.#.....#.#..####...
.....#.#####..#...#.......#.....#...#.#####.#.....##..........
.....#.#......#...#.......#.....#...#.#.....#.....#.#.........
.####...###..###..#........####.#...#..###...####.#..#........
..............................................................
..............................................................
..............................................................
.....#..................##....................................
.........................#....................................
....##..####.......####..#...###...####..###...####...........
.....#..#...#.....#......#..#...#.#.....#...#.#...............
.....#..#...#.....#......#..#...#..###..#####..###............
.....#..#...#.....#......#..#...#.....#.#.........#...........
....###.#...#......####.###..###..####...###..####..#.#.#.....
..............................................................
..............................................................
```

These may follow the cell, in this order or by name, as in `gap: 0`:

| Name | What it is | Default |
|-|-|-|
| `across` | Where each line goes: `:left`, `:center` or `:right` | `:left` |
| `down` | Where the block of lines goes: `:top`, `:middle` or `:bottom` | `:top` |
| `gap` | The dots between lines, 0 or more | 1 |
| `mark` | What a shortened text ends in, which may be empty | `"..."` |
| `op` | The operation, which only touches the lines' own dots | `:paint` |

The answer is `:whole`, `:shortened` or `:not_shown`. To choose a shorter name or a smaller font first, `font.fit_in_cell(text, cell)` gives the same answer without drawing, and may be given a `gap` and a `mark`. NOTES.md has the exact rules.

A shortened line is never cut between two digits, so "Gate B12 closed" becomes "Gate B..." and not "Gate B1...". That only keeps a run of 0 to 9 together, so "10:45" may still become "10:...", and "Oslo -15 C" may become "Oslo -...". A hyphen that starts a word is no place to break after, so "-5" keeps its minus sign. That's only one that's first in its paragraph or follows a space, so "(-5)" may still break after its hyphen. A word that's too wide for the cell is still split wherever it has to be, even among digits.

## One more glyph
A character that a font lacks is drawn as its `missing` glyph, which in the built-in font is a box. That font has printable ASCII and the letters áãäéíñóöü. So a no-break space, a tab or a separate accent is a box too, though the text may look ordinary. If "Zürich" is written with a u and then U+0308, it comes out as "Zu", a box and "rich", and a cell still answers that it's whole.

`set_glyph` gives a character a glyph, or replaces the one that it has, in the built-in font, your own or a scaled one. It allocates, so do it while you set the board up.

```stet
import local/flipdot { Bitmap, classic_font }

fn main() {
  var font = classic_font()
  barred_l = Bitmap.parse("""
    .#.....
    .#.....
    .#.#...
    .##....
    ##.....
    .#.....
    .#####.
    .......
    .......
    """)
  font.set_glyph('Ł', barred_l)
  font.set_glyph('ź', font.glyph('z'))  // A glyph can be another character's,
  font.set_glyph('…', font.render("..."))  // or a whole text.
  Console.print(font.render("Łódź…").picture())
}
```

That prints:

```text
.#........#......#.............
.#.......#.......#.............
.#.#....###...####.#####.......
.##....#...#.#...#....#........
##.....#...#.#...#...#.........
.#.....#...#.#...#..#..........
.#####..###...####.#####.#.#.#.
...............................
...............................
```

The bitmap includes the gap after the character. It has to be as high as the font, or the call fails with `WrongHeight` and changes nothing. The font keeps its own copy of the bitmap. Fonts that were copied or scaled from it earlier don't change, so give the glyphs first, and then scale.

A glyph that's over 32 dots wide only slows the lines that have it. From that glyph on, they may be drawn a character at a time, which takes about ten times as long (see Speed). text/wide.stet says how.

## The calls
x grows to the right and y downward. A position or a rectangle may be anywhere, and whatever lies off a bitmap is left out.

| Call | What it does |
|-|-|
| `Bitmap(width, height)`, `Bitmap.parse(picture)` | Makes a dark bitmap, or one from lines of `#` and `.` |
| `b.blit(source, from, x, y, op)` | Combines the rectangle `from` of the source into b, at (x, y) |
| `b.blit_within(from, x, y, op)` | The same inside one bitmap, where the rectangles may overlap. Passing b as its own source to `blit`, `draw` or `tile` gives the right picture, but allocates a copy of b |
| `b.draw(source, x, y)`, `b.draw_clipped(source, window, x, y)` | Blits all of the source, or what falls in a window |
| `b.fill(area, op)` | Lights, darkens or flips an area, with `:set`, `:clear` or `:invert` |
| `b.scroll(area, right, down)` | Moves an area's dots, and darkens the space behind them |
| `b.tile(source, area, x, y)` | Repeats the source over an area, for a pattern or a notice that goes round |
| `b.get(x, y)`, `b.set(x, y, is_lit)` | Reads or writes one dot |
| `b.word(n, y)` | Reads dots 64n to 64n + 63 of a row, leftmost in the lowest bit, for a board's driver |
| `b.count_lit()`, `b.picture()`, `b.scaled(n)` | Counts the lit dots, writes them as text, or makes a larger copy |
| `classic_font()`, `Font(glyphs, missing)`, `font.scaled(n)` | The built-in font, which is 9 dots high, your own, or a larger one |
| `font.glyph(character)`, `font.set_glyph(character, bitmap)` | Reads a character's glyph, or gives it one |
| `font.draw(edit b, text, x, y)`, `font.draw_clipped(edit b, text, window, x, y)` | Draws a line of text |
| `font.width_of(text)`, `font.render(text)` | Measures a line, or makes a bitmap of it |
| `font.draw_in_cell(edit b, text, cell)`, `font.fit_in_cell(text, cell)` | Lays a text out in a cell and says how much of it is shown, or just says so |
| `font.line_count(text, width)` | Says how many lines a text needs, or none if the width is too narrow to show it |

`draw`, `draw_clipped` and `tile` take an operation last. It's `:replace` by default, or `:paint` for text. With s for the source's dot and t for the target's, the operations are:

| Operation | Gives | Its opposite | Gives |
|-|-|-|-|
| `:clear` | dark | `:set` | lit |
| `:replace` | s | `:negative` | not s |
| `:keep` | t | `:invert` | not t |
| `:paint` | s or t | `:nor` | neither |
| `:mask` | s and t | `:nand` | not both |
| `:xor` | s ≠ t | `:xnor` | s = t |
| `:erase` | t and not s | `:not_only_target` | s or not t |
| `:only_source` | s and not t | `:not_only_source` | t or not s |

## The demo
src/demo is a departure board with made-up flights, airline icons, blinking gates and a scrolling notice. The example to learn from is src/demo/example, and it starts at board.stet. Beside it, timing/ has the benchmarks, and check/ tests the optimized build. Run these commands in the package's own folder.

    stet build src/demo/main.stet -o tmp/demo
    tmp/demo play 400                 # animates it, in a terminal of at least 120 by 25
    tmp/demo pbm 34 > tmp/board.pbm   # a picture of the large board
    tmp/demo bench 50000              # times the large board
    tmp/demo load 50000               # times a busier one, which uses every kind of drawing but cells
    tmp/demo cells 50000              # times one of 128 cities in cells
    tmp/demo logo 50000               # times text in a font with an unused wide logo, as a percentage of without

## Speed
The boards of `bench` and `load` have 332,160 dots and list 120 or more flights, and every letter is drawn again in every frame. 50,000 frames of either take about 0.7 seconds on one core of an Intel Xeon with AVX-512, or 0.9 with just AVX2. The busier one runs in about 630 KB of memory. One blit of a whole board takes about a microsecond. Laying out 128 cities in cells in each of 50,000 frames takes about half a second, and a text of a million letters takes a few milliseconds. Giving the built-in font an ordinary letter takes about 2 microseconds, however many it has been given. bench/calls.stet times single calls.

Words are stored in upright strips, 64 dots wide, and not in rows. The shift and the edge mask are then the same all the way down a strip, so even a single letter is drawn with vector instructions. raster/bitmap.stet describes the layout, and raster/strip.stet has the inner loops. The commonest drawing has quicker ways, which are chosen for you:

| What | When | Where |
|-|-|-|
| A line of text is gathered in registers, and each word is written once | The font is at most 45 dots high. It stops at a glyph that's over 32 wide | text/stencil.stet |
| A label isn't even decoded | It's painted, is at most 14 bytes of ASCII or À to ÿ and 62 dots wide, and starts on the target with room for 9 rows. Its own glyphs are at most 32 by 9 dots | text/label.stet |
| An icon isn't clipped | It's drawn by `:replace` or `:paint`, is at most 64 by 16 dots, and lies wholly on the target | raster/icon.stet |
| A pattern is tiled a word at a time | It's at most 64 dots wide | raster/tile.stet |
| A frame is cleared, copied or combined as one run of words | It starts at the left edge, and takes up the whole height | raster/blit.stet |

A pattern that's over 64 dots wide and only a few high tiles slowly, since each copy is a blit of its own. Covering the large board takes about 4 microseconds with a pattern of 64 by 1, 150 with one of 65 by 1, and 16 with one of 65 by 9.

## What's proved, and what's tested
A proof holds for every bitmap, font, text, operation, position and rectangle, and whichever of the quicker ways is taken. Each call has its claims at its top, and proved.stet says the main promises again through the public calls alone. To check it all, run `stet prove --thorough` and then `stet test --thorough --scripts` in the package's folder.

### Proved: drawing changes the right dots, and no others
- A blit gives the same picture as working one dot at a time, and dots outside the clipped rectangle never change. `blit_within` gives the same bitmap as a blit from a copy that was set aside first.
- `set`, `draw`, `draw_clipped`, `fill`, `scroll` and `tile` do to each dot what the table of calls says, and change no dot outside their rectangle or window. `draw` gives the same bitmap as a blit of the whole source.
- A line of text is its characters' glyphs, edge to edge, combined into just the dots that are in its window. `width_of` and `render` give that same line's width and dots.

### Proved: drawing won't stop the board
- Drawing never allocates, panics or hangs. That's `blit`, `blit_within`, `draw`, `draw_clipped`, `fill`, `scroll`, `tile`, `set` and the three calls that draw text. Nor do `fit_in_cell`, `line_count`, `get`, `count_lit`, or `word` for a word that the bitmap has.
- Composing a frame of the demo never allocates, on any of its boards.

### Proved: a driver reads what was drawn
- `get` and `word` read the dots that were drawn, and the bits past a bitmap's right edge are always 0.
- `count_lit` counts the dots that are lit, and two bitmaps of one size with the same dots are equal.

### Proved: a cell loses no text without saying so
- A cell's text is broken into lines, shortened and placed by the rules above and in NOTES.md, and the picture is just those lines, each drawn in full. No dot outside the cell changes, so it never cuts through a character.
- A cell's answer is the one that the rules give, with or without drawing. If it's whole, the lines have every character that isn't a space or a paragraph end, once each and in order. If it's "not shown", nothing is drawn.
- `line_count` counts the lines that the whole text needs, and gives none exactly when the width is too narrow.
- A shortened line never stops between two digits, whatever the mark. A minus sign that starts a word is only put on another line than its first digit if the cell is too narrow for the two.

### Proved: bitmaps and fonts hold what you gave them
- A new bitmap is dark. `parse` accepts a picture exactly when its lines are of one length and have only `#` and `.`, and gives its dots. Scaling a bitmap or a font makes each dot a square.
- A font has the glyphs that it was given, and its `missing` glyph for every other character. It's refused exactly when their heights differ.
- `set_glyph` makes the bitmap that character's glyph, for all the drawing, measuring and scaling that's listed here, and changes no other character's. It's refused exactly when the height is wrong, and then changes nothing.
- When a picture, a font or a glyph is refused, the place or the character that's named really is wrong.
- A font's height alone decides which quicker ways it's ready for, however it came by its glyphs and however wide some of them are. That drawing takes those ways is only tested.

### Where the proofs stop
- "Never allocates" is about the call, and not its arguments. If you pass a bitmap as its own source, your program copies it first, so use `blit_within`. To check your own code, write `claim never allocates` in the function that draws your frame.
- The proofs take each operation's meaning from its row of the table in raster/op.stet. That the rows match their names is tested, for all 64 cases.
- The proofs are about the source code, and not the vector instructions that it's compiled to. So scripts compare the optimized build with working one dot at a time, with and without AVX-512, on bitmaps up to a board's size. For cells they only check totals. The code for processors without AVX2, and for ARM, is only tried if the scripts are run on one.
- Making, parsing, scaling, `set_glyph`, `width_of` and rendering are proved to give the right answer, but not that they never panic or hang.

### Only tested
- A program that imports the package can be released, with no claims or proofs of its own. Scripts release the examples above, a program that makes every call, and programs with fonts and bitmaps in constants. One exception is known: Stet refuses a constant whose fonts are made by `List.filled_by`. Write `const fonts = [1, 2, 3].map(n => classic_font().scaled(n))` instead.
- The defaults are as this page gives them, such as `:paint` for text, a dark space behind a scroll, and a cell's gap and mark.
- The boards are drawn within a generous time limit. A long text takes time in line with its length, and a bitmap with no dots costs no time to draw or scale.
- Text takes at most twice as long in a font with a wide glyph that it doesn't use. It measures about the same.
- Ordinary icons, labels and fonts take their quicker ways. Nothing but the benchmarks would show that narrow tiles or whole frames had lost theirs.
- Giving a glyph is quick, even to every character in Unicode. It changes no other font, and the bitmap can be changed afterwards. Those two also follow from Stet's rule that each variable has its own value.
- `picture` writes a bitmap's dots, and `parse` reads them back.
- The built-in font's pictures, the words of a refusal, and what the examples and the demo draw are checked only by tests.

### Checked at run time
`word` panics if it's asked for a word that the bitmap doesn't have. A call also panics if it's given a negative size, scale or gap. So does making a bitmap or a font, or taking `width_of` a text, that is too large to address. A bitmap that doesn't fit in memory stops the program.
