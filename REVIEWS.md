# Reviews

## 2027-01-06, second review, at 4028f1e
One new bug, and the first review's is still open. No wrong picture, wrong answer or unexpected panic was found.

### Bug: a program that keeps the built-in font in a constant can't be released
- **Input.** Make a program and add the package as in the first review, below. Put this in src/main.stet, and run `stet check --fix`, `stet accept` and `stet release`. It uses no cells.

  ```stet
  import local/flipdot { classic_font }

  const font = classic_font()

  fn main() { Console.print(font.render("Oslo").picture()) }
  ```
- **Right answer.** The release is built. SPEC.md asks for "a package that other programs import", README.md says to make your fonts once, and a constant is the plain way to do that. The program has no claims of its own.
- **What happened.** It exits with 1 and builds nothing: `release: FAILED: the claim at deps/local.flipdot/text/font.stet:30 isn't proved`. The reason given is `` `font` couldn't be proved to preserve it. The search reached its limit``. `stet prove` fails too, and `--thorough` helps neither. A constant of `classic_font().scaled(2)` is refused for the same claim. README.md doesn't warn of this.
- **What still works.** The program releases if the font is made in `main`. So do constants that hold an icon, a rendered notice, a whole board, or a tiny font of one's own. With `stet build`, both constant fonts drew the same as ones made at run time, for the first 600 characters under all sixteen operations. `stet prove deps` passes in the failing program.

### For the owner to decide
The first three follow the rules in NOTES.md, but could mislead a passenger.
- **Shortening can cut a number, and leave another that looks real.** "Gate B12 closed" in a cell of 45 by 9 is shown as "Gate B1...".
- **A minus sign counts as a hyphen.** "Oslo -5 C" in a cell of 32 by 19 is shown as "Oslo -" above "5 C", and the answer is whole.
- **Text that looks ordinary can have boxes in it.** A no-break space or a tab is a box, and "Zürich" with its accent as a separate character (U+0308) is "Zu", a box and "rich". A cell still answers whole, and no call says directly whether a font has a character.
- **A pattern that's over 64 dots wide and only a few high tiles slowly.** Covering a 960 by 346 board took 4 microseconds with a 64 by 1 pattern, 152 with 65 by 1, and 16 with 65 by 9. At worst that's 8 seconds for 50,000 frames.
- **A wrapper for another language can't export a call that takes an `Op` or a `Rect`.** A build for Python refuses them as "in a private module". With plain numbers it works. It only matters if the board's software isn't in Stet.

### What was tried
- The code for x86 without AVX2, which the first review couldn't run. The demo was made to take it under a debugger, and a profile confirmed that it did. `check 800` matched, the totals for `load`, `bench` and `cells` were the scripts', and 50,000 frames of `load` took 2.6 seconds. **The code for ARM is still not run**, though a program releases for it.
- The demo built for WebAssembly, for JavaScript, with `--min` and with `--dev`. Each passed `check 100`, and had the plain build's totals. JavaScript is the slowest, at about 1,200 frames of `load` a second.
- Importers that say `must only panic explicitly`, that claim that their frame never panics or hangs, that claim that a dot is left alone, and that make their own font and catch its failures. All release, and so do a package built on this one and its wrapper for Python.
- Sixteen jobs on several cores, sharing one font while each gave a glyph to its own copy. Their totals matched running them in turn.
- Times for boards from 1 by 330,000 to 330,000 by 1, for fonts scaled up to 38 times, and for a notice of 10,000 letters drawn from far off the left edge.
- By eye: every built-in glyph, the large board just before midnight, and `play` in a terminal of exactly 120 by 25.

## 2027-01-06, at da517af
One bug. No wrong picture, wrong answer or unexpected panic was found.

### Bug: a program that uses cells can't be released
- **Input.** Make a program with `stet new DIR tool`, and add the package as README.md says, by `stet add PATH/TO/flipdot local/flipdot`. Delete the starter's sources, tests and scripts, and put README.md's example under "Text in a cell" in src/main.stet. Run `stet check --fix`, `stet accept` and `stet release`. One call of `fit_in_cell` or `line_count` does it too:

  ```stet
  import local/flipdot { classic_font }

  fn main() {
    Console.print("{classic_font().line_count("Oslo", 62) else 0}")
  }
  ```
- **Right answer.** The release is built. SPEC.md asks for "a package that other programs import", this is README.md's own example, and the program has no claims of its own.
- **What happened.** It exits with 1 and builds nothing: `release: FAILED: 6 claims aren't proved`. All six are the package's. For the example they're at text/cell.stet:72, text/lines.stet:129 and 130, text/paragraphs.stet:53, and text/proofs/lines.stet:56 and 62. Most say ``It couldn't prove `text.size <= 1 << 48` ``. `stet prove` fails there too, with or without `--thorough`.
- **What still works.** `stet build` and `stet run` give the right picture. README.md's other two examples release, and so does a program that uses the other drawing calls. `stet prove deps` passes in the failing program, and `stet prove` and `stet release` pass in this project, so its own checks don't show the bug.

README.md mentions this under "Where the proofs stop". Remove that line with the fix.

### For the owner to decide
- **One wide glyph slows all of a font's text about eightfold.** With one glyph 33 dots wide that's never drawn, 10,000 frames of 512 short texts took 630 ms, against 75. README.md warns of it, but its example also offers "a whole text" as a glyph, and six letters can be enough. Scaling does it too: the ticket's barred L, scaled by 5, made that font half again as slow.
- **The code for ARM and for x86 without AVX2 may never have been run.** The scripts only try it on such a machine, and this review had none. It matters if the board runs on one.

### What was tried
- About 980,000 random calls from an optimized program that imports the package, with and without AVX-512, against a separate dot-by-dot model written from NOTES.md. Every word of the board matched after every call. They covered all sixteen operations, a bitmap as its own source, positions and sizes at Int's limits, empty bitmaps, cells with odd marks and gaps, CR LF, control and four-byte characters, glyphs 0 to 70 dots wide, and giving glyphs between copying and scaling a font. Valgrind found nothing in 4,000 of them.
- `claim never allocates` holds on an importer's own frame, with every drawing call in it.
- The built-in font draws as quickly after 36 new glyphs as before. 50,000 glyphs in descending order, and 20,000 wide ones replaced by narrow ones, each take under half a second.
- Texts of 1 to 12 million characters in narrow and huge cells, with spaces of no width and a mark as long as the text, take time in line with their length.
- Pictures with CR LF, a byte order mark, blank lines and stray characters, README.md's three examples, the panics that it lists for `word`, a gap and `width_of`, and the demo's commands. Its three boards take 0.6 to 0.8 seconds for 50,000 frames.
