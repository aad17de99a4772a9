# Reviews

## 2027-01-06, at da517af
One bug. No wrong picture, wrong answer or unexpected panic was found.

### Bug: a program that uses cells can't be released
- **Input.** Make a program with `stet new DIR tool`, and add the package as README.md says, by `stet add PATH/TO/flipdot local/flipdot`. Delete the starter's sources, tests and scripts, and put README.md's example under "Text in a cell" in src/main.stet. Run `stet check --fix`, `stet accept` and `stet release`. One call of `fit_in_cell` or `line_count` does it too:

  ```stet
  import local/flipdot { classic_font }

  fn main() {
    Console.print("{classic_font().line_count("Oslo", 62) else 0}")
  }
  ```
- **Right answer.** The release is built. SPEC.md asks for "a package that other programs import", this is README.md's own example, and the program has no claims of its own.
- **What happened.** It exits with 1 and builds nothing: `release: FAILED: 6 claims aren't proved`. All six are the package's. For the example they're at text/cell.stet:72, text/lines.stet:129 and 130, text/paragraphs.stet:53, and text/proofs/lines.stet:56 and 62. Most say ``It couldn't prove `text.size <= 1 << 48` ``. `stet prove` fails there too, with or without `--thorough`.
- **What still works.** `stet build` and `stet run` give the right picture. README.md's other two examples release, and so does a program that uses the other drawing calls. `stet prove deps` passes in the failing program, and `stet prove` and `stet release` pass in this project, so its own checks don't show the bug.

README.md mentions this under "Where the proofs stop". Remove that line with the fix.

### For the owner to decide
- **One wide glyph slows all of a font's text about eightfold.** With one glyph 33 dots wide that's never drawn, 10,000 frames of 512 short texts took 630 ms, against 75. README.md warns of it, but its example also offers "a whole text" as a glyph, and six letters can be enough. Scaling does it too: the ticket's barred L, scaled by 5, made that font half again as slow.
- **The code for ARM and for x86 without AVX2 may never have been run.** The scripts only try it on such a machine, and this review had none. It matters if the board runs on one.

### What was tried
- About 980,000 random calls from an optimized program that imports the package, with and without AVX-512, against a separate dot-by-dot model written from NOTES.md. Every word of the board matched after every call. They covered all sixteen operations, a bitmap as its own source, positions and sizes at Int's limits, empty bitmaps, cells with odd marks and gaps, CR LF, control and four-byte characters, glyphs 0 to 70 dots wide, and giving glyphs between copying and scaling a font. Valgrind found nothing in 4,000 of them.
- `claim never allocates` holds on an importer's own frame, with every drawing call in it.
- The built-in font draws as quickly after 36 new glyphs as before. 50,000 glyphs in descending order, and 20,000 wide ones replaced by narrow ones, each take under half a second.
- Texts of 1 to 12 million characters in narrow and huge cells, with spaces of no width and a mark as long as the text, take time in line with their length.
- Pictures with CR LF, a byte order mark, blank lines and stray characters, README.md's three examples, the panics that it lists for `word`, a gap and `width_of`, and the demo's commands. Its three boards take 0.6 to 0.8 seconds for 50,000 frames.
