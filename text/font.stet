// Makes and changes fonts. This module's parts measure, draw and lay out text in them.

part measure, draw, lines, cell
part proofs/cell, proofs/draw, proofs/lines, proofs/whole

import ../raster/bitmap { Bitmap, band_height, is_drawn }
import ../raster/op { Op }
import ../raster/rect { Rect, Span }
import ./alphabet { Alphabet, ascii_size, missing_number }
import ./label { Labels, max_label_width }
import ./paragraphs {
  ends_paragraph, is_blank, next_start, skip_spaces, spec_ends_paragraph, spec_is_blank,
  spec_next_start, spec_skip_spaces, spec_starts_word, spec_trimmed_size, starts_word, trimmed_size,
}
import ./proofs/utf8 { character_at }
import ./stencil { Stencil, band_dot, draw_band, first_stop, max_stencil_height }
import ./wide { is_wide }

// Glyphs are drawn edge to edge, so each includes the gap that follows it. A line of text is then a
// solid rectangle, and an operation such as :negative leaves no stripes in it.
pub type Font {
  pub readonly height: Size,
  alphabet: Alphabet,
  glyphs: List<Bitmap>,  // Indexed by the alphabet's numbers, as each band is.
  // From the top down. It's empty if the font is too high for stencils.
  bands: List<List<Stencil>>,
  labels: Labels?,  // Only a font of one band has them.
  // If not, drawing needn't check whether a line starts with one. No picture depends on this.
  may_have_wide_glyph: Bool,
  // A font that's in a constant has to meet the claims below. Given only data, the prover goes over
  // it dot by dot, and gives up. This field is never worked out, so it goes by the code that made
  // the font instead. It takes no memory.
  made_by_code: ProofOnly<Bool>,
}
  claim @glyphs.size == @alphabet.size
  claim every i in 0..@bands.size { @bands[i].size == @alphabet.size }
  claim every glyph in @glyphs { glyph.height == @height }
  // The stencils and the labels have the same dots as the glyphs.
  claim @bands.is_empty() or @bands.size == @height.ceil_div(band_height)
  claim every band, stencils in @bands {
    every number, stencil in stencils { stencil.shows(@glyphs[number], band * band_height) }
  }
  claim if @labels is some(labels) { @bands.size == 1 and labels.agree_with(@bands[0], @alphabet) }
  // However the font came by its glyphs, and however wide they are, it has the stencils and the
  // labels that its height allows.
  claim @bands.is_empty() == not 0 < @height <= max_stencil_height
  claim (@labels is none) == (@bands.size != 1)

pub data WrongHeight { character: Char }

WrongHeight is Shown {
  fn text(self) -> Text {
    "the glyph for {@character} isn't as high as the one for missing characters"
  }
}

// `missing` is drawn for any character that has no glyph, and sets the height that all must have.
pub fn Font.new(glyphs: Map<Char, Bitmap>, missing: Bitmap) -> Font fails WrongHeight {
  claim fails == any _, glyph in glyphs { glyph.height != missing.height }
  claim if fails WrongHeight { character } {
    glyphs.get(character) is some(glyph) and glyph.height != missing.height
  }

  claim if succeeds {
    result.height == missing.height and every character: Char {
      result.spec_glyph(Int(character)) == (glyphs.get(character) else missing)
    }
  }

  other_count = glyphs.count((character, _) => Int(character) >= ascii_size)
  var alphabet = Alphabet(), numbered = List<Bitmap>()
  numbered.reserve(missing_number + 1 + other_count)
  numbered.grow_to(missing_number + 1, missing)
  for character, glyph in glyphs {
    invariant numbered.size == alphabet.size and numbered[missing_number] == missing
    invariant every each in numbered { each.height == missing.height }

    invariant every other: Char {
      numbered[alphabet.spec_number_of(Int(other))]
        == if _rest.has(other) { missing } else { glyphs.get(other) else missing }
    }

    if glyph.height != missing.height { fail WrongHeight { character } }
    put(edit numbered, alphabet.give_number(character), glyph)
  }

  font_of(alphabet, numbered)
}

fn font_of(take alphabet: Alphabet, take glyphs: List<Bitmap>) -> Font {
  require glyphs.size == alphabet.size
  proved require every glyph in glyphs { glyph.height == glyphs[missing_number].height }
  claim identical(result.alphabet, alphabet), result.glyphs == glyphs

  height = glyphs[missing_number].height
  bands = bands_of(glyphs, height)
  labels = labels_of(bands, alphabet)
  may_have_wide_glyph = glyphs.any(is_wide)
  Font {
    height,
    alphabet,
    glyphs,
    bands,
    labels,
    may_have_wide_glyph,
    made_by_code: proof_only(true),
  }
}

fn bands_of(glyphs: [Bitmap], height: Size) -> List<List<Stencil>> {
  band_count = if height <= max_stencil_height { height.ceil_div(band_height) } else { 0 }
  List.filled_by(band_count, band => glyphs.map(glyph => Stencil(glyph, band * band_height)))
}

fn labels_of(bands: [List<Stencil>], alphabet: Alphabet) -> Labels? {
  if bands.size == 1 { Labels(bands[0], alphabet) } else { none }
}

// Makes the bitmap this character's glyph, in place of any that it had. Like every glyph, it
// includes the gap that follows it, and has to be as high as the font. This may allocate.
pub fn Font.set_glyph(edit self, character: Char, take glyph: Bitmap) fails WrongHeight {
  claim fails == (glyph.height != old @height)
  claim if fails WrongHeight { character: named } {
    named == character and identical(self, old self)
  }

  claim if succeeds {
    @height == old @height and every code: Size {
      @spec_glyph(code)
        == if code == Int(character) { old glyph } else { (old self).spec_glyph(code) }
    }
  }

  if glyph.height != @height { fail WrongHeight { character } }
  if is_wide(glyph) { @may_have_wide_glyph = true }
  number = @alphabet.give_number(character)
  put(edit @glyphs, number, glyph)
  for band in 0..@bands.size {
    invariant every later in band..@bands.size { identical(@bands[later], (old @bands)[later]) }
    invariant every done in 0..band {
      @bands[done].size == @alphabet.size
        and every i, stencil in @bands[done] { stencil.shows(@glyphs[i], done * band_height) }
    }

    put(edit @bands[band], number, Stencil(@glyphs[number], band * band_height))
  }

  @labels = labels_of(@bands, @alphabet)
}

// Keeps a character's item in a list that goes by the alphabet's numbers. A new number is always
// the next one.
inline fn put<Item>(edit items: List<Item>, number: Size, take item: Item) {
  if number == items.size { items.push(item) } else { items[number] = item }
}

pub fn Font.glyph(self, character: Char) -> read Bitmap {
  claim result == @spec_glyph(Int(character)), result.height == @height

  @glyphs[@alphabet.number_of(Int(character))]
}

spec fn Font.spec_glyph(self, code: Int) -> Bitmap { @glyphs[@alphabet.spec_number_of(code)] }

// Returns the font with each dot made a square of `factor` dots a side.
pub fn Font.scaled(self, factor: Size) -> Font {
  claim every code: Size { @spec_glyph(code).scales_to(result.spec_glyph(code), factor) }

  font_of(@alphabet, @glyphs.map(glyph => glyph.scaled(factor)))
}
