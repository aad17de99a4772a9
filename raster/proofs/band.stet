// What a band's words do to the dots of a strip.

part of bitmap

proof fn band_is_painted(
  before: [u64],
  after: [u64],
  height: Int,
  band: Band,
  strip: Int,
  top: Int,
) {
  require has_run(before, height, strip, top, band_height), after.size == before.size
  require every i in 0..after.size { after[i] == before[i] | band.row(i - strip * height - top) }
  claim every x: Int, y: Int {
    dot_in(after, height, x, y)
      == (dot_in(before, height, x, y) or band.is_lit(x - strip * word_size, y - top))
  }

  only_a_run_changed(before, after, height, strip, top, band_height)
}

proof fn band_is_mixed(
  before: [u64],
  after: [u64],
  height: Int,
  band: Band,
  strip: Int,
  rows: Span,
  op: Op,
  mask: u64,
) {
  require has_run(before, height, strip, rows.to, rows.length), after.size == before.size
  require every i in 0..after.size {
    y = i - strip * height
    after[i]
      == if rows.covers(y) {
        Mixer(op, mask).mix(band.row(rows.source_of(y)), before[i])
      } else {
        before[i]
      }
  }

  claim every x: Int, y: Int {
    i = x - strip * word_size
    was_lit = dot_in(before, height, x, y)
    dot_in(after, height, x, y)
      == if bit(mask, i) and rows.covers(y) {
        op.apply(band.is_lit(i, rows.source_of(y)), was_lit)
      } else {
        was_lit
      }
  } by {
    if 0 <= x - strip * word_size < 64 and rows.covers(y) {
      mixing_works_bit_by_bit(
        op,
        mask,
        band.row(rows.source_of(y)),
        before[strip * height + y],
        x - strip * word_size,
      )
    }
  }
}
