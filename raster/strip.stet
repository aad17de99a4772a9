// The blitter's inner loops, each of which works down one strip of the target.

import ./op { Mixer, Op, bit, mixing_works_bit_by_bit }
import ./rect { Span }

pub const word_size = 64

pub type Shift = Int where 0 <= it < word_size

// How one strip of the target gets its dots. `mask` has the bits that the blit covers. Their
// sources start in the strip `left` and end in the strip `right`, which is the same or the next.
// Both hold a dot that's needed, so no word outside the source is ever read.
pub data Feed { mask: u64, left: Size, right: Size, shift: Shift }

pub inline fn first_strip(columns: Span) -> Size { columns.to / word_size }

// Returns the strip after the last one that the columns reach.
pub inline fn end_strip(columns: Span) -> Size { (columns.to + columns.length).ceil_div(word_size) }

pub inline fn Feed.new(columns: Span, strip: Size) -> Feed {
  require columns.length > 0, first_strip(columns) <= strip < end_strip(columns)
  claim result.mask == strip_mask(columns, strip)
  claim result.shift > 0 or result.left == result.right
  claim every i in 0..64 {
    x = strip * word_size + i
    if columns.covers(x) {
      columns.source_of(x) / word_size
          == (if i + result.shift < 64 { result.left } else { result.right })
        and columns.source_of(x) % word_size == (i + result.shift) % word_size
    }
  }

  edge = strip * word_size
  first = max(columns.to, edge)
  last = min(columns.to + columns.length, edge + word_size) - 1
  distance = columns.from - columns.to
  Feed {
    mask: strip_mask(columns, strip),
    left: Size(first + distance) / word_size,
    right: Size(last + distance) / word_size,
    shift: distance & (word_size - 1),
  }
}

// Returns the bits of the strip that the columns cover.
pub inline fn strip_mask(columns: Span, strip: Size) -> u64 {
  require columns.length > 0, first_strip(columns) <= strip < end_strip(columns)
  claim every i in 0..64 { bit(result, i) == columns.covers(strip * word_size + i) }

  edge = strip * word_size
  mask_of(max(columns.to - edge, 0), min(columns.to + columns.length - edge, word_size) - 1)
}

inline fn mask_of(first: Shift, last: Shift) -> u64 {
  claim every i in 0..64 { bit(result, i) == (first <= i <= last) }

  (u64.max_value() <<% first) & (u64.max_value() >> (word_size - 1 - last))
}

// Returns a word whose lowest `count` bits are set.
pub inline fn bits_below(count: Int) -> u64 {
  require 0 <= count <= word_size
  claim every i in 0..64 { bit(result, i) == (i < count) }

  if count == word_size { u64.max_value() } else { (u64(1) << count) - 1 }
}

// Returns the 64 dots that start `shift` dots into the left word and run on into the right one.
// Given one word twice, it rotates it. With no shift, a Feed always gives one word twice, which
// saves a test here for the shift by 64 that processors don't have.
inline fn funnel(left: u64, right: u64, shift: Shift) -> u64 {
  claim if shift > 0 or left == right {
    every i in 0..64 {
      bit(result, i)
        == if i + shift < 64 { bit(left, i + shift) } else { bit(right, i + shift - 64) }
    }
  }

  (left >> shift) | (right <<% (-shift & (word_size - 1)))
}

// What the inner loops make of one word of the target.
pub spec fn combined(target: u64, left: u64, right: u64, shift: Shift, mixer: Mixer) -> u64 {
  opaque
  mixer.mix(funnel(left, right, shift), target)
}

pub proof fn combining_works_bit_by_bit(
  target: u64,
  left: u64,
  right: u64,
  shift: Shift,
  op: Op,
  mask: u64,
  i: Int,
) {
  require 0 <= i < 64, shift > 0 or left == right

  source = if i + shift < 64 { bit(left, i + shift) } else { bit(right, i + shift - 64) }
  claim bit(combined(target, left, right, shift, Mixer(op, mask)), i)
    == if bit(mask, i) { op.apply(source, bit(target, i)) } else { bit(target, i) }

  mixing_works_bit_by_bit(op, mask, funnel(left, right, shift), target, i)
}

pub proof fn replacing_whole_words_copies_them() {
  claim every target: u64, source: u64 {
    combined(target, source, source, 0, Mixer(:replace, u64.max_value())) == source
  }
}

// Rows are combined in blocks of eight, which is one vector, or two without AVX-512. Those that are
// left over aren't done singly. The last block overlaps the one before it instead, and is worked
// out before anything is written, so the rows that they share get the same answer twice.
//
// A short run needs no loop at all, just a block of a suitable size at each end.
const block_size = 8
const max_short_run = 2 * block_size

// Combines rows of two source strips into the same number of rows of a target strip.
pub inline fn combine(edit target: [u64], left: [u64], right: [u64], shift: Shift, mixer: Mixer) {
  require left.size == target.size, right.size == target.size
  claim every k in 0..target.size {
    target[k] == combined((old target)[k], left[k], right[k], shift, mixer)
  }

  if target.size > max_short_run {
    combine_tall(edit target, left, right, shift, mixer)
  } else if target.size > 8 {
    combine_ends<8>(edit target, left, right, shift, mixer)
  } else if target.size >= 4 {
    combine_ends<4>(edit target, left, right, shift, mixer)
  } else if target.size >= 2 {
    combine_ends<2>(edit target, left, right, shift, mixer)
  } else if target.size == 1 {
    store(edit target, 0, mixed<1>(target, left, right, shift, mixer))
  }
}

inline fn combine_ends<n>(
  edit target: [u64],
  left: [u64],
  right: [u64],
  shift: Shift,
  mixer: Mixer,
) {
  require left.size == target.size, right.size == target.size, n <= target.size <= 2 * n
  claim every k in 0..target.size {
    target[k] == combined((old target)[k], left[k], right[k], shift, mixer)
  }

  last = target.size - n
  last_block = mixed<n>(target[last..], left[last..], right[last..], shift, mixer)
  store(edit target, 0, mixed<n>(target, left, right, shift, mixer))
  store(edit target, last, last_block)
}

simd fn combine_tall(edit target: [u64], left: [u64], right: [u64], shift: Shift, mixer: Mixer) {
  require left.size == target.size, right.size == target.size, target.size >= block_size
  claim every k in 0..target.size {
    target[k] == combined((old target)[k], left[k], right[k], shift, mixer)
  }

  last = target.size - block_size
  last_block = mixed<block_size>(target[last..], left[last..], right[last..], shift, mixer)
  var y: Size = 0
  while y < last {
    invariant every k in 0..target.size {
      was = (old target)[k]
      target[k] == if k < y { combined(was, left[k], right[k], shift, mixer) } else { was }
    }

    store(edit target, y, mixed<block_size>(target[y..], left[y..], right[y..], shift, mixer))
    y += block_size
  }

  store(edit target, last, last_block)
}

// Like `combine`, for whole words that need no shift.
pub simd fn combine_aligned(edit target: [u64], source: [u64], op: Op) {
  require source.size == target.size
  claim every k in 0..target.size {
    target[k] == combined((old target)[k], source[k], source[k], 0, Mixer(op, u64.max_value()))
  }

  if op == :replace { return target.copy_from(source) }
  mixer = Mixer(op, u64.max_value())
  var y: Size = 0
  while y + block_size <= target.size {
    invariant every k in 0..target.size {
      was = (old target)[k]
      target[k] == if k < y { combined(was, source[k], source[k], 0, mixer) } else { was }
    }

    store(edit target, y, mixed<block_size>(target[y..], source[y..], source[y..], 0, mixer))
    y += block_size
  }

  for rest in y..target.size { target[rest] = mixer.mix(source[rest], target[rest]) }
}

// Where runs of `count` rows start, in the words of a bitmap that is its own source.
pub data Runs { target: Size, left: Size, right: Size, count: Size }

fn Runs.fit(self, size: Size) -> Bool {
  @target + @count <= size and @left + @count <= size and @right + @count <= size
}

// Whether each source is clear of the target, or lies behind it in the direction of the move.
pub spec fn Runs.allow(self, is_moving_down: Bool) -> Bool {
  if is_moving_down {
    not @target < @left < @target + @count and not @target < @right < @target + @count
  } else {
    not @left < @target < @left + @count and not @right < @target < @right + @count
  }
}

// Whether rows `first..end` of the target have been worked out from the words as they were before,
// and no other word has changed.
pub spec fn Runs.are_combined(
  self,
  before: [u64],
  after: [u64],
  first: Int,
  end: Int,
  shift: Shift,
  mixer: Mixer,
) -> Bool {
  require @fit(before.size)

  after.size == before.size and every i in 0..after.size {
    k = i - @target
    after[i]
      == if max(first, 0) <= k < min(end, @count) {
        combined(before[i], before[@left + k], before[@right + k], shift, mixer)
      } else {
        before[i]
      }
  }
}

// Like `combine`, for runs that may overlap. A word is always read before it's overwritten: a short
// run is read whole, and a tall one is worked from the end that its rows are moving toward.
pub inline fn combine_within(
  edit words: [u64],
  runs: Runs,
  is_moving_down: Bool,
  shift: Shift,
  mixer: Mixer,
) {
  require runs.fit(words.size)
  proved require runs.allow(is_moving_down)
  claim runs.are_combined(old words, words, 0, runs.count, shift, mixer)

  if runs.count > max_short_run {
    combine_tall_within(edit words, runs, is_moving_down, shift, mixer)
  } else if runs.count > 8 {
    combine_ends_within<8>(edit words, runs, shift, mixer)
  } else if runs.count >= 4 {
    combine_ends_within<4>(edit words, runs, shift, mixer)
  } else if runs.count >= 2 {
    combine_ends_within<2>(edit words, runs, shift, mixer)
  } else if runs.count == 1 {
    store(edit words, runs.target, runs.mixed<1>(words, 0, shift, mixer))
  }
}

inline fn combine_ends_within<n>(edit words: [u64], runs: Runs, shift: Shift, mixer: Mixer) {
  require runs.fit(words.size), n <= runs.count <= 2 * n
  claim runs.are_combined(old words, words, 0, runs.count, shift, mixer)

  last = runs.count - n
  last_block = runs.mixed<n>(words, last, shift, mixer)
  store(edit words, runs.target, runs.mixed<n>(words, 0, shift, mixer))
  store(edit words, runs.target + last, last_block)
}

simd fn combine_tall_within(
  edit words: [u64],
  runs: Runs,
  is_moving_down: Bool,
  shift: Shift,
  mixer: Mixer,
) {
  require runs.fit(words.size), runs.count >= block_size
  proved require runs.allow(is_moving_down)
  claim runs.are_combined(old words, words, 0, runs.count, shift, mixer)

  last = runs.count - block_size
  if is_moving_down {
    first_block = runs.mixed<block_size>(words, 0, shift, mixer)
    var y = last
    while y > 0 {
      invariant runs.are_combined(old words, words, y + block_size, runs.count, shift, mixer)

      store(edit words, runs.target + y, runs.mixed<block_size>(words, y, shift, mixer))
      y -= block_size
    }

    store(edit words, runs.target, first_block)
  } else {
    last_block = runs.mixed<block_size>(words, last, shift, mixer)
    var y: Size = 0
    while y < last {
      invariant runs.are_combined(old words, words, 0, y, shift, mixer)

      store(edit words, runs.target + y, runs.mixed<block_size>(words, y, shift, mixer))
      y += block_size
    }

    store(edit words, runs.target + last, last_block)
  }
}

inline fn Runs.mixed<n>(self, words: [u64], y: Size, shift: Shift, mixer: Mixer) -> [u64; n] {
  require @fit(words.size), y + n <= @count
  claim every k in 0..n {
    result[k]
      == combined(words[@target + y + k], words[@left + y + k], words[@right + y + k], shift, mixer)
  }

  mixed<n>(words[@target + y..], words[@left + y..], words[@right + y..], shift, mixer)
}

// Returns what the first n rows of the target become.
inline fn mixed<n>(
  target: [u64],
  left: [u64],
  right: [u64],
  shift: Shift,
  mixer: Mixer,
) -> [u64; n] {
  require n <= target.size, n <= left.size, n <= right.size
  claim every k in 0..n {
    result[k] == combined(target[k], left[k], right[k], shift, mixer)
  }

  var block = [u64(0); n]
  for k in 0..n {
    block[k] = mixer.mix(funnel(left[k], right[k], shift), target[k])
  }

  block
}

inline fn store<n>(edit words: [u64], at: Size, block: [u64; n]) {
  require at + n <= words.size
  claim every i in 0..words.size {
    words[i] == if at <= i < at + n { block[i - at] } else { (old words)[i] }
  }

  for k in 0..n { words[at + k] = block[k] }
}
