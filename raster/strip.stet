// The blitter's inner loops, each of which works down one strip of the target.

import ./op { Mixer, bit }
import ./rect { Span }

pub const word_size = 64

pub type Shift = Int where 0 <= it < word_size

// How one strip of the target gets its dots. `mask` has the bits that the blit covers. Their
// sources start in the strip `left` and end in the strip `right`, which is the same or the next.
// Both hold a dot that's needed, so no word outside the source is ever read.
pub data Feed { mask: u64, left: Size, right: Size, shift: Shift }

pub inline fn first_strip(columns: Span) -> Size { columns.to / word_size }

// Returns the strip after the last one that the columns reach.
pub inline fn end_strip(columns: Span) -> Size { (columns.to + columns.length).ceil_div(word_size) }

pub inline fn Feed.new(columns: Span, strip: Size) -> Feed {
  require columns.length > 0, first_strip(columns) <= strip < end_strip(columns)

  edge = strip * word_size
  first = max(columns.to, edge)
  last = min(columns.to + columns.length, edge + word_size) - 1
  distance = columns.from - columns.to
  Feed {
    mask: mask_of(first - edge, last - edge),
    left: (first + distance) / word_size,
    right: (last + distance) / word_size,
    shift: distance & (word_size - 1),
  }
}

inline fn mask_of(first: Shift, last: Shift) -> u64 {
  claim every i in 0..64 { bit(result, i) == (first <= i <= last) }

  (u64.max_value() <<% first) & (u64.max_value() >> (word_size - 1 - last))
}

// Returns a word whose lowest `count` bits are set.
pub inline fn bits_below(count: Int) -> u64 {
  require 0 <= count <= word_size
  claim every i in 0..64 { bit(result, i) == (i < count) }

  if count == word_size { u64.max_value() } else { (u64(1) << count) - 1 }
}

// Returns the 64 dots that start `shift` dots into the left word and run on into the right one.
// Given one word twice, it rotates it. With no shift, a Feed always gives one word twice, which
// saves a test here for the shift by 64 that processors don't have.
inline fn funnel(left: u64, right: u64, shift: Shift) -> u64 {
  claim if shift > 0 or left == right {
    every i in 0..64 {
      bit(result, i)
        == if i + shift < 64 { bit(left, i + shift) } else { bit(right, i + shift - 64) }
    }
  }

  (left >> shift) | (right <<% (-shift & (word_size - 1)))
}

// Combines rows of two source strips into the same number of rows of a target strip.
pub inline fn combine(edit target: [u64], left: [u64], right: [u64], shift: Shift, mixer: Mixer) {
  require left.size == target.size, right.size == target.size

  for y in 0..target.size {
    target[y] = mixer.mix(funnel(left[y], right[y], shift), target[y])
  }
}

const block_size = 8

// Like `combine`, for runs of `count` rows that start at the given places in one list, and may
// overlap. It works from the end that the rows are moving toward, so a word is always read before
// it's overwritten.
pub inline fn combine_within(
  edit words: [u64],
  target: Size,
  left: Size,
  right: Size,
  count: Size,
  is_moving_down: Bool,
  shift: Shift,
  mixer: Mixer,
) {
  require target + count <= words.size, left + count <= words.size, right + count <= words.size

  in_blocks = count - count % block_size
  if is_moving_down {
    for y in reverse in_blocks..count {
      combine_block<1>(edit words, target + y, left + y, right + y, shift, mixer)
    }

    for block in reverse 0..count / block_size {
      y = block * block_size
      combine_block<block_size>(edit words, target + y, left + y, right + y, shift, mixer)
    }
  } else {
    for block in 0..count / block_size {
      y = block * block_size
      combine_block<block_size>(edit words, target + y, left + y, right + y, shift, mixer)
    }

    for y in in_blocks..count {
      combine_block<1>(edit words, target + y, left + y, right + y, shift, mixer)
    }
  }
}

// Reads all n rows into vector registers before it writes any, so they may overlap each other.
inline fn combine_block<n>(
  edit words: [u64],
  target: Size,
  left: Size,
  right: Size,
  shift: Shift,
  mixer: Mixer,
) {
  require target + n <= words.size, left + n <= words.size, right + n <= words.size

  var block = [u64(0); n]
  for k in 0..n {
    block[k] = mixer.mix(funnel(words[left + k], words[right + k], shift), words[target + k])
  }

  for k in 0..n { words[target + k] = block[k] }
}
