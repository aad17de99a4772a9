// The sixteen raster operations, on one dot and on a word of them.

// Each row is a truth table. Its columns say whether a dot ends up lit when neither it nor its
// source was lit, when only the target was, when only the source was, and when both were.
pub table Op      | if_neither: Bool | if_target: Bool | if_source: Bool | if_both: Bool {
  clear           | false            | false           | false           | false
  mask            | false            | false           | false           | true  // source and target
  only_source     | false            | false           | true            | false  // source and not target
  replace         | false            | false           | true            | true  // source
  erase           | false            | true            | false           | false  // target and not source
  keep            | false            | true            | false           | true  // target
  xor             | false            | true            | true            | false
  paint           | false            | true            | true            | true  // source or target
  nor             | true             | false           | false           | false
  xnor            | true             | false           | false           | true
  invert          | true             | false           | true            | false  // not target
  not_only_target | true             | false           | true            | true  // source or not target
  negative        | true             | true            | false           | false  // not source
  not_only_source | true             | true            | false           | true  // target or not source
  nand            | true             | true            | true            | false
  set             | true             | true            | true            | true
}

// Returns what the operation makes of one dot.
pub fn Op.apply(self, source: Bool, target: Bool) -> Bool {
  if source {
    if target { @if_both } else { @if_source }
  } else {
    if target { @if_target } else { @if_neither }
  }
}

// An operation and an edge mask, folded into four words. Any function of two bits is an exclusive
// or of some of 1, source, target, and source and target, and each word says in which bits its term
// is used. So one loop with no branches serves all sixteen operations, and masking costs it
// nothing.
pub data Mixer { constant: u64, source: u64, target: u64, both: u64 }

const mixers: List<Mixer> = Op.all.map(op => Mixer {
  constant: spread(op.if_neither),
  source: spread(op.if_neither != op.if_source),
  target: spread(op.if_neither != op.if_target),
  both: spread((op.if_neither != op.if_source) != (op.if_target != op.if_both)),
})

fn spread(is_set: Bool) -> u64 {
  if is_set { u64.max_value() } else { 0 }
}

// Returns a mixer that applies the operation to the bits in the mask, and keeps the target's
// others.
pub inline fn Mixer.new(op: Op, mask: u64) -> Mixer {
  whole = mixers[Int(op)]
  Mixer {
    constant: whole.constant & mask,
    source: whole.source & mask,
    target: whole.target | ~mask,
    both: whole.both & mask,
  }
}

pub inline fn Mixer.mix(self, source: u64, target: u64) -> u64 {
  (target & ((source & @both) ^ @target)) ^ ((source & @source) ^ @constant)
}

pub proof fn mixing_works_bit_by_bit(op: Op, mask: u64, source: u64, target: u64, i: Int) {
  require 0 <= i < 64
  claim bit(Mixer.new(op, mask).mix(source, target), i)
    == if bit(mask, i) { op.apply(bit(source, i), bit(target, i)) } else { bit(target, i) }
}

pub spec fn bit(word: u64, i: Int) -> Bool { 0 <= i < 64 and (word >> i) & 1 == 1 }
