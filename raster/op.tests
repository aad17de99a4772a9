test "the sixteen operations are all different" {
  tables = Op.all.map(op => (op.if_neither, op.if_target, op.if_source, op.if_both))
  expect Set.of(tables).size == 16
}

test "each operation does what its name says" {
  s = each(false, true)
  t = each(false, true)
  op = each(Op.all)
  expect op.apply(s, t) == match op {
    :clear => false
    :mask => s and t
    :only_source => s and not t
    :replace => s
    :erase => t and not s
    :keep => t
    :xor => s != t
    :paint => s or t
    :nor => not (s or t)
    :xnor => s == t
    :invert => not t
    :not_only_target => s or not t
    :negative => not s
    :not_only_source => t or not s
    :nand => not (s and t)
    :set => true
  }
}

test "a mixer changes only the bits in its mask" {
  expect Mixer.new(:xor, 0x0f).mix(0b1100_1100, 0b1010_1010) == 0b1010_0110
}
