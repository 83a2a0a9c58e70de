// Facts about masks that several modules' proofs use.

pub proof fn lowest_bit(mask: u64) {
  require mask != 0
  claim has_bit(mask, mask.trailing_zeros())
  claim every lane in 0..mask.trailing_zeros() { not has_bit(mask, lane) }
  claim every lane in 0..64 {
    has_bit(mask & (mask - 1), lane) == (has_bit(mask, lane) and lane != mask.trailing_zeros())
  }
}

pub proof fn bit_of_both(a: u64, b: u64, bit: Int) {
  claim has_bit(a & b, bit) == (has_bit(a, bit) and has_bit(b, bit))
  claim if (a & b) == 0 { not (has_bit(a, bit) and has_bit(b, bit)) }
  claim if (a & ~b) == 0 and has_bit(a, bit) { has_bit(b, bit) }
}

pub proof fn lowest_bit32(mask: u32) {
  require mask != 0
  claim mask.trailing_zeros() < 32 and has_bit(mask, mask.trailing_zeros())
  claim every lane in 0..mask.trailing_zeros() { not has_bit(mask, lane) }
  claim every lane in 0..32 {
    has_bit(mask & (mask - 1), lane) == (has_bit(mask, lane) and lane != mask.trailing_zeros())
  }
}
