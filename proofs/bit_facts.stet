// Facts about masks that several modules' proofs use.

pub proof fn lowest_bit(mask: u64) {
  require mask != 0
  claim has_bit(mask, mask.trailing_zeros())
  claim every lane in 0..mask.trailing_zeros() { not has_bit(mask, lane) }
  claim every lane in 0..64 {
    has_bit(mask & (mask - 1), lane) == (has_bit(mask, lane) and lane != mask.trailing_zeros())
  }
}
