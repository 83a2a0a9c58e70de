// What a stack of overrides does and whose each bit is, in the words that the claims use.

part of overrides

pub spec fn applied_in_order(stack: [Override], word: u64) -> u64 {
  last = stack.last() else return word
  last.apply(applied_in_order(stack[..stack.size - 1], word))
}

// The position of the last override that decides the bit, or none if no override does.
pub spec fn owner_of(stack: [Override], bit: Int) -> Int? {
  stack.find_last_where(change => has_bit(change.mask(), bit))
}

// Whether these are all of the owner's bits, and no others.
pub spec fn owns_just(stack: [Override], owner: Int?, bits: u64) -> Bool {
  opaque

  every bit in 0..64 { has_bit(bits, bit) == (owner_of(stack, bit) == owner) }
}

// It decides just the bits that the override at this position owns, and in the same way.
pub spec fn is_share(stack: [Override], at: Int, share: Override) -> Bool {
  0 <= at < stack.size
    and owns_just(stack, at, share.mask())
    and share.set == (stack[at].set & share.mask())
}
