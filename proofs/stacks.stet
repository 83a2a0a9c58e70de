// Folding a stack does what its overrides do in order, and each bit ends up as its owner decides.

part of overrides

spec fn three_applied(a: Override, b: Override, c: Override, word: u64) -> u64 {
  c.apply(b.apply(a.apply(word)))
}

proof fn overlap_is_harmless(stack: [Override], word: u64) {
  require 2 <= stack.size <= 6

  spec size = stack.size
  spec halfway = three_applied(stack[0], stack[1], stack[min(2, size - 1)], word)

  claim applied_in_order(stack, word)
    == three_applied(stack[max(size - 3, 0)], stack[size - 2], stack[size - 1], halfway)

  prove every done in 0..size {
    applied_in_order(stack[..done + 1], word)
      == stack[done].apply(applied_in_order(stack[..done], word))
  }

  prove applied_in_order(stack[..2], word) == stack[1].apply(stack[0].apply(word))
  if size == 2 {
    again(stack[0], stack[1], stack[1], word)
  } else {
    again(stack[0], stack[1], stack[2], word)
    if size == 4 {
      again(stack[1], stack[2], stack[3], stack[0].apply(word))
    } else if size == 5 {
      again(stack[2], stack[3], stack[4], stack[1].apply(stack[0].apply(word)))
    }
  }
}

// Applying the first one, two or three beforehand changes nothing.
proof fn again(a: Override, b: Override, c: Override, word: u64) {
  spec once = three_applied(a, b, c, word)

  claim three_applied(a, b, c, a.apply(word)) == once
  claim three_applied(a, b, c, b.apply(a.apply(word))) == once
  claim three_applied(a, b, c, once) == once
  claim b.apply(b.apply(word)) == b.apply(word)
  claim three_applied(a, a, b, three_applied(a, b, b, word)) == b.apply(a.apply(word))
}

spec fn is_decided_from(stack: [Override], start: Int, bits: u64) -> Bool {
  every bit in 0..64 {
    has_bit(bits, bit) == (owner_of(stack, bit) is some(at) and at >= start)
  }
}

proof fn next_share(stack: [Override], at: Int, later: u64) {
  require 0 <= at < stack.size, is_decided_from(stack, at + 1, later)

  spec own = stack[at]
  claim is_decided_from(stack, at, later | own.mask())
  claim is_share(stack, at, Override(clear: own.clear & ~later, set: own.set & ~later))

  share = Override(clear: own.clear & ~later, set: own.set & ~later)
  prove share.mask() == (own.mask() & ~later)
  prove owns_just(stack, at, own.mask() & ~later)
}

// A bit ends up as its owner decides, or stays as it was if it has none.
pub proof fn owner_decides(stack: [Override], word: u64, bit: Int) {
  require 0 <= bit < 64
  decreases stack.size
  claim has_bit(applied_in_order(stack, word), bit) == match owner_of(stack, bit) {
    some(at) => has_bit(stack[at].set, bit)
    none => has_bit(word, bit)
  }

  if stack.last() is some(last) {
    earlier = stack[..stack.size - 1]
    owner_decides(earlier, word, bit)
    bit_is_applied(last, applied_in_order(earlier, word), bit)
  }
}

proof fn bit_is_applied(change: Override, word: u64, bit: Int) {
  require 0 <= bit < 64
  claim has_bit(change.apply(word), bit)
    == if has_bit(change.mask(), bit) { has_bit(change.set, bit) } else { has_bit(word, bit) }
}

// The bits that have no owner are those that the folded stack leaves alone.
pub proof fn undecided_have_no_owner(stack: [Override], folded: Override) {
  require every word: u64 { folded.apply(word) == applied_in_order(stack, word) }
  claim owns_just(stack, none, ~folded.mask())

  prove every bit in 0..64 {
    has_bit(~folded.mask(), bit) == (owner_of(stack, bit) is none)
  } by {
    owner_decides(stack, 0, bit)
    owner_decides(stack, u64.max_value(), bit)
  }
}
