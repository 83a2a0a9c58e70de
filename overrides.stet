// A change to some of a word's bits, as one mask to clear and one to set.

must not panic

part promises/stacks, proofs/stacks

// The masks never overlap. So they can be applied in either order, as by a device with a register
// for each, and two overrides that do the same thing are equal.
pub type Override { pub readonly clear: u64, pub readonly set: u64 } where (clear & set) == 0

pub Override is Equal

// Clears one mask and then sets the other, so a bit that's in both ends up set.
pub fn Override.new(clear: u64 = 0, set: u64 = 0) -> Override {
  claim every word: u64 { result.apply(word) == ((word & ~clear) | set) }

  Override { clear: clear & ~set, set }
}

// The bits that it decides.
pub fn Override.mask(self) -> u64 {
  claim result == ~(@apply(0) ^ @apply(u64.max_value()))

  @clear | @set
}

pub fn Override.apply(self, word: u64) -> u64 {
  claim (result & @clear) == 0 and (result & @set) == @set
  claim (result & ~(@clear | @set)) == (word & ~(@clear | @set))

  (word & ~@clear) | @set
}

// Whether the word already has all that this override asks for.
pub fn Override.holds_in(self, word: u64) -> Bool {
  claim result == (@apply(word) == word)

  (word & @mask()) == @set
}

// The override that does all that both do, or none if one sets a bit that the other clears.
internal fn Override.together_with(self, other: Override) -> Override? {
  (clear, set) = (@clear | other.clear, @set | other.set)
  if (clear & set) == 0 { Override { clear, set } } else { none }
}

// The one override that does what this one and then the later one would do.
pub fn Override.then(self, later: Override) -> Override {
  claim every word: u64 { result.apply(word) == later.apply(@apply(word)) }

  Override { clear: (@clear & ~later.set) | later.clear, set: later.apply(@set) }
}

// The one override that does what a whole stack would do, from its first item to its last.
pub inline fn Override.fold(stack: [Override]) -> Override {
  claim every word: u64 { result.apply(word) == applied_in_order(stack, word) }
  claim never allocates

  size = stack.size
  if size < 2 or size > 6 { return fold_by_loop(stack) }

  // A loop's end is hard to predict, so this takes the first three and the last three. They may
  // overlap, since applying the same overrides again changes nothing.
  first = fold_three(stack[0], stack[1], stack[min(2, size - 1)])
  last = fold_three(stack[max(size - 3, 0)], stack[size - 2], stack[size - 1])
  prove every word: u64 {
    applied_in_order(stack, word) == three_applied(
      stack[max(size - 3, 0)],
      stack[size - 2],
      stack[size - 1],
      three_applied(stack[0], stack[1], stack[min(2, size - 1)], word),
    )
  } by {
    overlap_is_harmless(stack, word)
  }

  Override(clear: first.0 | last.0, set: (first.1 & ~last.0) | last.1)
}

// All that any of them clears, and what's set in the end.
fn fold_three(a: Override, b: Override, c: Override) -> (u64, u64) {
  (a.clear | b.clear | c.clear, c.apply(b.apply(a.set)))
}

fn fold_by_loop(stack: [Override]) -> Override {
  claim every word: u64 { result.apply(word) == applied_in_order(stack, word) }

  var folded = Override()
  for done, later in stack {
    invariant every word: u64 { folded.apply(word) == applied_in_order(stack[..done], word) }

    folded = folded.then(later)
  }

  folded
}

// For each override in a stack, the part of it that no later one decides.
pub fn shares_of(stack: [Override]) -> List<Override> {
  claim result.size == stack.size
  claim every at, share in result { is_share(stack, at, share) }

  var shares = copy stack, decided_later: u64 = 0
  for at, change in reverse stack {
    // `decided_later` is the bits that the later overrides own, and their shares are done.
    invariant is_decided_from(stack, at, decided_later)
    invariant every later in at..stack.size { is_share(stack, later, shares[later]) }

    proof next_share(stack, at, decided_later)
    shares[at] = Override(clear: change.clear & ~decided_later, set: change.set & ~decided_later)
    decided_later |= change.mask()
  }

  shares
}
