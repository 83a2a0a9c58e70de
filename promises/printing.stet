// What a printed word says and what a change between words decides, in the words that the claims
// use.

part of names

// What's promised of a word's text.
pub spec fn Names.is_text_of(self, word: u64, text: [u8]) -> Bool {
  // It parses back to the same bits.
  @reading(text) is some(change)
    and change.apply(0) == word
    // Each of its terms is true of the word, so it has no alias that doesn't fit.
    and are_all_true(@meanings, text, word)
    // It starts with the broadest aliases that fit.
    and listed(printed_aliases(@aliases, @aliases.size, word)).is_prefix_of(text + "|")
}

// Whether some term of the text decides this bit, and at least this many in all.
pub spec fn Names.decides(self, text: [u8], bit: Int, breadth: Int) -> Bool {
  any term in text.parts('|') {
    @reading(term) is some(change)
      and has_bit(change.mask(), bit)
      and change.mask().count_ones() >= breadth
  }
}

spec fn are_all_true(meanings: Meanings, text: [u8], word: u64) -> Bool {
  every term in text.parts('|') {
    read_expression(meanings, term) is some(change) and change.holds_in(word)
  }
}

// Of the first `count` aliases, those that fit the word and decide a bit that no earlier one did.
spec fn printed_aliases(aliases: [Alias], count: Int, word: u64) -> [Alias] {
  decreases max(count, 0)

  if count <= 0 { return [] }
  earlier = printed_aliases(aliases, count - 1, word)
  if not fits_at(aliases, count - 1, word) { return earlier }
  alias = aliases[count - 1]
  if (alias.meaning.mask() & ~decided_by(earlier)) == 0 { earlier } else { earlier + [alias] }
}

spec fn fits_at(aliases: [Alias], at: Int, word: u64) -> Bool {
  0 <= at < aliases.size and aliases[at].meaning.holds_in(word)
}

spec fn decided_by(aliases: [Alias]) -> u64 {
  last = aliases.last() else return 0
  decided_by(aliases[..aliases.size - 1]) | last.meaning.mask()
}

spec fn listed(aliases: [Alias]) -> [u8] {
  last = aliases.last() else return []
  listed(aliases[..aliases.size - 1]) + last.name + "|"
}

// It has all or none of each field, as the mask has some or none, and the mask's unnamed bits.
pub spec fn Names.is_widened(self, mask: u64, wide: u64) -> Bool {
  (mask & ~wide) == 0 and (wide & ~mask & ~@named) == 0 and every field in @fields {
    (wide & field.mask) == if (mask & field.mask) != 0 { field.mask } else { 0 }
  }
}
