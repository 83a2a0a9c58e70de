// The tables of aliases are right, and trying them in order prints the broadest that fit.

part of names

// Each alias's name has its meaning, and its term is its name.
spec fn are_known(meanings: Meanings, aliases: [Alias]) -> Bool {
  every alias in aliases {
    spells(meanings, alias.name, alias.meaning) and is_blank_or(alias.term, alias.name)
  }
}

spec fn Alias.breadth(self) -> Int { @meaning.mask().count_ones() }

spec fn is_broadest_first(aliases: [Alias]) -> Bool {
  every later in 0..aliases.size {
    every earlier in 0..later { aliases[earlier].breadth() >= aliases[later].breadth() }
  }
}

spec fn AliasBlock.has_in_lane(self, lane: Int, wanted: Alias?) -> Bool {
  require 0 <= lane < block_size

  match wanted {
    some(alias) => @masks[lane] == alias.meaning.mask() and @sets[lane] == alias.meaning.set
    none => @masks[lane] == 0 and @sets[lane] == 1
  }
}

spec fn are_in_blocks(aliases: [Alias], blocks: [AliasBlock]) -> Bool {
  aliases.size <= block_size * blocks.size and every number, block in blocks {
    block.start == block_size * number and every lane in 0..block_size {
      block.has_in_lane(lane, aliases.get(block_size * number + lane))
    }
  }
}

// What's been written and said, once this many aliases have been tried.
spec fn has_tried(aliases: [Alias], count: Int, word: u64, text: [u8], said: u64) -> Bool {
  text == listed(printed_aliases(aliases, count, word))
    and said == decided_by(printed_aliases(aliases, count, word))
}

proof fn skip_misfits(aliases: [Alias], from: Int, to: Int, word: u64) {
  require 0 <= from <= to, every at in from..to { not fits_at(aliases, at, word) }
  decreases to
  claim printed_aliases(aliases, to, word) == printed_aliases(aliases, from, word)

  if from < to { skip_misfits(aliases, from, to - 1, word) }
}

proof fn try_next(aliases: [Alias], tried: Int, next: Int, word: u64, text: [u8], said: u64) {
  require 0 <= tried <= next, has_tried(aliases, tried, word, text, said)
  require fits_at(aliases, next, word), every at in tried..next { not fits_at(aliases, at, word) }

  spec mask = aliases[next].meaning.mask()
  claim if (mask & ~said) == 0 {
    has_tried(aliases, next + 1, word, text, said)
  } else {
    has_tried(aliases, next + 1, word, text + aliases[next].name + "|", said | mask)
  }

  skip_misfits(aliases, tried, next, word)
}

pub proof fn broadest_are_printed(
  known: Names,
  word: u64,
  text: [u8],
  name: Text,
  expression: Text,
) {
  require known.is_finished(), known.is_text_of(word, text), known.has_alias(name, expression)
  claim if known.reading(name) is some(meaning) and meaning.holds_in(word) {
    every bit in 0..64 {
      if has_bit(meaning.mask(), bit) { known.decides(text, bit, meaning.mask().count_ones()) }
    }
  }

  if known.aliases.find_where(alias => alias.name == name) is some(at) {
    alias = known.aliases[at]
    spelling_is_read(known.meanings, alias.name, alias.meaning)
    prove every bit in 0..64 {
      if fits_at(known.aliases, at, word) and has_bit(alias.meaning.mask(), bit) {
        known.decides(text, bit, alias.breadth())
      }
    } by {
      bit_is_printed(known, word, text, at, bit)
    }
  }
}

proof fn bit_is_printed(known: Names, word: u64, text: [u8], at: Int, bit: Int) {
  require known.is_finished(), known.is_text_of(word, text)
  require fits_at(known.aliases, at, word), has_bit(known.aliases[at].meaning.mask(), bit)
  claim known.decides(text, bit, known.aliases[at].breadth())

  so_far = printed_aliases(known.aliases, at + 1, word)
  all = printed_aliases(known.aliases, known.aliases.size, word)
  one_decides(so_far, bit)
  printed_are_earlier(known.aliases, at + 1, word)
  printed_stay_printed(known.aliases, at + 1, known.aliases.size, word)

  listed_are_parts(all, text + "|")
  parts_join(text, '|', "")
  if so_far.find_where(alias => has_bit(alias.meaning.mask(), bit)) is some(index) {
    printed = so_far[index]
    prove printed == all[index] and printed.breadth() >= known.aliases[at].breadth()
    spelling_is_read(known.meanings, printed.name, printed.meaning)
    prove text.parts('|').has(printed.name)
  }
}

proof fn one_decides(aliases: [Alias], bit: Int) {
  require has_bit(decided_by(aliases), bit)
  decreases aliases.size
  claim any alias in aliases { has_bit(alias.meaning.mask(), bit) }

  if aliases.last() is some(last) and not has_bit(last.meaning.mask(), bit) {
    one_decides(aliases[..aliases.size - 1], bit)
  }
}

proof fn printed_are_earlier(aliases: [Alias], count: Int, word: u64) {
  require 0 <= count <= aliases.size
  decreases count
  claim every alias in printed_aliases(aliases, count, word) {
    any at in 0..count { aliases[at] == alias }
  }

  if count > 0 { printed_are_earlier(aliases, count - 1, word) }
}

proof fn printed_stay_printed(aliases: [Alias], from: Int, to: Int, word: u64) {
  require 0 <= from <= to
  decreases to
  claim printed_aliases(aliases, from, word).is_prefix_of(printed_aliases(aliases, to, word))

  if from < to { printed_stay_printed(aliases, from, to - 1, word) }
}

proof fn listed_are_parts(aliases: [Alias], text: [u8]) {
  require listed(aliases).is_prefix_of(text), every alias in aliases { is_solid(alias.name) }
  decreases aliases.size
  claim every alias in aliases { text.parts('|').has(alias.name) }

  if aliases.last() is some(last) {
    before = listed(aliases[..aliases.size - 1])
    after = text[listed(aliases).size..]
    listed_are_parts(aliases[..aliases.size - 1], text)
    prove text == before + (last.name + "|" + after)
  }
}
