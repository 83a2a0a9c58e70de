// The tables of aliases are right.

part of names

// Each alias's name has its meaning, and its term is its name.
spec fn are_known(meanings: Meanings, aliases: [Alias], spelled: [Term]) -> Bool {
  every alias in aliases {
    spells(meanings, alias.name, alias.meaning)
      and alias.term < spelled.size
      and is_blank_or(spelled[alias.term], alias.name)
  }
}

spec fn Alias.breadth(self) -> Int { @meaning.mask().count_ones() }

spec fn is_broadest_first(aliases: [Alias]) -> Bool {
  every later in 0..aliases.size {
    every earlier in 0..later { aliases[earlier].breadth() >= aliases[later].breadth() }
  }
}

spec fn AliasBlock.has_in_lane(self, lane: Int, wanted: Alias?) -> Bool {
  require 0 <= lane < block_size

  match wanted {
    some(alias) => @masks[lane] == alias.meaning.mask() and @sets[lane] == alias.meaning.set
    none => @masks[lane] == 0 and @sets[lane] == 1
  }
}

spec fn are_in_blocks(aliases: [Alias], blocks: [AliasBlock]) -> Bool {
  aliases.size <= block_size * blocks.size and every number, block in blocks {
    every lane in 0..block_size {
      block.has_in_lane(lane, aliases.get(block_size * number + lane))
    }
  }
}

// What's been written and said, once this many aliases have been tried.
spec fn has_tried(aliases: [Alias], count: Int, word: u64, text: [u8], said: u64) -> Bool {
  text == listed(chosen(aliases, count, word)) and said == decided_by(chosen(aliases, count, word))
}

proof fn skip_misfits(aliases: [Alias], from: Int, to: Int, word: u64) {
  require 0 <= from <= to, every at in from..to { not fits_at(aliases, at, word) }
  decreases to
  claim chosen(aliases, to, word) == chosen(aliases, from, word)

  if from < to { skip_misfits(aliases, from, to - 1, word) }
}

proof fn try_next(aliases: [Alias], tried: Int, next: Int, word: u64, text: [u8], said: u64) {
  require 0 <= tried <= next, has_tried(aliases, tried, word, text, said)
  require fits_at(aliases, next, word), every at in tried..next { not fits_at(aliases, at, word) }

  spec mask = aliases[next].meaning.mask()
  claim if (mask & ~said) == 0 {
    has_tried(aliases, next + 1, word, text, said)
  } else {
    has_tried(aliases, next + 1, word, text + aliases[next].name + "|", said | mask)
  }

  skip_misfits(aliases, tried, next, word)
  earlier = chosen(aliases, next, word)
  prove (earlier + [aliases[next]])[..earlier.size] == earlier
}
