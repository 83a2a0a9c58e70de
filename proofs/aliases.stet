// The tables of aliases are right.

part of names

// Each alias's name has its meaning, and its term is its name.
spec fn are_known(meanings: Meanings, aliases: [Alias], spelled: [Term]) -> Bool {
  every alias in aliases {
    spells(meanings, alias.name, alias.meaning)
      and alias.term < spelled.size
      and is_blank_or(spelled[alias.term], alias.name)
  }
}

spec fn Alias.breadth(self) -> Int { @meaning.mask().count_ones() }

spec fn is_broadest_first(aliases: [Alias]) -> Bool {
  every later in 0..aliases.size {
    every earlier in 0..later { aliases[earlier].breadth() >= aliases[later].breadth() }
  }
}

spec fn AliasBlock.has_in_lane(self, lane: Int, wanted: Alias?) -> Bool {
  require 0 <= lane < block_size

  match wanted {
    some(alias) => @masks[lane] == alias.meaning.mask() and @sets[lane] == alias.meaning.set
    none => @masks[lane] == 0 and @sets[lane] == 1
  }
}

spec fn are_in_blocks(aliases: [Alias], blocks: [AliasBlock]) -> Bool {
  aliases.size <= block_size * blocks.size and every number, block in blocks {
    every lane in 0..block_size {
      block.has_in_lane(lane, aliases.get(block_size * number + lane))
    }
  }
}
