// A sieve's tables miss no broken rule, and a rule looks only at its own bits.

part of rules

// Whether `found` is the first rule that the word breaks, or none if it breaks no rule.
spec fn is_first_broken(found: Size?, rules: [Rule], word: u64) -> Bool {
  index = found else return not rules.any(rule => rule.is_broken_by(word))
  index < rules.size
    and rules[index].is_broken_by(word)
    and every earlier in 0..index { not rules[earlier].is_broken_by(word) }
}

spec fn is_table_for(masks: [[u64; 512]; 8], rules: [Rule]) -> Bool {
  every place in 0..8 {
    every byte in 0..256 {
      is_unsettled_mask(masks[place][2 * byte], rules, place, byte)
        and is_remedied_mask(masks[place][2 * byte + 1], rules, place, byte)
    }
  }
}

// It has no bit past the last rule, and leaves a rule out only if the byte settles it.
spec fn is_unsettled_mask(mask: u64, rules: [Rule], place: Size, byte: Size) -> Bool {
  every lane in 0..64 {
    if has_bit(mask, lane) {
      lane < rules.size
    } else {
      lane >= rules.size
        or rules[lane].is_settled_by(u64.wrap(byte) <<% (8 * place), u64(0xff) <<% (8 * place))
    }
  }
}

// It has a rule only if the byte agrees with that rule's wide remedy.
spec fn is_remedied_mask(mask: u64, rules: [Rule], place: Size, byte: Size) -> Bool {
  every lane in 0..64 {
    if has_bit(mask, lane) {
      lane < rules.size
        and rules[lane].wide_remedy() is some(remedy)
        and agrees(remedy, u64.wrap(byte) <<% (8 * place), u64(0xff) <<% (8 * place))
    }
  }
}

// A suspect is one of the rules, and the word keeps any rule that isn't a suspect.
spec fn is_right_about(lane: Size, suspects: u64, rules: [Rule], word: u64) -> Bool {
  if has_bit(suspects, lane) {
    lane < rules.size
  } else {
    lane >= rules.size or not rules[lane].is_broken_by(word)
  }
}

proof fn sieve_misses_nothing(sieve: Sieve, rules: [Rule], word: u64) {
  require is_table_for(sieve.masks, rules)
  claim every lane in 0..64 { is_right_about(lane, sieve.suspects(word), rules, word) } by {
    lane_is_right(sieve, rules, word, lane)
  }
}

proof fn lane_is_right(sieve: Sieve, rules: [Rule], word: u64, lane: Size) {
  require is_table_for(sieve.masks, rules), lane < 64
  claim is_right_about(lane, sieve.suspects(word), rules, word)

  suspects_by_lane(sieve, word, lane)
  prove every place in 0..8 {
    if has_bit(sieve.masks[place][doubled_byte(word, place)], lane) {
      lane < rules.size
    } else {
      lane >= rules.size or not rules[lane].is_broken_by(word)
    }
  } by {
    unsettled_is_right(sieve.masks[place][doubled_byte(word, place)], rules, word, place, lane)
  }

  if lane < rules.size and every place in 0..8 {
    has_bit(sieve.masks[place][doubled_byte(word, place) + 1], lane)
  } {
    prove every place in 0..8 { is_remedied_at(rules[lane], word, place) } by {
      remedied_is_right(sieve.masks[place][doubled_byte(word, place) + 1], rules, word, place, lane)
    }

    remedied_is_kept(rules[lane], word)
  }
}

proof fn suspects_by_lane(sieve: Sieve, word: u64, lane: Size) {
  require lane < 64
  claim has_bit(sieve.suspects(word), lane)
    == ((every place in 0..8 { has_bit(sieve.masks[place][doubled_byte(word, place)], lane) })
      and not (every place in 0..8 {
        has_bit(sieve.masks[place][doubled_byte(word, place) + 1], lane)
      }))
}

proof fn unsettled_is_right(mask: u64, rules: [Rule], word: u64, place: Size, lane: Size) {
  require place < 8, lane < 64, is_unsettled_mask(mask, rules, place, u8.wrap(word >> (8 * place)))
  claim if has_bit(mask, lane) {
    lane < rules.size
  } else {
    lane >= rules.size or not rules[lane].is_broken_by(word)
  }

  byte_in_place(word, place)
  if lane < rules.size {
    settled_is_kept(rules[lane], word, u64(0xff) <<% (8 * place))
  }
}

proof fn remedied_is_right(mask: u64, rules: [Rule], word: u64, place: Size, lane: Size) {
  require place < 8, lane < 64, is_remedied_mask(mask, rules, place, u8.wrap(word >> (8 * place)))
  require has_bit(mask, lane), lane < rules.size
  claim is_remedied_at(rules[lane], word, place)
}

proof fn byte_in_place(word: u64, place: Size) {
  require place < 8
  claim (u64(u8.wrap(word >> (8 * place))) <<% (8 * place))
    == (word & (u64(0xff) <<% (8 * place))) by bits
}

spec fn is_remedied_at(rule: Rule, word: u64, place: Size) -> Bool {
  known = u64(0xff) <<% (8 * place)
  rule.wide_remedy() is some(remedy) and agrees(remedy, word & known, known)
}

proof fn settled_is_kept(rule: Rule, word: u64, known: u64) {
  claim if rule.is_settled_by(word & known, known) { not rule.is_broken_by(word) }

  // Taking the options one at a time keeps the search short.
  prove every option in rule.triggers {
    agrees(option, word & known, known) or not option.holds_in(word)
  }

  prove every option in rule.remedies {
    if (option.mask() & ~known) == 0 { option.holds_in(word & known) == option.holds_in(word) }
  }
}

proof fn remedied_is_kept(rule: Rule, word: u64) {
  require every place in 0..8 { is_remedied_at(rule, word, place) }
  claim not rule.is_broken_by(word)
}

pub proof fn other_bits_are_ignored(rule: Rule, mask: u64, a: u64, b: u64) {
  require rule.looks_only_at(mask)
  claim if (a & mask) == (b & mask) { rule.is_broken_by(a) == rule.is_broken_by(b) }

  if (a & mask) == (b & mask) {
    prove every option in rule.triggers { option.holds_in(a) == option.holds_in(b) } by {
      holds_in_both(option, mask, a, b)
    }

    prove every option in rule.remedies { option.holds_in(a) == option.holds_in(b) } by {
      holds_in_both(option, mask, a, b)
    }
  }
}

proof fn holds_in_both(option: Override, mask: u64, a: u64, b: u64) {
  require (option.mask() & ~mask) == 0, (a & mask) == (b & mask)
  claim option.holds_in(a) == option.holds_in(b)
}
