// Spreading a number over a mask and gathering it back undo each other.

part of fields

// Whatever the other bits of the word are, a field gives back the number that was put there.
pub proof fn extract_undoes_deposit(number: u64, mask: u64, word: u64) {
  claim if deposit(number, mask) == (word & mask) { extract(word, mask) == number }

  gathers_back(number, mask, word)
}

// So a field's number always fits it.
pub proof fn deposit_undoes_extract(word: u64, mask: u64) {
  claim deposit(extract(word, mask), mask) == (word & mask)

  spreads_back(word, mask)
}

pub proof fn gathers_back(number: u64, mask: u64, word: u64) {
  decreases mask
  claim if spread(number, mask) is some(bits) {
    (bits & ~mask) == 0 and (bits != (word & mask) or gathered(word, mask) == number)
  }

  if mask != 0 and number != 0 {
    later_places = mask & (mask - 1)
    lowest = mask ^ later_places
    gathers_back(number / 2, later_places, word)
    if spread(number / 2, later_places) is some(later) {
      prove if (later | lowest) == (word & mask) {
        later == (word & later_places) and (word & lowest) != 0
      } by bits

      prove if later == (word & mask) {
        later == (word & later_places) and (word & lowest) == 0
      } by bits
    }
  }
}

pub proof fn spreads_back(word: u64, mask: u64) {
  decreases mask
  claim spread(gathered(word, mask), mask) == (word & mask)

  if (word & mask) != 0 {
    later_places = mask & (mask - 1)
    lowest = mask ^ later_places
    spreads_back(word, later_places)
    prove gathered(word, mask) / 2 == gathered(word, later_places)
    prove (gathered(word, mask) % 2 == 1) == ((word & lowest) != 0)
    prove (word & mask)
      == ((word & later_places) | (if (word & lowest) != 0 { lowest } else { 0 })) by bits
  }
}

pub proof fn only_the_mask_matters(a: u64, b: u64, mask: u64) {
  require (a & mask) == (b & mask)
  decreases mask
  claim gathered(a, mask) == gathered(b, mask)

  if mask != 0 {
    later_places = mask & (mask - 1)
    prove (a & (mask ^ later_places)) == (b & (mask ^ later_places)) by bits
    only_the_mask_matters(a, b, later_places)
  }
}
