// Where a mode's number goes in a word, in the words that the claims use.

part of fields

// The number's lowest bit goes in the mask's lowest place, and the rest go in the later ones.
pub spec fn spread(number: Int, mask: u64) -> u64? {
  decreases mask

  if number == 0 { return 0 }
  if mask == 0 { return none }
  later_places = mask & (mask - 1)
  later = try spread(number / 2, later_places)
  if number % 2 == 1 { later | (mask ^ later_places) } else { later }
}

pub spec fn gathered(word: u64, mask: u64) -> Int {
  decreases mask
  claim 0 <= result < 1 << (64 - mask.trailing_zeros())
  claim (result == 0) == ((word & mask) == 0)

  if mask == 0 { return 0 }
  later_places = mask & (mask - 1)
  prove later_places.trailing_zeros() > mask.trailing_zeros() by bits
  2 * gathered(word, later_places) + Int((word & (mask ^ later_places)) != 0)
}
