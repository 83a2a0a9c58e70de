// Moves a number into and out of a field of a word. The field's bits needn't be next to each other.

must not panic

part promises/fields, proofs/spreading

// Spreads a number's bits over the mask, from the lowest up. Returns none if it doesn't fit.
pub fn deposit(number: u64, mask: u64) -> u64? {
  claim if result is some(bits) { (bits & ~mask) == 0 }
  claim result == spread(number, mask)

  var bits: u64 = 0, digits = number, places = mask
  while digits != 0 {
    invariant match spread(digits, places) {
      some(later) => spread(number, mask) == (bits | later)
      none => spread(number, mask) is none
    }

    decreases digits

    if places == 0 { return none }
    later_places = places & (places - 1)
    if (digits & 1) == 1 { bits |= places ^ later_places }
    places = later_places
    digits >>= 1
  }

  bits
}

// Gathers the word's bits under the mask into a number, which undoes `deposit`.
pub fn extract(word: u64, mask: u64) -> u64 {
  claim result == gathered(word, mask)

  var number: u64 = 0, digit: u64 = 1, places = mask
  while (word & places) != 0 {
    invariant number + digit * gathered(word, places) == gathered(word, mask)
    invariant (word & places) == 0 or (digit.is_power_of_two() and number < digit)
    decreases places

    later_places = places & (places - 1)
    prove (number | digit) == number + digit by bits
    prove digit == 1 << 63 or (digit <<% 1).is_power_of_two() by bits
    if (word & (places ^ later_places)) != 0 { number |= digit }
    places = later_places
    digit <<%= 1
  }

  number
}
