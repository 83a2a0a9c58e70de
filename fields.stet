// Moves a number into and out of a field of a word. The field's bits needn't be next to each other.

must not panic

// Spreads a number's bits over the mask, from the lowest up. Returns none if it doesn't fit.
pub fn deposit(number: u64, mask: u64) -> u64? {
  claim if result is some(bits) { (bits & ~mask) == 0 }

  var bits: u64 = 0, digits = number, places = mask
  while digits != 0 {
    decreases digits

    if places == 0 { return none }
    later_places = places & (places - 1)
    if (digits & 1) == 1 { bits |= places ^ later_places }
    places = later_places
    digits >>= 1
  }

  bits
}

// Gathers the word's bits under the mask into a number, which undoes `deposit`.
pub fn extract(word: u64, mask: u64) -> u64 {
  var number: u64 = 0, digit: u64 = 1, places = mask
  while (word & places) != 0 {
    decreases places

    later_places = places & (places - 1)
    if (word & (places ^ later_places)) != 0 { number |= digit }
    places = later_places
    digit <<%= 1
  }

  number
}
