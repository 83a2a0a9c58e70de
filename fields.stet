// Moves a number into and out of a field of a word. The field's bits needn't be next to each other.

must not panic

// Spreads a number's bits over the mask, from the lowest up. Returns none if it doesn't fit.
pub fn deposit(number: u64, mask: u64) -> u64? {
  claim if result is some(bits) { (bits & ~mask) == 0 }

  var bits: u64 = 0, digits = number, places = mask
  while digits != 0 {
    invariant ((bits | places) & ~mask) == 0
    decreases digits

    if places == 0 { return none }
    later_places = places & (places - 1)
    if (digits & 1) == 1 { bits |= places ^ later_places }
    places = later_places
    digits >>= 1
  }

  bits
}
