// A number that's written in hex has its digits in place, and reads back as itself.

part of line

proof fn digit_is_in_place(bits: u64, count: Int, k: Int) {
  require 0 <= k < count <= 16
  claim (((bits <<% (64 - 4 * count)) >> (60 - 4 * k)) & 15)
    == ((bits >> (4 * (count - 1 - k))) & 15)
}

pub proof fn hex_reads_back(bits: u64) {
  claim every digit in hex(bits) { digit_of(digit) < 16 }
  claim value_of_digits(hex(bits), 16) == bits

  digits_add_up(hex(bits), bits)
}

proof fn digits_add_up(digits: [u8], bits: u64) {
  require digits.size <= 16, digits.size == 16 or bits >> (4 * digits.size) == 0
  require every k in 0..digits.size {
    digit_of(digits[k]) == ((bits >> (4 * (digits.size - 1 - k))) & 15)
  }

  decreases digits.size
  claim value_of_digits(digits, 16) == bits

  count = digits.size
  if count > 0 { digits_add_up(digits[..count - 1], bits >> 4) }
}
