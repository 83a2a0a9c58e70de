// Lemmas about how expressions are read.

part of names

proof fn number_is_solid(text: [u8]) {
  claim if read_number(text) is not none {
    is_solid(text) and not text.has('=') and '0' <= text[0] <= '9'
  }

  unfold read_number(text)
}

proof fn solid_is_trimmed(text: [u8]) {
  claim if is_solid(text) { text.trim() == text }
}
