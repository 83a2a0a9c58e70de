// Lemmas about how expressions are read.

part of names

proof fn number_is_solid(text: [u8]) {
  claim if read_number(text) is not none {
    is_solid(text) and not text.has('=') and '0' <= text[0] <= '9'
  }
}

proof fn solid_is_trimmed(text: [u8]) {
  claim if is_solid(text) { text.trim() == text }
}

spec fn ends_term(text: [u8], at: Int) -> Bool {
  at == text.size or (0 <= at < text.size and is_separator(text[at]))
}

spec fn starts_term(text: [u8], at: Int) -> Bool { at == 0 or ends_term(text, at - 1) }

spec fn is_one_term(text: [u8], from: Int, to: Int) -> Bool {
  0 <= from <= to <= text.size
    and starts_term(text, from)
    and ends_term(text, to)
    and every at in from..to { not is_separator(text[at]) }
}

// The meaning of one of an expression's terms. It may only be blank if it's all there is.
spec fn read_at(meanings: Meanings, text: [u8], from: Int, to: Int) -> Override? {
  require 0 <= from <= to <= text.size

  term = text[from..to].trim()
  if term.size == 0 and to - from == text.size { Override() } else { read_term(meanings, term) }
}

// The meaning of the terms from here on.
spec fn read_from(meanings: Meanings, text: [u8], at: Int) -> Override? {
  if at <= 0 {
    read_expression(meanings, text)
  } else if at > text.size {
    Override()
  } else {
    read_terms(meanings, text[at..])
  }
}

// Whether `folded` stands for the terms before this position.
spec fn is_read_up_to(meanings: Meanings, text: [u8], at: Int, folded: Override) -> Bool {
  starts_term(text, at)
    and read_expression(meanings, text) == in_order(folded, read_from(meanings, text, at))
}

proof fn read_one_more(meanings: Meanings, text: [u8], folded: Override, from: Int, to: Int) {
  require is_one_term(text, from, to), is_read_up_to(meanings, text, from, folded)
  claim match read_at(meanings, text, from, to) {
    some(meaning) => is_read_up_to(meanings, text, to + 1, folded.then(meaning))
    none => read_expression(meanings, text) is none
  }

  read_first_term(meanings, text, from, to)
  order_is_all_that_matters(
    folded,
    read_at(meanings, text, from, to),
    read_from(meanings, text, to + 1),
  )
}

proof fn read_first_term(meanings: Meanings, text: [u8], from: Int, to: Int) {
  require is_one_term(text, from, to)
  claim read_from(meanings, text, from)
    == in_order(read_at(meanings, text, from, to), read_from(meanings, text, to + 1))

  if to < text.size {
    not_blank(text, to)
  } else {
    one_term_is_read(meanings, text[from..])
    prove text[from..] == text[from..to]
  }
}

proof fn not_blank(text: [u8], at: Int) {
  require 0 <= at < text.size, text[at] > ' '
  claim text.trim().size > 0
}

proof fn one_term_is_read(meanings: Meanings, text: [u8]) {
  require every byte in text { not is_separator(byte) }
  claim read_terms(meanings, text) == read_term(meanings, text.trim())
}

proof fn split_at_first(meanings: Meanings, text: [u8], end: Int) {
  require 0 <= end < text.size,
    is_separator(text[end]),
    every at in 0..end { not is_separator(text[at]) }
  claim read_terms(meanings, text)
    == in_order(read_term(meanings, text[..end].trim()), read_terms(meanings, text[end + 1..]))
}

proof fn order_is_all_that_matters(a: Override?, b: Override?, c: Override?) {
  claim in_order(in_order(a, b), c) == in_order(a, in_order(b, c))
}

// What the window trims from a term doesn't change its meaning.
proof fn padding_is_ignored(
  meanings: Meanings,
  padded: [u8],
  start: Int,
  size: Int,
  meaning: Override,
) {
  require window.is_padded(padded, start, size),
    spells(meanings, padded[start..start + size], meaning)
  claim padded.trim().size > 0 and read_term(meanings, padded.trim()) == meaning

  term = padded[start..start + size]
  prove term[0] == padded[start] and term[size - 1] == padded[start + size - 1]
}
