// Terms that each agree with a word are read back as that word's bits.

part of names

// Whether some terms, each followed by `|`, give just the word's bits under the mask.
spec fn says(meanings: Meanings, text: [u8], word: u64, mask: u64) -> Bool {
  opaque

  if text.size == 0 { return mask == 0 }
  text[text.size - 1] == '|'
    and text[0] > ' '
    and read_terms(meanings, finished(text)) == part_of(word, mask)
    and are_all_true(meanings, finished(text), word)
    and are_short_forms_true(meanings, finished(text), word)
}

// Short forms that are all true of one word can't clash.
spec fn are_short_forms_true(meanings: Meanings, text: [u8], word: u64) -> Bool {
  read_short_forms(meanings, text) is some(short_forms) and short_forms.holds_in(word)
}

spec fn finished(text: [u8]) -> [u8] {
  if text.size == 0 { "0" } else { text[..text.size - 1] }
}

proof fn say_more(
  meanings: Meanings,
  text: [u8],
  word: u64,
  mask: u64,
  term: [u8],
  meaning: Override,
) {
  require says(meanings, text, word, mask), spells(meanings, term, meaning), meaning.holds_in(word)
  claim says(meanings, text + term + "|", word, mask | meaning.mask())

  longer = text + term + "|"
  unfold says(meanings, text, word, mask)
  spelling_is_read(meanings, term, meaning)
  parts_add_up(word, mask, meaning)
  if text.size == 0 {
    prove finished(longer) == term
  } else {
    terms_are_joined(meanings, finished(text), term)
    if read_short_forms(meanings, finished(text)) is some(short_forms) {
      true_short_forms_agree(short_forms, short_form_of(meanings, term), word)
    }
  }
}

proof fn say_field(meanings: Meanings, text: [u8], word: u64, mask: u64, field: Field, form: Form) {
  require says(meanings, text, word, mask), has_safe_names(meanings), field.is_in(meanings)
  claim says(meanings, text + field.text(word, form) + "|", word, mask | field.mask)

  field_is_spelled(meanings, field, word, form)
  say_more(meanings, text, word, mask, field.text(word, form), part_of(word, field.mask))
  prove part_of(word, field.mask).mask() == field.mask
}

spec fn numbers_for(on: u64, off: u64) -> [u8] { number_for(on, false) + number_for(off, true) }

spec fn number_for(bits: u64, negated: Bool) -> [u8] {
  if bits == 0 { "" } else { hex_term(bits, negated) + "|" }
}

proof fn say_numbers(meanings: Meanings, text: [u8], word: u64, mask: u64, on: u64, off: u64) {
  require says(meanings, text, word, mask), (word & on) == on, (word & off) == 0
  claim says(meanings, text + numbers_for(on, off), word, mask | on | off)

  say_number(meanings, text, word, mask, on, false)
  say_number(meanings, text + number_for(on, false), word, mask | on, off, true)
}

proof fn say_number(
  meanings: Meanings,
  text: [u8],
  word: u64,
  mask: u64,
  bits: u64,
  negated: Bool,
) {
  require says(meanings, text, word, mask), (word & bits) == if negated { 0 } else { bits }
  claim says(meanings, text + number_for(bits, negated), word, mask | bits)

  if bits != 0 {
    hex_is_spelled(meanings, bits)
    meaning = if negated { Override(clear: bits) } else { Override(set: bits) }
    say_more(meanings, text, word, mask, hex_term(bits, negated), meaning)
    prove text + hex_term(bits, negated) + "|" == text + number_for(bits, negated)
  }
}

proof fn true_short_forms_agree(a: Override, b: Override, word: u64) {
  require a.holds_in(word), b.holds_in(word)
  claim a.together_with(b) is some(both) and both.holds_in(word)

  // These keep the search short enough for an importer, who doesn't get proofs/found.
  prove ((a.clear | b.clear) & (a.set | b.set)) == 0 by bits
  prove (word & ((a.clear | b.clear) | (a.set | b.set))) == (a.set | b.set) by bits
}

proof fn parts_add_up(word: u64, mask: u64, meaning: Override) {
  require meaning.holds_in(word)
  claim meaning == part_of(word, meaning.mask())
  claim part_of(word, mask).then(meaning) == part_of(word, mask | meaning.mask())
}

proof fn spelling_is_read(meanings: Meanings, term: [u8], meaning: Override) {
  require spells(meanings, term, meaning)
  claim read_terms(meanings, term) == meaning and read_expression(meanings, term) == meaning
  claim is_solid(term) and term.parts('|') == [term]
  claim read_short_forms(meanings, term) == short_form_of(meanings, term)
  claim short_form_of(meanings, term) == meaning or short_form_of(meanings, term) == Override()

  solid_is_trimmed(term)
  one_term_is_read(meanings, term)
}

proof fn terms_are_joined(meanings: Meanings, a: [u8], b: [u8]) {
  decreases a.size
  claim read_terms(meanings, a + "|" + b)
    == in_order(read_terms(meanings, a), read_terms(meanings, b))
  claim read_short_forms(meanings, a + "|" + b)
    == together(read_short_forms(meanings, a), read_short_forms(meanings, b))

  both = a + "|" + b
  if a.find_where(byte => is_separator(byte)) is some(end) {
    split_at_first(meanings, a, end)
    split_at_first(meanings, both, end)
    prove both[..end] == a[..end] and both[end + 1..] == a[end + 1..] + "|" + b
    terms_are_joined(meanings, a[end + 1..], b)
    grouping_does_not_matter(
      short_form_of(meanings, a[..end].trim()),
      read_short_forms(meanings, a[end + 1..]),
      read_short_forms(meanings, b),
    )
  }
}

proof fn all_is_said(meanings: Meanings, text: [u8], word: u64, mask: u64) {
  require says(meanings, text, word, mask)
  claim read_expression(meanings, finished(text)) == part_of(word, mask)
  claim part_of(word, mask).holds_in(word) and part_of(word, mask).mask() == mask
  claim are_all_true(meanings, finished(text), word)
  claim text.size == 0 or (text[text.size - 1] == '|' and finished(text) + "|" == text)

  unfold says(meanings, text, word, mask)
  if text.size == 0 {
    prove read_number("0") == 0 by { unfold read_number("0") }
    number_is_spelled(meanings, "0", 0)
    spelling_is_read(meanings, "0", Override())
  } else {
    prove text.size > 1 by {
      one_term_is_read(meanings, "")
      unfold read_term(meanings, "".bytes.trim())
    }

    not_blank(finished(text), 0)
  }
}

// A text can be ended with numbers for the rest of the bits.
proof fn rest_is_said(meanings: Meanings, text: [u8], word: u64, mask: u64, rest: u64) {
  require says(meanings, text, word, mask)

  spec all = text + numbers_for(rest & word, rest & ~word)
  claim read_expression(meanings, finished(all)) == part_of(word, mask | rest)
  claim all.size == 0 or all[all.size - 1] == '|'

  say_numbers(meanings, text, word, mask, rest & word, rest & ~word)
  prove (mask | (rest & word) | (rest & ~word)) == (mask | rest) by bits
  all_is_said(meanings, all, word, mask | rest)
}

// Each field that has a bit still to say has a bit in `pending`, which has no unnamed ones.
spec fn are_pending(declared: [Field], named: u64, pending: u64, unsaid: u64) -> Bool {
  (pending & ~named) == 0
    and every field in declared { (field.mask & unsaid) == 0 or (field.mask & pending) != 0 }
}

proof fn take_lowest(
  declared: [Field],
  field_of_bit: [u8; 64],
  named: u64,
  pending: u64,
  word: u64,
  covered: u64,
) {
  require are_laid_out(declared, field_of_bit, named), pending != 0
  require are_pending(declared, named, pending, word & ~covered)

  spec bit = pending.trailing_zeros()
  spec mask = declared[field_of_bit[bit]].mask
  spec rest = pending & (pending - 1)
  claim has_bit(named, bit) and field_of_bit[bit] < declared.size and has_bit(mask, bit)
  claim are_pending(declared, named, rest, word & ~(covered | mask))
  claim are_pending(declared, named, rest & ~mask, word & ~(covered | mask))

  lowest_bit(pending)
  bit_of_both(pending, named, pending.trailing_zeros())
  own = declared[field_of_bit[pending.trailing_zeros()]].mask
  prove (pending & (pending - 1) & ~own) == (pending & ~own) by bits
  others_stay_pending(declared, named, own, pending, pending & (pending - 1), word, covered)
  others_stay_pending(declared, named, own, pending, pending & (pending - 1) & ~own, word, covered)
}

// Once a field is said, any of its bits can be dropped from `pending`. This is kept apart from the
// layout, so that the search is short enough for an importer, who doesn't get proofs/found.
proof fn others_stay_pending(
  declared: [Field],
  named: u64,
  own: u64,
  pending: u64,
  rest: u64,
  word: u64,
  covered: u64,
) {
  require every field in declared { field.mask == own or (field.mask & own) == 0 }
  require (rest & ~own) == (pending & ~own), (rest & ~named) == 0
  require are_pending(declared, named, pending, word & ~covered)
  claim are_pending(declared, named, rest, word & ~(covered | own))

  // Each field is either the one that was said, or has all the bits that it had.
  prove every field in declared {
    (field.mask & (word & ~(covered | own))) == 0 or (field.mask & rest) != 0
  } by {
    stays_pending(field.mask, own, pending, rest, word, covered)
  }
}

proof fn stays_pending(mask: u64, own: u64, pending: u64, rest: u64, word: u64, covered: u64) {
  require mask == own or (mask & own) == 0, (rest & ~own) == (pending & ~own)
  require (mask & (word & ~covered)) == 0 or (mask & pending) != 0
  claim (mask & (word & ~(covered | own))) == 0 or (mask & rest) != 0 by bits
}
