// Lemmas about how expressions are read.

part of names

proof fn number_is_solid(text: [u8]) {
  claim if read_number(text) is not none {
    is_solid(text) and not text.has('=') and '0' <= text[0] <= '9'
  }
}

proof fn solid_is_trimmed(text: [u8]) {
  claim if is_solid(text) { text.trim() == text }
}

spec fn ends_term(text: [u8], at: Int) -> Bool {
  at == text.size or (0 <= at < text.size and is_separator(text[at]))
}

spec fn starts_term(text: [u8], at: Int) -> Bool { at == 0 or ends_term(text, at - 1) }

spec fn is_one_term(text: [u8], from: Int, to: Int) -> Bool {
  0 <= from <= to <= text.size
    and starts_term(text, from)
    and ends_term(text, to)
    and every at in from..to { not is_separator(text[at]) }
}

// The meaning of one of an expression's terms. It may only be blank if it's all there is.
spec fn read_at(meanings: Meanings, text: [u8], from: Int, to: Int) -> Override? {
  require 0 <= from <= to <= text.size

  term = text[from..to].trim()
  if term.size == 0 and to - from == text.size { Override() } else { read_term(meanings, term) }
}

spec fn short_form_at(meanings: Meanings, text: [u8], from: Int, to: Int) -> Override {
  require 0 <= from <= to <= text.size

  short_form_of(meanings, text[from..to].trim())
}

// The meaning of the terms from here on, if their short forms don't clash.
spec fn read_from(meanings: Meanings, text: [u8], at: Int) -> Override? {
  if at <= 0 {
    if text.trim().size == 0 { Override() } else { read_terms(meanings, text) }
  } else if at > text.size {
    Override()
  } else {
    read_terms(meanings, text[at..])
  }
}

spec fn short_forms_from(meanings: Meanings, text: [u8], at: Int) -> Override? {
  if 0 <= at <= text.size { read_short_forms(meanings, text[at..]) } else { Override() }
}

// Whether `folded` stands for the terms before this position, and `short_forms` for their short
// forms.
spec fn is_read_up_to(
  meanings: Meanings,
  text: [u8],
  at: Int,
  folded: Override,
  short_forms: Override,
) -> Bool {
  starts_term(text, at)
    and read_from(meanings, text, 0) == in_order(folded, read_from(meanings, text, at))
    and read_short_forms(meanings, text)
      == together(short_forms, short_forms_from(meanings, text, at))
}

proof fn read_one_more(
  meanings: Meanings,
  text: [u8],
  folded: Override,
  short_forms: Override,
  from: Int,
  to: Int,
) {
  require is_one_term(text, from, to), is_read_up_to(meanings, text, from, folded, short_forms)
  claim if read_at(meanings, text, from, to) is some(meaning)
      and short_forms.together_with(short_form_at(meanings, text, from, to)) is some(more) {
    is_read_up_to(meanings, text, to + 1, folded.then(meaning), more)
  } else {
    read_expression(meanings, text) is none
  }

  read_first_term(meanings, text, from, to)
  read_first_short_form(meanings, text, from, to)
  order_is_all_that_matters(
    folded,
    read_at(meanings, text, from, to),
    read_from(meanings, text, to + 1),
  )
  grouping_does_not_matter(
    short_forms,
    short_form_at(meanings, text, from, to),
    short_forms_from(meanings, text, to + 1),
  )
}

proof fn read_first_short_form(meanings: Meanings, text: [u8], from: Int, to: Int) {
  require is_one_term(text, from, to)
  claim short_forms_from(meanings, text, from)
    == together(short_form_at(meanings, text, from, to), short_forms_from(meanings, text, to + 1))

  if to == text.size { one_term_is_read(meanings, text[from..]) }
}

proof fn read_first_term(meanings: Meanings, text: [u8], from: Int, to: Int) {
  require is_one_term(text, from, to)
  claim read_from(meanings, text, from)
    == in_order(read_at(meanings, text, from, to), read_from(meanings, text, to + 1))

  if to < text.size {
    not_blank(text, to)
  } else {
    one_term_is_read(meanings, text[from..])
    prove text[from..] == text[from..to]
  }
}

proof fn not_blank(text: [u8], at: Int) {
  require 0 <= at < text.size, text[at] > ' '
  claim text.trim().size > 0
}

proof fn one_term_is_read(meanings: Meanings, text: [u8]) {
  require every byte in text { not is_separator(byte) }
  claim read_terms(meanings, text) == read_term(meanings, text.trim())
  claim read_short_forms(meanings, text) == short_form_of(meanings, text.trim())
}

proof fn split_at_first(meanings: Meanings, text: [u8], end: Int) {
  require 0 <= end < text.size,
    is_separator(text[end]),
    every at in 0..end { not is_separator(text[at]) }
  claim read_terms(meanings, text)
    == in_order(read_term(meanings, text[..end].trim()), read_terms(meanings, text[end + 1..]))
  claim read_short_forms(meanings, text) == together(
    short_form_of(meanings, text[..end].trim()),
    read_short_forms(meanings, text[end + 1..]),
  )
}

proof fn order_is_all_that_matters(a: Override?, b: Override?, c: Override?) {
  claim in_order(in_order(a, b), c) == in_order(a, in_order(b, c))
}

proof fn grouping_does_not_matter(a: Override?, b: Override?, c: Override?) {
  claim together(together(a, b), c) == together(a, together(b, c))
}

// What the window trims from a term doesn't change its meaning.
proof fn padding_is_ignored(
  meanings: Meanings,
  padded: [u8],
  start: Int,
  size: Int,
  meaning: Override,
) {
  require window.is_padded(padded, start, size),
    spells(meanings, padded[start..start + size], meaning)
  claim padded.trim().size > 0 and read_term(meanings, padded.trim()) == meaning
  claim short_form_of(meanings, padded.trim())
    == short_form_of(meanings, padded[start..start + size])

  term = padded[start..start + size]
  prove term[0] == padded[start] and term[size - 1] == padded[start + size - 1]
}

spec fn includes(whole: Override, part: Override) -> Bool {
  (part.clear & ~whole.clear) == 0 and (part.set & ~whole.set) == 0
}

// What an expression's short forms ask for includes the setting of each value that it mentions.
proof fn mention_is_asked_for(meanings: Meanings, text: [u8], name: Text, setting: Override) {
  require mentions(text, name), is_safe_name(name), is_short_form_of(meanings, name, setting)
  decreases text.size
  claim if read_short_forms(meanings, text) is some(short_forms) { includes(short_forms, setting) }

  unfold mentions(text, name)
  if text.find_where(byte => is_separator(byte)) is some(end) {
    split_at_first(meanings, text, end)
    if mentions(text[end + 1..], name) {
      mention_is_asked_for(meanings, text[end + 1..], name, setting)
    } else {
      prove short_form_of(meanings, text[..end].trim()) == setting
    }
  } else {
    prove short_form_of(meanings, text.trim()) == setting
  }
}

// A value's name is refused wherever it stands, if several modes have it.
proof fn ambiguous_is_refused(meanings: Meanings, text: [u8], name: Text) {
  require mentions(text, name), is_safe_name(name), meanings.get(name) is some(:value(none))
  decreases text.size
  claim read_terms(meanings, text) is none

  unfold mentions(text, name)
  if text.find_where(byte => is_separator(byte)) is some(end) {
    if mentions(text[end + 1..], name) { ambiguous_is_refused(meanings, text[end + 1..], name) }
  }
}

// If the expression is accepted, then the name has a setting, which its short forms ask for.
pub spec fn Names.asks_for(self, text: [u8], setting: Override?) -> Bool {
  setting is some(own)
    and read_short_forms(@meanings, text) is some(short_forms)
    and includes(short_forms, own)
}

pub proof fn value_is_asked_for(known: Names, text: [u8], name: Text, setting: Override?) {
  require known.has_value(name, setting), mentions(text, name), known.reading(text) is not none
  claim known.asks_for(text, setting)

  if setting is some(own) {
    mention_is_asked_for(known.meanings, text, name, own)
  } else {
    ambiguous_is_refused(known.meanings, text, name)
  }
}

pub proof fn asked_values_are_equal(known: Names, text: [u8], mask: u64, a: u64, b: u64) {
  require known.asks_for(text, setting_of(mask, a)), known.asks_for(text, setting_of(mask, b))
  claim a == b

  if read_short_forms(known.meanings, text) is some(short_forms) {
    value_is_gathered(short_forms, mask, a)
    value_is_gathered(short_forms, mask, b)
  }
}

proof fn value_is_gathered(short_forms: Override, mask: u64, number: u64) {
  require setting_of(mask, number) is some(own) and includes(short_forms, own)
  claim fields.gathered(short_forms.set, mask) == number

  fields.gathers_back(number, mask, short_forms.set)
  if fields.spread(number, mask) is some(bits) { prove (short_forms.set & mask) == bits by bits }
}

proof fn check_one_more(scope: Scope, text: [u8], from: Int, to: Int) {
  require is_one_term(text, from, to)
  claim every name, _ in scope.holders {
    mentions(text[from..], name)
      == (name_in(text[from..to].trim()) == name
        or (to < text.size and mentions(text[to + 1..], name)))
  }
}

// These are the term's sign, its name and any value, as `read_term` finds them.
spec fn is_split_into(term: [u8], is_off: Bool, name: Str, value: Str?) -> Bool {
  (before, after) = term[Int(term.size > 0 and (term[0] == '-' or term[0] == '+'))..].cut('=')
  is_off == (term.size > 0 and term[0] == '-') and name == before.trim() and match after {
    some(text) => value is some(own) and own == text
    none => value is none
  }
}
