// A name gets the meaning that it's declared with, and no later declaration changes that.

part of names

pub spec fn Names.keeps_all_of(self, earlier: Names) -> Bool {
  extends(@meanings, earlier.meanings)
    and (earlier.aliases.is_empty() or identical(@fields, earlier.fields))
    and every alias in earlier.aliases {
      any kept in @aliases { kept.name == alias.name }
    }
}

spec fn has_values(mode: Mode, values: [(Text, u64)]) -> Bool {
  every value in values {
    is_valid_name(value.0)
      and mode.bits_of.get(value.0) is some(bits)
      and fields.spread(value.1, mode.mask) == bits
  }
}

proof fn switch_is_read(known: Names, name: Text) {
  claim if known.meanings.get(name) is some(:switch(on, off)) {
    known.reading(name) == on and known.reading("-" + name) == off
  }

  if known.meanings.get(name) is some(:switch(on, off)) {
    name_is_spelled(known.meanings, name)
    spelling_is_read(known.meanings, name, on)
    minus_is_read(known.meanings, name)
  }
}

proof fn minus_is_read(meanings: Meanings, name: [u8]) {
  require is_safe_name(name)
  claim read_expression(meanings, "-" + name) == read_name(meanings, name, true)

  unfold is_safe_name(name)
  solid_is_trimmed(name)
  solid_is_trimmed("-" + name)
  one_term_is_read(meanings, "-" + name)
  prove ("-" + name)[1..] == name
}

pub spec fn Names.has_settings(self, holders: Holders) -> Bool {
  every name, holder in holders {
    if holder is :value(setting) and is_valid_name(name) {
      @meanings.get(name) is some(:value(own)) and own == setting
    }
  }
}

// The long form is read as the declared number, and the name as its setting if it has one.
pub spec fn Names.reads_value(
  self,
  holders: Holders,
  mode: Text,
  mask: u64,
  value: (Text, u64),
) -> Bool {
  @reading(mode + "=" + value.0) == setting_of(mask, value.1)
    and if holders.get(value.0) is some(:value(setting)) { @has_value(value.0, setting) }
}

pub proof fn values_are_read(
  known: Names,
  holders: Holders,
  mode: Text,
  mask: u64,
  values: [(Text, u64)],
) {
  require known.has_settings(holders), known.has_mode(mode, mask, values)
  claim every value in values { known.reads_value(holders, mode, mask, value) } by {
    unfold known.has_mode(mode, mask, values)
    prove is_valid_name(value.0)
    minus_is_read(known.meanings, value.0)
    plus_is_read(known.meanings, value.0)
  }
}

pub spec fn setting_of(mask: u64, number: u64) -> Override? {
  Override(clear: mask, set: try fields.spread(number, mask))
}

proof fn plus_is_read(meanings: Meanings, name: [u8]) {
  require is_safe_name(name)
  claim read_expression(meanings, name) == read_name(meanings, name, false)
  claim read_expression(meanings, "+" + name) == read_name(meanings, name, false)

  unfold is_safe_name(name)
  solid_is_trimmed(name)
  one_term_is_read(meanings, name)
  one_term_is_read(meanings, "+" + name)
}

proof fn mode_is_read(known: Names, name: Text, mask: u64, values: [(Text, u64)]) {
  require known.meanings.get(name) is some(:mode(mode))
    and mode.mask == mask
    and has_values(mode.value, values)
  claim known.has_mode(name, mask, values)

  name_is_spelled(known.meanings, name)
  spelling_is_read(known.meanings, "-" + name, Override(clear: mask))
  prove every value in values { known.gives_mode(name + "=" + value.0, mask, value.1) } by {
    prove is_safe_name(value.0)
    unfold is_safe_name(value.0)
    setting_is_read(known.meanings, name, value.0)
  }

  prove every number: u64 {
    if fields.spread(number, mask) is not none {
      known.gives_mode(name + "=" + decimal(number), mask, number)
    }
  } by {
    decimal_is_read(number)
    number_is_solid(decimal(number))
    setting_is_read(known.meanings, name, decimal(number))
  }

  unfold known.has_mode(name, mask, values)
}

proof fn setting_is_read(meanings: Meanings, name: [u8], value: [u8]) {
  require is_safe_name(name), is_solid(value)
  claim if read_setting(meanings, name, value) is some(meaning) {
    read_expression(meanings, name + "=" + value) == meaning
  }

  setting_is_spelled(meanings, name, value)
  if read_setting(meanings, name, value) is some(meaning) {
    spelling_is_read(meanings, name + "=" + value, meaning)
  }
}

proof fn terms_keep_their_meaning(earlier: Meanings, later: Meanings, text: [u8]) {
  require extends(later, earlier)
  decreases text.size
  claim if read_terms(earlier, text) is some(meaning) { read_terms(later, text) == meaning }
  claim if read_terms(earlier, text) is not none {
    read_short_forms(later, text) == read_short_forms(earlier, text)
  }

  if text.find_where(byte => is_separator(byte)) is some(end) {
    split_at_first(earlier, text, end)
    split_at_first(later, text, end)
    term_keeps_its_meaning(earlier, later, text[..end].trim())
    terms_keep_their_meaning(earlier, later, text[end + 1..])
  } else {
    one_term_is_read(earlier, text)
    one_term_is_read(later, text)
    term_keeps_its_meaning(earlier, later, text.trim())
  }
}

proof fn reading_is_kept(earlier: Names, later: Names, text: [u8]) {
  require later.keeps_all_of(earlier)
  claim if earlier.reading(text) is some(meaning) { later.reading(text) == meaning }

  terms_keep_their_meaning(earlier.meanings, later.meanings, text)
}

// Each promise is about how some texts are read, so it's kept by keeping those readings.
pub proof fn flag_is_kept(earlier: Names, later: Names, name: Text, mask: u64) {
  require later.keeps_all_of(earlier), earlier.has_flag(name, mask)
  claim later.has_flag(name, mask)

  reading_is_kept(earlier, later, name)
  reading_is_kept(earlier, later, "-" + name)
}

pub proof fn mode_is_kept(
  earlier: Names,
  later: Names,
  name: Text,
  mask: u64,
  values: [(Text, u64)],
) {
  require later.keeps_all_of(earlier), earlier.has_mode(name, mask, values)
  claim later.has_mode(name, mask, values)

  unfold earlier.has_mode(name, mask, values)
  reading_is_kept(earlier, later, "-" + name)
  prove every value in values { later.gives_mode(name + "=" + value.0, mask, value.1) } by {
    reading_is_kept(earlier, later, name + "=" + value.0)
  }

  prove every number: u64 {
    if fields.spread(number, mask) is not none {
      later.gives_mode(name + "=" + decimal(number), mask, number)
    }
  } by {
    reading_is_kept(earlier, later, name + "=" + decimal(number))
  }

  unfold later.has_mode(name, mask, values)
}

pub proof fn alias_is_kept(earlier: Names, later: Names, name: Text, expression: Text) {
  require later.keeps_all_of(earlier), earlier.has_alias(name, expression)
  claim later.has_alias(name, expression)

  reading_is_kept(earlier, later, name)
  reading_is_kept(earlier, later, expression)

  // A refusal is kept too, since the name is taken.
  unfold earlier.has_alias(name, expression)
  minus_is_read(earlier.meanings, name)
  minus_is_read(later.meanings, name)
}

proof fn all_is_turned_on(on: Override, declared: [Field], turned_on: u64) {
  require on.set != 0, every bit in 0..64 { has_bit(turned_on, bit) == turns_on(on, declared, bit) }
  claim opposite_of(on, declared)
    == if turned_on == on.mask() { Override(clear: turned_on) } else { none }

  prove (turned_on == on.mask())
    == every bit in 0..64 { has_bit(turned_on, bit) == has_bit(on.mask(), bit) } by bits
}

pub proof fn alias_is_undone(known: Names, name: Text, expression: Text) {
  require known.has_alias(name, expression)
  claim if known.reading(name) is some(on) and known.reading("-" + name) is some(off) {
    off.clear != 0
      and (every word: u64 { not on.holds_in(off.apply(word)) })
      and off == Override(clear: on.mask())
  }

  if known.reading(name) is some(on) and known.reading("-" + name) is some(off) {
    unfold known.has_alias(name, expression)
    off_undoes_on(off, on)
  }
}

proof fn off_undoes_on(off: Override, on: Override) {
  require off == Override(clear: on.mask()), on.set != 0
  claim off.clear != 0 and every word: u64 { not on.holds_in(off.apply(word)) }
}
