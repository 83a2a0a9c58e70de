// Each term that the package writes is read back with the meaning that it was written for.

part of names

spec fn are_spelled(meanings: Meanings, spelled: [Term]) -> Bool {
  every term in spelled { is_spelled(meanings, term) }
}

spec fn is_spelled(meanings: Meanings, term: Term) -> Bool {
  term.size == 0
    or (spells(meanings, term.text(), term.meaning)
      and term.short_form == short_form_of(meanings, term.text()))
}

spec fn are_declared(meanings: Meanings, declared: [Field]) -> Bool {
  every field in declared { field.is_in(meanings) }
}

spec fn Field.is_in(self, meanings: Meanings) -> Bool {
  meanings.get(@name) is some(meaning) and @has_meaning(meaning) and @has_values_in(meanings)
}

// Each short form that it would print is read as the value that it's printed for.
spec fn Field.has_values_in(self, meanings: Meanings) -> Bool {
  value_names = @value_names else return true
  every bits, name in value_names.value {
    if name.is_short_form {
      is_short_form_of(meanings, name.text, Override(clear: @mask, set: bits))
    }
  }
}

// Whether printing's record of a field agrees with parsing's.
spec fn Field.has_meaning(self, meaning: Meaning) -> Bool {
  match meaning {
    :switch(on, off) => @value_names is none
      and @mask.is_power_of_two()
      and on == Override(set: @mask)
      and off == Override(clear: @mask)
    :mode(mode) => mode.mask == @mask
      and has_safe_values(mode.bits_of)
      and @value_names is some(value_names)
      and every bits, name in value_names.value { mode.bits_of.get(name.text) == bits }
    :value(_) => false
  }
}

// Every earlier name still has its meaning.
spec fn extends(later: Meanings, earlier: Meanings) -> Bool {
  every name, meaning in earlier { later.get(name) is some(kept) and identical(kept, meaning) }
}

proof fn term_keeps_its_meaning(earlier: Meanings, later: Meanings, term: [u8]) {
  require extends(later, earlier)
  claim if read_term(earlier, term) is some(meaning) { read_term(later, term) == meaning }
  claim if read_term(earlier, term) is not none {
    short_form_of(later, term) == short_form_of(earlier, term)
  }
}

proof fn new_name_keeps_the_rest(
  earlier: Meanings,
  later: Meanings,
  declared: [Field],
  aliases: [Alias],
  spelled: [Term],
) {
  require extends(later, earlier), are_declared(earlier, declared), are_spelled(earlier, spelled)
  require are_known(earlier, aliases)
  claim are_known(later, aliases)
  claim are_declared(later, declared)
  claim are_spelled(later, spelled)

  prove every term in spelled { is_spelled(later, term) } by {
    term_keeps_its_meaning(earlier, later, term.text())
  }
}

proof fn name_is_spelled(meanings: Meanings, name: [u8]) {
  require is_safe_name(name)
  claim if read_name(meanings, name, false) is some(on) { spells(meanings, name, on) }
  claim if read_name(meanings, name, true) is some(off) { spells(meanings, "-" + name, off) }
  claim read_number(name) is none
  claim name_in(name) == name and name_in("-" + name) == name

  unfold is_safe_name(name)
  solid_is_trimmed(name)
  prove ("-" + name)[1..] == name
}

// Only a value's name is a short form.
proof fn name_is_no_short_form(meanings: Meanings, name: Text) {
  require is_safe_name(name), meanings.get(name) is not some(:value(_))
  claim short_form_of(meanings, name) == Override()
    and short_form_of(meanings, "-" + name) == Override()

  name_is_spelled(meanings, name)
}

// A field's term is a short form just when it's the value's name by itself.
proof fn short_form_is_marked(meanings: Meanings, field: Field, word: u64, form: Form, text: Text) {
  require has_safe_names(meanings), field.is_in(meanings), text == field.text(word, form)
  require text.size <= Size.max_items()

  spec setting = part_of(word, field.mask)
  claim short_form_of(meanings, text)
    == if is_short_form_of(meanings, text, setting) { setting } else { Override() }

  field_is_spelled(meanings, field, word, form)
  spelling_is_read(meanings, text, setting)
  if meanings.has(text) {
    name_is_spelled(meanings, text)
  } else {
    unfold spells(meanings, text, setting)
    solid_is_trimmed(text)
  }
}

proof fn setting_is_spelled(meanings: Meanings, name: [u8], value: [u8]) {
  require is_safe_name(name), is_solid(value)
  claim if read_setting(meanings, name, value) is some(meaning) {
    spells(meanings, name + "=" + value, meaning)
  }

  term = name + "=" + value
  solid_is_trimmed(name)
  prove term.find('=') == name.size
}

proof fn decimal_is_read(number: Int) {
  require 0 <= number < 1 << 64
  claim read_number(decimal(number)) == u64(number)
}

proof fn field_is_spelled(meanings: Meanings, field: Field, word: u64, form: Form) {
  require has_safe_names(meanings), field.is_in(meanings)
  claim spells(meanings, field.text(word, form), part_of(word, field.mask))

  unfold field.text(word, form)
  if field.value_names is some(value_names) {
    if value_names.get(word & field.mask) is some(value) {
      prove is_safe_name(value.text)
      setting_is_spelled(meanings, field.name, value.text)
      name_is_spelled(meanings, value.text)
    } else {
      number = fields.gathered(word, field.mask)
      decimal_is_read(number)
      number_is_solid(decimal(number))
      fields.spreads_back(word, field.mask)
      setting_is_spelled(meanings, field.name, decimal(number))
    }
  } else {
    prove (word & field.mask) == 0 or (word & field.mask) == field.mask by bits
    name_is_spelled(meanings, field.name)
  }
}

proof fn number_is_spelled(meanings: Meanings, text: [u8], bits: u64) {
  require read_number(text) == bits
  claim spells(meanings, text, Override(set: bits))
  claim spells(meanings, "-" + text, Override(clear: bits))

  number_is_solid(text)
  solid_is_trimmed(text)
  prove ("-" + text)[1..] == text
}

proof fn hex_is_spelled(meanings: Meanings, bits: u64) {
  require bits != 0
  claim spells(meanings, hex_term(bits, false), Override(set: bits))
  claim spells(meanings, hex_term(bits, true), Override(clear: bits))

  text = hex_term(bits, false)
  hex_reads_back(bits)
  number_is_spelled(meanings, text, bits)
}
