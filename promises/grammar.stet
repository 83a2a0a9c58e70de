// What an expression means, put as plainly as possible. It's only for claims: parsing is proved to
// give these answers, and printing to write what they read back.

part of names

// The change that an expression makes, or none if it has to be refused.
pub spec fn Names.reading(self, text: [u8]) -> Override? { read_expression(@meanings, text) }

spec fn read_expression(meanings: Meanings, text: [u8]) -> Override? {
  if text.trim().size == 0 { return Override() }
  if read_short_forms(meanings, text) is none { none } else { read_terms(meanings, text) }
}

spec fn read_terms(meanings: Meanings, text: [u8]) -> Override? {
  opaque

  decreases text.size

  end = text.find_where(byte => is_separator(byte)) else return read_term(meanings, text.trim())
  in_order(read_term(meanings, text[..end].trim()), read_terms(meanings, text[end + 1..]))
}

spec fn is_separator(byte: u8) -> Bool { byte == '|' or byte == ',' }

spec fn in_order(first: Override?, second: Override?) -> Override? { (try first).then(try second) }

// What an expression's short forms ask for between them, or none if two of them clash.
spec fn read_short_forms(meanings: Meanings, text: [u8]) -> Override? {
  opaque

  decreases text.size

  end = text.find_where(byte => is_separator(byte)) else return short_form_of(meanings, text.trim())
  together(short_form_of(meanings, text[..end].trim()), read_short_forms(meanings, text[end + 1..]))
}

spec fn together(a: Override?, b: Override?) -> Override? { (try a).together_with(try b) }

// A short form asks for its value's setting, and any other term for nothing.
spec fn short_form_of(meanings: Meanings, term: [u8]) -> Override {
  opaque

  name = name_in(term) else return Override()
  if read_number(name) is not none or not is_utf8(name) { return Override() }
  if meanings.get(name) is some(:value(some(setting))) { setting } else { Override() }
}

spec fn read_term(meanings: Meanings, term: [u8]) -> Override? {
  opaque

  if term.size == 0 { return none }
  is_off = term[0] == '-'
  (name, value) = term[Int(is_off or term[0] == '+')..].cut('=')
  match value {
    some(text) => if is_off { none } else { read_setting(meanings, name.trim(), text.trim()) }
    none => read_name(meanings, name.trim(), is_off)
  }
}

// The name that's all of a term but for any sign, or none if the term gives it a value.
spec fn name_in(term: [u8]) -> [u8]? {
  if term.size == 0 { return none }
  (name, value) = term[Int(term[0] == '-' or term[0] == '+')..].cut('=')
  if value is none { name.trim() } else { none }
}

// Whether one of an expression's terms is this name, with or without a sign.
pub spec fn mentions(text: [u8], name: [u8]) -> Bool {
  opaque

  decreases text.size

  end = text.find_where(byte => is_separator(byte)) else return name_in(text.trim()) == name
  name_in(text[..end].trim()) == name or mentions(text[end + 1..], name)
}

spec fn read_name(meanings: Meanings, name: [u8], is_off: Bool) -> Override? {
  if read_number(name) is some(bits) {
    return if is_off { Override(clear: bits) } else { Override(set: bits) }
  }

  if not is_utf8(name) { return none }
  match try meanings.get(name) {
    :switch(on, off) => if is_off { off } else { on }
    :mode(mode) => if is_off { Override(clear: mode.mask) } else { none }
    :value(setting) => if is_off { none } else { setting }
  }
}

spec fn read_setting(meanings: Meanings, name: [u8], value: [u8]) -> Override? {
  if not is_utf8(name) or not is_utf8(value) { return none }
  :mode(mode) = try meanings.get(name) else return none
  bits = match read_number(value) {
    some(number) => try fields.spread(number, mode.mask)
    none => try mode.bits_of.get(value)
  }

  Override(clear: mode.mask, set: bits)
}

spec fn read_number(text: [u8]) -> u64? {
  opaque

  if text.size < 2 or text[0] != '0' { return read_digits(text, 10) }
  match text[1] {
    'x' | 'X' => read_digits(text[2..], 16)
    'o' | 'O' => read_digits(text[2..], 8)
    'b' | 'B' => read_digits(text[2..], 2)
    else => none
  }
}

spec fn read_digits(digits: [u8], radix: Int) -> u64? {
  if digits.size == 0 or digits.any(digit => digit_of(digit) >= radix) { return none }
  number = value_of_digits(digits, radix)
  if 0 <= number < 1 << 64 { u64(number) } else { none }
}

// It has nothing that ends a term, or that's trimmed from one.
spec fn is_solid(text: [u8]) -> Bool {
  text.size > 0 and every byte in text { byte > ' ' and not is_separator(byte) }
}

// It can't be taken for anything but a name.
spec fn is_safe_name(text: [u8]) -> Bool {
  opaque

  is_solid(text)
    and text[0] != '+'
    and text[0] != '-'
    and not text.has('=')
    and read_number(text) is none
}

spec fn is_valid_name(text: [u8]) -> Bool { is_safe_name(text) and not text.has(0x7f) }

spec fn has_safe_names(meanings: Meanings) -> Bool {
  every name, meaning in meanings {
    is_safe_name(name) and if meaning is :mode(mode) { has_safe_values(mode.bits_of) }
  }
}

spec fn has_safe_values(bits_of: Map<Text, u64>) -> Bool {
  every name, _ in bits_of { is_safe_name(name) }
}

// Whether the text is one term with this meaning, wherever in an expression it's put.
spec fn spells(meanings: Meanings, text: [u8], meaning: Override) -> Bool {
  opaque

  is_solid(text) and text[0] != '+' and read_term(meanings, text) == meaning
}

// The change that gives any word the same bits under the mask as this one has.
pub spec fn part_of(word: u64, mask: u64) -> Override { Override(clear: mask, set: word & mask) }

pub spec fn Names.has_flag(self, name: Text, mask: u64) -> Bool {
  opaque

  @reading(name) == Override(set: mask) and @reading("-" + name) == Override(clear: mask)
}

pub spec fn Names.has_mode(self, name: Text, mask: u64, values: [(Text, u64)]) -> Bool {
  opaque

  @reading("-" + name) == Override(clear: mask)
    and (every value in values { is_valid_name(value.0) })
    and (every value in values { @gives_mode(name + "=" + value.0, mask, value.1) })
    and every number: u64 {
      if fields.spread(number, mask) is not none {
        @gives_mode(name + "=" + decimal(number), mask, number)
      }
    }
}

// The name has this reading with or without a plus sign, and is refused with a minus sign. It
// counts as a short form.
pub spec fn Names.has_value(self, name: Text, setting: Override?) -> Bool {
  opaque

  @reading(name) == setting
    and @reading("+" + name) == setting
    and @reading("-" + name) is none
    and is_safe_name(name)
    and @meanings.get(name) is some(:value(own))
    and own == setting
}

spec fn Names.gives_mode(self, text: [u8], mask: u64, number: u64) -> Bool {
  fields.spread(number, mask) is some(bits) and @reading(text) == Override(clear: mask, set: bits)
}

// The name means what the expression does, and printing knows of it. A minus sign gives its
// opposite, or is refused if it has none.
pub spec fn Names.has_alias(self, name: Text, expression: Text) -> Bool {
  opaque

  @reading(expression) is some(meaning)
    and @reading(name) == meaning
    and @reading("-" + name) == opposite_of(meaning, @fields)
    and @meanings.has(name)
    and any alias in @aliases { alias.name == name }
}

// It clears all that `on` decides. There's only one if `on` turns something on, and nothing off.
spec fn opposite_of(on: Override, declared: [Field]) -> Override? {
  opaque

  only_turns_on = every bit in 0..64 { has_bit(on.mask(), bit) == turns_on(on, declared, bit) }
  if on.set != 0 and only_turns_on { Override(clear: on.mask()) } else { none }
}

// Whether it sets the bit, or gives the whole of the bit's mode a value other than 0.
spec fn turns_on(on: Override, declared: [Field], bit: Int) -> Bool {
  has_bit(on.set, bit) or any field in declared {
    has_bit(field.mask, bit) and (field.mask & ~on.mask()) == 0 and (field.mask & on.set) != 0
  }
}
