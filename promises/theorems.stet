// The promises that are about several calls, or about a call and the declarations. A promise about
// one call is at the top of its function.

part of flagword

// Printing a word and parsing it back never fails, and gives the same bits.
pub proof fn round_trip(schema: Schema, word: u64) {
  claim if schema.format(word) returns text { schema.parse(text) == word }
}

// Printing an override and parsing it back never fails, and gives the same two masks.
pub proof fn override_round_trip(schema: Schema, change: Override) {
  claim if schema.format_override(change) returns text { schema.parse_override(text) == change }
}

// If a declared alias fits the word, then each bit that it decides is decided by a printed term
// that's at least as broad.
pub proof fn no_broader_alias_is_passed_over(
  schema: Schema,
  word: u64,
  name: Text,
  expression: Text,
) {
  require schema.declarations.has(:alias(name, expression))
  claim if schema.format(word) returns text
      and schema.parse_override(name) returns alias
      and alias.holds_in(word) {
    every bit in 0..64 {
      if has_bit(alias.mask(), bit) { schema.names.decides(text, bit, alias.mask().count_ones()) }
    }
  }

  if schema.format(word) returns text {
    names.broadest_are_printed(schema.names, word, text, name, expression)
  }
}

// If a minus sign before a declared alias is accepted, then it clears some bit, and no word has the
// alias afterward.
pub proof fn turning_off_is_never_ignored(
  schema: Schema,
  name: Text,
  expression: Text,
  term: Text,
) {
  require schema.declarations.has(:alias(name, expression)), term == "-" + name
  claim if schema.parse_override(name) returns on and schema.parse_override(term) returns off {
    off.clear != 0 and every word: u64 { not on.holds_in(off.apply(word)) }
  }

  names.alias_is_undone(schema.names, name, expression)
}

// If a minus sign before a declared alias is accepted, then it clears just the bits that the alias
// decides, and sets none.
pub proof fn turning_off_clears_just_the_alias(
  schema: Schema,
  name: Text,
  expression: Text,
  term: Text,
) {
  require schema.declarations.has(:alias(name, expression)), term == "-" + name
  claim if schema.parse_override(name) returns on and schema.parse_override(term) returns off {
    off == Override(clear: on.mask())
  }

  names.alias_is_undone(schema.names, name, expression)
}

// A value's name never sets some other value or mode. If it's accepted, and isn't the name of a
// flag, a mode or an alias, then it does just what its long form does.
pub proof fn short_form_is_never_misread(
  schema: Schema,
  mode: Text,
  mask: u64,
  values: List<(Text, u64)>,
  at: Size,
  long: Text,
) {
  require schema.declarations.has(:mode(mode, mask, values)), at < values.size
  require not is_flag_mode_or_alias(schema.declarations, values[at].0),
    long == mode + "=" + values[at].0
  claim if schema.parse_override(values[at].0) returns change {
    schema.parse_override(long) == change
  }

  if schema.declarations.find(:mode(mode, mask, values)) is some(position) {
    value_is_kept(schema.names, schema.declarations, position, at)
  }
}

// An accepted expression never has the short forms of two different values of one mode.
pub proof fn short_forms_never_clash(
  schema: Schema,
  mode: Text,
  mask: u64,
  values: List<(Text, u64)>,
  a: (Text, u64),
  b: (Text, u64),
  text: Text,
) {
  require schema.declarations.has(:mode(mode, mask, values)), values.has(a), values.has(b)
  require not is_flag_mode_or_alias(schema.declarations, a.0),
    not is_flag_mode_or_alias(schema.declarations, b.0)
  require mentions(text, a.0), mentions(text, b.0)
  claim if schema.parse_override(text) returns _ { a.1 == b.1 }

  if schema.parse_override(text) returns _
      and schema.declarations.find(:mode(mode, mask, values)) is some(position)
      and values.find(a) is some(a_at)
      and values.find(b) is some(b_at) {
    mentioned_value_is_asked_for(schema.names, schema.declarations, position, a_at, text)
    mentioned_value_is_asked_for(schema.names, schema.declarations, position, b_at, text)
    names.asked_values_are_equal(schema.names, text, mask, a.1, b.1)
  }
}

// Nobody is blamed for what they didn't say: an entry only repeats part of its own layer, or of the
// defaults.
pub proof fn blame_is_never_made_up(schema: Schema, defaults: u64, layers: [Layer]) {
  claim if schema.trace(defaults, layers) returns traced {
    every rule in traced.broken {
      every entry in rule.blame { was_said(schema.names, entry, defaults, layers) }
    }
  }

  if schema.trace(defaults, layers) returns traced {
    prove every rule in traced.broken {
      every entry in rule.blame { was_said(schema.names, entry, defaults, layers) }
    } by {
      blame_was_said(schema.names, rule, defaults, layers)
    }
  }
}
