// The names that an author gives to the parts of a word.

must not panic

part holders, parsing, parts, printing, tables
part promises/grammar, promises/printing
part proofs/aliases
part proofs/declaring
part proofs/layout
part proofs/reading
part proofs/round_trip
part proofs/spelling

import masks
import ./window
import ./fields
import ./line { Line, hex, hex_reads_back, hex_term }
import ./overrides { Override }
import ./proofs/bit_facts { bit_of_both, lowest_bit, lowest_bit32 }
import ./terms { Index, Term }

pub type SchemaProblem =
  | bad_name(Text)
  | duplicate_name(Text)
  | not_one_bit
  | empty_mask
  | overlaps(Text)
  | value_too_large(Text)
  | bad_expression(ParseError)
  | not_one_option(Text)
  | no_alternatives

SchemaProblem is Shown {
  fn text(self) -> Text {
    match self {
      :bad_name(name) => "'{name}' can't be a name"
      :duplicate_name(name) => "'{name}' is declared twice"
      :not_one_bit => "a flag's mask must have exactly one bit"
      :empty_mask => "a mode's mask must have at least one bit"
      :overlaps(name) => "its mask overlaps that of '{name}'"
      :value_too_large(name) => "the value '{name}' doesn't fit in the mode's mask"
      :bad_expression(error) => "{error}"
      :not_one_option(text) => "a rule needs exactly one option in place of '{text}'"
      :no_alternatives => "the list of alternatives is empty"
    }
  }
}

// A mode's values are kept as they appear in the word, and not as the numbers that were declared.
type Mode { mask: u64, bits_of: Map<Text, u64> }

// A flag or a mode. Only a mode has `value_names`, whose keys are the bits in the word.
type Field { name: Text, mask: u64, value_names: Box<Map<u64, ValueName>>? } where mask != 0

// A name is a short form if it's read as this value even without its mode.
type ValueName { text: Text, is_short_form: Bool }

type Alias { name: Text, meaning: Override, term: Term }

// A switch is a name that's turned on by itself, and off with a minus sign. An alias that
// turns nothing on, or something off, has no `off`. A value's name has no `setting` if several
// modes have it.
type Meaning = switch(on: Override, off: Override?) | mode(Box<Mode>) | value(setting: Override?)
type Meanings = Map<Text, Meaning>

pub type Names {
  meanings: Meanings = Map(),
  aliases: List<Alias> = [],  // In the order that printing tries them.
  fields: List<Field> = [],
  field_of_bit: [u8; 64] = [0; 64],  // An index into `fields`, for each bit in `named`.
  named: u64 = 0,
  printed_when_zero: u64 = 0,  // The bits of the modes that have a name for 0.
  terms: List<Term> = [terms.blank],
  index: Index = Index.empty(),
  places: [Place; 64] = [Place {}; 64],
  lower_bits: LowerBits = 0,  // All but the top bit of each narrow mode.
  alias_blocks: List<AliasBlock> = [],
}
  where fields.size <= 64
    and (fields.size > 0 or named == 0)
    and are_owners_in_range(field_of_bit, fields.size)
    and are_places_in_range(places, terms.size)
    and are_blocks_in_range(alias_blocks, aliases.size)
  claim has_safe_names(@meanings)
  // What printing knows of a field or an alias agrees with what parsing does.
  claim are_declared(@meanings, @fields)
  claim are_known(@meanings, @aliases)
  // A term that's spelled out ahead means what it would if it were read in the slow way.
  claim are_spelled(@meanings, @terms)
  // The tables that are indexed by a bit lead to that bit's own field.
  claim are_laid_out(@fields, @field_of_bit, @named)
  claim are_kept_together(@fields, @named, @lower_bits)
  claim are_placed(@fields, @named, @places, @terms)

// These keep printing's indexes in range with no guard. They're functions because `stet prove`
// can't handle a constant schema if an `every` or a closure is written in this type's `where`, or
// Schema's.
fn are_owners_in_range(field_of_bit: [u8; 64], field_count: Size) -> Bool {
  field_of_bit.all(owner => owner < max(field_count, 1))
}

fn are_places_in_range(places: [Place; 64], term_count: Size) -> Bool {
  places.all(place => {
    Int(place.first_term) + Int(place.long_offset) + Int(place.value_mask) < term_count
  })
}

fn are_blocks_in_range(blocks: [AliasBlock], alias_count: Size) -> Bool {
  blocks.all(block => block.start + block.size <= alias_count)
}

// Starts with the names that only values have. The others get their meanings as their flags, modes
// and aliases are added. A bad name is left for `add_mode` to refuse.
pub fn Names.new(holders: Holders) -> Names {
  claim result.has_only_fields() and result.has_settings(holders)

  var meanings = Meanings()
  meanings.reserve(holders.size)
  for name, holder in holders {
    if holder is :value(setting) and is_name(name) { meanings[name] = :value(setting) }
  }

  Names { meanings }
}

// No alias has been added yet, so each field's terms have small positions.
pub spec fn Names.has_only_fields(self) -> Bool {
  @aliases.is_empty() and @terms.size <= 1 + max_field_terms * @fields.size
}

pub fn Names.add_flag(edit self, name: Str, mask: u64) fails SchemaProblem {
  proved require @has_only_fields()
  claim @has_only_fields()
  claim if succeeds { @keeps_all_of(old self) and @has_flag(name, mask) }

  if not mask.is_power_of_two() { fail :not_one_bit }
  meaning: Meaning = :switch(Override(set: mask), Override(clear: mask))
  @add_field(Field { name, mask, value_names: none }, meaning)
  proof switch_is_read(self, name)
}

pub fn Names.add_mode(edit self, name: Str, mask: u64, values: [(Text, u64)]) fails SchemaProblem {
  proved require @has_only_fields()
  claim @has_only_fields()
  claim if succeeds { @keeps_all_of(old self) and @has_mode(name, mask, values) }

  if mask == 0 { fail :empty_mask }

  var mode = Mode { mask, bits_of: Map() }, value_names = Map<u64, ValueName>()
  for (value, number) in values {
    if not is_name(value) { fail :bad_name(value) }
    if mode.bits_of.has(value) { fail :duplicate_name(value) }
    bits = fields.deposit(number, mask) else fail :value_too_large(value)
    mode.bits_of[value] = bits
    if value_names.has(bits) { continue }
    is_short_form = is_short_form_of(@meanings, value, Override(clear: mask, set: bits))
    value_names[bits] = ValueName { text: value, is_short_form }
  }

  has_zero = value_names.has(0)
  @add_field(Field { name, mask, value_names: Box.of(value_names) }, :mode(Box.of(mode)))
  if has_zero { @printed_when_zero |= mask }
  proof mode_is_read(self, name, mask, values)
}

fn is_short_form_of(meanings: Meanings, name: Str, setting: Override) -> Bool {
  meanings.get(name) is some(:value(own)) and own == setting
}

// The flags and modes have to be added first.
pub fn Names.add_alias(edit self, name: Str, expression: Str, scope: Scope) fails SchemaProblem {
  claim if succeeds { @keeps_all_of(old self) and @has_alias(name, expression) }
  claim if succeeds { scope.allows(expression) }

  @check_new_name(name)
  on = @parse_in_scope(expression, scope) catch error { fail SchemaProblem.bad_expression(error) }
  off = @off_for(on)

  spec earlier = @meanings
  @meanings[name] = :switch(on, off)
  proof new_name_keeps_the_rest(earlier, @meanings, @fields, @aliases, @terms)
  proof name_is_spelled(@meanings, name)
  proof name_is_no_short_form(@meanings, name)
  term = Term(name, on)
  @aliases.push(Alias { name, meaning: on, term })

  // These are only of use if the index will have them.
  if @terms.size < terms.max_indexed { @terms.push(term) }
  if off is some(change) and @terms.size < terms.max_indexed {
    @terms.push(Term("-{name}", change))
  }

  proof more_terms_keep_places(@fields, @named, @places, old @terms, @terms)
  proof switch_is_read(self, name)
  proof terms_keep_their_meaning(earlier, @meanings, expression)
}

// What a minus sign before an alias does. If the alias gives a mode a value, the whole mode is
// reset, since clearing part could leave some other value. If the alias sets no bit, or clears any
// other, there's no knowing what to put back.
fn Names.off_for(self, on: Override) -> Override? {
  claim result == opposite_of(on, @fields)

  if on.set == 0 { return none }
  var turned_on = on.set
  for done, field in @fields {
    invariant every bit in 0..64 {
      has_bit(turned_on, bit) == turns_on(on, @fields[..done], bit)
    }

    is_whole = (field.mask & ~on.mask()) == 0
    if is_whole and (field.mask & on.set) != 0 { turned_on |= field.mask }
  }

  proof all_is_turned_on(on, @fields, turned_on)
  if turned_on == on.mask() { Override(clear: turned_on) } else { none }
}

// Call this after the last alias is added. Ties stay in the order that they were declared.
pub fn Names.finish(edit self) {
  claim @is_finished() and @keeps_all_of(old self)

  @aliases.sort_by(alias => -alias.meaning.mask().count_ones())
  @alias_blocks = blocks_of(@aliases)
  @index = Index(@terms)
  spec earlier = @meanings
  @meanings.shrink_to_fit()
  proof new_name_keeps_the_rest(earlier, @meanings, @fields, @aliases, @terms)
  @aliases.shrink_to_fit()
  @fields.shrink_to_fit()
  @terms.shrink_to_fit()
}

pub spec fn Names.is_finished(self) -> Bool {
  is_broadest_first(@aliases) and are_in_blocks(@aliases, @alias_blocks)
}

fn Names.add_field(edit self, take field: Field, take meaning: Meaning) fails SchemaProblem {
  proved require field.has_meaning(meaning), field.has_values_in(@meanings), @has_only_fields()
  claim @has_only_fields()
  claim if succeeds {
    @keeps_all_of(old self)
      and @meanings.get(field.name) is some(added)
      and identical(added, meaning)
  }

  @check_new_name(field.name)
  if @fields.first_where(other => (other.mask & field.mask) != 0) is some(other) {
    fail :overlaps(other.name)
  }

  proof room_for_another(@fields, @field_of_bit, @named, field.mask)
  for bit in 0..64 {
    invariant every other in 0..64 {
      Int(@field_of_bit[other])
        == if other < bit and has_bit(field.mask, other) {
          @fields.size
        } else {
          Int((old @field_of_bit)[other])
        }
    }

    if ((field.mask >> bit) & 1) == 1 { @field_of_bit[bit] = u8(@fields.size) }
  }

  @named |= field.mask
  spec earlier = @meanings
  @meanings[field.name] = meaning
  proof new_name_keeps_the_rest(earlier, @meanings, @fields, @aliases, @terms)
  @fields.push(field)
  proof {
    new_field_is_laid_out(old @fields, old @field_of_bit, old @named, field, @field_of_bit)
    new_field_is_kept_together(old @fields, old @named, @lower_bits, field)
    new_field_is_placed(old @fields, old @named, @places, @terms, field)
  }

  @spell_out(field)
}

fn Names.check_new_name(self, name: Str) fails SchemaProblem {
  if not is_name(name) { fail :bad_name(name) }
  if @meanings.has(name) { fail :duplicate_name(name) }
}

const not_in_names = ascii_set_where(c => c <= ' ' or c is '|' | ',' | '=' | 0x7f)

// Anything can be a name, unless it would be read back as something else.
fn is_name(text: Str) -> Bool {
  claim result == is_valid_name(text)

  first = text.get(0) else return false
  first is not '+' | '-' and text.find_in(not_in_names) is none and parse_number(text) is none
}
