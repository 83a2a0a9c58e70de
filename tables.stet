// The tables that declaring builds, so that printing and parsing can look terms and aliases up.

part of names

// A mode is narrow if it has no gaps and at most this many bits. Each of its values gets a term in
// each form.
const narrow_width = 4
const max_field_terms = 2 * (1 << narrow_width) + 1

// A word's term for a field is `first_term + ((word >> shift) & value_mask)`, or `long_offset`
// after that in the long form. That's the blank term for a mode that isn't narrow.
type Place { first_term: u16 = 0, long_offset: u8 = 0, shift: Shift = 0, value_mask: u8 = 0 }
type Shift = u8 where it < 64
type LowerBits = u64 where it < 1 << 63

inline fn Place.term_for(self, word: u64, form: Form) -> Int {
  @start_of(form) + Int(u8.wrap(word >> @shift) & @value_mask)
}

inline fn Place.start_of(self, form: Form) -> Int {
  Int(@first_term) + if form == :long { Int(@long_offset) } else { 0 }
}

// A field's place is kept under this bit.
inline fn Field.top_bit(self) -> Int {
  claim has_bit(@mask, result)

  @mask.bit_width() - 1
}

fn Names.spell_out(edit self, field: Field) {
  proved require @fields.last() is some(last) and identical(last, field)
  proved require @terms.size <= max_field_terms * 64
  claim @terms.size <= old @terms.size + max_field_terms

  shift = field.mask.trailing_zeros()
  largest = field.mask >> shift
  if largest >= 1 << narrow_width or not (largest + 1).is_power_of_two() { return }

  top = field.top_bit()
  is_mode = field.value_names is not none
  place = Place {
    first_term: u16(@terms.size),
    long_offset: if is_mode { u8(largest) + 1 } else { 0 },
    shift: Shift(shift),
    value_mask: u8(largest),
  }

  proof narrow_mask(field.mask)
  @spell_values(field, place, :short)
  if is_mode {
    @spell_values(field, place, :long)
    proof name_is_spelled(@meanings, field.name)
    proof name_is_no_short_form(@meanings, field.name)
    @terms.push(Term("-{field.name}", Override(clear: field.mask)))
  }

  proof more_terms_keep_places(@fields, @named, @places, old @terms, @terms)
  prove leads_to_terms(place, @terms, field)

  @places[top] = place
  @lower_bits |= field.mask & (field.mask >> 1)
  proof {
    new_place_is_right(@fields, @field_of_bit, @named, old @places, @places, @terms, top)
    narrow_field_is_kept_together(@fields, @field_of_bit, @named, old @lower_bits)
  }
}

// It's inline so that the shift needs no guard. With a `require` in its place, `stet prove` can't
// handle a constant schema.
inline fn Names.spell_values(edit self, field: Field, place: Place, form: Form) {
  proved require u64(place.value_mask) <<% place.shift == field.mask
  proved require (place.value_mask + 1).is_power_of_two()
  proved require field.is_in(@meanings), @terms.size == place.start_of(form)
  claim (old @terms).is_prefix_of(@terms) and leads_to_form(place, @terms, field, form)
  claim @terms.size == old @terms.size + place.value_mask + 1

  for value in 0..Int(place.value_mask) + 1 {
    invariant are_spelled(@meanings, @terms)
    invariant (old @terms).is_prefix_of(@terms)
    invariant @terms.size == place.start_of(form) + value

    bits = u64(value) << place.shift
    prove (bits & field.mask) == bits by bits
    proof field_is_spelled(@meanings, field, bits, form)
    var text = ""
    field.format_to(edit text, bits, form)
    proof short_form_is_marked(@meanings, field, bits, form, text)
    setting = Override(clear: field.mask, set: bits)
    @terms.push(Term(text, setting, is_short_form_of(@meanings, text, setting)))
  }

  proof more_terms_keep_places(@fields, @named, @places, old @terms, @terms)
  proof place_leads_to_form(place, @terms, field, form)
}

// Moves any bits in a narrow mode to its top bit, by a carry, so that one bit stands for the mode.
fn Names.top_bits(self, bits: u64) -> u64 {
  // It touches just the fields that the bits did.
  claim every field in @fields { ((result & field.mask) == 0) == ((bits & field.mask) == 0) } by {
    carry_stays_inside(bits, @lower_bits, field.mask)
  }

  claim (result & ~@named) == (bits & ~@named) by bits
  claim (result & @lower_bits) == 0

  (((bits & @lower_bits) + @lower_bits) | bits) & ~@lower_bits
}

inline fn Names.term_at(self, bit: Int, word: u64, form: Form) -> read Term {
  require 0 <= bit < 64

  // It's the term of the field that has this bit, for the value that the word has there.
  claim every field in @fields {
    if has_bit(field.mask, bit) { is_blank_or(result, field.text(word, form)) }
  }

  proof place_is_right(@fields, @field_of_bit, @named, @places, @terms, bit, word, form)
  @terms[@places[bit].term_for(word, form)]
}

fn Names.field_at(self, bit: Int) -> read Field {
  require 0 <= bit < 64, @fields.size > 0
  proved require has_bit(@named, bit)

  @fields[@field_of_bit[bit]]
}

const block_size = 32

// The masks of some aliases, side by side so that they can be tested together. They're the
// `size` aliases from `start` on, and no word fits a spare lane.
type AliasBlock { masks: [u64; block_size], sets: [u64; block_size], start: Size, size: Size }
  where every lane in size..block_size { masks[lane] == 0 and sets[lane] == 1 }

fn AliasBlock.new(aliases: [Alias], start: Size) -> AliasBlock {
  require aliases.size <= block_size
  claim result.start == start and result.size == aliases.size
  claim every lane in 0..block_size { result.has_in_lane(lane, aliases.get(lane)) }

  var block = AliasBlock {
    masks: [0; block_size],
    sets: [1; block_size],
    start,
    size: aliases.size,
  }

  for lane, alias in aliases {
    (block.masks[lane], block.sets[lane]) = (alias.meaning.mask(), alias.meaning.set)
  }

  block
}

fn blocks_of(aliases: [Alias]) -> List<AliasBlock> {
  claim are_in_blocks(aliases, result)
  claim are_blocks_in_range(result, aliases.size)

  List.filled_by(aliases.size.ceil_div(block_size), number => {
    AliasBlock(aliases[block_size * number..].first_items(block_size), block_size * number)
  })
}

inline fn AliasBlock.fitting(self, word: u64) -> u32 {
  claim every lane in 0..block_size {
    has_bit(result, lane) == ((word & @masks[lane]) == @sets[lane])
  }

  masks.bitmask_x32(lane => (word & @masks[lane]) == @sets[lane])
}
