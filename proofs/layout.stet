// The tables that lead from a bit to its field, and from a field's value to its term, are right.

part of names

// The fields share no bit, `named` is all of their bits, and `field_of_bit` finds each one's owner.
spec fn are_laid_out(declared: [Field], field_of_bit: [u8; 64], named: u64) -> Bool {
  (every field in declared { (field.mask & ~named) == 0 })
    and (every later in 0..declared.size {
      every earlier in 0..later { (declared[earlier].mask & declared[later].mask) == 0 }
    })
    and every bit in 0..64 {
      if has_bit(named, bit) {
        field_of_bit[bit] < declared.size and has_bit(declared[field_of_bit[bit]].mask, bit)
      }
    }
}

// A mask that's in no field has no named bit, so fewer than 64 fields can have been declared.
proof fn room_for_another(declared: [Field], field_of_bit: [u8; 64], named: u64, mask: u64) {
  require are_laid_out(declared, field_of_bit, named), mask != 0
  require every field in declared { (field.mask & mask) == 0 }
  claim (named & mask) == 0
  claim declared.size < 64

  masks = declared.map(field => field.mask) + [mask]

  pigeonhole_in_range(masks, each => each.trailing_zeros(), 0, 64)
}

proof fn in_no_field(declared: [Field], field_of_bit: [u8; 64], named: u64, mask: u64) {
  require are_laid_out(declared, field_of_bit, named)
  require every field in declared { (field.mask & mask) == 0 }
  claim (named & mask) == 0

  if (named & mask) != 0 {
    bit = (named & mask).trailing_zeros()
    bit_of_both(named, mask, bit)
  }
}

proof fn new_field_is_laid_out(
  declared: [Field],
  owners: [u8; 64],
  named: u64,
  field: Field,
  new_owners: [u8; 64],
) {
  require are_laid_out(declared, owners, named), (named & field.mask) == 0
  require every bit in 0..64 {
    Int(new_owners[bit]) == if has_bit(field.mask, bit) { declared.size } else { Int(owners[bit]) }
  }

  claim are_laid_out(declared + [field], new_owners, named | field.mask)
}

// A carry out of one of `lower_bits` neither enters the mask nor leaves it.
spec fn is_kept_together(mask: u64, lower_bits: u64) -> Bool {
  ((mask >> 1) & lower_bits) == (mask & lower_bits)
}

spec fn are_kept_together(declared: [Field], named: u64, lower_bits: u64) -> Bool {
  (lower_bits & ~(named & (named >> 1))) == 0
    and every field in declared { is_kept_together(field.mask, lower_bits) }
}

proof fn new_field_is_kept_together(declared: [Field], named: u64, lower_bits: u64, field: Field) {
  require are_kept_together(declared, named, lower_bits), (named & field.mask) == 0
  claim are_kept_together(declared + [field], named | field.mask, lower_bits)
}

proof fn narrow_field_is_kept_together(
  declared: [Field],
  field_of_bit: [u8; 64],
  named: u64,
  lower_bits: u64,
) {
  require are_laid_out(declared, field_of_bit, named),
    are_kept_together(declared, named, lower_bits)
  require declared.size > 0

  spec mask = declared[declared.size - 1].mask
  claim are_kept_together(declared, named, lower_bits | (mask & (mask >> 1)))

  newest = declared[declared.size - 1].mask
  prove every field in declared {
    is_kept_together(field.mask, lower_bits | (newest & (newest >> 1)))
  } by {
    more_lower_bits(field.mask, newest, lower_bits)
  }
}

proof fn more_lower_bits(mask: u64, newest: u64, lower_bits: u64) {
  claim if is_kept_together(mask, lower_bits) and (mask == newest or (mask & newest) == 0) {
    is_kept_together(mask, lower_bits | (newest & (newest >> 1)))
  } by bits
}

proof fn carry_stays_inside(bits: u64, lower_bits: LowerBits, mask: u64) {
  require is_kept_together(mask, lower_bits)
  claim (((((bits & lower_bits) +% lower_bits) | bits) & ~lower_bits & mask) == 0)
    == ((bits & mask) == 0) by bits
}

spec fn is_blank_or(term: Term, text: [u8]) -> Bool { term.size == 0 or term.text() == text }

spec fn leads_to_terms(place: Place, spelled: [Term], field: Field) -> Bool {
  leads_to_form(place, spelled, field, :long) and leads_to_form(place, spelled, field, :short)
}

spec fn leads_to_form(place: Place, spelled: [Term], field: Field, form: Form) -> Bool {
  opaque

  every word: u64 {
    place.term_for(word, form) < spelled.size
      and is_blank_or(spelled[place.term_for(word, form)], field.text(word, form))
  }
}

// A place is left empty, which leads to the blank term, or else leads to its own field's terms.
spec fn are_placed(declared: [Field], named: u64, places: [Place; 64], spelled: [Term]) -> Bool {
  spelled.size > 0
    and spelled[0].size == 0
    and (every bit in 0..64 { has_bit(named, bit) or places[bit] == Place {} })
    and every field in declared {
      every bit in 0..64 {
        if has_bit(field.mask, bit) and places[bit] != Place {} {
          leads_to_terms(places[bit], spelled, field)
        }
      }
    }
}

proof fn new_field_is_placed(
  declared: [Field],
  named: u64,
  places: [Place; 64],
  spelled: [Term],
  field: Field,
) {
  require are_placed(declared, named, places, spelled), (named & field.mask) == 0
  claim are_placed(declared + [field], named | field.mask, places, spelled)
}

proof fn more_terms_keep_places(
  declared: [Field],
  named: u64,
  places: [Place; 64],
  earlier: [Term],
  later: [Term],
) {
  require are_placed(declared, named, places, earlier), earlier.is_prefix_of(later)
  claim are_placed(declared, named, places, later)
}

spec fn touches(declared: [Field], number: Int, mask: u64) -> Bool {
  0 <= number < declared.size and (declared[number].mask & mask) != 0
}

// `numbers` has a bit for each of some fields, and `bits` is all of their bits and no others.
spec fn are_bits_of(declared: [Field], named: u64, numbers: u64, bits: u64) -> Bool {
  (bits & ~named) == 0 and every number, field in declared {
    (bits & field.mask) == if has_bit(numbers, number) { field.mask } else { 0 }
  }
}

proof fn one_more_field(
  declared: [Field],
  field_of_bit: [u8; 64],
  named: u64,
  numbers: u64,
  bits: u64,
  next: Size,
) {
  require are_laid_out(declared, field_of_bit, named), next < declared.size <= 64
  require are_bits_of(declared, named, numbers, bits)

  spec own = declared[next].mask
  claim are_bits_of(declared, named, numbers | (u64(1) << next), bits | own)

  prove every number, field in declared {
    ((bits | own) & field.mask)
      == if has_bit(numbers | (u64(1) << next), number) { field.mask } else { 0 }
  } by {
    prove has_bit(numbers | (u64(1) << next), number)
      == (has_bit(numbers, number) or number == next)
    prove number == next or (own & field.mask) == 0

    // The new field is filled, and any other is left as it was.
    if number == next {
      prove ((bits | own) & field.mask) == field.mask by bits
    } else {
      prove ((bits | own) & field.mask) == (bits & field.mask) by bits
    }
  }
}

proof fn touched_fields_widen(known: Names, mask: u64, touched: u64, bits: u64) {
  require are_bits_of(known.fields, known.named, touched, bits)
  require every at in 0..64 { has_bit(touched, at) == touches(known.fields, at, mask) }
  claim known.is_widened(mask, mask | bits)

  prove every number, field in known.fields {
    ((mask | bits) & field.mask) == if (mask & field.mask) != 0 { field.mask } else { 0 }
  } by {
    prove has_bit(touched, number) == ((mask & field.mask) != 0)
    field_is_widened(field.mask, mask, bits)
  }
}

proof fn field_is_widened(own: u64, mask: u64, bits: u64) {
  require (bits & own) == if (mask & own) != 0 { own } else { 0 }
  claim ((mask | bits) & own) == (bits & own) by bits
}

proof fn narrow_mask(mask: u64) {
  require mask != 0
  claim (mask >> mask.trailing_zeros()) <<% mask.trailing_zeros() == mask by bits
}

proof fn place_leads_to_form(place: Place, spelled: [Term], field: Field, form: Form) {
  require u64(place.value_mask) <<% place.shift == field.mask
  require place.start_of(form) + place.value_mask < spelled.size
  require every value in 0..Int(place.value_mask) + 1 {
    is_blank_or(spelled[place.start_of(form) + value], field.text(u64(value) <<% place.shift, form))
  }

  claim leads_to_form(place, spelled, field, form)

  prove every word: u64 {
    place.term_for(word, form) < spelled.size
      and is_blank_or(spelled[place.term_for(word, form)], field.text(word, form))
  } by {
    value = u8.wrap(word >> place.shift) & place.value_mask
    value_in_place(word, place.shift, place.value_mask)
    unfold field.text(word, form)
    unfold field.text(u64(value) <<% place.shift, form)
    fields.only_the_mask_matters(word, u64(value) <<% place.shift, field.mask)
  }
}

proof fn value_in_place(word: u64, shift: Shift, value_mask: u8) {
  spec mask = u64(value_mask) <<% shift
  claim ((u64(u8.wrap(word >> shift) & value_mask) <<% shift) & mask) == (word & mask) by bits
}

proof fn new_place_is_right(
  declared: [Field],
  field_of_bit: [u8; 64],
  named: u64,
  earlier: [Place; 64],
  later: [Place; 64],
  spelled: [Term],
  top: Int,
) {
  require are_laid_out(declared, field_of_bit, named), are_placed(declared, named, earlier, spelled)
  require declared.size > 0, has_bit(declared[declared.size - 1].mask, top)
  require leads_to_terms(later[top], spelled, declared[declared.size - 1])
  require every bit in 0..64 { bit == top or later[bit] == earlier[bit] }
  claim are_placed(declared, named, later, spelled)
}

proof fn place_is_right(
  declared: [Field],
  field_of_bit: [u8; 64],
  named: u64,
  places: [Place; 64],
  spelled: [Term],
  bit: Int,
  word: u64,
  form: Form,
) {
  require are_laid_out(declared, field_of_bit, named),
    are_placed(declared, named, places, spelled),
    0 <= bit < 64

  spec id = places[bit].term_for(word, form)
  claim id < spelled.size
  claim every field in declared {
    if has_bit(field.mask, bit) { is_blank_or(spelled[id], field.text(word, form)) }
  }
}
