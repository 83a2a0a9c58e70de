// Fits a mask to the flags and modes that its bits are in.

part of names

// Widens a mask to the whole of each mode that it touches.
pub fn Names.widened(self, mask: u64) -> u64 {
  claim @is_widened(mask, result)

  var in_fields: u64 = 0
  spec var touched: u64 = 0
  for number, field in @fields {
    // It has the whole of each field so far that the mask touches, and no other bit.
    invariant are_bits_of(@fields, @named, touched, in_fields)
    invariant every at in 0..64 {
      has_bit(touched, at) == (at < number and touches(@fields, at, mask))
    }

    if (field.mask & mask) == 0 { continue }
    proof one_more_field(@fields, @field_of_bit, @named, touched, in_fields, number)
    in_fields |= field.mask
    spec touched = touched | (u64(1) << number)
  }

  proof touched_fields_widen(self, mask, touched, in_fields)
  mask | in_fields
}

// A mask in parts: a bit for each of `fields` that's wholly inside it, and the rest of its bits.
pub type Parts { fields: u64, rest: u64, pub readonly mask: u64 }

pub spec fn Names.has_parts(self, parts: Parts) -> Bool {
  (parts.rest & ~parts.mask) == 0
    and are_bits_of(@fields, @named, parts.fields, parts.mask & ~parts.rest)
}

// Whether all of the parts' fields are among these.
pub fn Names.can_describe(self, parts: Parts) -> Bool { parts.fields.bit_width() <= @fields.size }

pub fn Names.parts_of(self, mask: u64) -> Parts {
  claim @can_describe(result)
  claim @has_parts(result) and result.mask == mask

  var inside: u64 = 0, in_fields: u64 = 0
  for number, field in @fields {
    invariant inside.bit_width() <= number
    invariant are_bits_of(@fields, @named, inside, in_fields) and (in_fields & ~mask) == 0

    if (field.mask & ~mask) != 0 { continue }
    proof one_more_field(@fields, @field_of_bit, @named, inside, in_fields, number)
    inside |= u64(1) << number
    in_fields |= field.mask
  }

  Parts { fields: inside, rest: mask & ~in_fields, mask }
}
