// Writes a word as an expression that parses back to the same bits.

part of names

// Appends the aliases that fit, then the other flags and modes from the lowest bit up, and then the
// bits that have no name. Every term agrees with the word, so it doesn't matter that some overlap.
pub fn Names.format_to(self, edit out: Text, word: u64) {
  start = out.size

  var said: u64 = 0
  for alias in @aliases {
    if alias.meaning.holds_in(word) and (alias.meaning.mask() & ~said) != 0 {
      separate(edit out, start)
      out.add(alias.name)
      said |= alias.meaning.mask()
    }
  }

  var pending = (word | @printed_when_zero) & @named & ~said
  while pending != 0 {
    decreases pending

    field = @field_at(pending.trailing_zeros())
    separate(edit out, start)
    field.format_to(edit out, word)
    pending &= ~field.mask & (pending - 1)
  }

  unnamed = word & ~@named & ~said
  if unnamed != 0 {
    separate(edit out, start)
    out.add("0x{unnamed.hex(1)}")
  }

  if out.size == start { out.push('0') }
}

// Says what a word has under a mask, including what's off. It names the whole of any mode that the
// mask touches, and uses no aliases, since they would hide which part is missing.
pub fn Names.describe(self, word: u64, mask: u64) -> Text {
  var out = ""
  for field in @fields {
    if (field.mask & mask) == 0 { continue }
    separate(edit out, 0)
    if field.value_names is none and (word & field.mask) == 0 { out.push('-') }
    field.format_to(edit out, word)
  }

  unnamed = mask & ~@named
  for (sign, bits) in [("", unnamed & word), ("-", unnamed & ~word)] {
    if bits == 0 { continue }
    separate(edit out, 0)
    out.add("{sign}0x{bits.hex(1)}")
  }

  out
}

fn separate(edit out: Text, start: Size) {
  if out.size > start { out.push('|') }
}

fn Names.field_at(self, bit: Int) -> read Field {
  require 0 <= bit < 64

  @fields.get(@field_of_bit[bit]) else panic("a named bit belongs to a field")
}

fn Field.format_to(self, edit out: Text, word: u64) {
  out.add(@name)
  value_names = @value_names else return
  out.push('=')
  match value_names.get(word & @mask) {
    some(name) => out.add(name)
    none => out.add_u64(fields.extract(word, @mask))
  }
}
