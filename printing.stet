// Writes a word or an override as an expression that parses back to the same bits.

part of names

// A mode's value is `sync=full` in the long form. In the short form it's `full`, if nothing
// else has that name.
type Form = long | short

// Appends the aliases that fit, then the other flags and modes from the lowest bit up, and then the
// bits that have no name. Every term agrees with the word, so it doesn't matter that some overlap.
pub simd fn Names.format_to(self, edit out: Text, word: u64) {
  proved require @is_finished()
  claim (old out).is_prefix_of(out) and @is_text_of(word, out.bytes[old out.size..])

  start = out.size
  var line = Line()

  // `text` is the terms so far, each with its `|`. `tried` counts the aliases that are done with.
  spec var text: [u8] = []
  spec var tried = 0
  var said: u64 = 0
  for number, block in @alias_blocks {
    invariant out + line.text() == old out + text and says(@meanings, text, word, said)
    invariant tried == block_size * number and has_tried(@aliases, tried, word, text, said)

    var fitting = block.fitting(word)
    while fitting != 0 {
      invariant out + line.text() == old out + text and says(@meanings, text, word, said)
      invariant block_size * number <= tried <= block_size * (number + 1)
      invariant has_tried(@aliases, tried, word, text, said)
      invariant every lane in 0..block_size {
        has_bit(fitting, lane)
          == (block_size * number + lane >= tried
            and fits_at(@aliases, block_size * number + lane, word))
      }

      decreases fitting

      lane = fitting.trailing_zeros()
      proof lowest_bit32(fitting)
      proof try_next(@aliases, tried, block_size * number + lane, word, text, said)
      spec tried = block_size * number + lane + 1
      fitting &= fitting - 1
      if (block.masks[lane] & ~said) == 0 { continue }
      alias = @aliases[block.start + lane]
      proof say_more(@meanings, text, word, said, alias.name, alias.meaning)
      said |= block.masks[lane]
      if not line.add(edit out, alias.term) { out.add("{alias.name}|") }
      spec text = text + alias.name + "|"
    }

    proof skip_misfits(@aliases, tried, block_size * (number + 1), word)
    spec tried = block_size * (number + 1)
  }

  proof skip_misfits(@aliases, @aliases.size, tried, word)
  spec alias_text = text
  spec var covered = said
  unsaid = @top_bits((word | @printed_when_zero) & @named & ~said)
  var pending = unsaid
  while pending != 0 {
    invariant out + line.text() == old out + text and says(@meanings, text, word, covered)
    invariant alias_text.is_prefix_of(text) and (said & ~covered) == 0
    invariant pending <= unsaid
    invariant are_pending(@fields, @named, pending, word & ~covered)
    decreases pending

    bit = pending.trailing_zeros()
    proof take_lowest(@fields, @field_of_bit, @named, pending, word, covered)
    spec own = @fields[@field_of_bit[bit]]
    proof field_is_spelled(@meanings, own, word, :short)
    proof say_more(@meanings, text, word, covered, own.text(word, :short), part_of(word, own.mask))
    pending &= pending - 1
    if not line.add(edit out, @term_at(bit, word, :short)) {
      field = @field_at(bit)
      field.format_to(edit out, word, :short)
      out.push('|')
      pending &= ~field.mask
    }

    spec text = text + own.text(word, :short) + "|"
    spec covered = covered | own.mask
  }

  proof in_no_field(@fields, @field_of_bit, @named, word & ~covered)
  unnamed = word & ~@named & ~said
  if unnamed != 0 {
    proof hex_is_spelled(@meanings, unnamed)
    proof say_more(@meanings, text, word, covered, hex_term(unnamed, false), Override(set: unnamed))
    line.add_hex(edit out, unnamed)
    spec text = text + hex_term(unnamed, false) + "|"
    spec covered = covered | unnamed
  }

  prove (word & ~covered) == 0
  proof all_is_said(@meanings, text, word, covered)
  line.finish(edit out, start)
  prove out == old out + finished(text)
  prove out.bytes[start..] == finished(text)
}

// What's promised of a word's text.
pub spec fn Names.is_text_of(self, word: u64, text: [u8]) -> Bool {
  // It parses back to the same bits.
  @reading(text) is some(change)
    and change.apply(0) == word
    // Each of its terms is true of the word, so it has no alias that doesn't fit.
    and are_all_true(@meanings, text, word)
    // It starts with the broadest aliases that fit.
    and listed(printed_aliases(@aliases, @aliases.size, word)).is_prefix_of(text + "|")
}

// Whether some term of the text decides this bit, and at least this many in all.
pub spec fn Names.decides(self, text: [u8], bit: Int, breadth: Int) -> Bool {
  any term in text.parts('|') {
    @reading(term) is some(change)
      and has_bit(change.mask(), bit)
      and change.mask().count_ones() >= breadth
  }
}

spec fn are_all_true(meanings: Meanings, text: [u8], word: u64) -> Bool {
  every term in text.parts('|') {
    read_expression(meanings, term) is some(change) and change.holds_in(word)
  }
}

// Of the first `count` aliases, those that fit the word and decide a bit that no earlier one did.
spec fn printed_aliases(aliases: [Alias], count: Int, word: u64) -> [Alias] {
  decreases max(count, 0)

  if count <= 0 { return [] }
  earlier = printed_aliases(aliases, count - 1, word)
  if not fits_at(aliases, count - 1, word) { return earlier }
  alias = aliases[count - 1]
  if (alias.meaning.mask() & ~decided_by(earlier)) == 0 { earlier } else { earlier + [alias] }
}

spec fn fits_at(aliases: [Alias], at: Int, word: u64) -> Bool {
  0 <= at < aliases.size and aliases[at].meaning.holds_in(word)
}

spec fn decided_by(aliases: [Alias]) -> u64 {
  last = aliases.last() else return 0
  decided_by(aliases[..aliases.size - 1]) | last.meaning.mask()
}

spec fn listed(aliases: [Alias]) -> [u8] {
  last = aliases.last() else return []
  listed(aliases[..aliases.size - 1]) + last.name + "|"
}

// Says what a word has in some parts, including what's off. It uses no aliases, since they would
// hide which part is missing, and the long form, so that the reader sees which mode to mend.
pub simd fn Names.describe(self, word: u64, parts: Parts) -> Text {
  require @can_describe(parts)
  proved require @has_parts(parts)

  // It's true of the word, and decides just the bits that were asked about.
  claim @reading(result) == part_of(word, parts.mask)

  var out = "", line = Line(), pending = parts.fields
  spec var covered: u64 = 0
  while pending != 0 {
    invariant pending <= parts.fields and (pending & ~parts.fields) == 0
    invariant says(@meanings, out + line.text(), word, covered) and (covered & ~parts.mask) == 0
    invariant every number in 0..64 {
      if has_bit(pending, number) {
        number < @fields.size
      } else {
        not touches(@fields, number, parts.mask & ~parts.rest & ~covered)
      }
    }

    decreases pending

    proof lowest_bit(pending)
    field = @fields[pending.trailing_zeros()]
    pending &= pending - 1
    @write_field(edit out, edit line, field, word, :long, proof_only(covered))
    spec covered = covered | field.mask
  }

  prove every number in 0..@fields.size {
    not touches(@fields, number, parts.mask & ~parts.rest & ~covered)
  }

  proof in_no_field(@fields, @field_of_bit, @named, parts.mask & ~parts.rest & ~covered)
  @end_with_numbers(edit out, edit line, word, parts.rest, proof_only(covered))
  out
}

// Writes the aliases that fit, then the other flags and whole modes from the lowest bit up, and
// then what's left as numbers.
pub fn Names.format_override(self, change: Override) -> Text {
  claim @reading(result) == change

  (word, decided) = (change.set, change.mask())
  var out = "", line = Line(), said: u64 = 0
  for alias in @aliases {
    invariant says(@meanings, out + line.text(), word, said) and (said & ~decided) == 0

    mask = alias.meaning.mask()
    fits = (mask & ~decided) == 0 and alias.meaning.holds_in(word)
    if not fits or (mask & ~said) == 0 { continue }
    proof say_more(@meanings, out + line.text(), word, said, alias.name, alias.meaning)
    if not line.add(edit out, alias.term) { out.add("{alias.name}|") }
    said |= mask
  }

  var pending = decided & @named & ~said
  while pending != 0 {
    invariant says(@meanings, out + line.text(), word, said) and (said & ~decided) == 0
    invariant (pending & ~@named) == 0
    decreases pending

    field = @field_at(pending.trailing_zeros())
    pending &= (pending - 1) & ~field.mask
    if (field.mask & ~decided) != 0 { continue }
    @write_field(edit out, edit line, field, word, :short, proof_only(said))
    said |= field.mask
  }

  @end_with_numbers(edit out, edit line, word, decided & ~said, proof_only(said))
  out
}

inline fn Names.write_field(
  self,
  edit out: Text,
  edit line: Line,
  field: Field,
  word: u64,
  form: Form,
  said: ProofOnly<u64>,
) {
  proved require any own in @fields { identical(own, field) }
  proved require says(@meanings, out + line.text(), word, said)
  claim says(@meanings, out + line.text(), word, said | field.mask)

  spec text = out + line.text()
  proof top_bit(field.mask)
  proof field_is_spelled(@meanings, field, word, form)
  proof say_more(@meanings, text, word, said, field.text(word, form), part_of(word, field.mask))
  if not line.add(edit out, @term_at(field.mask.bit_width() - 1, word, form)) {
    field.format_to(edit out, word, form)
    out.push('|')
  }

  prove out + line.text() == text + field.text(word, form) + "|"
  prove part_of(word, field.mask).mask() == field.mask
}

// Ends a text with what the word has in the `rest` of its bits, as one number for those that are on
// and one for those that are off.
inline fn Names.end_with_numbers(
  self,
  edit out: Text,
  edit line: Line,
  word: u64,
  rest: u64,
  said: ProofOnly<u64>,
) {
  proved require says(@meanings, out + line.text(), word, said)
  claim @reading(out) == part_of(word, said | rest)

  spec var text: [u8] = out + line.text()
  spec var covered: u64 = said
  (on, off) = (rest & word, rest & ~word)
  if on != 0 {
    proof hex_is_spelled(@meanings, on)
    proof say_more(@meanings, text, word, covered, hex_term(on, false), Override(set: on))
    line.add_hex(edit out, on)
    spec text = text + hex_term(on, false) + "|"
    spec covered = covered | on
  }

  if off != 0 {
    proof hex_is_spelled(@meanings, off)
    proof say_more(@meanings, text, word, covered, hex_term(off, true), Override(clear: off))
    line.add_hex(edit out, off, negated: true)
    spec text = text + hex_term(off, true) + "|"
    spec covered = covered | off
  }

  prove covered == (said | on | off)
  prove (said | on | off) == (said | rest) by bits
  proof all_is_said(@meanings, text, word, covered)
  line.finish(edit out, 0)
  prove out == finished(text)
}

fn Field.format_to(self, edit out: Text, word: u64, form: Form) {
  claim out == old out + @text(word, form)

  value_names = @value_names else {
    if (word & @mask) == 0 { out.push('-') }
    out.add(@name)
    return
  }

  named = value_names.get(word & @mask)
  if not (form == :short and named is some(name) and name.is_short_form) {
    out.add(@name)
    out.push('=')
  }

  match named {
    some(name) => out.add(name.text)
    none => out.add_u64(fields.extract(word, @mask))
  }
}

// The term that says what a word has in this field.
spec fn Field.text(self, word: u64, form: Form) -> [u8] {
  opaque

  value_names = @value_names else return if (word & @mask) == 0 { "-" + @name } else { @name }
  match value_names.get(word & @mask) {
    some(name) => if form == :short and name.is_short_form {
      name.text
    } else {
      @name + "=" + name.text
    }
    none => @name + "=" + decimal(fields.gathered(word, @mask))
  }
}
