// Writes a word or an override as an expression that parses back to the same bits.

part of names

// A mode's value is `sync=full` in the long form. In the short form it's `full`, if nothing
// else has that name.
type Form = long | short

// Appends the aliases that fit, then the other flags and modes from the lowest bit up, and then the
// bits that have no name. Every term agrees with the word, so it doesn't matter that some overlap.
pub simd fn Names.format_to(self, edit out: Text, word: u64) {
  proved require @is_finished()
  claim (old out).is_prefix_of(out) and @is_text_of(word, out.bytes[old out.size..])

  start = out.size
  var line = Line()

  // `text` is the terms so far, each with its `|`. `tried` counts the aliases that are done with.
  spec var text: [u8] = []
  spec var tried = 0
  var said: u64 = 0

  // For speed, this tests a block of aliases at once, where `format_override` tries each in turn.
  for number, block in @alias_blocks {
    invariant out + line.text() == old out + text and says(@meanings, text, word, said)
    invariant tried == block_size * number and has_tried(@aliases, tried, word, text, said)

    var fitting = block.fitting(word)
    while fitting != 0 {
      invariant out + line.text() == old out + text and says(@meanings, text, word, said)
      invariant block_size * number <= tried <= block_size * (number + 1)
      invariant has_tried(@aliases, tried, word, text, said)
      invariant every lane in 0..block_size {
        has_bit(fitting, lane)
          == (block_size * number + lane >= tried
            and fits_at(@aliases, block_size * number + lane, word))
      }

      decreases fitting

      lane = fitting.trailing_zeros()
      proof lowest_bit32(fitting)
      proof try_next(@aliases, tried, block_size * number + lane, word, text, said)
      spec tried = block_size * number + lane + 1
      fitting &= fitting - 1
      if (block.masks[lane] & ~said) == 0 { continue }
      alias = @aliases[block.start + lane]
      proof say_more(@meanings, text, word, said, alias.name, alias.meaning)
      said |= block.masks[lane]
      write_alias(edit out, edit line, alias)
      spec text = text + alias.name + "|"
    }

    proof skip_misfits(@aliases, tried, block_size * (number + 1), word)
    spec tried = block_size * (number + 1)
  }

  proof skip_misfits(@aliases, @aliases.size, tried, word)
  spec alias_text = text
  spec var covered = said

  // For speed, a flag or a narrow mode has one bit here, which leads straight to its term. Only
  // another mode has to be looked up, to drop the rest of its bits.
  unsaid = @top_bits((word | @printed_when_zero) & @named & ~said)
  var pending = unsaid
  while pending != 0 {
    invariant out + line.text() == old out + text and says(@meanings, text, word, covered)
    invariant alias_text.is_prefix_of(text) and (said & ~covered) == 0
    invariant pending <= unsaid
    invariant are_pending(@fields, @named, pending, word & ~covered)
    decreases pending

    bit = pending.trailing_zeros()
    proof take_lowest(@fields, @field_of_bit, @named, pending, word, covered)
    spec own = @fields[@field_of_bit[bit]]
    proof say_field(@meanings, text, word, covered, own, :short)
    pending &= pending - 1
    was_spelled_out = @write_field(edit out, edit line, bit, word, :short)
    if not was_spelled_out { pending &= ~@field_at(bit).mask }
    spec text = text + own.text(word, :short) + "|"
    spec covered = covered | own.mask
  }

  proof in_no_field(@fields, @field_of_bit, @named, word & ~covered)
  unnamed = word & ~@named & ~said
  proof say_numbers(@meanings, text, word, covered, unnamed, 0)
  write_numbers(edit out, edit line, unnamed, 0)
  spec text = text + numbers_for(unnamed, 0)
  spec covered = covered | unnamed

  prove (word & ~covered) == 0
  proof all_is_said(@meanings, text, word, covered)
  line.finish(edit out, start)
  prove out == old out + finished(text)
  prove out.bytes[start..] == finished(text)
}

// Says what a word has in some parts, including what's off. It uses no aliases, since they would
// hide which part is missing, and the long form, so that the reader sees which mode to mend.
pub simd fn Names.describe(self, word: u64, parts: Parts) -> Text {
  require @can_describe(parts)
  proved require @has_parts(parts)

  // It's true of the word, and decides just the bits that were asked about.
  claim @reading(result) == part_of(word, parts.mask)

  var out = "", line = Line(), pending = parts.fields
  spec var covered: u64 = 0
  while pending != 0 {
    invariant pending <= parts.fields and (pending & ~parts.fields) == 0
    invariant says(@meanings, out + line.text(), word, covered) and (covered & ~parts.mask) == 0
    invariant every number in 0..64 {
      if has_bit(pending, number) {
        number < @fields.size
      } else {
        not touches(@fields, number, parts.mask & ~parts.rest & ~covered)
      }
    }

    decreases pending

    proof lowest_bit(pending)
    field = @fields[pending.trailing_zeros()]
    pending &= pending - 1
    proof say_field(@meanings, out + line.text(), word, covered, field, :long)
    _ = @write_field(edit out, edit line, field.top_bit(), word, :long)
    spec covered = covered | field.mask
  }

  prove every number in 0..@fields.size {
    not touches(@fields, number, parts.mask & ~parts.rest & ~covered)
  }

  proof in_no_field(@fields, @field_of_bit, @named, parts.mask & ~parts.rest & ~covered)
  prove (covered | parts.rest) == parts.mask
  proof rest_is_said(@meanings, out + line.text(), word, covered, parts.rest)
  write_numbers(edit out, edit line, parts.rest & word, parts.rest & ~word)
  line.finish(edit out, 0)
  out
}

// Writes the aliases that fit, then the other flags and whole modes from the lowest bit up, and
// then what's left as numbers.
pub fn Names.format_override(self, change: Override) -> Text {
  claim @reading(result) == change

  (word, decided) = (change.set, change.mask())
  var out = "", line = Line(), said: u64 = 0
  for alias in @aliases {
    invariant says(@meanings, out + line.text(), word, said) and (said & ~decided) == 0

    mask = alias.meaning.mask()
    fits = (mask & ~decided) == 0 and alias.meaning.holds_in(word)
    if not fits or (mask & ~said) == 0 { continue }
    proof say_more(@meanings, out + line.text(), word, said, alias.name, alias.meaning)
    write_alias(edit out, edit line, alias)
    said |= mask
  }

  var pending = decided & @named & ~said
  while pending != 0 {
    invariant says(@meanings, out + line.text(), word, said) and (said & ~decided) == 0
    invariant (pending & ~@named) == 0
    decreases pending

    field = @field_at(pending.trailing_zeros())
    pending &= (pending - 1) & ~field.mask
    if (field.mask & ~decided) != 0 { continue }
    proof say_field(@meanings, out + line.text(), word, said, field, :short)
    _ = @write_field(edit out, edit line, field.top_bit(), word, :short)
    said |= field.mask
  }

  rest = decided & ~said
  prove part_of(word, said | rest) == change
  proof rest_is_said(@meanings, out + line.text(), word, said, rest)
  write_numbers(edit out, edit line, rest & word, rest & ~word)
  line.finish(edit out, 0)
  out
}

inline fn write_alias(edit out: Text, edit line: Line, alias: Alias) {
  proved require is_blank_or(alias.term, alias.name)
  claim out + line.text() == old out + (old line).text() + alias.name + "|"

  if not line.add(edit out, alias.term) { out.add("{alias.name}|") }
}

// Writes what the word has in the field that has this bit, and says whether that term was spelled
// out ahead. Only a field's top bit leads to such a term.
inline fn Names.write_field(
  self,
  edit out: Text,
  edit line: Line,
  bit: Int,
  word: u64,
  form: Form,
) -> Bool {
  require 0 <= bit < 64, @fields.size > 0
  proved require has_bit(@named, bit)
  claim every field in @fields {
    if has_bit(field.mask, bit) {
      out + line.text() == old out + (old line).text() + field.text(word, form) + "|"
    }
  }

  if line.add(edit out, @term_at(bit, word, form)) { return true }
  @field_at(bit).format_to(edit out, word, form)
  out.push('|')
  false
}

// Writes one number for some bits that are on, and one for some that are off, unless there are
// none.
inline fn write_numbers(edit out: Text, edit line: Line, on: u64, off: u64) {
  claim out + line.text() == old out + (old line).text() + numbers_for(on, off)

  if on != 0 { line.add_hex(edit out, on) }
  if off != 0 { line.add_hex(edit out, off, negated: true) }
}

fn Field.format_to(self, edit out: Text, word: u64, form: Form) {
  claim out == old out + @text(word, form)

  value_names = @value_names else {
    if (word & @mask) == 0 { out.push('-') }
    out.add(@name)
    return
  }

  named = value_names.get(word & @mask)
  if not (form == :short and named is some(name) and name.is_short_form) {
    out.add(@name)
    out.push('=')
  }

  match named {
    some(name) => out.add(name.text)
    none => out.add_u64(fields.extract(word, @mask))
  }
}

// The term that says what a word has in this field.
spec fn Field.text(self, word: u64, form: Form) -> [u8] {
  opaque

  value_names = @value_names else return if (word & @mask) == 0 { "-" + @name } else { @name }
  match value_names.get(word & @mask) {
    some(name) => if form == :short and name.is_short_form {
      name.text
    } else {
      @name + "=" + name.text
    }
    none => @name + "=" + decimal(fields.gathered(word, @mask))
  }
}
