// Gathers terms on the stack, each followed by `|`, so that they reach a text in one piece.

must not panic

part proofs/hex

import ./terms { Term, row_size }

// A line with more than this is moved to the text before it takes another term.
const full = 254
const capacity = full + row_size + 2

type Used = Int where 0 <= it < capacity

pub type Line { bytes: [Ascii; capacity], used: Used }

// What the line has gathered, and hasn't yet moved to the text.
pub spec fn Line.text(self) -> [u8] { @bytes[..@used] }

pub inline fn Line.new() -> Line {
  claim result.text() == ""

  Line { bytes: [0; capacity], used: 0 }
}

// For a blank term, it moves the line to `out` and returns false. The caller then writes the term
// and its `|` there.
pub inline fn Line.add(edit self, edit out: Text, term: Term) -> Bool {
  spec so_far = old out + (old self).text()
  claim result == (term.size > 0)
  claim if result { out + @text() == so_far + term.text() + "|" }
  claim if not result { out == so_far and @text() == "" }

  if term.size == 0 or @used > full {
    @flush(edit out)
    if term.size == 0 { return false }
  }

  at = @used
  for k in 0..row_size { @bytes[at + k] = term.row[k] }
  @bytes[at + term.size] = '|'
  @used = at + term.size + 1
  true
}

const hex_digits: [Ascii; 16] = [
  '0', '1', '2', '3', '4', '5', '6', '7', '8', '9', 'a', 'b', 'c', 'd', 'e', 'f',
]

pub inline fn Line.add_hex(edit self, edit out: Text, bits: u64, negated: Bool = false) {
  require bits != 0
  claim out + @text() == old out + (old self).text() + hex_term(bits, negated) + "|"

  if @used > full { @flush(edit out) }
  at = @used + Int(negated)
  (@bytes[@used], @bytes[at], @bytes[at + 1]) = ('-', '0', 'x')

  // It always writes 16 digits, with those that matter first.
  count = bits.bit_width().ceil_div(4)
  digits = bits <<% (64 - 4 * count)
  for k in 0..16 {
    @bytes[at + 2 + k] = hex_digits[(digits >> (60 - 4 * k)) & 15]
  }

  @bytes[at + 2 + count] = '|'
  @used = at + 3 + count
  prove every k in 0..count { @bytes[at + 2 + k] == hex(bits)[k] } by {
    digit_is_in_place(bits, count, k)
  }
}

inline fn Line.flush(edit self, edit out: Text) {
  claim @used == 0 and out == old out + (old self).text()

  out.add(@bytes[..@used].as_str())
  @used = 0
}

// Ends the expression that began at `start` of the text, without its last `|`. One with no terms
// is written as 0.
pub inline fn Line.finish(self, edit out: Text, start: Size) {
  proved require start <= out.size and ends_with_bar(out + @text(), start)
  spec all = old out + @text()
  claim out == if all.size == start { all + "0" } else { all[..all.size - 1] }

  if @used > 0 {
    out.add(@bytes[..@used - 1].as_str())
  } else if out.size > start {
    _ = out.pop()
  } else {
    out.push('0')
  }
}

pub spec fn ends_with_bar(text: [u8], start: Int) -> Bool {
  text.size == start or text.last() == '|'
}

pub spec fn hex_term(bits: u64, negated: Bool) -> [u8] {
  (if negated { "-0x" } else { "0x" }) + hex(bits)
}

pub spec fn hex(bits: u64) -> [u8] {
  count = bits.bit_width().ceil_div(4)
  range_list(0, count).map(k => u8(hex_digits[(bits >> (4 * (count - 1 - k))) & 15]))
}
