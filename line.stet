// Gathers terms on the stack, each followed by `|`, so that they reach a text in one piece.

must not panic

import ./terms { Term, row_size }

// A line with more than this is moved to the text before it takes another term.
const full = 254
const capacity = full + row_size + 2

type Used = Int where 0 <= it < capacity

pub type Line { bytes: [Ascii; capacity], used: Used }

pub inline fn Line.new() -> Line { Line { bytes: [0; capacity], used: 0 } }

// For a blank term, it moves the line to `out` and returns false. The caller then writes the term
// and its `|` there.
pub inline fn Line.add(edit self, edit out: Text, term: Term) -> Bool {
  if term.size == 0 or @used > full {
    @flush(edit out)
    if term.size == 0 { return false }
  }

  at = @used
  for k in 0..row_size { @bytes[at + k] = term.row[k] }
  @bytes[at + term.size] = '|'
  @used = at + term.size + 1
  true
}

const hex_digits: [Ascii; 16] = [
  '0', '1', '2', '3', '4', '5', '6', '7', '8', '9', 'a', 'b', 'c', 'd', 'e', 'f',
]

pub inline fn Line.add_hex(edit self, edit out: Text, bits: u64, negated: Bool = false) {
  require bits != 0

  if @used > full { @flush(edit out) }
  at = @used + Int(negated)
  (@bytes[@used], @bytes[at], @bytes[at + 1]) = ('-', '0', 'x')

  // It always writes 16 digits, with those that matter first.
  count = bits.bit_width().ceil_div(4)
  digits = bits <<% (64 - 4 * count)
  for k in 0..16 {
    @bytes[at + 2 + k] = hex_digits[(digits >> (60 - 4 * k)) & 15]
  }

  @bytes[at + 2 + count] = '|'
  @used = at + 3 + count
}

inline fn Line.flush(edit self, edit out: Text) {
  claim @used == 0

  out.add(@bytes[..@used].as_str())
  @used = 0
}

// Ends the expression that began at `start` of the text, without its last `|`. One with no terms
// is written as 0.
pub inline fn Line.finish(self, edit out: Text, start: Size) {
  if @used > 0 {
    out.add(@bytes[..@used - 1].as_str())
  } else if out.size > start {
    _ = out.pop()
  } else {
    out.push('0')
  }
}
