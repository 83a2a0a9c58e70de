// Splits an expression into terms, 128 bytes at a time.

must not panic

import masks
import ./proofs/bit_facts { lowest_bit }
import ./terms { row_size }

pub const window_size = 128

// A copy of some text, with a spare byte before it. The spare bytes after it let a whole row be
// loaded wherever a term starts.
pub type Window = [u8; window_size + row_size + 4]

pub inline fn empty() -> Window { [0; window_size + row_size + 4] }

// Whether cutting a text at this place, or after any byte that's there, splits no character.
pub fn can_cut(text: [u8], place: Int) -> Bool {
  place == text.size or (0 <= place < text.size and text[place] < 128)
}

// A bit for each place in a window where a term ends. The next term starts at `from`.
//
// The `where`s here and on Piece are what let a term be sliced from the text with no guard. The
// functions that build or change these two aren't `inline`, so that each is proved by itself.
// Inside the parser's loop the search gives up, and the `where` is then tested for every term.
pub type Ends { low: u64, high: u64, pub readonly text: [u8], pub readonly from: Size }
  where from <= window_size
    and (from == 0 or can_cut(text, from - 1))
    and (every k in 0..64 { ((low >> k) & 1) == 0 or (k >= from and can_cut(text, k)) })
    and every k in 0..64 {
      ((high >> k) & 1) == 0 or (64 + k >= from and can_cut(text, 64 + k))
    }

pub spec fn Ends.has(self, place: Int) -> Bool {
  has_bit(@low, place) or has_bit(@high, place - 64)
}

spec fn is_separator_at(text: [u8], place: Int) -> Bool {
  0 <= place < text.size and (text[place] == '|' or text[place] == ',')
}

pub spec fn ends_at(text: [u8], place: Int) -> Bool {
  place == text.size or is_separator_at(text, place)
}

// Copies the start of a text into an empty window. A term ends at a separator, or with the text if
// that's shorter than the window.
pub inline fn fill(edit window: Window, text: [u8]) -> Ends {
  require every byte in window { byte == 0 }
  claim every place in 0..window_size { result.has(place) == ends_at(text, place) }
  claim every place in 0..min(text.size, window_size) { window[1 + place] == text[place] }

  separators = if text.size >= 32 {
    joined(text, [
      copy_piece(edit window, text, 0),
      copy_piece(edit window, text, 32),
      copy_piece(edit window, text, 64),
      copy_piece(edit window, text, 96),
    ])
  } else {
    copy_short(edit window, text)
  }

  separators.with_end_of_text()
}

fn copy_short(edit window: Window, text: [u8]) -> Ends {
  from text
  require text.size < 32, every byte in window { byte == 0 }
  claim result.text == text and result.from == 0

  window[1..text.size + 1].copy_from(text)
  Ends { low: u64(separators_in(window, 1)), high: 0, text, from: 0 }
}

// A bit for each separator among the 32 places of a text that start with `at`.
type Piece { bits: u64, text: [u8], at: Size }
  where bits < 1 << 32 and every k in 0..32 { ((bits >> k) & 1) == 0 or can_cut(text, at + k) }

fn Piece.new(text: [u8], at: Size) -> Piece {
  require at + 32 <= text.size
  claim result.text == text and result.at == at

  Piece { bits: u64(separators_in(text, at)), text, at }
}

// Drops the places before `at`.
fn Piece.starting_with(self, at: Size) -> Piece {
  require at >= @at

  Piece { bits: @bits >> min(at - @at, 32), text: @text, at }
}

// Copies 32 bytes and returns their separators. A piece that would pass the end of the text is
// moved back over bytes that were copied already, so that no branch depends on the text's size.
inline fn copy_piece(edit window: Window, text: [u8], at: Size) -> Piece {
  require text.size >= 32, at + 32 <= window_size
  claim every k in 0..32 { has_bit(result.bits, k) == is_separator_at(text, at + k) }
  claim every place in at..min(at + 32, text.size) { window[1 + place] == text[place] }
  claim every place in 0..min(at, text.size) {
    window[1 + place] == text[place] or window[1 + place] == (old window)[1 + place]
  }

  start = min(at, text.size - 32)
  for k in 0..32 { window[1 + start + k] = text[start + k] }
  Piece(text, start).starting_with(at)
}

fn joined(text: [u8], pieces: [Piece; 4]) -> Ends {
  require every number, piece in pieces { piece.text == text and piece.at == 32 * number }

  low = pieces[0].bits | (pieces[1].bits << 32)
  high = pieces[2].bits | (pieces[3].bits << 32)
  Ends { low, high, text, from: 0 }
}

fn Ends.with_end_of_text(self) -> Ends {
  size = min(@text.size, window_size)
  end = u64(Int(size < window_size)) << (size & 63)
  in_low = all_if(size < 64)
  Ends { low: @low | (end & in_low), high: @high | (end & ~in_low), text: @text, from: 0 }
}

inline fn separators_in(text: [u8], at: Size) -> u32 {
  require at + 32 <= text.size
  claim every k in 0..32 { has_bit(result, k) == is_separator_at(text, at + k) }

  masks.bitmask_x32(k => (text[at + k] == '|') | (text[at + k] == ','))
}

fn all_if(condition: Bool) -> u64 { 0 -% u64(Int(condition)) }

fn only_if(condition: Bool, bits: u64) -> u64 {
  claim result == if condition { bits } else { 0 }

  bits & all_if(condition)
}

// Removes the first end, and returns its place in the text.
pub fn Ends.next(edit self) -> Size? {
  claim if result is some(end) { end < window_size and (old self).has(end) }
  claim every place in 0..(result else window_size) { not (old self).has(place) }
  claim every place in 0..window_size { @has(place) == ((old self).has(place) and result != place) }
  claim if result is some(end) { old @from <= end and @from == end + 1 } else { @from == old @from }

  if (@low | @high) == 0 { return none }
  proof lowest_bit(if @low == 0 { @high } else { @low })
  spec (low, high) = (@low, @high)
  in_high = all_if(@low == 0)
  end = @low.trailing_zeros() + Int(only_if(@low == 0, u64(@high.trailing_zeros())))
  @high &= @high +% in_high
  @low &= @low -% 1
  @from = end + 1
  prove if low == 0 {
    end == 64 + high.trailing_zeros() and @low == 0 and @high == (high & (high - 1))
  }

  prove if low != 0 {
    end == low.trailing_zeros() and @high == high and @low == (low & (low - 1))
  }

  end
}

// The start in the window and the size of the term at `from..to` of the text. It leaves out a plus
// sign and one space on each side. Nothing is spelled with any more, so a lookup then misses.
pub inline fn trimmed(window: Window, from: Size, to: Size) -> (Size, Int) {
  require from <= window_size + 1, to <= window_size
  claim if result.1 >= 1 {
    from < to and is_padded(window[from + 1..to + 1], result.0 - from - 1, result.1)
  }

  signed = from + 1 + Int(window[from + 1] == ' ')
  start = signed + Int((window[signed] == '+') & (window[signed + 1] != '-'))
  (start, to + 1 - Int(window[to] == ' ') - start)
}

// Whether all that's around a term of this size is a space on each side, and a plus sign that no
// minus sign follows.
pub spec fn is_padded(text: [u8], start: Int, size: Int) -> Bool {
  if not 0 <= start < start + size <= text.size { return false }
  spaces = Int(text[0] == ' ')
  (start == spaces or (start == spaces + 1 and text[spaces] == '+' and text[start] != '-'))
    and start + size == text.size - Int(text[text.size - 1] == ' ')
}
