// Splits an expression into terms, 128 bytes at a time.

must not panic

import masks
import ./proofs/bit_facts { lowest_bit }
import ./terms { row_size }

pub const window_size = 128

// A copy of some text, with a spare byte before it. The spare bytes after it let a whole row be
// loaded wherever a term starts.
pub type Window = [u8; window_size + row_size + 4]

pub inline fn empty() -> Window { [0; window_size + row_size + 4] }

// A bit for each place in a window where a term ends.
pub type Ends { low: u64, high: u64 }

pub spec fn Ends.has(self, place: Int) -> Bool {
  has_bit(@low, place) or has_bit(@high, place - 64)
}

spec fn is_separator_at(text: [u8], place: Int) -> Bool {
  0 <= place < text.size and (text[place] == '|' or text[place] == ',')
}

pub spec fn ends_at(text: [u8], place: Int) -> Bool {
  place == text.size or is_separator_at(text, place)
}

// Copies the start of a text into an empty window. A term ends at a separator, or with the text if
// that's shorter than the window.
pub inline fn fill(edit window: Window, text: [u8]) -> Ends {
  proved require every byte in window { byte == 0 }
  claim every place in 0..window_size { result.has(place) == ends_at(text, place) }
  claim every place in 0..min(text.size, window_size) { window[1 + place] == text[place] }

  size = min(text.size, window_size)
  var low: u64 = 0, high: u64 = 0
  if size >= 32 {
    low = copy_piece(edit window, text, 0) | (copy_piece(edit window, text, 32) << 32)
    high = copy_piece(edit window, text, 64) | (copy_piece(edit window, text, 96) << 32)
  } else {
    window[1..size + 1].copy_from(text)
    low = u64(separators_in(window, 1))
  }

  end = u64(Int(size < window_size)) << (size & 63)
  in_low = all_if(size < 64)
  Ends { low: low | (end & in_low), high: high | (end & ~in_low) }
}

// Copies 32 bytes and returns their separators. A piece that would pass the end of the text is
// moved back over bytes that were copied already, so that no branch depends on the text's size.
inline fn copy_piece(edit window: Window, text: [u8], at: Size) -> u64 {
  require text.size >= 32, at + 32 <= window_size
  claim result < 1 << 32
  claim every k in 0..32 { has_bit(result, k) == is_separator_at(text, at + k) }
  claim every place in at..min(at + 32, text.size) { window[1 + place] == text[place] }
  claim every place in 0..min(at, text.size) {
    window[1 + place] == text[place] or window[1 + place] == (old window)[1 + place]
  }

  start = min(at, text.size - 32)
  for k in 0..32 { window[1 + start + k] = text[start + k] }
  u64(separators_in(text, start)) >> min(at - start, 32)
}

inline fn separators_in(text: [u8], at: Size) -> u32 {
  require at + 32 <= text.size
  claim every k in 0..32 { has_bit(result, k) == is_separator_at(text, at + k) }

  masks.bitmask_x32(k => (text[at + k] == '|') | (text[at + k] == ','))
}

fn all_if(condition: Bool) -> u64 { 0 -% u64(Int(condition)) }

// Removes the first end, and returns its place in the text.
pub inline fn Ends.next(edit self) -> Size? {
  claim if result is some(end) { end < window_size and (old self).has(end) }
  claim every place in 0..(result else window_size) { not (old self).has(place) }
  claim every place in 0..window_size { @has(place) == ((old self).has(place) and result != place) }

  if (@low | @high) == 0 { return none }
  proof lowest_bit(if @low == 0 { @high } else { @low })
  spec (low, high) = (@low, @high)
  in_high = all_if(@low == 0)
  end = @low.trailing_zeros() + Int(u64(@high.trailing_zeros()) & in_high)
  @high &= @high +% in_high
  @low &= @low -% 1
  prove if low == 0 {
    end == 64 + high.trailing_zeros() and @low == 0 and @high == (high & (high - 1))
  }

  prove if low != 0 {
    end == low.trailing_zeros() and @high == high and @low == (low & (low - 1))
  }

  end
}

// The start in the window and the size of the term at `from..to` of the text. It leaves out a plus
// sign and one space on each side. Nothing is spelled with any more, so a lookup then misses.
pub inline fn trimmed(window: Window, from: Size, to: Size) -> (Size, Int) {
  require from <= window_size + 1, to <= window_size
  claim if result.1 >= 1 {
    from < to and is_padded(window[from + 1..to + 1], result.0 - from - 1, result.1)
  }

  signed = from + 1 + Int(window[from + 1] == ' ')
  start = signed + Int((window[signed] == '+') & (window[signed + 1] != '-'))
  (start, to + 1 - Int(window[to] == ' ') - start)
}

// Whether all that's around a term of this size is a space on each side, and a plus sign that no
// minus sign follows.
pub spec fn is_padded(text: [u8], start: Int, size: Int) -> Bool {
  if not 0 <= start < start + size <= text.size { return false }
  spaces = Int(text[0] == ' ')
  (start == spaces or (start == spaces + 1 and text[spaces] == '+' and text[start] != '-'))
    and start + size == text.size - Int(text[text.size - 1] == ' ')
}
