// Splits an expression into terms, 128 bytes at a time.

must not panic

import masks
import ./terms { row_size }

pub const window_size = 128

// A copy of some text, with a spare byte before it. The spare bytes after it let a whole row be
// loaded wherever a term starts.
pub type Window = [u8; window_size + row_size + 4]

pub inline fn empty() -> Window { [0; window_size + row_size + 4] }

// A bit for each place in a window where a term ends.
pub type Ends { low: u64, high: u64 }

// Copies the start of a text into an empty window. A term ends at a separator, or with the text if
// that's shorter than the window.
pub inline fn fill(edit window: Window, text: [u8]) -> Ends {
  size = min(text.size, window_size)
  var low: u64 = 0, high: u64 = 0
  if size >= 32 {
    low = copy_piece(edit window, text, 0) | (copy_piece(edit window, text, 32) << 32)
    high = copy_piece(edit window, text, 64) | (copy_piece(edit window, text, 96) << 32)
  } else {
    window[1..size + 1].copy_from(text)
    low = u64(separators_in(window, 1))
  }

  end = u64(Int(size < window_size)) << (size & 63)
  in_low = all_if(size < 64)
  Ends { low: low | (end & in_low), high: high | (end & ~in_low) }
}

// Copies 32 bytes and returns their separators. A piece that would pass the end of the text is
// moved back over bytes that were copied already, so that no branch depends on the text's size.
inline fn copy_piece(edit window: Window, text: [u8], at: Size) -> u64 {
  require text.size >= 32, at + 32 <= window_size
  claim result < 1 << 32

  start = min(at, text.size - 32)
  for k in 0..32 { window[1 + start + k] = text[start + k] }
  u64(separators_in(text, start)) >> min(at - start, 32)
}

inline fn separators_in(text: [u8], at: Size) -> u32 {
  require at + 32 <= text.size

  masks.bitmask_x32(k => (text[at + k] == '|') | (text[at + k] == ','))
}

fn all_if(condition: Bool) -> u64 { 0 -% u64(Int(condition)) }

// Removes the first end, and returns its place in the text.
pub inline fn Ends.next(edit self) -> Size? {
  claim if result is some(end) { end <= window_size }

  if (@low | @high) == 0 { return none }
  in_high = all_if(@low == 0)
  end = @low.trailing_zeros() + Int(u64(@high.trailing_zeros()) & in_high)
  @high &= @high +% in_high
  @low &= @low -% 1
  end
}

// The start in the window and the size of the term at `from..to` of the text. It leaves out a plus
// sign and one space on each side. Nothing is spelled with any more, so a lookup then misses.
pub inline fn trimmed(window: Window, from: Size, to: Size) -> (Size, Int) {
  require from <= window_size + 1, to <= window_size

  signed = from + 1 + Int(window[from + 1] == ' ')
  start = signed + Int((window[signed] == '+') & (window[signed + 1] != '-'))
  (start, to + 1 - Int(window[to] == ' ') - start)
}
