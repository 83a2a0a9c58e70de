// Terms that are spelled out ahead of time, each in a row that one instruction can copy.

must only panic explicitly

pub const row_size = 32

pub type TermSize = u8 where it <= row_size

// A term that's too long for a row, or isn't ASCII, is blank. Its size is 0.
pub type Term { pub readonly row: [Ascii; row_size], pub readonly size: TermSize }

pub const blank = Term { row: [0; row_size], size: 0 }

pub fn Term.new(text: Str) -> Term {
  if text.size > row_size { return blank }
  letters = text.bytes.ascii() else return blank
  var row: [Ascii; row_size] = [0; row_size]
  row[..letters.size].copy_from(letters)
  Term { row, size: TermSize(letters.size) }
}
