// Terms that are spelled out ahead of time, each in a row that one instruction can copy or compare.

must not panic

import masks
import ./overrides { Override }

pub const row_size = 32

pub type TermSize = u8 where it <= row_size

// A term that's too long for a row, or isn't ASCII, is blank. Its size is 0.
//
// `short_form` is the meaning again if the term is a short form, and is otherwise empty. So the
// parser can test every term for a clash in the same way. With a Bool in its place, parsing took 4%
// to 8% longer.
pub type Term {
  pub readonly row: [Ascii; row_size],
  pub readonly size: TermSize,
  pub readonly meaning: Override,
  pub readonly short_form: Override,
}

pub const blank = Term { row: [0; row_size], size: 0, meaning: Override(), short_form: Override() }

pub spec fn Term.text(self) -> [u8] { @row[..@size] }

pub fn Term.new(text: Str, meaning: Override, is_short_form: Bool = false) -> Term {
  claim if result.size > 0 {
    result.text() == text
      and result.meaning == meaning
      and result.short_form == if is_short_form { meaning } else { Override() }
  }

  claim (result.size > 0)
    == (1 <= text.size <= row_size and every byte in text.bytes { byte < 128 })

  if text.size > row_size { return blank }
  letters = text.bytes.ascii() else return blank
  var row: [Ascii; row_size] = [0; row_size]
  row[..letters.size].copy_from(letters)
  short_form = if is_short_form { meaning } else { Override() }
  Term { row, size: TermSize(letters.size), meaning, short_form }
}

pub const max_indexed = 512
const slot_bits = 12
const seed_count = 32

// Finds a term with one probe. It misses one that lost its slot to another or isn't among the first
// `max_indexed`, so a miss only means that the caller has to look in the slow way.
pub type Index { seed: u64 = 0, slots: [u16; 1 << slot_bits] = [0; 1 << slot_bits] }

pub fn Index.empty() -> Index { Index {} }

// Tries seeds, and keeps the one with which the fewest terms lose their slots.
pub fn Index.new(terms: [Term]) -> Index {
  keys = terms.first_items(max_indexed).map(term => key_of(term.row, 0, term.size))
  var best = Index {}, fewest_lost = keys.size + 1, seed: u64 = 1
  for _ in 0..seed_count {
    seed *%= 0x9e37_79b9_7f4a_7c15
    var index = Index { seed }, lost: Size = 0
    for id, key in keys {
      if terms[id].size == 0 { continue }
      edit slot = index.slots[index.slot_of(key)]

      // No seed would part equal keys, such as those of a term that's the same in both forms.
      if slot == 0 { slot = u16(id) } else if keys.get(slot) != key { lost += 1 }
    }

    if lost < fewest_lost { (best, fewest_lost) = (index, lost) }
    if lost == 0 { break }
  }

  best
}

// For each size, the bytes of an 8-byte load that belong to the term.
const own_bytes: List<u64> = List.filled_by(row_size + 1, size => {
  if size < 8 { (u64(1) << (8 * size)) - 1 } else { u64.max_value() }
})

// Mixes a term's size with its first and last 8 bytes.
inline fn key_of(bytes: [u8], start: Size, size: Size) -> u64 {
  require size <= row_size, start + row_size <= bytes.size

  head = bytes.load_le64(start) & own_bytes[size]
  tail = bytes.load_le64(start + max(size - 8, 0)) & own_bytes[size]
  head +% tail.rotate_left(29) +% u64(size)
}

inline fn Index.slot_of(self, key: u64) -> Size { Size((key *% @seed) >> (64 - slot_bits)) }

// The term that has just these bytes. A whole row has to be there to load.
pub inline fn Index.find(self, terms: [Term], bytes: [u8], start: Size, size: Int) -> read Term? {
  from terms
  require start + row_size <= bytes.size
  claim if result is some(found) {
    1 <= size <= row_size and found.text() == bytes[start..start + size] and terms.has(found)
  }

  if size < 1 or size > row_size { return none }
  term = try terms.get(@slots[@slot_of(key_of(bytes, start, size))])
  same = masks.bitmask_x32(k => bytes[start + k] == term.row[k])
  if term.size != size or (~same).trailing_zeros() < size { return none }
  prove every k in 0..size { has_bit(same, k) }
  term
}
