// Finds the first consistency rule that a word breaks.

must not panic

part proofs/sieve

import ./overrides { Override }
import ./proofs/bit_facts { lowest_bit }

// Every kind of rule takes this form. A word breaks it by having all of the triggers and none of
// the remedies.
pub data Rule { triggers: List<Override>, remedies: List<Override> }

pub fn Rule.is_broken_by(self, word: u64) -> Bool {
  claim result
    == ((every option in @triggers { option.apply(word) == word })
      and (every option in @remedies { option.apply(word) != word }))

  @triggers.all(option => option.holds_in(word))
    and not @remedies.any(option => option.holds_in(word))
}

// The bits that the rule looks at.
pub fn Rule.mask(self) -> u64 {
  claim @looks_only_at(result)

  var mask: u64 = 0
  for option in @triggers { mask |= option.mask() }
  for option in @remedies { mask |= option.mask() }
  mask
}

pub spec fn Rule.looks_only_at(self, mask: u64) -> Bool {
  (every option in @triggers { (option.mask() & ~mask) == 0 })
    and every option in @remedies { (option.mask() & ~mask) == 0 }
}

// Whether the bits under `known` are enough to show that a word keeps the rule.
fn Rule.is_settled_by(self, bits: u64, known: u64) -> Bool {
  @triggers.any(option => not agrees(option, bits, known))
    or @remedies.any(option => (option.mask() & ~known) == 0 and option.holds_in(bits))
}

// The first remedy whose bits span bytes, as an alias's can. No single byte can show that it holds.
fn Rule.wide_remedy(self) -> Override? {
  claim if result is some(option) { @remedies.has(option) }

  @remedies.first_where(option => {
    option.mask().trailing_zeros() / 8 < (option.mask().bit_width() - 1) / 8
  })
}

// Whether the bits under `known` are as the option wants them.
fn agrees(option: Override, bits: u64, known: u64) -> Bool {
  ((bits ^ option.set) & option.mask() & known) == 0
}

// A mask of rules for each value of each of a word's 8 bytes.
type Table = [[u64; 256]; 8]

// A bit for each of this many rules.
fn lanes_for(count: Size) -> u64 {
  require 1 <= count <= 64
  claim result.bit_width() == count

  u64.max_value() >> (64 - count)
}

// The rules that each byte doesn't settle.
fn unsettled_table(rules: [Rule]) -> Table {
  require 1 <= rules.size <= 64
  claim every place in 0..8 {
    every byte in 0..256 { is_unsettled_mask(result[place][byte], rules, place, byte) }
  }

  claim every mask in result[0] { mask <= lanes_for(rules.size) }

  var unsettled = [[lanes_for(rules.size); 256]; 8]
  for lane, rule in rules {
    for place in 0..8 {
      known = u64(0xff) << (8 * place)
      if (rule.mask() & known) == 0 { continue }
      for byte in 0..256 {
        if rule.is_settled_by(u64(byte) << (8 * place), known) {
          unsettled[place][byte] &= ~(u64(1) << lane)
        }
      }
    }
  }

  unsettled
}

// The rules whose wide remedy each byte agrees with.
fn remedied_table(rules: [Rule]) -> Table {
  require rules.size <= 64
  claim every place in 0..8 {
    every byte in 0..256 { is_remedied_mask(result[place][byte], rules, place, byte) }
  }

  var remedied = [[u64(0); 256]; 8]
  for lane, rule in rules {
    remedy = rule.wide_remedy() else continue
    for place in 0..8 {
      for byte in 0..256 {
        if agrees(remedy, u64(byte) << (8 * place), u64(0xff) << (8 * place)) {
          remedied[place][byte] |= u64(1) << lane
        }
      }
    }
  }

  remedied
}

// Tests up to 64 rules at once. A word can only break a rule that all 8 of its bytes leave
// unsettled, and whose wide remedy they don't all agree with. A byte's two masks are side by side,
// so that they share an index and a cache line.
//
// `lanes` has a bit for each rule. The first byte's masks have no others, so nor do the suspects.
type Sieve { masks: [[u64; 512]; 8], lanes: u64 }
  where every byte in 0..256 { masks[0][2 * byte] <= lanes }

fn Sieve.new(rules: [Rule]) -> Sieve {
  require 1 <= rules.size <= 64
  claim result.lanes.bit_width() == rules.size
  claim is_table_for(result.masks, rules)

  (unsettled, remedied) = (unsettled_table(rules), remedied_table(rules))
  var masks = [[u64(0); 512]; 8]
  for place in 0..8 {
    masks[place] = side_by_side(unsettled[place], remedied[place])
  }

  Sieve { masks, lanes: lanes_for(rules.size) }
}

fn side_by_side(evens: [u64; 256], odds: [u64; 256]) -> [u64; 512] {
  claim every byte in 0..256 {
    result[2 * byte] == evens[byte] and result[2 * byte + 1] == odds[byte]
  }

  var both = [u64(0); 512]
  for byte in 0..256 {
    (both[2 * byte], both[2 * byte + 1]) = (evens[byte], odds[byte])
  }

  both
}

// Twice the word's byte at a place, in two instructions.
fn doubled_byte(word: u64, place: Size) -> Size {
  require place < 8
  claim result == 2 * Int(u8.wrap(word >> (8 * place)))

  Size(word.rotate_right(8 * place + 63) & 0x1fe)
}

// A mask of the rules that the word may break. The only false alarms are for a rule with more than
// one wide remedy.
inline fn Sieve.suspects(self, word: u64) -> u64 {
  var unsettled = @masks[0][doubled_byte(word, 0)], remedied = @masks[0][doubled_byte(word, 0) + 1]
  for place in 1..8 {
    unsettled &= @masks[place][doubled_byte(word, place)]
    remedied &= @masks[place][doubled_byte(word, place) + 1]
  }

  unsettled & ~remedied
}

fn Sieve.first_broken(self, rules: [Rule], word: u64) -> Size? {
  require @lanes.bit_width() <= rules.size
  proved require rules.size <= 64 and is_table_for(@masks, rules)
  claim if result is some(lane) { lane < rules.size }
  claim is_first_broken(result, rules, word)

  var suspects = @suspects(word)
  proof sieve_misses_nothing(self, rules, word)
  while suspects != 0 {
    invariant suspects <= @lanes
    invariant every lane in 0..64 { is_right_about(lane, suspects, rules, word) }
    decreases suspects

    lowest = suspects.trailing_zeros()
    proof lowest_bit(suspects)
    if rules[lowest].is_broken_by(word) { return lowest }
    suspects &= suspects - 1
  }

  none
}

pub type Rulebook { pub readonly rules: List<Rule>, sieves: List<Sieve> }
  where sieves.size == rules.size.ceil_div(64)
    and every group, sieve in sieves { 64 * group + sieve.lanes.bit_width() <= rules.size }
  claim every group, sieve in @sieves { is_table_for(sieve.masks, group_of(@rules, group)) }

fn group_of(rules: [Rule], group: Size) -> [Rule] {
  require 64 * group < rules.size

  rules[64 * group..min(64 * group + 64, rules.size)]
}

pub fn Rulebook.new(take rules: List<Rule>) -> Rulebook {
  claim result.rules == rules

  sieves = List.filled_by(rules.size.ceil_div(64), group => Sieve(group_of(rules, group)))
  Rulebook { rules, sieves }
}

pub inline fn Rulebook.first_broken(self, word: u64) -> Size? {
  claim if result is some(index) { index < @rules.size }
  claim is_first_broken(result, @rules, word)

  // Most schemas have one sieve and most words pass, which this handles without setting up a loop.
  if @sieves is [only] and only.suspects(word) == 0 {
    proof sieve_misses_nothing(only, group_of(@rules, 0), word)
    return none
  }

  @search(word)
}

fn Rulebook.search(self, word: u64) -> Size? {
  claim if result is some(index) { index < @rules.size }
  claim is_first_broken(result, @rules, word)

  for group, sieve in @sieves {
    invariant every earlier in 0..min(64 * group, @rules.size) {
      not @rules[earlier].is_broken_by(word)
    }

    if sieve.first_broken(group_of(@rules, group), word) is some(lane) { return 64 * group + lane }
  }

  none
}
