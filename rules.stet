// Finds the first consistency rule that a word breaks.

must not panic

import ./overrides { Override }

// Every kind of rule takes this form. A word breaks it by having all of the triggers and none of
// the remedies.
pub data Rule { triggers: List<Override>, remedies: List<Override> }

pub fn Rule.is_broken_by(self, word: u64) -> Bool {
  @triggers.all(option => option.holds_in(word))
    and not @remedies.any(option => option.holds_in(word))
}

// The bits that the rule looks at.
pub fn Rule.mask(self) -> u64 {
  var mask: u64 = 0
  for option in @triggers { mask |= option.mask() }
  for option in @remedies { mask |= option.mask() }
  mask
}

pub type Rulebook { pub readonly rules: List<Rule> }

pub fn Rulebook.new(take rules: List<Rule>) -> Rulebook { Rulebook { rules } }

pub fn Rulebook.first_broken(self, word: u64) -> Size? {
  claim if result is some(found) { found < @rules.size and @rules[found].is_broken_by(word) }
  claim every earlier in 0..(result else @rules.size) { not @rules[earlier].is_broken_by(word) }

  @rules.find_where(rule => rule.is_broken_by(word))
}
