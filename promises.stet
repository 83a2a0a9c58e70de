// What each declaration promises, in the words that the claims use. None of it is compiled.

part of flagword

// A word has an option if applying that term would change nothing.
spec fn has(known: Names, word: u64, option: Text) -> Bool {
  known.reading(option) is some(change) and change.apply(word) == word
}

spec fn breaks(known: Names, word: u64, declaration: Declaration) -> Bool {
  match declaration {
    :flag(..) | :mode(..) | :alias(..) => false
    :requires(option, needed) => has(known, word, option) and not has(known, word, needed)
    :requires_any(option, alternatives) => has(known, word, option)
      and every other in alternatives { not has(known, word, other) }
    :excludes(option, other) => has(known, word, option) and has(known, word, other)
    :forbids(option) => has(known, word, option)
  }
}

spec fn is_wording_of(declaration: Declaration, wording: Text) -> Bool {
  opaque

  match declaration {
    :flag(..) | :mode(..) | :alias(..) => false
    :requires(option, needed) => wording == option + " requires " + needed
    :requires_any(option, alternatives) =>
      wording == option + " requires " + alternatives.join(" or ")
    :excludes(option, other) => wording == option + " excludes " + other
    :forbids(option) => wording == option + " is forbidden"
  }
}

spec fn Schema.is_broken_by(self, word: u64) -> Bool {
  any declaration in @declarations { breaks(@names, word, declaration) }
}

// The violation has the position and the wording of the first declaration that the word breaks.
spec fn Schema.is_first_broken(self, violation: Violation, word: u64) -> Bool {
  position = violation.declaration
  position < @declarations.size
    and breaks(@names, word, @declarations[position])
    and is_wording_of(@declarations[position], violation.rule)
    and every earlier in 0..position { not breaks(@names, word, @declarations[earlier]) }
}

// What it says was found is true of the word, and any word that it's true of breaks that rule.
spec fn Schema.is_explained(self, violation: Violation, word: u64) -> Bool {
  @declarations.get(violation.declaration) is some(declaration)
    and @names.reading(violation.found) is some(found)
    and found.holds_in(word)
    and every other: u64 {
      if found.holds_in(other) { breaks(@names, other, declaration) }
    }
}

// A name is read as what it was declared to be.
spec fn is_kept(known: Names, declaration: Declaration) -> Bool {
  match declaration {
    :flag(name, mask) => known.has_flag(name, mask)
    :mode(name, mask, values) => known.has_mode(name, mask, values)
    :alias(name, expression) => known.has_alias(name, expression)
    :requires(..) | :requires_any(..) | :excludes(..) | :forbids(..) => true
  }
}
