// What each declaration and a trace promise, in the words that the claims use.

part of flagword

// A word has an option if applying that term would change nothing.
spec fn has(known: Names, word: u64, option: Text) -> Bool {
  known.reading(option) is some(change) and change.apply(word) == word
}

spec fn breaks(known: Names, word: u64, declaration: Declaration) -> Bool {
  match declaration {
    :flag(..) | :mode(..) | :alias(..) => false
    :requires(option, needed) => has(known, word, option) and not has(known, word, needed)
    :requires_any(option, alternatives) => has(known, word, option)
      and every other in alternatives { not has(known, word, other) }
    :excludes(option, other) => has(known, word, option) and has(known, word, other)
    :forbids(option) => has(known, word, option)
  }
}

spec fn is_wording_of(declaration: Declaration, wording: Text) -> Bool {
  opaque

  match declaration {
    :flag(..) | :mode(..) | :alias(..) => false
    :requires(option, needed) => wording == option + " requires " + needed
    :requires_any(option, alternatives) =>
      wording == option + " requires " + alternatives.join(" or ")
    :excludes(option, other) => wording == option + " excludes " + other
    :forbids(option) => wording == option + " is forbidden"
  }
}

spec fn Schema.is_broken_by(self, word: u64) -> Bool {
  any declaration in @declarations { breaks(@names, word, declaration) }
}

// The violation has the position and the wording of the first declaration that the word breaks.
spec fn Schema.is_first_broken(self, violation: Violation, word: u64) -> Bool {
  position = violation.declaration
  position < @declarations.size
    and breaks(@names, word, @declarations[position])
    and is_wording_of(@declarations[position], violation.rule)
    and every earlier in 0..position { not breaks(@names, word, @declarations[earlier]) }
}

// What it says was found is true of the word, and any word that it's true of breaks that rule.
spec fn Schema.is_explained(self, violation: Violation, word: u64) -> Bool {
  @declarations.get(violation.declaration) is some(declaration)
    and @names.reading(violation.found) is some(found)
    and found.holds_in(word)
    and every other: u64 {
      if found.holds_in(other) { breaks(@names, other, declaration) }
    }
}

// It has each declaration that the word breaks, once and in declared order, and no other.
spec fn Schema.lists_just_the_broken(self, broken: [BrokenRule], word: u64) -> Bool {
  (every rule in broken { @is_violation(rule.violation, word) })
    and (every later in 0..broken.size {
      every earlier in 0..later {
        broken[earlier].violation.declaration < broken[later].violation.declaration
      }
    })
    and every position, declaration in @declarations {
      if breaks(@names, word, declaration) {
        any rule in broken { rule.violation.declaration == position }
      }
    }
}

// It has the position and the wording of a declaration that the word breaks, and explains it.
spec fn Schema.is_violation(self, violation: Violation, word: u64) -> Bool {
  opaque

  @declarations.get(violation.declaration) is some(declaration)
    and breaks(@names, word, declaration)
    and is_wording_of(declaration, violation.rule)
    and @is_explained(violation, word)
}

spec fn stack_of(layers: [Layer]) -> [Override] { layers.map(layer => layer.change) }

// Its blame splits the bits that its explanation describes.
spec fn is_blamed(known: Names, rule: BrokenRule, word: u64, layers: [Layer]) -> Bool {
  known.reading(rule.violation.found) is some(described)
    and is_blame_for(known, rule.blame, described.mask(), word, layers)
}

// There's one entry for the owner of each described bit, with the defaults first and then the
// layers in order.
spec fn is_blame_for(
  known: Names,
  blame: [Blame],
  described: u64,
  word: u64,
  layers: [Layer],
) -> Bool {
  opaque

  (every entry in blame { is_entry_for(known, entry, described, word, layers) })
    and (every later in 0..blame.size {
      every earlier in 0..later {
        (blame[earlier].layer else -1) < (blame[later].layer else -1)
      }
    })
    and every bit in 0..64 {
      if has_bit(described, bit) {
        any entry in blame { entry.layer == owner_of(stack_of(layers), bit) }
      }
    }
}

// It has its owner's label, and says what the word has in just the described bits that are that
// owner's, of which there are some.
spec fn is_entry_for(
  known: Names,
  entry: Blame,
  described: u64,
  word: u64,
  layers: [Layer],
) -> Bool {
  opaque

  is_label_of(layers, entry.layer, entry.label)
    and known.reading(entry.found) is some(found)
    and found.holds_in(word)
    and found.mask() != 0
    and every bit in 0..64 {
      has_bit(found.mask(), bit)
        == (has_bit(described, bit) and owner_of(stack_of(layers), bit) == entry.layer)
    }
}

spec fn is_label_of(layers: [Layer], owner: Size?, label: [u8]) -> Bool {
  at = owner else return label == "defaults"
  at < layers.size and label == layers[at].label
}

// The entry's layer decides each of its bits that way, or the defaults have them so.
spec fn was_said(known: Names, entry: Blame, defaults: u64, layers: [Layer]) -> Bool {
  found = known.reading(entry.found) else return false
  every bit in 0..64 {
    if has_bit(found.mask(), bit) {
      match entry.layer {
        some(at) => layers.get(at) is some(layer)
          and has_bit(
            if has_bit(found.set, bit) { layer.change.set } else { layer.change.clear },
            bit,
          )
        none => has_bit(defaults, bit) == has_bit(found.set, bit)
      }
    }
  }
}

// A name is read as what it was declared to be.
spec fn is_kept(known: Names, declaration: Declaration) -> Bool {
  match declaration {
    :flag(name, mask) => known.has_flag(name, mask)
    :mode(name, mask, values) => known.has_mode(name, mask, values)
    :alias(name, expression) => known.has_alias(name, expression)
    :requires(..) | :requires_any(..) | :excludes(..) | :forbids(..) => true
  }
}

// A value's name means what its long form does, or is refused if another value has it too. The
// names of flags, modes and aliases are left to `is_kept`.
spec fn are_values_kept(known: Names, declarations: [Declaration]) -> Bool {
  opaque

  every position, declaration in declarations {
    if declaration is :mode(mode, _, values) {
      every at, value in values {
        if not is_flag_mode_or_alias(declarations, value.0) {
          long = known.reading(mode + "=" + value.0)
          known.has_value(
            value.0,
            if is_shared(declarations, position, at, value.0) { none } else { long },
          )
        }
      }
    }
  }
}

spec fn is_flag_mode_or_alias(declarations: [Declaration], name: [u8]) -> Bool {
  any declaration in declarations {
    declaration is :flag(own, _) | :mode(own, _, _) | :alias(own, _) and own == name
  }
}

// Whether any value has the name, apart from the one at this place.
spec fn is_shared(declarations: [Declaration], position: Int, at: Int, name: [u8]) -> Bool {
  any other_position, other in declarations {
    other is :mode(_, _, values) and any other_at, value in values {
      (other_position != position or other_at != at) and value.0 == name
    }
  }
}

// If an alias or a rule uses a value's name by itself, then either no flag or alias has that name,
// or one has it already.
spec fn has_no_late_takeover(declarations: [Declaration], position: Int) -> Bool {
  opaque

  every declaration in declarations {
    if declaration is :mode(_, _, values) {
      every value in values {
        if declarations.get(position) is some(user)
            and is_used_by(user, value.0)
            and first_flag_or_alias(declarations, value.0) is some(taken) {
          taken < position
        }
      }
    }
  }
}

// The position of the first flag or alias that has the name.
spec fn first_flag_or_alias(declarations: [Declaration], name: [u8]) -> Int? {
  declarations.find_where(
    declaration => declaration is :flag(own, _) | :alias(own, _) and own == name
  )
}

spec fn is_used_by(declaration: Declaration, name: [u8]) -> Bool {
  match declaration {
    :flag(..) | :mode(..) => false
    :alias(_, text) | :forbids(text) => mentions(text, name)
    :requires(a, b) | :excludes(a, b) => mentions(a, name) or mentions(b, name)
    :requires_any(option, others) => mentions(option, name)
      or any other in others { mentions(other, name) }
  }
}
