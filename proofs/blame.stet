// A trace finds every owner and every broken rule, and keeps them in order.

part of flagword

spec fn are_owners_of(layers: [Layer], owners: [Owner]) -> Bool {
  are_owners_before(layers, layers.size, owners)
}

// They're the defaults and the first `count` layers, in order, apart from some that own no bit.
spec fn are_owners_before(layers: [Layer], count: Int, owners: [Owner]) -> Bool {
  (every owner in owners {
    (owner.layer else -1) < count
      and is_label_of(layers, owner.layer, owner.label)
      and owns_just(stack_of(layers), owner.layer, owner.bits)
  })
    and (every later in 0..owners.size {
      every earlier in 0..later {
        (owners[earlier].layer else -1) < (owners[later].layer else -1)
      }
    })
    and every bit in 0..64 {
      if (owner_of(stack_of(layers), bit) else -1) < count {
        any owner in owners { owner.layer == owner_of(stack_of(layers), bit) }
      }
    }
}

// Of the first `count` owners, those with a described bit have entries, in order.
spec fn has_blamed(blame: [Blame], described: u64, owners: [Owner], count: Int) -> Bool {
  0 <= count <= owners.size
    and (every entry in blame {
      every at in count..owners.size { (entry.layer else -1) < (owners[at].layer else -1) }
    })
    and (every later in 0..blame.size {
      every earlier in 0..later {
        (blame[earlier].layer else -1) < (blame[later].layer else -1)
      }
    })
    and every at in 0..count {
      (owners[at].bits & described) == 0 or any entry in blame { entry.layer == owners[at].layer }
    }
}

proof fn entry_is_right(
  known: Names,
  entry: Blame,
  described: u64,
  word: u64,
  layers: [Layer],
  owned: u64,
) {
  require is_label_of(layers, entry.layer, entry.label)
  require owns_just(stack_of(layers), entry.layer, owned), (owned & described) != 0
  require known.reading(entry.found) == names.part_of(word, owned & described)
  claim is_entry_for(known, entry, described, word, layers)

  prove names.part_of(word, owned & described).mask() == (owned & described)
}

proof fn all_is_blamed(
  known: Names,
  blame: [Blame],
  described: u64,
  word: u64,
  layers: [Layer],
  owners: [Owner],
) {
  require are_owners_of(layers, owners), has_blamed(blame, described, owners, owners.size)
  require every entry in blame { is_entry_for(known, entry, described, word, layers) }
  claim is_blame_for(known, blame, described, word, layers)
}

proof fn blame_was_said(known: Names, rule: BrokenRule, defaults: u64, layers: [Layer]) {
  spec word = applied_in_order(stack_of(layers), defaults)

  require is_blamed(known, rule, word, layers)

  claim every entry in rule.blame { was_said(known, entry, defaults, layers) }

  if known.reading(rule.violation.found) is some(described) {
    prove every entry in rule.blame { was_said(known, entry, defaults, layers) } by {
      entry_was_said(known, entry, described.mask(), defaults, layers)
    }
  }
}

proof fn entry_was_said(
  known: Names,
  entry: Blame,
  described: u64,
  defaults: u64,
  layers: [Layer],
) {
  spec word = applied_in_order(stack_of(layers), defaults)

  require is_entry_for(known, entry, described, word, layers)

  claim was_said(known, entry, defaults, layers)

  prove every bit in 0..64 {
    has_bit(word, bit) == match owner_of(stack_of(layers), bit) {
      some(at) => has_bit(layers[at].change.set, bit)
      none => has_bit(defaults, bit)
    }
  } by {
    overrides.owner_decides(stack_of(layers), defaults, bit)
  }
}

// Of the first `count` rules, those that the word breaks are listed, in order.
spec fn Schema.has_listed(self, broken: [BrokenRule], word: u64, count: Int) -> Bool {
  0 <= count <= @sources.size
    and (every rule in broken {
      @is_violation(rule.violation, word) and every index in count..@sources.size {
        rule.violation.declaration < @sources[index].declaration
      }
    })
    and (every later in 0..broken.size {
      every earlier in 0..later {
        broken[earlier].violation.declaration < broken[later].violation.declaration
      }
    })
    and every index in 0..count {
      if @rulebook.rules[index].is_broken_by(word) {
        any rule in broken { rule.violation.declaration == @sources[index].declaration }
      }
    }
}
