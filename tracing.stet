// Shows what each layer of a stack of overrides did, and which rules the final word breaks.

part of flagword

// One override in a stack. Its label says where it came from, and needn't be unique.
pub data Layer { label: Text, change: Override }

pub data Trace {
  word: u64,                // What the whole stack makes of the defaults.
  shares: List<Override>,   // For each layer, the part of it that no later one decides.
  broken: List<Violation>,  // Every rule that the word breaks, in declared order.
}

// Applies the layers to the defaults, from the first to the last.
pub fn Schema.trace(self, defaults: u64, layers: [Layer]) -> Trace {
  stack = layers.map(layer => layer.change)
  word = Override.fold(stack).apply(defaults)

  var broken = List<Violation>()
  for index, rule in @rulebook.rules {
    if rule.is_broken_by(word) { broken.push(@violation(index, word)) }
  }

  Trace { word, shares: overrides.shares_of(stack), broken }
}
