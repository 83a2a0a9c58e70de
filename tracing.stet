// Shows what each layer of a stack of overrides did, and which layers made the word break a rule.

part of flagword

// One override in a stack. Its label says where it came from, and needn't be unique.
pub data Layer { label: Text, change: Override }

pub data Trace {
  word: u64,                 // What the whole stack makes of the defaults.
  shares: List<Override>,    // For each layer, the part of it that no later one decides.
  broken: List<BrokenRule>,  // Every rule that the word breaks, in declared order.
}

// `blame` splits the bits that the violation describes among their owners, with the defaults first
// and then the layers in order.
pub data BrokenRule { violation: Violation, blame: List<Blame> }

pub data Blame {
  layer: Size?,  // The layer's position in the stack, or none for the defaults.
  label: Text,   // The layer's label, or "defaults".
  found: Text,   // The bits that it gave the word, such as "-write|truncate".
}

BrokenRule is Shown {
  fn text(self) -> Text {
    entries = @blame.map(entry => "{entry.found} from {entry.label}")
    "{@violation.rule}, but the word has {entries.join(", ")}"
  }
}

// Applies the layers to the defaults, from the first to the last. A bit is put down to the last
// layer that decides it, or to the defaults if none does.
pub fn Schema.trace(self, defaults: u64, layers: [Layer]) -> Trace {
  claim result.word == applied_in_order(stack_of(layers), defaults)
  claim result.shares.size == layers.size
  claim every at, share in result.shares { is_share(stack_of(layers), at, share) }
  claim @lists_just_the_broken(result.broken, result.word)
  claim every rule in result.broken { is_blamed(@names, rule, result.word, layers) }
  claim terminates

  stack = layers.map(layer => layer.change)
  folded = Override.fold(stack)
  word = folded.apply(defaults)
  shares = overrides.shares_of(stack)
  proof overrides.undecided_have_no_owner(stack, folded)
  owners = owners_of(layers, shares, ~folded.mask())
  Trace { word, shares, broken: @broken_rules(word, owners, proof_only(layers)) }
}

fn Schema.broken_rules(
  self,
  word: u64,
  owners: [Owner],
  layers: ProofOnly<List<Layer>>,
) -> List<BrokenRule> {
  proved require are_owners_of(layers, owners)
  claim @lists_just_the_broken(result, word)
  claim every rule in result { is_blamed(@names, rule, word, layers) }

  proof rules_match(self, word)
  var broken = List<BrokenRule>()
  for index, rule in @rulebook.rules {
    // No broken rule so far has been left out, put out of order or wrongly blamed.
    invariant @has_listed(broken, word, index)
    invariant every listed in broken { is_blamed(@names, listed, word, layers) }

    if not rule.is_broken_by(word) { continue }
    blame = blame_for(@names, word, @sources[index].parts.mask, owners, layers)
    broken.push(BrokenRule { violation: @violation(index, word), blame })
  }

  broken
}

// The defaults or a layer, and the bits that are put down to it.
type Owner { layer: Size?, label: Str, bits: u64 }

// Layers with no share are left out, so a rule costs as little to blame in a deep stack as in one
// of 64 layers.
fn owners_of(layers: [Layer], shares: [Override], undecided: u64) -> List<Owner> {
  require shares.size == layers.size
  proved require every at, share in shares { is_share(stack_of(layers), at, share) }
  proved require owns_just(stack_of(layers), none, undecided)
  claim are_owners_of(layers, result)

  var owners: List<Owner> = [Owner { layer: none, label: "defaults", bits: undecided }]
  for at, layer in layers {
    invariant are_owners_before(layers, at, owners)

    bits = shares[at].mask()
    if bits != 0 { owners.push(Owner { layer: at, label: layer.label, bits }) }
  }

  owners
}

fn blame_for(
  known: Names,
  word: u64,
  described: u64,
  owners: [Owner],
  layers: ProofOnly<List<Layer>>,
) -> List<Blame> {
  proved require are_owners_of(layers, owners)
  claim is_blame_for(known, result, described, word, layers)

  var blame = List<Blame>()
  for done, owner in owners {
    // Each owner so far has the right entry, if it has a described bit.
    invariant every entry in blame { is_entry_for(known, entry, described, word, layers) }
    invariant has_blamed(blame, described, owners, done)

    bits = owner.bits & described
    if bits == 0 { continue }
    found = known.describe(word, known.parts_of(bits))
    entry = Blame { layer: owner.layer, label: owner.label, found }
    proof entry_is_right(known, entry, described, word, layers, owner.bits)
    blame.push(entry)
  }

  proof all_is_blamed(known, blame, described, word, layers, owners)
  blame
}
