// A schema's names and rules are just the ones that were declared, and its rules are in that order.

part of flagword

spec fn is_rule(declaration: Declaration) -> Bool {
  declaration is not :flag(..) | :mode(..) | :alias(..)
}

spec fn is_rule_of(known: Names, declaration: Declaration, rule: Rule) -> Bool {
  opaque

  every word: u64 { rule.is_broken_by(word) == breaks(known, word, declaration) }
}

spec fn is_source_of(
  known: Names,
  declarations: [Declaration],
  source: Source,
  rule: Rule,
) -> Bool {
  source.declaration < declarations.size
    and is_rule_of(known, declarations[source.declaration], rule)
    and is_wording_of(declarations[source.declaration], source.wording)
    and known.has_parts(source.parts)
    and rule.looks_only_at(source.parts.mask)
}

// The rules and their sources are those of the first `count` declarations.
spec fn are_rules_of(
  known: Names,
  declarations: [Declaration],
  count: Int,
  declared: [Rule],
  sources: [Source],
) -> Bool {
  0 <= count <= declarations.size
    and sources.size == declared.size
    and (every index, source in sources {
      source.declaration < count and is_source_of(known, declarations, source, declared[index])
    })
    and (every later in 0..sources.size {
      every earlier in 0..later { sources[earlier].declaration < sources[later].declaration }
    })
    and every position in 0..count {
      if is_rule(declarations[position]) {
        any source in sources { source.declaration == position }
      }
    }
}

// A word breaks a declaration just when it breaks the rule that was made from it.
proof fn rules_match(schema: Schema, word: u64) {
  claim every index, source in schema.sources {
    schema.rulebook.rules[index].is_broken_by(word)
      == breaks(schema.names, word, schema.declarations[source.declaration])
  }

  claim every position, declaration in schema.declarations {
    if breaks(schema.names, word, declaration) {
      any source in schema.sources { source.declaration == position }
    }
  }
}

proof fn explanation_is_enough(
  known: Names,
  declaration: Declaration,
  rule: Rule,
  mask: u64,
  found: Override,
  word: u64,
) {
  require is_rule_of(known, declaration, rule), rule.looks_only_at(mask), rule.is_broken_by(word)
  require found.holds_in(word), (mask & ~found.mask()) == 0
  claim every other: u64 {
    if found.holds_in(other) { breaks(known, other, declaration) }
  } by {
    // The steps keep the search short enough for an importer, who doesn't get proofs/found.
    both_agree(found, mask, word, other)
    rules.other_bits_are_ignored(rule, mask, word, other)
  }
}

proof fn both_agree(found: Override, mask: u64, a: u64, b: u64) {
  require (mask & ~found.mask()) == 0
  claim if found.holds_in(a) and found.holds_in(b) { (a & mask) == (b & mask) } by bits
}

// The flags and modes before one position are kept, and so are the aliases before another.
spec fn are_kept(
  known: Names,
  declarations: [Declaration],
  fields_end: Int,
  aliases_end: Int,
) -> Bool {
  every position, declaration in declarations {
    if position < (if declaration is :alias(..) { aliases_end } else { fields_end }) {
      is_kept(known, declaration)
    }
  }
}

proof fn are_still_kept(earlier: Names, later: Names, declarations: [Declaration]) {
  require later.keeps_all_of(earlier)
  claim every declaration in declarations {
    if is_kept(earlier, declaration) { is_kept(later, declaration) }
  } by {
    is_still_kept(earlier, later, declaration)
  }
}

proof fn is_still_kept(earlier: Names, later: Names, declaration: Declaration) {
  require later.keeps_all_of(earlier), is_kept(earlier, declaration)
  claim is_kept(later, declaration)

  // Each kind of name has its own reason.
  if declaration is :flag(name, mask) { names.flag_is_kept(earlier, later, name, mask) }
  if declaration is :mode(name, mask, values) {
    names.mode_is_kept(earlier, later, name, mask, values)
  }

  if declaration is :alias(name, expression) {
    names.alias_is_kept(earlier, later, name, expression)
  }
}
