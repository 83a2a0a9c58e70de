// Makes a schema from its declarations.

part of flagword

pub fn Schema.new(declarations: [Declaration]) -> Schema fails SchemaError {
  claim if succeeds { result.declarations == declarations }
  claim if succeeds {
    every position in 0..declarations.size { has_no_late_takeover(declarations, position) }
  }

  holders = holders_of(declarations)
  known = names_of(declarations, holders)

  // The lists are sized ahead, since shrinking `sources` would leave a guard on Schema's `where`.
  rule_count = declarations.count(each => each is not :flag(..) | :mode(..) | :alias(..))
  var declared = List<Rule>(), sources = List<Source>()
  declared.reserve(rule_count)
  sources.reserve(rule_count)
  for position, declaration in declarations {
    // No rule so far has been left out, or put out of order.
    invariant are_rules_of(known, declarations, position, declared, sources)

    // No alias, and no rule so far, uses a value's name before it's taken over.
    invariant every earlier in 0..position { has_no_late_takeover(declarations, earlier) }

    made = rule_of(declaration, known, Scope { position, holders }) catch problem {
      fail SchemaError { declaration: position, problem }
    }

    (rule, wording) = take made else continue
    proof nothing_is_taken_late(declarations, Scope { position, holders })
    parts = known.parts_of(known.widened(rule.mask()))
    source = Source { declaration: position, wording, parts }
    sources.push(source)
    declared.push(rule)
  }

  Schema {
    names: known,
    rulebook: Rulebook(declared),
    sources,
    declarations: proof_only(declarations),
  }
}

// Adds the flags and modes first, so that an alias can use any of them.
fn names_of(declarations: [Declaration], holders: Holders) -> Names fails SchemaError {
  proved require are_holders_of(declarations, holders)
  claim if succeeds {
    result.is_finished() and every declaration in declarations { is_kept(result, declaration) }
  }

  claim if succeeds { are_values_kept(result, declarations) }
  claim if succeeds {
    every position, declaration in declarations {
      is_rule(declaration) or has_no_late_takeover(declarations, position)
    }
  }

  var known = Names(holders)
  for position, declaration in declarations {
    invariant known.has_only_fields() and are_kept(known, declarations, position, 0)
    invariant known.has_settings(holders)

    spec earlier = known
    add_if_field(edit known, declaration) catch problem {
      fail SchemaError { declaration: position, problem }
    }

    proof are_still_kept(earlier, known, declarations)
  }

  for position, declaration in declarations {
    invariant are_kept(known, declarations, declarations.size, position)
    invariant every earlier in 0..position {
      is_rule(declarations[earlier]) or has_no_late_takeover(declarations, earlier)
    }

    :alias(name, expression) = declaration else continue
    known.add_alias(name, expression, Scope { position, holders }) catch problem {
      fail SchemaError { declaration: position, problem }
    }

    // The alias was checked against `holders`, which leaves out no shared name.
    proof nothing_is_taken_late(declarations, Scope { position, holders })
  }

  known.finish()
  proof values_are_kept(known, declarations, holders)
  known
}

// Works out who has each value's name. It counts even the flags and aliases that are declared late,
// so that a name means the same in every expression.
fn holders_of(declarations: [Declaration]) -> Holders {
  claim are_holders_of(declarations, result)

  var holders = Holders()
  for position, declaration in declarations {
    // Each name so far has its value's setting, or none if it has come up twice.
    invariant has_gathered(holders, declarations, position, 0)

    :mode(_, mask, values) = declaration else continue
    holders.reserve(values.size)
    for at, (name, number) in values {
      invariant has_gathered(holders, declarations, position, at)

      setting = fields.deposit(number, mask).map(bits => Override(clear: mask, set: bits))
      holders[name] = :value(if holders.has(name) { none } else { setting })
    }
  }

  spec gathered = holders
  for position, declaration in declarations {
    // Each flag, mode and alias so far has taken its name from the values.
    invariant has_handed_over(gathered, holders, declarations, position)

    if declaration is :flag(name, _) | :mode(name, _, _) | :alias(name, _)
        and holders.get(name) is some(:value(_) | :mode) {
      holders[name] = if declaration is :mode(..) { :mode } else { :flag_or_alias(position) }
    }
  }

  holders
}

fn add_if_field(edit known: Names, declaration: Declaration) fails SchemaProblem {
  proved require known.has_only_fields()

  match declaration {
    :flag(name, mask) => known.add_flag(name, mask)
    :mode(name, mask, values) => known.add_mode(name, mask, values)
    else => {}
  }
}

// The rule that a declaration makes, if any, and its wording.
fn rule_of(declaration: Declaration, known: Names, scope: Scope) -> (Rule, Text)?
    fails SchemaProblem {
  claim if succeeds and is_rule(declaration) {
    every text in expressions_of(declaration) { scope.allows(text) }
  }

  claim if succeeds { (result is not none) == is_rule(declaration) }
  claim if succeeds and result is some((rule, wording)) {
    is_rule_of(known, declaration, rule) and is_wording_of(declaration, wording)
  }

  written = try written_rule(declaration)
  rule = Rule {
    triggers: known.parse_options(written.triggers, scope),
    remedies: known.parse_options(written.remedies, scope),
  }

  (rule, take written.wording)
}

// A Rule whose options haven't been read yet, and its wording.
type WrittenRule { triggers: List<Str>, remedies: List<Str> = [], wording: Text }

fn written_rule(declaration: Declaration) -> WrittenRule? fails SchemaProblem {
  match declaration {
    :flag(..) | :mode(..) | :alias(..) => none
    :requires(option, needed) => WrittenRule {
      triggers: [option],
      remedies: [needed],
      wording: "{option} requires {needed}",
    }
    :requires_any(option, alternatives) => {
      if alternatives.is_empty() { fail :no_alternatives }
      WrittenRule {
        triggers: [option],
        remedies: alternatives.map(other => other[..]),
        wording: "{option} requires {alternatives.join(" or ")}",
      }
    }
    :excludes(option, other) => WrittenRule {
      triggers: [option, other],
      wording: "{option} excludes {other}",
    }
    :forbids(option) => WrittenRule { triggers: [option], wording: "{option} is forbidden" }
  }
}
