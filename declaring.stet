// Makes a schema from its declarations.

part of flagword

pub fn Schema.new(declarations: [Declaration]) -> Schema fails SchemaError {
  claim if succeeds { result.declarations == declarations }
  claim if succeeds {
    every position in 0..declarations.size { has_no_late_takeover(declarations, position) }
  }

  takeovers = takeovers_of(declarations)
  known = names_of(declarations, takeovers)

  // The lists are sized ahead, since shrinking `sources` would leave a guard on Schema's `where`.
  rule_count = declarations.count(each => each is not :flag(..) | :mode(..) | :alias(..))
  var declared = List<Rule>(), sources = List<Source>()
  declared.reserve(rule_count)
  sources.reserve(rule_count)
  for position, declaration in declarations {
    // No rule so far has been left out, or put out of order.
    invariant are_rules_of(known, declarations, position, declared, sources)

    // No alias, and no rule so far, uses a value's name before it's taken over.
    invariant every earlier in 0..position { is_in_scope(declarations, earlier, takeovers) }

    made = rule_of(declaration, known, Scope { position, takeovers }) catch problem {
      fail SchemaError { declaration: position, problem }
    }

    (rule, wording) = take made else continue
    parts = known.parts_of(known.widened(rule.mask()))
    source = Source { declaration: position, wording, parts }
    sources.push(source)
    declared.push(rule)
  }

  // Each was checked against `takeovers`, which leaves out no shared name.
  proof nothing_is_taken_late(declarations, takeovers)
  Schema {
    names: known,
    rulebook: Rulebook(declared),
    sources,
    declarations: proof_only(declarations),
  }
}

// Adds the flags and modes first, so that an alias can use any of them.
fn names_of(declarations: [Declaration], takeovers: Map<Str, Size>) -> Names fails SchemaError {
  claim if succeeds {
    result.is_finished() and every declaration in declarations { is_kept(result, declaration) }
  }

  claim if succeeds { are_values_kept(result, declarations) }
  claim if succeeds {
    are_aliases_in_scope(declarations, declarations.size, takeovers)
  }

  settings = settings_of(declarations)
  var known = Names(settings)
  for position, declaration in declarations {
    invariant known.has_only_fields() and are_kept(known, declarations, position, 0)
    invariant known.has_settings(settings)

    spec earlier = known
    add_if_field(edit known, declaration) catch problem {
      fail SchemaError { declaration: position, problem }
    }

    proof are_still_kept(earlier, known, declarations)
  }

  for position, declaration in declarations {
    invariant are_kept(known, declarations, declarations.size, position)

    :alias(name, expression) = declaration else continue
    known.add_alias(name, expression, Scope { position, takeovers }) catch problem {
      fail SchemaError { declaration: position, problem }
    }
  }

  known.finish()
  proof values_are_kept(known, declarations, settings)
  known
}

// What each value's name does by itself, or none if several values have it. It leaves out the names
// of flags, modes and aliases, even late ones, so that a name means the same in every expression.
fn settings_of(declarations: [Declaration]) -> Map<Str, Override?> {
  claim are_settings_of(declarations, result)

  var settings = Map<Str, Override?>()
  for position, declaration in declarations {
    // Each name so far has its value's setting, or none if it has come up twice.
    invariant has_gathered(settings, declarations, position, 0)

    :mode(_, mask, values) = declaration else continue
    settings.reserve(values.size)
    for at, (name, number) in values {
      invariant has_gathered(settings, declarations, position, at)

      setting = fields.deposit(number, mask).map(bits => Override(clear: mask, set: bits))
      settings[name] = if settings.has(name) { none } else { setting }
    }
  }

  for declaration in declarations {
    if declaration is :flag(name, _) | :mode(name, _, _) | :alias(name, _) {
      settings.swap_remove(name)
    }
  }

  settings
}

// For each name that a value shares with a flag or an alias, the position of the first of those.
fn takeovers_of(declarations: [Declaration]) -> Map<Str, Size> {
  claim are_takeovers_of(declarations, result)

  var value_names = Set<Str>()
  for position, declaration in declarations {
    :mode(_, _, values) = declaration else continue
    for at, (name, _) in values {
      invariant has_value_names(value_names, declarations, position)
      invariant every earlier in 0..at { value_names.has(values[earlier].0) }

      value_names.add(name)
    }
  }

  var takeovers = Map<Str, Size>()
  for position, declaration in declarations {
    invariant has_takeovers(takeovers, value_names, declarations, position)

    if declaration is :flag(name, _) | :alias(name, _)
        and value_names.has(name)
        and not takeovers.has(name) {
      takeovers[name] = position
    }
  }

  takeovers
}

fn add_if_field(edit known: Names, declaration: Declaration) fails SchemaProblem {
  proved require known.has_only_fields()

  match declaration {
    :flag(name, mask) => known.add_flag(name, mask)
    :mode(name, mask, values) => known.add_mode(name, mask, values)
    else => {}
  }
}

// The rule that a declaration makes, if any, and its wording.
fn rule_of(declaration: Declaration, known: Names, scope: Scope) -> (Rule, Text)?
    fails SchemaProblem {
  claim if succeeds and is_rule(declaration) { fits_scope(declaration, scope) }
  claim if succeeds { (result is not none) == is_rule(declaration) }
  claim if succeeds and result is some((rule, wording)) {
    is_rule_of(known, declaration, rule) and is_wording_of(declaration, wording)
  }

  match declaration {
    :flag(..) | :mode(..) | :alias(..) => none
    :requires(option, needed) => {
      (parse_rule(known, scope, [option], [needed]), "{option} requires {needed}")
    }
    :requires_any(option, alternatives) => {
      if alternatives.is_empty() { fail :no_alternatives }
      (
        parse_rule(known, scope, [option], alternatives),
        "{option} requires {alternatives.join(" or ")}",
      )
    }
    :excludes(option, other) =>
      (parse_rule(known, scope, [option, other], []), "{option} excludes {other}")
    :forbids(option) => (parse_rule(known, scope, [option], []), "{option} is forbidden")
  }
}

fn parse_rule(known: Names, scope: Scope, triggers: [Text], remedies: [Text]) -> Rule
    fails SchemaProblem {
  claim if succeeds {
    are_allowed(triggers, scope) and are_allowed(remedies, scope)
  }

  claim if succeeds {
    every word: u64 {
      result.is_broken_by(word)
        == ((every option in triggers { has(known, word, option) })
          and every option in remedies { not has(known, word, option) })
    }
  }

  Rule {
    triggers: parse_options(known, scope, triggers),
    remedies: parse_options(known, scope, remedies),
  }
}

fn parse_options(known: Names, scope: Scope, options: [Text]) -> List<Override>
    fails SchemaProblem {
  claim if succeeds { are_allowed(options, scope) }
  claim if succeeds {
    result.size == options.size
      and every at, option in options { known.reading(option) == result[at] }
  }

  var parsed = List<Override>()
  parsed.reserve(options.size)
  for option in options { parsed.push(known.parse_option(option, scope)) }
  parsed
}
