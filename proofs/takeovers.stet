// Each alias and rule is checked against every name that a flag or an alias takes from a value.

part of flagword

spec fn are_takeovers_of(declarations: [Declaration], takeovers: Map<Str, Size>) -> Bool {
  every declaration in declarations {
    if declaration is :mode(_, _, values) {
      every value in values {
        if taken_at(declarations, value.0) is some(taken) {
          takeovers.get(value.0) is some(at) and at >= taken
        }
      }
    }
  }
}

// It has the name of each value that's declared before this position.
spec fn has_value_names(value_names: Set<Str>, declarations: [Declaration], end: Int) -> Bool {
  every position, declaration in declarations {
    if position < end and declaration is :mode(_, _, values) {
      every value in values { value_names.has(value.0) }
    }
  }
}

// It has each of the names that's taken before this position, and where.
spec fn has_takeovers(
  takeovers: Map<Str, Size>,
  value_names: Set<Str>,
  declarations: [Declaration],
  end: Int,
) -> Bool {
  (every name, at in takeovers {
    declarations.get(at) is some(:flag(own, _) | :alias(own, _)) and own == name
  })
    and every position, declaration in declarations {
      if position < end
          and declaration is :flag(name, _) | :alias(name, _)
          and value_names.has(name) {
        takeovers.has(name)
      }
    }
}

spec fn are_allowed(options: [Text], scope: Scope) -> Bool {
  every option in options { scope.allows(option) }
}

spec fn fits_scope(declaration: Declaration, scope: Scope) -> Bool {
  opaque

  every name, taken in scope.takeovers {
    taken < scope.position or not is_used_by(declaration, name)
  }
}

spec fn is_in_scope(declarations: [Declaration], position: Int, takeovers: Map<Str, Size>) -> Bool {
  0 <= position < declarations.size
    and fits_scope(declarations[position], Scope { position, takeovers })
}

spec fn are_aliases_in_scope(
  declarations: [Declaration],
  end: Int,
  takeovers: Map<Str, Size>,
) -> Bool {
  every position, declaration in declarations {
    if position < end and not is_rule(declaration) {
      is_in_scope(declarations, position, takeovers)
    }
  }
}

proof fn nothing_is_taken_late(declarations: [Declaration], takeovers: Map<Str, Size>) {
  require are_takeovers_of(declarations, takeovers)
  require every position in 0..declarations.size { is_in_scope(declarations, position, takeovers) }
  claim every position in 0..declarations.size { has_no_late_takeover(declarations, position) } by {
    unfold has_no_late_takeover(declarations, position)
  }
}
