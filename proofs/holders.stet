// `holders_of` finds who has each value's name, so no alias or rule uses one before it's taken.

part of flagword

spec fn are_holders_of(declarations: [Declaration], holders: Holders) -> Bool {
  every position, declaration in declarations {
    if declaration is :mode(_, mask, values) {
      every at, value in values {
        holders.get(value.0) is some(holder)
          and (if first_flag_or_alias(declarations, value.0) is some(first) {
            holder is :flag_or_alias(taken) and taken >= first
          })
          and if not is_flag_mode_or_alias(declarations, value.0) {
            holder is :value(setting)
              and setting
                == if is_shared(declarations, position, at, value.0) {
                  none
                } else {
                  names.setting_of(mask, value.1)
                }
          }
      }
    }
  }
}

// It has just the values that come before this place.
spec fn has_gathered(holders: Holders, declarations: [Declaration], end: Int, end_at: Int) -> Bool {
  (every name, _ in holders {
    any position, declaration in declarations {
      declaration is :mode(_, _, values)
        and any at, value in values { is_before(position, at, end, end_at) and value.0 == name }
    }
  })
    and every position, declaration in declarations {
      if declaration is :mode(_, mask, values) {
        every at, value in values {
          if is_before(position, at, end, end_at) {
            holders.get(value.0) is some(:value(setting))
              and (setting == names.setting_of(mask, value.1)
                or (setting is none and is_shared(declarations, position, at, value.0)))
              and (setting is none or every other_position, other in declarations {
                if other is :mode(_, _, others) {
                  every other_at, rival in others {
                    if is_before(other_position, other_at, end, end_at) and rival.0 == value.0 {
                      other_position == position and other_at == at
                    }
                  }
                }
              })
          }
        }
      }
    }
}

spec fn is_before(position: Int, at: Int, end: Int, end_at: Int) -> Bool {
  position < end or (position == end and at < end_at)
}

// Each name is still as it was gathered, unless a declaration has it. One that a flag or an alias
// before this position has is put down to one of those.
spec fn has_handed_over(
  gathered: Holders,
  holders: Holders,
  declarations: [Declaration],
  end: Int,
) -> Bool {
  (every name, first in gathered {
    holders.get(name) is some(holder)
      and (holder == first or is_flag_mode_or_alias(declarations, name))
      and if holder is :flag_or_alias(at) {
        declarations.get(at) is some(:flag(own, _) | :alias(own, _)) and own == name
      }
  })
    and every position, declaration in declarations {
      if position < end and declaration is :flag(name, _) | :alias(name, _) and gathered.has(name) {
        holders.get(name) is some(:flag_or_alias(_))
      }
    }
}

// The texts that an alias or a rule is written with.
spec fn expressions_of(declaration: Declaration) -> [Text] {
  match declaration {
    :flag(..) | :mode(..) => []
    :alias(_, text) | :forbids(text) => [text]
    :requires(a, b) | :excludes(a, b) => [a, b]
    :requires_any(option, others) => [option] + others
  }
}

proof fn nothing_is_taken_late(declarations: [Declaration], scope: Scope) {
  require are_holders_of(declarations, scope.holders), scope.position < declarations.size
  require every text in expressions_of(declarations[scope.position]) { scope.allows(text) }
  claim has_no_late_takeover(declarations, scope.position)
}
