// The settings that are gathered from the declarations give each value's name its promised meaning.

part of flagword

spec fn are_settings_of(declarations: [Declaration], settings: Map<Str, Override?>) -> Bool {
  every position, declaration in declarations {
    if declaration is :mode(_, mask, values) {
      every at, value in values {
        if not is_taken(declarations, value.0) {
          settings.get(value.0) is some(setting)
            and setting
              == if is_shared(declarations, position, at, value.0) {
                none
              } else {
                names.setting_of(mask, value.1)
              }
        }
      }
    }
  }
}

// The settings are those of the values that come before this place.
spec fn has_gathered(
  settings: Map<Str, Override?>,
  declarations: [Declaration],
  end: Int,
  end_at: Int,
) -> Bool {
  (every name, _ in settings {
    any position, declaration in declarations {
      declaration is :mode(_, _, values)
        and any at, value in values { is_before(position, at, end, end_at) and value.0 == name }
    }
  })
    and every position, declaration in declarations {
      if declaration is :mode(_, mask, values) {
        every at, value in values {
          if is_before(position, at, end, end_at) {
            settings.get(value.0) is some(setting)
              and (setting == names.setting_of(mask, value.1)
                or (setting is none and is_shared(declarations, position, at, value.0)))
              and (setting is none or every other_position, other in declarations {
                if other is :mode(_, _, others) {
                  every other_at, rival in others {
                    if is_before(other_position, other_at, end, end_at) and rival.0 == value.0 {
                      other_position == position and other_at == at
                    }
                  }
                }
              })
          }
        }
      }
    }
}

spec fn is_before(position: Int, at: Int, end: Int, end_at: Int) -> Bool {
  position < end or (position == end and at < end_at)
}

proof fn values_are_kept(known: Names, declarations: [Declaration], settings: Map<Str, Override?>) {
  require are_settings_of(declarations, settings), known.has_settings(settings)
  require every declaration in declarations { is_kept(known, declaration) }
  claim are_values_kept(known, declarations)

  prove every declaration in declarations { are_read(known, declaration, settings) } by {
    if declaration is :mode(mode, mask, values) {
      names.values_are_read(known, settings, mode, mask, values)
    }
  }
}

spec fn are_read(known: Names, declaration: Declaration, settings: Map<Str, Override?>) -> Bool {
  :mode(mode, mask, values) = declaration else return true
  every value in values { known.reads_value(settings, mode, mask, value) }
}

proof fn value_is_kept(known: Names, declarations: [Declaration], position: Size, at: Size) {
  require are_values_kept(known, declarations)
  claim if declarations.get(position) is some(:mode(mode, _, values))
      and at < values.size
      and not is_taken(declarations, values[at].0) {
    known.reading(values[at].0) is none
      or known.reading(values[at].0) == known.reading(mode + "=" + values[at].0)
  }

  unfold are_values_kept(known, declarations)
}

proof fn mentioned_value_is_asked_for(
  known: Names,
  declarations: [Declaration],
  position: Int,
  at: Int,
  text: [u8],
) {
  require are_values_kept(known, declarations), known.reading(text) is not none
  require 0 <= position < declarations.size, is_kept(known, declarations[position])
  claim if declarations[position] is :mode(_, mask, values)
      and 0 <= at < values.size
      and not is_taken(declarations, values[at].0)
      and mentions(text, values[at].0) {
    known.asks_for(text, names.setting_of(mask, values[at].1))
  }

  if declarations[position] is :mode(mode, mask, values)
      and 0 <= at < values.size
      and not is_taken(declarations, values[at].0)
      and mentions(text, values[at].0) {
    name = values[at].0
    long = known.reading(mode + "=" + name)
    prove long == names.setting_of(mask, values[at].1) by {
      unfold known.has_mode(mode, mask, values)
    }

    names.value_is_asked_for(
      known,
      text,
      name,
      if is_shared(declarations, position, at, name) { none } else { long },
    )
  }
}
