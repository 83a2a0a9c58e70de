// The holders that are gathered from the declarations give each value's name its promised meaning.

part of flagword

proof fn values_are_kept(known: Names, declarations: [Declaration], holders: Holders) {
  require are_holders_of(declarations, holders), known.has_settings(holders)
  require every declaration in declarations { is_kept(known, declaration) }
  claim are_values_kept(known, declarations)

  prove every declaration in declarations { are_read(known, declaration, holders) } by {
    if declaration is :mode(mode, mask, values) {
      names.values_are_read(known, holders, mode, mask, values)
    }
  }
}

spec fn are_read(known: Names, declaration: Declaration, holders: Holders) -> Bool {
  :mode(mode, mask, values) = declaration else return true
  every value in values { known.reads_value(holders, mode, mask, value) }
}

proof fn value_is_kept(known: Names, declarations: [Declaration], position: Size, at: Size) {
  require are_values_kept(known, declarations)
  claim if declarations.get(position) is some(:mode(mode, _, values))
      and at < values.size
      and not is_flag_mode_or_alias(declarations, values[at].0) {
    known.reading(values[at].0) is none
      or known.reading(values[at].0) == known.reading(mode + "=" + values[at].0)
  }

  unfold are_values_kept(known, declarations)
}

proof fn mentioned_value_is_asked_for(
  known: Names,
  declarations: [Declaration],
  position: Int,
  at: Int,
  text: [u8],
) {
  require are_values_kept(known, declarations), known.reading(text) is not none
  require 0 <= position < declarations.size, is_kept(known, declarations[position])
  claim if declarations[position] is :mode(_, mask, values)
      and 0 <= at < values.size
      and not is_flag_mode_or_alias(declarations, values[at].0)
      and mentions(text, values[at].0) {
    known.asks_for(text, names.setting_of(mask, values[at].1))
  }

  if declarations[position] is :mode(mode, mask, values)
      and 0 <= at < values.size
      and not is_flag_mode_or_alias(declarations, values[at].0)
      and mentions(text, values[at].0) {
    name = values[at].0
    long = known.reading(mode + "=" + name)
    prove long == names.setting_of(mask, values[at].1) by {
      unfold known.has_mode(mode, mask, values)
    }

    names.value_is_asked_for(
      known,
      text,
      name,
      if is_shared(declarations, position, at, name) { none } else { long },
    )
  }
}
