// Who has a value's name, which a flag, a mode, an alias or another value may share.

part of names

// What a value's name stands for when it's written by itself.
pub type Holder =
  // Only values have it. It has no `setting` if several do.
  | value(setting: Override?)
  // A mode has it too, and no flag or alias does.
  | mode
  // A flag or an alias has it too, and the first of those is declared at this position.
  | flag_or_alias(position: Size)

// The holder of each value's name in a schema.
pub type Holders = Map<Str, Holder>

// Where an alias or a rule is among the declarations, which limits the names that it can use.
pub data Scope { position: Size, holders: read Holders }

// Refuses a value's name that a flag or an alias has yet to take. There's no knowing which of the
// two was meant.
fn Scope.check(self, term: SplitTerm) fails ParseError {
  claim succeeds == every name, holder in @holders {
    not @is_too_early_for(holder) or name_in(term.text) != name
  }

  if term.text.is_empty() or term.value is not none { return }
  if @holders.get(term.name) is some(:flag_or_alias(position)) and position >= @position {
    fail term.span.error(:declared_later)
  }
}

// No term of the text is a value's name that a flag or an alias has yet to take.
pub spec fn Scope.allows(self, text: [u8]) -> Bool {
  every name, holder in @holders { not @is_too_early_for(holder) or not mentions(text, name) }
}

// Whether the alias or the rule is too early to use a name that has this holder.
spec fn Scope.is_too_early_for(self, holder: Holder) -> Bool {
  holder is :flag_or_alias(position) and @position <= position
}
