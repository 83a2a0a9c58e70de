// An option word with named flags, small mode fields and consistency rules.

pub module

must not panic

part promises, tracing, proofs/blame, proofs/sources, proofs/takeovers, proofs/values

import ./fields
import ./names { Names, Parts, Scope, mentions }
import ./overrides { applied_in_order, is_share, owner_of, owns_just }
import ./rules { Rule, Rulebook }

pub type Override = overrides.Override
pub type SchemaProblem = names.SchemaProblem
pub type ParseError = names.ParseError
pub type ParseProblem = names.ParseProblem

// An option in a rule is one term of an expression, such as "write", "-write", "sync=full", "full"
// or an alias. A word has the option if applying that term would change nothing.
pub type Declaration =
  // One bit.
  | flag(name: Text, mask: u64)
  // A field that holds a number, counted from the mask's lowest bit, and names for its values.
  | mode(name: Text, mask: u64, values: List<(Text, u64)>)
  // A name for an expression, which may use any flag, mode or value, and the aliases before it.
  | alias(name: Text, expression: Text)
  | requires(option: Text, needed: Text)
  | requires_any(option: Text, alternatives: List<Text>)
  | excludes(option: Text, other: Text)
  // An option that's never allowed, such as a mode's reserved value.
  | forbids(option: Text)

// `declaration` is a position in the list that was given to Schema.new.
pub data SchemaError { declaration: Size, problem: SchemaProblem }

SchemaError is Shown {
  fn text(self) -> Text { "declaration {@declaration}: {@problem}" }
}

// The names and rules of one kind of option word. It can be a constant, and then a mistake in a
// declaration stops the build.
pub type Schema {
  names: Names,
  rulebook: Rulebook,
  sources: List<Source>,
  declarations: ProofOnly<List<Declaration>>,  // What it was made from, which the claims are about.
} where sources.size == rulebook.rules.size and can_explain(names, sources)
  claim @names.is_finished()
  claim every declaration in @declarations { is_kept(@names, declaration) }
  claim are_values_kept(@names, @declarations)
  claim are_rules_of(@names, @declarations, @declarations.size, @rulebook.rules, @sources)

// Where a rule was declared, how it reads, and what its explanation describes.
type Source { declaration: Size, wording: Text, parts: Parts }

fn can_explain(known: Names, sources: [Source]) -> Bool {
  sources.all(source => known.can_describe(source.parts))
}

pub fn Schema.new(declarations: [Declaration]) -> Schema fails SchemaError {
  claim if succeeds { result.declarations == declarations }
  claim if succeeds {
    every position in 0..declarations.size { has_no_late_takeover(declarations, position) }
  }

  takeovers = takeovers_of(declarations)
  known = names_of(declarations, takeovers)

  // The lists are sized ahead, since shrinking `sources` would leave a guard on Schema's `where`.
  rule_count = declarations.count(each => each is not :flag(..) | :mode(..) | :alias(..))
  var declared = List<Rule>(), sources = List<Source>()
  declared.reserve(rule_count)
  sources.reserve(rule_count)
  for position, declaration in declarations {
    // No rule so far has been left out, or put out of order.
    invariant are_rules_of(known, declarations, position, declared, sources)

    // No alias, and no rule so far, uses a value's name before it's taken over.
    invariant every earlier in 0..position { is_in_scope(declarations, earlier, takeovers) }

    made = rule_of(declaration, known, Scope { position, takeovers }) catch problem {
      fail SchemaError { declaration: position, problem }
    }

    (rule, wording) = take made else continue
    parts = known.parts_of(known.widened(rule.mask()))
    source = Source { declaration: position, wording, parts }
    sources.push(source)
    declared.push(rule)
  }

  // Each was checked against `takeovers`, which leaves out no shared name.
  proof nothing_is_taken_late(declarations, takeovers)
  Schema {
    names: known,
    rulebook: Rulebook(declared),
    sources,
    declarations: proof_only(declarations),
  }
}

// Adds the flags and modes first, so that an alias can use any of them.
fn names_of(declarations: [Declaration], takeovers: Map<Str, Size>) -> Names fails SchemaError {
  claim if succeeds {
    result.is_finished() and every declaration in declarations { is_kept(result, declaration) }
  }

  claim if succeeds { are_values_kept(result, declarations) }
  claim if succeeds {
    are_aliases_in_scope(declarations, declarations.size, takeovers)
  }

  settings = settings_of(declarations)
  var known = Names(settings)
  for position, declaration in declarations {
    invariant known.has_only_fields() and are_kept(known, declarations, position, 0)
    invariant known.has_settings(settings)

    spec earlier = known
    add_if_field(edit known, declaration) catch problem {
      fail SchemaError { declaration: position, problem }
    }

    proof are_still_kept(earlier, known, declarations)
  }

  for position, declaration in declarations {
    invariant are_kept(known, declarations, declarations.size, position)

    :alias(name, expression) = declaration else continue
    known.add_alias(name, expression, Scope { position, takeovers }) catch problem {
      fail SchemaError { declaration: position, problem }
    }
  }

  known.finish()
  proof values_are_kept(known, declarations, settings)
  known
}

// What each value's name does by itself, or none if several values have it. It leaves out the names
// of flags, modes and aliases, even late ones, so that a name means the same in every expression.
fn settings_of(declarations: [Declaration]) -> Map<Str, Override?> {
  claim are_settings_of(declarations, result)

  var settings = Map<Str, Override?>()
  for position, declaration in declarations {
    // Each name so far has its value's setting, or none if it has come up twice.
    invariant has_gathered(settings, declarations, position, 0)

    :mode(_, mask, values) = declaration else continue
    settings.reserve(values.size)
    for at, (name, number) in values {
      invariant has_gathered(settings, declarations, position, at)

      setting = fields.deposit(number, mask).map(bits => Override(clear: mask, set: bits))
      settings[name] = if settings.has(name) { none } else { setting }
    }
  }

  for declaration in declarations {
    if declaration is :flag(name, _) | :mode(name, _, _) | :alias(name, _) {
      settings.swap_remove(name)
    }
  }

  settings
}

// For each name that a value shares with a flag or an alias, the position of the first of those.
fn takeovers_of(declarations: [Declaration]) -> Map<Str, Size> {
  claim are_takeovers_of(declarations, result)

  var value_names = Set<Str>()
  for position, declaration in declarations {
    :mode(_, _, values) = declaration else continue
    for at, (name, _) in values {
      invariant has_value_names(value_names, declarations, position)
      invariant every earlier in 0..at { value_names.has(values[earlier].0) }

      value_names.add(name)
    }
  }

  var takeovers = Map<Str, Size>()
  for position, declaration in declarations {
    invariant has_takeovers(takeovers, value_names, declarations, position)

    if declaration is :flag(name, _) | :alias(name, _)
        and value_names.has(name)
        and not takeovers.has(name) {
      takeovers[name] = position
    }
  }

  takeovers
}

fn add_if_field(edit known: Names, declaration: Declaration) fails SchemaProblem {
  proved require known.has_only_fields()

  match declaration {
    :flag(name, mask) => known.add_flag(name, mask)
    :mode(name, mask, values) => known.add_mode(name, mask, values)
    else => {}
  }
}

// The rule that a declaration makes, if any, and its wording.
fn rule_of(declaration: Declaration, known: Names, scope: Scope) -> (Rule, Text)?
    fails SchemaProblem {
  claim if succeeds and is_rule(declaration) { fits_scope(declaration, scope) }
  claim if succeeds { (result is not none) == is_rule(declaration) }
  claim if succeeds and result is some((rule, wording)) {
    is_rule_of(known, declaration, rule) and is_wording_of(declaration, wording)
  }

  match declaration {
    :flag(..) | :mode(..) | :alias(..) => none
    :requires(option, needed) => {
      (parse_rule(known, scope, [option], [needed]), "{option} requires {needed}")
    }
    :requires_any(option, alternatives) => {
      if alternatives.is_empty() { fail :no_alternatives }
      (
        parse_rule(known, scope, [option], alternatives),
        "{option} requires {alternatives.join(" or ")}",
      )
    }
    :excludes(option, other) =>
      (parse_rule(known, scope, [option, other], []), "{option} excludes {other}")
    :forbids(option) => (parse_rule(known, scope, [option], []), "{option} is forbidden")
  }
}

fn parse_rule(known: Names, scope: Scope, triggers: [Text], remedies: [Text]) -> Rule
    fails SchemaProblem {
  claim if succeeds {
    are_allowed(triggers, scope) and are_allowed(remedies, scope)
  }

  claim if succeeds {
    every word: u64 {
      result.is_broken_by(word)
        == ((every option in triggers { has(known, word, option) })
          and every option in remedies { not has(known, word, option) })
    }
  }

  Rule {
    triggers: parse_options(known, scope, triggers),
    remedies: parse_options(known, scope, remedies),
  }
}

fn parse_options(known: Names, scope: Scope, options: [Text]) -> List<Override>
    fails SchemaProblem {
  claim if succeeds { are_allowed(options, scope) }
  claim if succeeds {
    result.size == options.size
      and every at, option in options { known.reading(option) == result[at] }
  }

  var parsed = List<Override>()
  parsed.reserve(options.size)
  for option in options { parsed.push(known.parse_option(option, scope)) }
  parsed
}

// Reads an expression as a change to a word. Where two terms disagree, the later one wins, but two
// short forms that give one mode different values are refused.
pub fn Schema.parse_override(self, expression: Str) -> Override fails ParseError {
  // It accepts just what grammar.stet does, with the same meaning.
  claim if succeeds {
    @names.reading(expression) == result
  } else {
    @names.reading(expression) is none
  }

  claim terminates

  @names.parse(expression)
}

// Reads an expression as a whole word, in which any bit that it doesn't set is 0. It doesn't check
// the rules.
pub fn Schema.parse(self, expression: Str) -> u64 fails ParseError {
  claim match @names.reading(expression) {
    some(change) => succeeds and result == change.apply(0)
    none => fails
  }

  claim terminates

  @parse_override(expression).apply(0)
}

// Writes any word as an expression that `parse` turns back into the same bits. It uses the aliases
// that fit, from the broadest down, and skips one only if those before it have said all that it
// would.
pub fn Schema.format(self, word: u64) -> Text {
  claim @names.is_text_of(word, result)
  claim terminates

  var out = ""
  @format_to(edit out, word)
  out
}

// Like `format`, but appends to a text, whose memory can be reused.
pub fn Schema.format_to(self, edit out: Text, word: u64) {
  claim (old out).is_prefix_of(out) and @names.is_text_of(word, out.bytes[old out.size..])
  claim terminates

  @names.format_to(edit out, word)
}

// Printing a word and parsing it back never fails, and gives the same bits.
pub proof fn round_trip(schema: Schema, word: u64) {
  claim if schema.format(word) returns text { schema.parse(text) == word }
}

// If a declared alias fits the word, then each bit that it decides is decided by a printed term
// that's at least as broad.
pub proof fn no_broader_alias_is_passed_over(
  schema: Schema,
  word: u64,
  name: Text,
  expression: Text,
) {
  require schema.declarations.has(:alias(name, expression))
  claim if schema.format(word) returns text
      and schema.parse_override(name) returns alias
      and alias.holds_in(word) {
    every bit in 0..64 {
      if has_bit(alias.mask(), bit) { schema.names.decides(text, bit, alias.mask().count_ones()) }
    }
  }

  if schema.format(word) returns text {
    names.broadest_are_printed(schema.names, word, text, name, expression)
  }
}

// If a minus sign before a declared alias is accepted, then it clears some bit, and no word has the
// alias afterward. It clears just the bits that the alias decides, so none of them is passed over.
pub proof fn turning_off_is_never_ignored(
  schema: Schema,
  name: Text,
  expression: Text,
  term: Text,
) {
  require schema.declarations.has(:alias(name, expression)), term == "-" + name
  claim if schema.parse_override(name) returns on and schema.parse_override(term) returns off {
    off.clear != 0
      and off == Override(clear: on.mask())
      and every word: u64 { not on.holds_in(off.apply(word)) }
  }

  names.alias_is_undone(schema.names, name, expression)
}

// A value's name never sets some other value or mode. If it's accepted, and isn't the name of a
// flag, a mode or an alias, then it does just what its long form does.
pub proof fn short_form_is_never_misread(
  schema: Schema,
  mode: Text,
  mask: u64,
  values: List<(Text, u64)>,
  at: Size,
  long: Text,
) {
  require schema.declarations.has(:mode(mode, mask, values)), at < values.size
  require not is_taken(schema.declarations, values[at].0), long == mode + "=" + values[at].0
  claim if schema.parse_override(values[at].0) returns change {
    schema.parse_override(long) == change
  }

  if schema.declarations.find(:mode(mode, mask, values)) is some(position) {
    value_is_kept(schema.names, schema.declarations, position, at)
  }
}

// An accepted expression never has the short forms of two different values of one mode.
pub proof fn short_forms_never_clash(
  schema: Schema,
  mode: Text,
  mask: u64,
  values: List<(Text, u64)>,
  a: (Text, u64),
  b: (Text, u64),
  text: Text,
) {
  require schema.declarations.has(:mode(mode, mask, values)), values.has(a), values.has(b)
  require not is_taken(schema.declarations, a.0), not is_taken(schema.declarations, b.0)
  require mentions(text, a.0), mentions(text, b.0)
  claim if schema.parse_override(text) returns _ { a.1 == b.1 }

  if schema.parse_override(text) returns _
      and schema.declarations.find(:mode(mode, mask, values)) is some(position)
      and values.find(a) is some(a_at)
      and values.find(b) is some(b_at) {
    mentioned_value_is_asked_for(schema.names, schema.declarations, position, a_at, text)
    mentioned_value_is_asked_for(schema.names, schema.declarations, position, b_at, text)
    names.asked_values_are_equal(schema.names, text, mask, a.1, b.1)
  }
}

// Writes any override as an expression that `parse_override` turns back into the same masks. It
// uses the aliases whose bits it all decides in the same way, and chooses among them as `format`
// does.
pub fn Schema.format_override(self, change: Override) -> Text {
  claim @names.reading(result) == change
  claim terminates

  @names.format_override(change)
}

// Printing an override and parsing it back never fails, and gives the same two masks.
pub proof fn override_round_trip(schema: Schema, change: Override) {
  claim if schema.format_override(change) returns text { schema.parse_override(text) == change }
}

// The override that turns one word into another. It decides the bits that differ, and the rest of
// any mode that they're in.
pub fn Schema.change_between(self, before: u64, after: u64) -> Override {
  claim result.apply(before) == after
  claim @names.is_widened(before ^ after, result.mask())

  decided = @names.widened(before ^ after)
  Override(clear: decided, set: after & decided)
}

// Whether the word keeps every rule.
pub fn Schema.allows(self, word: u64) -> Bool {
  claim result == not @is_broken_by(word)
  claim never allocates

  proof rules_match(self, word)
  @rulebook.first_broken(word) is none
}

pub data Violation {
  declaration: Size,  // The rule's position in the list that was given to Schema.new.
  rule: Text,         // Such as "truncate requires write".
  found: Text,        // What the word has where the rule looks, such as "-write|truncate".
}

Violation is Shown {
  fn text(self) -> Text { "{@rule}, but the word has {@found}" }
}

// Fails with the first declared rule that the word breaks.
pub fn Schema.check(self, word: u64) fails Violation {
  claim fails == @is_broken_by(word)
  claim if fails Violation(violation) {
    @is_first_broken(violation, word) and @is_explained(violation, word)
  }

  proof rules_match(self, word)
  broken = @rulebook.first_broken(word) else return
  fail @violation(broken, word)
}

// Explains how the word breaks the rule at this index of the rulebook.
inline fn Schema.violation(self, index: Size, word: u64) -> Violation {
  require index < @rulebook.rules.size
  proved require @rulebook.rules[index].is_broken_by(word)
  claim result.declaration == @sources[index].declaration and result.rule == @sources[index].wording
  claim @is_explained(result, word)
  claim @names.reading(result.found) is some(found) and found.mask() == @sources[index].parts.mask

  source = @sources[index]
  found = @names.describe(word, source.parts)
  proof if @names.reading(found) is some(described) {
    explanation_is_enough(
      @names,
      @declarations[source.declaration],
      @rulebook.rules[index],
      source.parts.mask,
      described,
      word,
    )
  }

  Violation { declaration: source.declaration, rule: source.wording, found }
}
