// An option word with named flags, small mode fields and consistency rules.
//
// The public calls are here, apart from `Schema.new` in declaring.stet, `trace` in tracing.stet and
// those on an Override in overrides.stet.

pub module

must not panic

part declaring, tracing
part promises/declarations, promises/theorems
part proofs/blame, proofs/holders, proofs/sources, proofs/values

import ./fields
import ./names { Holder, Holders, Names, Parts, Scope, mentions }
import ./overrides { applied_in_order, is_share, owner_of, owns_just }
import ./rules { Rule, Rulebook }

pub type Override = overrides.Override
pub type SchemaProblem = names.SchemaProblem
pub type ParseError = names.ParseError
pub type ParseProblem = names.ParseProblem

// An option in a rule is one term of an expression, such as "write", "-write", "sync=full", "full"
// or an alias. A word has the option if applying that term would change nothing.
pub type Declaration =
  // One bit.
  | flag(name: Text, mask: u64)
  // A field that holds a number, counted from the mask's lowest bit, and names for its values.
  | mode(name: Text, mask: u64, values: List<(Text, u64)>)
  // A name for an expression, which may use any flag, mode or value, and the aliases before it.
  | alias(name: Text, expression: Text)
  | requires(option: Text, needed: Text)
  | requires_any(option: Text, alternatives: List<Text>)
  | excludes(option: Text, other: Text)
  // An option that's never allowed, such as a mode's reserved value.
  | forbids(option: Text)

// `declaration` is a position in the list that was given to Schema.new.
pub data SchemaError { declaration: Size, problem: SchemaProblem }

SchemaError is Shown {
  fn text(self) -> Text { "declaration {@declaration}: {@problem}" }
}

// The names and rules of one kind of option word. It can be a constant, and then a mistake in a
// declaration stops the build.
pub type Schema {
  names: Names,
  rulebook: Rulebook,
  sources: List<Source>,
  declarations: ProofOnly<List<Declaration>>,  // What it was made from, which the claims are about.
} where sources.size == rulebook.rules.size and can_explain(names, sources)
  claim @names.is_finished()
  claim every declaration in @declarations { is_kept(@names, declaration) }
  claim are_values_kept(@names, @declarations)
  claim are_rules_of(@names, @declarations, @declarations.size, @rulebook.rules, @sources)

// Where a rule was declared, how it reads, and what its explanation describes.
type Source { declaration: Size, wording: Text, parts: Parts }

fn can_explain(known: Names, sources: [Source]) -> Bool {
  sources.all(source => known.can_describe(source.parts))
}

// Reads an expression as a change to a word. Where two terms disagree, the later one wins, but two
// short forms that give one mode different values are refused.
pub fn Schema.parse_override(self, expression: Str) -> Override fails ParseError {
  // It accepts just what promises/grammar.stet does, with the same meaning.
  claim if succeeds {
    @names.reading(expression) == result
  } else {
    @names.reading(expression) is none
  }

  claim terminates

  @names.parse(expression)
}

// Reads an expression as a whole word, in which any bit that it doesn't set is 0. It doesn't check
// the rules.
pub fn Schema.parse(self, expression: Str) -> u64 fails ParseError {
  claim match @names.reading(expression) {
    some(change) => succeeds and result == change.apply(0)
    none => fails
  }

  claim terminates

  @parse_override(expression).apply(0)
}

// Writes any word as an expression that `parse` turns back into the same bits. It uses the aliases
// that fit, from the broadest down, and skips one only if those before it have said all that it
// would.
pub fn Schema.format(self, word: u64) -> Text {
  claim @names.is_text_of(word, result)
  claim terminates

  var out = ""
  @format_to(edit out, word)
  out
}

// Like `format`, but appends to a text, whose memory can be reused.
pub fn Schema.format_to(self, edit out: Text, word: u64) {
  claim (old out).is_prefix_of(out) and @names.is_text_of(word, out.bytes[old out.size..])
  claim terminates

  @names.format_to(edit out, word)
}

// Writes any override as an expression that `parse_override` turns back into the same masks. It
// uses the aliases whose bits it all decides in the same way, and chooses among them as `format`
// does.
pub fn Schema.format_override(self, change: Override) -> Text {
  claim @names.reading(result) == change
  claim terminates

  @names.format_override(change)
}

// The override that turns one word into another. It decides the bits that differ, and the rest of
// any mode that they're in.
pub fn Schema.change_between(self, before: u64, after: u64) -> Override {
  claim result.apply(before) == after
  claim @names.is_widened(before ^ after, result.mask())

  decided = @names.widened(before ^ after)
  Override(clear: decided, set: after & decided)
}

// Whether the word keeps every rule.
pub fn Schema.allows(self, word: u64) -> Bool {
  claim result == not @is_broken_by(word)
  claim never allocates

  proof rules_match(self, word)
  @rulebook.first_broken(word) is none
}

pub data Violation {
  declaration: Size,  // The rule's position in the list that was given to Schema.new.
  rule: Text,         // Such as "truncate requires write".
  found: Text,        // What the word has where the rule looks, such as "-write|truncate".
}

Violation is Shown {
  fn text(self) -> Text { "{@rule}, but the word has {@found}" }
}

// Fails with the first declared rule that the word breaks.
pub fn Schema.check(self, word: u64) fails Violation {
  claim fails == @is_broken_by(word)
  claim if fails Violation(violation) {
    @is_first_broken(violation, word) and @is_explained(violation, word)
  }

  proof rules_match(self, word)
  broken = @rulebook.first_broken(word) else return
  fail @violation(broken, word)
}

// Explains how the word breaks the rule at this index of the rulebook.
inline fn Schema.violation(self, index: Size, word: u64) -> Violation {
  require index < @rulebook.rules.size
  proved require @rulebook.rules[index].is_broken_by(word)
  claim result.declaration == @sources[index].declaration and result.rule == @sources[index].wording
  claim @is_explained(result, word)
  claim @names.reading(result.found) is some(found) and found.mask() == @sources[index].parts.mask

  source = @sources[index]
  found = @names.describe(word, source.parts)
  proof if @names.reading(found) is some(described) {
    explanation_is_enough(
      @names,
      @declarations[source.declaration],
      @rulebook.rules[index],
      source.parts.mask,
      described,
      word,
    )
  }

  Violation { declaration: source.declaration, rule: source.wording, found }
}
