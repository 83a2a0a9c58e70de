// An option word with named flags, small mode fields and consistency rules.

pub module

must only panic explicitly

import ./names { Names }
import ./overrides

pub type Override = overrides.Override
pub type SchemaProblem = names.SchemaProblem
pub type ParseError = names.ParseError
pub type ParseProblem = names.ParseProblem

pub type Declaration =
  // One bit.
  | flag(name: Text, mask: u64)
  // A field that holds a number, counted from the mask's lowest bit, and names for its values.
  | mode(name: Text, mask: u64, values: List<(Text, u64)>)
  // A name for an expression, which may use any flag or mode, and the aliases before it.
  | alias(name: Text, expression: Text)

// `declaration` is a position in the list that was given to Schema.new.
pub data SchemaError { declaration: Size, problem: SchemaProblem }

SchemaError is Shown {
  fn text(self) -> Text { "declaration {@declaration}: {@problem}" }
}

// The names and rules of one kind of option word. It can be a constant, and then a mistake in a
// declaration stops the build.
pub type Schema { names: Names }

pub fn Schema.new(declarations: [Declaration]) -> Schema fails SchemaError {
  var known = Names()
  declare_each(declarations, declaration => match declaration {
    :flag(name, mask) => known.add_flag(name, mask)
    :mode(name, mask, values) => known.add_mode(name, mask, values)
    else => {}
  })

  declare_each(declarations, declaration => {
    if declaration is :alias(name, expression) { known.add_alias(name, expression) }
  })

  Schema { names: known }
}

fn declare_each(declarations: [Declaration], declare: fn(Declaration) fails SchemaProblem)
    fails SchemaError {
  for position, declaration in declarations {
    declare(declaration) catch problem { fail SchemaError { declaration: position, problem } }
  }
}

// Reads an expression as a change to a word. Where two terms disagree, the later one wins.
pub fn Schema.parse_override(self, expression: Str) -> Override fails ParseError {
  @names.parse(expression)
}

// Reads an expression as a whole word, in which any bit that it doesn't set is 0. It doesn't check
// the rules.
pub fn Schema.parse(self, expression: Str) -> u64 fails ParseError {
  @parse_override(expression).apply(0)
}

// Writes any word as an expression that `parse` turns back into the same bits. It uses the aliases
// that fit, from the broadest down, and skips one only if those before it have said all that it
// would.
pub fn Schema.format(self, word: u64) -> Text {
  var out = ""
  @format_to(edit out, word)
  out
}

// Like `format`, but appends to a text, whose memory can be reused.
pub fn Schema.format_to(self, edit out: Text, word: u64) { @names.format_to(edit out, word) }
