// Examples of which declarations are accepted, and of how a bad one is reported.
import flagword { Declaration, ParseError, Schema, SchemaError, SchemaProblem, Violation }
import ./helpers { basic_declarations, schema_refusal }

// Declares one more thing among some good ones.
fn problem_with(declaration: Declaration) -> SchemaProblem? {
  earlier: List<Declaration> = [:flag("read", 0x1), :mode("sync", 0x30, [])]
  later: List<Declaration> = [:flag("last", 0x100), :alias("both", "read|last"), :forbids("both")]
  _ = Schema(earlier + [declaration] + later) catch error {
    expect error.declaration == 2
    return error.problem
  }

  none
}

test problem_with {
  :flag("top", 0x8000_0000_0000_0000)            => none
  :flag("write", 0)                              => :not_one_bit
  :flag("write", 0x6)                            => :not_one_bit
  :flag("write", 0x1)                            => :overlaps("read")
  :flag("write", 0x20)                           => :overlaps("sync")
  :flag("sync", 0x2)                             => :duplicate_name("sync")
  :flag("a|b", 0x2)                              => :bad_name("a|b")
  :mode("level", 0x6, [("read", 3), ("max", 3)]) => none
  :mode("level", 0, [])                          => :empty_mask
  :mode("level", 0x18, [])                       => :overlaps("sync")
  :mode("level", 0x6, [("max", 4)])              => :value_too_large("max")
  :mode("level", 0x6, [("a", 1), ("a", 2)])      => :duplicate_name("a")
  :mode("level", 0x6, [("2", 1)])                => :bad_name("2")
  :alias("safe", "read|sync=2")                  => none
  :alias("read", "sync=2")                       => :duplicate_name("read")
  :alias("loop", "loop")                         => :bad_expression(ParseError { at: 0, term: "loop", problem: :unknown_name })
  :alias("early", "both")                        => :bad_expression(ParseError { at: 0, term: "both", problem: :unknown_name })
  :requires("read", "both")                      => none
  :requires("read", "sync=1")                    => none
  :requires("read", "write")                     => :bad_expression(ParseError { at: 0, term: "write", problem: :unknown_name })
  :excludes("read", "sync=1|sync=2")             => :not_one_option("sync=1|sync=2")
  :excludes("read,last", "sync=1")               => :not_one_option("read,last")
  :requires_any("read", ["last", "0"])           => :not_one_option("0")
  :forbids(" ")                                  => :not_one_option(" ")
  :forbids("0")                                  => :not_one_option("0")
  :requires_any("read", [])                      => :no_alternatives
}

test schema_refusal {
  [:flag("read", 0x1), :flag("write", 0x1)] => "declaration 1: its mask overlaps that of 'read'"
  [:flag("read", 0x1), :forbids("raed")]    => "declaration 1: can't read 'raed' at byte 0: nothing has that name"
}

fn refusal_of_last(declaration: Declaration) -> Text? {
  schema_refusal(basic_declarations + [declaration])
}

test refusal_of_last {
  :flag("wide", 0xc)                => "declaration 6: a flag's mask must have exactly one bit"
  :mode("level", 0, [])             => "declaration 6: a mode's mask must have at least one bit"
  :mode("level", 0xc, [("max", 4)]) => "declaration 6: the value 'max' doesn't fit in the mode's mask"
  :mode("baud", 0xc, [("9600", 1)]) => "declaration 6: '9600' can't be a name"
  :requires_any("create", [])       => "declaration 6: the list of alternatives is empty"
}

test "a bad flag is reported before a bad alias, and a bad alias before a bad rule" {
  bad: List<Declaration> = [:forbids("nope"), :alias("bad", "nope"), :flag("wide", 0xc)]
  expect Schema(basic_declarations + bad) fails SchemaError { declaration: 8, .. }
  expect Schema(basic_declarations + bad[..2].list()) fails SchemaError { declaration: 7, .. }
  expect Schema(basic_declarations + bad[..1].list()) fails SchemaError { declaration: 6, .. }
}

// The proofs say nothing of a schema that's refused.
test "a schema can have thousands of values, aliases, alternatives and rules" {
  count = 1100
  values = List.filled_by(count, id => ("value{id}", u64(id)))
  aliases = List.filled_by(count, id => Declaration.alias("alias{id}", "id=value{id}"))
  others = List.filled_by(count - 1, id => "alias{id}")
  schema = Schema(
    [:flag("known", 0x1), :mode("id", 0xffff00, values), :requires_any("known", others)]
      + aliases
      + List.filled_by(count, id => Declaration.forbids("id={count + id}"))
  )

  word = schema.parse("known|id=value1098")
  expect schema.format(word) == "alias1098|known" and schema.allows(word)
  expect schema.check(schema.parse("known|alias1099")) fails Violation { declaration: 2, .. }
  expect schema.check(schema.parse("id=2199")) fails Violation { declaration: 2202, .. }
}

test "every bit can be a flag, and then no other field fits" {
  flags = List.filled_by(64, bit => Declaration.flag("flag{bit}", u64(1) << bit))
  expect Schema(flags).parse("flag0|flag63") == 0x8000_0000_0000_0001
  expect Schema(flags + [:flag("more", 0x2)]) fails SchemaError {
    declaration: 64,
    problem: :overlaps("flag1"),
  }
}

// Declaring may refuse the name, but a name that it accepts must never be misread.
fn expect_round_trips(name: Text) {
  declarations: List<Declaration> = match each(0..3) {
    0 => [:flag(name, 0x1)]
    1 => [:mode(name, 0x3, [(name, 1)])]
    else => [:alias(name, "0x3")]
  }

  schema = Schema(declarations) catch error {
    expect error.problem == :bad_name(name)
    return
  }

  for word in 0..8 { expect schema.parse(schema.format(u64(word))) == u64(word) }
}

test "odd names parse back" {
  expect_round_trips(each("größe", "a-b", "4k", "0", "2", "02", "0x", "0x4", "0b1", "!a", "\u{a0}"))
}

test "made-up names parse back" (name: Text) { expect_round_trips(name) }
