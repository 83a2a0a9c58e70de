// The schemas and helpers that several files of tests use. Nothing here works out an answer, so the
// two models can share it.
import flagword { Declaration, ParseError, Schema, Violation }
import random { Rng }

// A little of everything, for examples that add a declaration or two.
pub const basic_declarations: List<Declaration> = [
  :mode("access", 0x3, [("read", 0), ("write", 1), ("both", 2)]),
  :flag("create", 0x40),
  :flag("append", 0x400),
  :mode("sync", 0x3000, [("data", 1), ("full", 2)]),
  :alias("log", "write|create|append"),
  :excludes("full", "append"),
]

pub const basic = Schema(basic_declarations)

// The flags for opening a file, with each kind of rule.
pub const open_declarations: List<Declaration> = [
  :mode("access", 0x3, [("read", 0), ("write", 1), ("both", 2)]),
  :flag("create", 0x40),
  :flag("exclusive", 0x80),
  :flag("append", 0x400),
  :flag("truncate", 0x200),
  :mode("sync", 0x3000, [("data", 1), ("full", 2)]),
  :alias("new", "create|exclusive"),
  :alias("overwrite", "access=write|create|truncate"),
  :alias("log", "access=write|create|append"),
  :requires("exclusive", "create"),
  :requires_any("truncate", ["access=write", "access=both"]),
  :excludes("append", "truncate"),
  :forbids("access=3"),
]

pub const open_flags = Schema(open_declarations)

// Mostly flags, with aliases that overlap.
pub const files = Schema([
  :flag("read", 0x1),
  :flag("write", 0x2),
  :flag("exec", 0x4),
  :flag("append", 0x8),
  :mode("sync", 0x30, [("data", 1), ("full", 2), ("all", 2)]),
  :flag("create", 0x40),
  :flag("truncate", 0x80),
  :mode("level", 0x9100, []),  // Its bits are apart, and its values have no names.
  :alias("rw", "read|write"),
  :alias("rx", "read|exec"),
  :alias("journal", "rw|append|sync=data"),
  :alias("frozen", "-write|-append|-truncate|read"),
  :requires("truncate", "write"),
  :requires_any("create", ["write", "append"]),
  :excludes("truncate", "append"),
  :forbids("sync=3"),
  :requires("level=7", "journal"),
  :excludes("-read", "exec"),
])

pub const two_values = "an earlier term gave its mode another value, and a mode holds only one"

// Why an expression is refused, which has to be the same for a word as for an override.
pub fn refusal(schema: Schema, expression: Str) -> ParseError? {
  _ = schema.parse_override(expression) catch error {
    expect schema.parse(expression) fails error
    return error
  }

  expect schema.parse(expression) succeeds
  none
}

pub fn schema_refusal(declarations: [Declaration]) -> Text? {
  _ = Schema(declarations) catch error { return "{error}" }
  none
}

pub fn violation_of(schema: Schema, word: u64) -> Violation? {
  schema.check(word) catch violation { return violation }
  none
}

pub fn any_word(edit rng: Rng) -> u64 { (u64(rng.below(1 << 32)) << 32) | u64(rng.below(1 << 32)) }
