import ./tests/helpers { basic, files, refusal, schema_refusal, two_values }

// Declares one more thing among some good ones.
fn problem_with(declaration: Declaration) -> SchemaProblem? {
  earlier: List<Declaration> = [:flag("read", 0x1), :mode("sync", 0x30, [])]
  later: List<Declaration> = [:flag("last", 0x100), :alias("both", "read|last"), :forbids("both")]
  _ = Schema(earlier + [declaration] + later) catch error {
    expect error.declaration == 2
    return error.problem
  }

  none
}

test problem_with {
  :flag("top", 0x8000_0000_0000_0000)            => none
  :flag("write", 0)                              => :not_one_bit
  :flag("write", 0x6)                            => :not_one_bit
  :flag("write", 0x1)                            => :overlaps("read")
  :flag("write", 0x20)                           => :overlaps("sync")
  :flag("sync", 0x2)                             => :duplicate_name("sync")
  :flag("a|b", 0x2)                              => :bad_name("a|b")
  :mode("level", 0x6, [("read", 3), ("max", 3)]) => none
  :mode("level", 0, [])                          => :empty_mask
  :mode("level", 0x18, [])                       => :overlaps("sync")
  :mode("level", 0x6, [("max", 4)])              => :value_too_large("max")
  :mode("level", 0x6, [("a", 1), ("a", 2)])      => :duplicate_name("a")
  :mode("level", 0x6, [("2", 1)])                => :bad_name("2")
  :alias("safe", "read|sync=2")                  => none
  :alias("read", "sync=2")                       => :duplicate_name("read")
  :alias("loop", "loop")                         => :bad_expression(ParseError { at: 0, term: "loop", problem: :unknown_name })
  :alias("early", "both")                        => :bad_expression(ParseError { at: 0, term: "both", problem: :unknown_name })
  :requires("read", "both")                      => none
  :requires("read", "sync=1")                    => none
  :requires("read", "write")                     => :bad_expression(ParseError { at: 0, term: "write", problem: :unknown_name })
  :excludes("read", "sync=1|sync=2")             => :not_one_option("sync=1|sync=2")
  :excludes("read,last", "sync=1")               => :not_one_option("read,last")
  :requires_any("read", ["last", "0"])           => :not_one_option("0")
  :forbids(" ")                                  => :not_one_option(" ")
  :forbids("0")                                  => :not_one_option("0")
  :requires_any("read", [])                      => :no_alternatives
}

// The proofs say nothing of a schema that's refused.
test "a schema can have thousands of values, aliases, alternatives and rules" {
  count = 1100
  values = List.filled_by(count, id => ("value{id}", u64(id)))
  aliases = List.filled_by(count, id => Declaration.alias("alias{id}", "id=value{id}"))
  others = List.filled_by(count - 1, id => "alias{id}")
  schema = Schema(
    [:flag("known", 0x1), :mode("id", 0xffff00, values), :requires_any("known", others)]
      + aliases
      + List.filled_by(count, id => Declaration.forbids("id={count + id}"))
  )

  word = schema.parse("known|id=value1098")
  expect schema.format(word) == "alias1098|known" and schema.allows(word)
  expect schema.check(schema.parse("known|alias1099")) fails Violation { declaration: 2, .. }
  expect schema.check(schema.parse("id=2199")) fails Violation { declaration: 2202, .. }
}

test "every bit can be a flag, and then no other field fits" {
  flags = List.filled_by(64, bit => Declaration.flag("flag{bit}", u64(1) << bit))
  expect Schema(flags).parse("flag0|flag63") == 0x8000_0000_0000_0001
  expect Schema(flags + [:flag("more", 0x2)]) fails SchemaError {
    declaration: 64,
    problem: :overlaps("flag1"),
  }
}

fn word_of(expression: Str) -> u64 { files.parse(expression) }

test word_of {
  ""                                => 0
  " \t\n"                           => 0
  "0"                               => 0
  "read|write"                      => 0x3
  " read , + write | sync = full\n" => 0x23
  "sync=all"                        => 0x20
  "sync=3"                          => 0x30
  "level=5"                         => 0x8100
  "read|0x8000000000000000"         => 0x8000_0000_0000_0001
  "sync=full|sync=data"             => 0x10
  "0xff|-write|-sync|-0x80"         => 0x4d
}

test "an expression as an override mentions only its own bits" {
  expect files.parse_override("read,-write") == Override(clear: 0x2, set: 0x1)
  expect files.parse_override("sync=data") == Override(clear: 0x20, set: 0x10)
  expect files.parse_override("-sync") == Override(clear: 0x30)
  expect files.parse_override("") == Override()
}

test refusal {
  files, "read|"               => ParseError { at: 5, term: "", problem: :missing_name }
  files, "read||write"         => ParseError { at: 5, term: "", problem: :missing_name }
  files, "-"                   => ParseError { at: 0, term: "-", problem: :missing_name }
  files, "=full"               => ParseError { at: 0, term: "=full", problem: :missing_name }
  files, " read | wirte"       => ParseError { at: 8, term: "wirte", problem: :unknown_name }
  files, "READ"                => ParseError { at: 0, term: "READ", problem: :unknown_name }
  files, "read write"          => ParseError { at: 0, term: "read write", problem: :unknown_name }
  files, "--read"              => ParseError { at: 0, term: "--read", problem: :unknown_name }
  files, "é|read"              => ParseError { at: 0, term: "é", problem: :unknown_name }
  files, "0644"                => ParseError { at: 0, term: "0644", problem: :bad_number }
  files, "0x10000000000000000" => ParseError { at: 0, term: "0x10000000000000000", problem: :bad_number }
  files, "sync"                => ParseError { at: 0, term: "sync", problem: :missing_value }
  files, "sync= "              => ParseError { at: 0, term: "sync=", problem: :missing_value }
  files, "read=1"              => ParseError { at: 0, term: "read=1", problem: :unexpected_value }
  files, "1=1"                 => ParseError { at: 0, term: "1=1", problem: :unexpected_value }
  files, "-sync=full"          => ParseError { at: 0, term: "-sync=full", problem: :unexpected_value }
  files, "sync=fast"           => ParseError { at: 0, term: "sync=fast", problem: :unknown_value }
  files, "sync=full=1"         => ParseError { at: 0, term: "sync=full=1", problem: :unknown_value }
  files, "sync=4"              => ParseError { at: 0, term: "sync=4", problem: :value_too_large }
}

const two_autos = Schema([:mode("color", 0x1, [("auto", 1)]), :mode("pager", 0x2, [("auto", 1)])])

fn message_of(schema: Schema, expression: Str) -> Text? {
  refusal(schema, expression).map(error => "{error}")
}

test message_of {
  files, "read | sync=fast | write" => "can't read 'sync=fast' at byte 7: the mode has no such value"
  basic, "read|bogus|write"         => "can't read 'bogus' at byte 5: nothing has that name"
  basic, "write=1"                  => "can't read 'write=1' at byte 0: only a mode that's being set can have a value"
  basic, "read|write|create"        => "can't read 'write' at byte 5: {two_values}"
  basic, "create|-write"            => "can't read '-write' at byte 7: a value can't be turned off, so write '-access' to reset its mode"
  basic, "-full"                    => "can't read '-full' at byte 0: a value can't be turned off, so write '-sync' to reset its mode"
  two_autos, "auto"                 => "can't read 'auto' at byte 0: several modes have that value, so write it as mode=value"
  files, "-frozen"                  => "can't read '-frozen' at byte 0: the alias turns something off, so there's no knowing what to put back"
}

fn text_of(word: u64) -> Text { files.format(word) }

test text_of {
  0                     => "0"
  0x2                   => "write"
  0x3                   => "rw"
  0x7                   => "rw|rx"
  0x1b                  => "journal"
  0x1f                  => "journal|rx"
  0x2b                  => "rw|append|full"
  0x41                  => "frozen|create"
  0x30                  => "sync=3"
  0x8140                => "create|level=5"
  0x200                 => "0x200"
  0x8000_0000_0000_0202 => "write|0x8000000000000200"
}

test "a mode is printed at 0 only if that value has a name" {
  schema = Schema([:mode("access", 0x3, [("read", 0)]), :mode("sync", 0xc, [("data", 1)])])
  expect schema.format(0) == "read"
}

test "format_to keeps what the text already has" {
  var out = "was "
  files.format_to(edit out, 0)
  out.add(", now ")
  files.format_to(edit out, 0x43)
  expect out == "was 0, now rw|create"
}

test "every 16-bit word parses back from its text" {
  for word in 0..1 << 16 { expect files.parse(files.format(u64(word))) == u64(word) }
}

test "a mode can fill the whole word" (word: u64) {
  schema = Schema([:mode("all", u64.max_value(), [])])
  expect schema.parse(schema.format(word)) == word
}

fn objection_to(expression: Str) -> Text? {
  word = files.parse(expression)
  files.check(word) catch violation {
    expect not files.allows(word)
    return "{violation}"
  }

  expect files.allows(word)
  none
}

test objection_to {
  "0"                         => none
  "0xff00000000000000"        => none
  "truncate|write"            => none
  "create|append"             => none
  "level=7|journal"           => none
  "truncate"                  => "truncate requires write, but the word has -write|truncate"
  "create|read"               => "create requires write or append, but the word has -write|-append|create"
  "rw|truncate|append"        => "truncate excludes append, but the word has append|truncate"
  "sync=3"                    => "sync=3 is forbidden, but the word has sync=3"
  "level=7|journal|sync=full" => "level=7 requires journal, but the word has read|write|append|sync=full|level=7"
  "exec"                      => "-read excludes exec, but the word has -read|exec"
}

test "of several broken rules, the first one declared is named" {
  expect files.check(files.parse("sync=3|truncate|append")) fails Violation { declaration: 12, .. }
}

test "an explanation covers bits with no name" {
  schema = Schema([:flag("read", 0x1), :requires("read", "0x30")])
  expect schema.check(0x111) fails Violation { found: "read|0x10|-0x20", .. }
}

test schema_refusal {
  [:flag("read", 0x1), :flag("write", 0x1)] => "declaration 1: its mask overlaps that of 'read'"
  [:flag("read", 0x1), :forbids("raed")]    => "declaration 1: can't read 'raed' at byte 0: nothing has that name"
}

// Declaring may refuse the name, but a name that it accepts must never be misread.
fn expect_round_trips(name: Text) {
  declarations: List<Declaration> = match each(0..3) {
    0 => [:flag(name, 0x1)]
    1 => [:mode(name, 0x3, [(name, 1)])]
    else => [:alias(name, "0x3")]
  }

  schema = Schema(declarations) catch error {
    expect error.problem == :bad_name(name)
    return
  }

  for word in 0..8 { expect schema.parse(schema.format(u64(word))) == u64(word) }
}

test "odd names parse back" {
  expect_round_trips(each("größe", "a-b", "4k", "0", "2", "02", "0x", "0x4", "0b1", "!a", "\u{a0}"))
}

test "made-up names parse back" (name: Text) { expect_round_trips(name) }
