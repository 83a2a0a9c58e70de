// Examples of a mode's value going by its own name, as `full` does for `sync=full`.
import flagword { Declaration, Layer, Override, ParseError, Schema }
import ./helpers {
  basic, basic_declarations, files, open_declarations, open_flags, refusal, schema_refusal,
  two_values, violation_of,
}

// This has `rw` as a second name for `both`.
const rw_declarations: List<Declaration> = [
  Declaration.mode("access", 0x3, [("read", 0), ("write", 1), ("both", 2), ("rw", 2)]),
] + basic_declarations[1..].list()

const with_rw = Schema(rw_declarations)

test "a value's name decides the whole of its mode" {
  expect open_flags.parse(each("write|create", "access=write|create")) == 0x41
  expect files.parse(each("full", "full|all")) == 0x20
  expect open_flags.parse_override("+both, full") == Override(clear: 0x1001, set: 0x2002)
  expect open_flags.parse_override("access=write, read") == Override(clear: 0x3)
}

fn word_of(expression: Str) -> u64 { with_rw.parse(expression) }

test word_of {
  "both|rw"           => 0x2
  "write|full|write"  => 0x2001
  "access=read|write" => 0x1
  "write|access=both" => 0x2
  "log|both"          => 0x442
  "both|log"          => 0x441
  "read|0x1|read"     => 0
}

// A short form can't be turned off or given a value, and nothing else counts as one.
test refusal {
  basic, "create|-write"        => ParseError { at: 7, term: "-write", problem: :value_turned_off("access") }
  basic, "-full"                => ParseError { at: 0, term: "-full", problem: :value_turned_off("sync") }
  basic, "write, - read"        => ParseError { at: 7, term: "- read", problem: :value_turned_off("access") }
  basic, "-access=write"        => ParseError { at: 0, term: "-access=write", problem: :unexpected_value }
  basic, "write=1"              => ParseError { at: 0, term: "write=1", problem: :unexpected_value }
  basic, "-write=1"             => ParseError { at: 0, term: "-write=1", problem: :unexpected_value }
  basic, "create|-access=write" => ParseError { at: 7, term: "-access=write", problem: :unexpected_value }
  basic, "-read"                => ParseError { at: 0, term: "-read", problem: :value_turned_off("access") }
  basic, "WRITE"                => ParseError { at: 0, term: "WRITE", problem: :unknown_name }
  basic, "access"               => ParseError { at: 0, term: "access", problem: :missing_value }
  basic, "sync=write"           => ParseError { at: 0, term: "sync=write", problem: :unknown_value }
}

test "a rule that turns a value off gets the same advice" {
  expect schema_refusal(rw_declarations + [:requires("create", "-rw")])
    == "declaration 6: can't read '-rw' at byte 0: a value can't be turned off, so write '-access' to reset its mode"
}

// Two short forms can't give one mode different values.
test refusal {
  with_rw, "read|write|create"        => ParseError { at: 5, term: "write", problem: :clashing_values }
  with_rw, "+write, full, read"       => ParseError { at: 14, term: "read", problem: :clashing_values }
  with_rw, "read|-access|write|bogus" => ParseError { at: 13, term: "write", problem: :clashing_values }
  with_rw, "read|access=write|write"  => ParseError { at: 18, term: "write", problem: :clashing_values }
  with_rw, "rw,read"                  => ParseError { at: 3, term: "read", problem: :clashing_values }
  with_rw, "write |\t+ rw "           => ParseError { at: 8, term: "+ rw", problem: :clashing_values }
  with_rw, "read|bogus|write"         => ParseError { at: 5, term: "bogus", problem: :unknown_name }
  basic, "write, read"                => ParseError { at: 7, term: "read", problem: :clashing_values }
  basic, "write, -access"             => none
  files, "data|all"                   => ParseError { at: 5, term: "all", problem: :clashing_values }
}

test "two values clash however far apart they are" {
  between = "create|".repeat(each(17, 18, 1000))
  expect refusal(basic, "data|{between}full")
    == ParseError { at: 5 + between.size, term: "full", problem: :clashing_values }
}

test "a later layer still overrides a value" {
  stack = ["write", "read"].map(text => with_rw.parse_override(text))
  expect Override.fold(stack) == Override(clear: 0x3)
}

test "an alias can't have two values of a mode" {
  expect schema_refusal(basic_declarations + [:alias("any", "read|write")])
    == "declaration 6: can't read 'write' at byte 5: {two_values}"
}

test "a rule is told that it needs one option, even if its terms clash" {
  expect schema_refusal(basic_declarations + [:requires("create", "write|both")])
    == "declaration 6: a rule needs exactly one option in place of 'write|both'"
  expect schema_refusal(basic_declarations + [:requires("create", "write|both|bogus")])
    == "declaration 6: can't read 'bogus' at byte 11: nothing has that name"
}

test "an alias can use the name of a value that's declared after it" {
  expect Schema([:alias("safe", "full"), :mode("sync", 0x3, [("full", 2)])]).parse("safe") == 0x2
}

test "an alias and a rule can use a value's name, and the explanation has the long form" {
  schema = Schema(
    open_declarations + [:alias("journal", "write|append|full"), :excludes("full", "truncate")]
  )
  expect schema.parse("journal") == 0x2401
  expect schema.format(0x2401) == "journal"
  expect schema.parse_override("-journal") == Override(clear: 0x3403)
  violation = violation_of(schema, 0x2201) else panic("the last rule is broken")
  expect violation.declaration == 14
  expect "{violation}" == "full excludes truncate, but the word has truncate|sync=full"
}

fn text_of(word: u64) -> Text { open_flags.format(word) }

test text_of {
  0x41   => "write|create"
  0x2002 => "both|full"
  0x1241 => "overwrite|data"
  0x3003 => "access=3|sync=3"
  0      => "read"
}

test "a trace's shares print in the short form, and its blame has the long one" {
  traced = open_flags.trace(0, [
    Layer { label: "config", change: open_flags.parse_override("both, truncate") },
    Layer { label: "command line", change: open_flags.parse_override("read") },
  ])

  expect traced.word == 0x200
  expect traced.shares.map(share => open_flags.format_override(share)) == ["truncate", "read"]
  expect traced.broken.map(rule => rule.violation.declaration) == [10]
  expect "{traced.broken[0]}"
    == "truncate requires access=write or access=both, but the word has truncate from config, access=read from command line"
}
