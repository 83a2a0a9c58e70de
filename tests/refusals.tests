// Examples of what's refused because it would quietly mean something else, and of what isn't.
import flagword { Declaration, Override, Schema }

const declarations: List<Declaration> = [
  :mode("access", 0x3, [("read", 0), ("write", 1), ("both", 2), ("rw", 2)]),
  :flag("create", 0x40),
  :flag("append", 0x400),
  :mode("sync", 0x3000, [("data", 1), ("full", 2)]),
  :alias("log", "write|create|append"),
  :excludes("full", "append"),
]

const open_flags = Schema(declarations)

// The message, which has to be the same for a word as for an override.
fn refusal(schema: Schema, expression: Str) -> Text? {
  _ = schema.parse_override(expression) catch error {
    expect schema.parse(expression) fails error
    return "{error}"
  }

  expect schema.parse(expression) succeeds
  none
}

fn schema_refusal(all: [Declaration]) -> Text? {
  _ = Schema(all) catch error { return "{error}" }
  none
}

const two_values = "an earlier term gave its mode another value, and a mode holds only one"

fn clash_in(expression: Str) -> Text? { refusal(open_flags, expression) }

test clash_in {
  "read|write|create"        => "can't read 'write' at byte 5: {two_values}"
  "+write, full, read"       => "can't read 'read' at byte 14: {two_values}"
  "read|-access|write|bogus" => "can't read 'write' at byte 13: {two_values}"
  "read|access=write|write"  => "can't read 'write' at byte 18: {two_values}"
  "rw,read"                  => "can't read 'read' at byte 3: {two_values}"
  "write |\t+ rw "           => "can't read '+ rw' at byte 8: {two_values}"
  "read|bogus|write"         => "can't read 'bogus' at byte 5: nothing has that name"
}

test "two values clash however far apart they are" {
  between = "create|".repeat(each(17, 18, 1000))
  expect clash_in("data|{between}full")
    == "can't read 'full' at byte {5 + between.size}: {two_values}"
}

fn word_of(expression: Str) -> u64 { open_flags.parse(expression) }

test word_of {
  "both|rw"           => 0x2
  "write|full|write"  => 0x2001
  "access=read|write" => 0x1
  "write|access=both" => 0x2
  "log|both"          => 0x442
  "both|log"          => 0x441
  "read|0x1|read"     => 0
}

test "a later layer still overrides a value" {
  stack = ["write", "read"].map(text => open_flags.parse_override(text))
  expect Override.fold(stack) == Override(clear: 0x3)
}

test "an alias can't have two values of a mode" {
  expect schema_refusal(declarations + [:alias("any", "read|write")])
    == "declaration 6: can't read 'write' at byte 5: {two_values}"
}

test "a rule is told that it needs one option, even if its terms clash" {
  expect schema_refusal(declarations + [:requires("create", "write|both")])
    == "declaration 6: a rule needs exactly one option in place of 'write|both'"
  expect schema_refusal(declarations + [:requires("create", "write|both|bogus")])
    == "declaration 6: can't read 'bogus' at byte 11: nothing has that name"
}
