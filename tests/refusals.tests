// Examples of what's refused because it would quietly mean something else, and of what isn't.
import flagword { Declaration, Override, Schema }

const declarations: List<Declaration> = [
  :mode("access", 0x3, [("read", 0), ("write", 1), ("both", 2), ("rw", 2)]),
  :flag("create", 0x40),
  :flag("append", 0x400),
  :mode("sync", 0x3000, [("data", 1), ("full", 2)]),
  :alias("log", "write|create|append"),
  :excludes("full", "append"),
]

const open_flags = Schema(declarations)

// The message, which has to be the same for a word as for an override.
fn refusal(schema: Schema, expression: Str) -> Text? {
  _ = schema.parse_override(expression) catch error {
    expect schema.parse(expression) fails error
    return "{error}"
  }

  expect schema.parse(expression) succeeds
  none
}

fn schema_refusal(all: [Declaration]) -> Text? {
  _ = Schema(all) catch error { return "{error}" }
  none
}

const two_values = "an earlier term gave its mode another value, and a mode holds only one"

fn clash_in(expression: Str) -> Text? { refusal(open_flags, expression) }

test clash_in {
  "read|write|create"        => "can't read 'write' at byte 5: {two_values}"
  "+write, full, read"       => "can't read 'read' at byte 14: {two_values}"
  "read|-access|write|bogus" => "can't read 'write' at byte 13: {two_values}"
  "read|access=write|write"  => "can't read 'write' at byte 18: {two_values}"
  "rw,read"                  => "can't read 'read' at byte 3: {two_values}"
  "write |\t+ rw "           => "can't read '+ rw' at byte 8: {two_values}"
  "read|bogus|write"         => "can't read 'bogus' at byte 5: nothing has that name"
}

test "two values clash however far apart they are" {
  between = "create|".repeat(each(17, 18, 1000))
  expect clash_in("data|{between}full")
    == "can't read 'full' at byte {5 + between.size}: {two_values}"
}

fn word_of(expression: Str) -> u64 { open_flags.parse(expression) }

test word_of {
  "both|rw"           => 0x2
  "write|full|write"  => 0x2001
  "access=read|write" => 0x1
  "write|access=both" => 0x2
  "log|both"          => 0x442
  "both|log"          => 0x441
  "read|0x1|read"     => 0
}

test "a later layer still overrides a value" {
  stack = ["write", "read"].map(text => open_flags.parse_override(text))
  expect Override.fold(stack) == Override(clear: 0x3)
}

test "an alias can't have two values of a mode" {
  expect schema_refusal(declarations + [:alias("any", "read|write")])
    == "declaration 6: can't read 'write' at byte 5: {two_values}"
}

test "a rule is told that it needs one option, even if its terms clash" {
  expect schema_refusal(declarations + [:requires("create", "write|both")])
    == "declaration 6: a rule needs exactly one option in place of 'write|both'"
  expect schema_refusal(declarations + [:requires("create", "write|both|bogus")])
    == "declaration 6: can't read 'bogus' at byte 11: nothing has that name"
}

const not_yet = "a value has that name, and so does a flag or an alias that isn't declared yet"

fn rival_of_full() -> Declaration {
  each(Declaration.flag("full", 0x100), :alias("full", "create"))
}

test "a later flag or alias can't take a value's name from a rule" {
  expect not open_flags.allows(0x2400)
  expect schema_refusal(declarations + [rival_of_full()])
    == "declaration 5: can't read 'full' at byte 0: {not_yet}"
}

test "a rule in the long form keeps its meaning beside a later flag or alias" {
  schema = Schema(declarations[..5].list() + [:excludes("sync=full", "append"), rival_of_full()])
  expect not schema.allows(0x2400) and schema.allows(0x500) and schema.allows(0x440)
}

test "a flag that's declared earlier keeps the name" {
  schema = Schema([Declaration.flag("full", 0x100)] + declarations)
  expect not schema.allows(0x500) and schema.allows(0x2400)
}

test "an alias can take a value's name only before another alias uses it" {
  write = Declaration.alias("write", "access=write")
  expect schema_refusal(declarations + [write])
    == "declaration 4: can't read 'write' at byte 0: {not_yet}"
  expect Schema(declarations[..4].list() + [write] + declarations[4..].list()).parse("log") == 0x441
}

// The declaration comes before the flag `data`, and before the mode that has that value too.
fn early_refusal(declaration: Declaration) -> Text? {
  schema_refusal([declaration, :flag("data", 0x100), :flag("other", 0x200)] + declarations)
}

test early_refusal {
  :alias("a", "create | -data")            => "declaration 0: can't read '-data' at byte 9: {not_yet}"
  :alias("a", "+ data, bogus")             => "declaration 0: can't read '+ data' at byte 0: {not_yet}"
  :alias("a", "bogus, data")               => "declaration 0: can't read 'bogus' at byte 0: nothing has that name"
  :alias("a", "read|write|data")           => "declaration 0: can't read 'write' at byte 5: {two_values}"
  :alias("a", "data=1")                    => "declaration 0: can't read 'data=1' at byte 0: only a mode that's being set can have a value"
  :alias("a", "sync=data|other")           => none
  :alias("rw", "rw")                       => "declaration 0: can't read 'rw' at byte 0: {not_yet}"
  :requires("create", " -data")            => "declaration 0: can't read '-data' at byte 1: {not_yet}"
  :requires_any("other", ["log", "+data"]) => "declaration 0: can't read '+data' at byte 0: {not_yet}"
  :excludes("data", "create")              => "declaration 0: can't read 'data' at byte 0: {not_yet}"
  :forbids("other|data")                   => "declaration 0: can't read 'data' at byte 6: {not_yet}"
  :requires("other", "log")                => none
}

test "a name that's declared both before and after its use is refused as a duplicate" {
  full = Declaration.flag("full", 0x100)
  expect schema_refusal([full] + declarations + [:alias("full", "create")])
    == "declaration 7: 'full' is declared twice"
}

const terminal: List<Declaration> = [
  :flag("icanon", 0x2),
  :flag("echo", 0x8),
  :mode("csize", 0x30, [("cs5", 0), ("cs8", 3)]),
  :alias("raw", "-icanon|-echo|cs8"),
]

const something_off = "the alias turns something off, so there's no knowing what to put back"

test "an alias that turns flags off can't be turned off, wherever it's used" {
  expect refusal(Schema(terminal), "raw, -raw") == "can't read '-raw' at byte 5: {something_off}"
  expect schema_refusal(
    terminal + [each(Declaration.requires("echo", "-raw"), :alias("sane", "-raw"))]
  ) == "declaration 4: can't read '-raw' at byte 0: {something_off}"
}

// What a minus sign before an alias for this expression clears, or why it's refused.
fn turned_off(expression: Str) -> Text {
  schema = Schema(declarations + [:alias("it", expression)])
  off = schema.parse_override("-it") catch error { return error.problem.message() }
  expect off.set == 0
  "0x{off.clear.hex(1)}"
}

test turned_off {
  "read|create"    => something_off
  "-append|create" => something_off
  "-sync|create"   => something_off
  "create|-0x10"   => something_off
  "create|-0x1000" => something_off
  "-append"        => "the alias turns nothing on, so it can't be turned off"
  "log"            => "0x443"
  "data"           => "0x3000"
  "0x1000"         => "0x1000"
  "0x1000|-0x2000" => "0x3000"
  "-create|create" => "0x40"
}

const only_modes = "only a mode that's being set can have a value"

fn advice_on(expression: Str) -> Text? { refusal(open_flags, expression) }

test advice_on {
  "create|-write" => "can't read '-write' at byte 7: a value can't be turned off, so write '-access' to reset its mode"
  "-full"         => "can't read '-full' at byte 0: a value can't be turned off, so write '-sync' to reset its mode"
  "write, - read" => "can't read '- read' at byte 7: a value can't be turned off, so write '-access' to reset its mode"
  "-access=write" => "can't read '-access=write' at byte 0: {only_modes}"
  "write=1"       => "can't read 'write=1' at byte 0: {only_modes}"
  "-write=1"      => "can't read '-write=1' at byte 0: {only_modes}"
}

test "a rule that turns a value off gets the same advice" {
  expect schema_refusal(declarations + [:requires("create", "-rw")])
    == "declaration 6: can't read '-rw' at byte 0: a value can't be turned off, so write '-access' to reset its mode"
}
