// Examples of what's refused because it would quietly mean something else, and of what isn't.
import flagword { Declaration, Override, ParseError, Schema }
import ./helpers { basic, refusal, rw_declarations, schema_refusal }

const with_rw = Schema(rw_declarations)

const two_values = "an earlier term gave its mode another value, and a mode holds only one"

test refusal {
  with_rw, "read|write|create"        => ParseError { at: 5, term: "write", problem: :clashing_values }
  with_rw, "+write, full, read"       => ParseError { at: 14, term: "read", problem: :clashing_values }
  with_rw, "read|-access|write|bogus" => ParseError { at: 13, term: "write", problem: :clashing_values }
  with_rw, "read|access=write|write"  => ParseError { at: 18, term: "write", problem: :clashing_values }
  with_rw, "rw,read"                  => ParseError { at: 3, term: "read", problem: :clashing_values }
  with_rw, "write |\t+ rw "           => ParseError { at: 8, term: "+ rw", problem: :clashing_values }
  with_rw, "read|bogus|write"         => ParseError { at: 5, term: "bogus", problem: :unknown_name }
}

test "two values clash however far apart they are" {
  between = "create|".repeat(each(17, 18, 1000))
  expect refusal(basic, "data|{between}full")
    == ParseError { at: 5 + between.size, term: "full", problem: :clashing_values }
}

fn word_of(expression: Str) -> u64 { with_rw.parse(expression) }

test word_of {
  "both|rw"           => 0x2
  "write|full|write"  => 0x2001
  "access=read|write" => 0x1
  "write|access=both" => 0x2
  "log|both"          => 0x442
  "both|log"          => 0x441
  "read|0x1|read"     => 0
}

test "a later layer still overrides a value" {
  stack = ["write", "read"].map(text => with_rw.parse_override(text))
  expect Override.fold(stack) == Override(clear: 0x3)
}

test "an alias can't have two values of a mode" {
  expect schema_refusal(rw_declarations + [:alias("any", "read|write")])
    == "declaration 6: can't read 'write' at byte 5: {two_values}"
}

test "a rule is told that it needs one option, even if its terms clash" {
  expect schema_refusal(rw_declarations + [:requires("create", "write|both")])
    == "declaration 6: a rule needs exactly one option in place of 'write|both'"
  expect schema_refusal(rw_declarations + [:requires("create", "write|both|bogus")])
    == "declaration 6: can't read 'bogus' at byte 11: nothing has that name"
}

const not_yet = "a value has that name, and so does a flag or an alias that isn't declared yet"

fn rival_of_full() -> Declaration {
  each(Declaration.flag("full", 0x100), :alias("full", "create"))
}

test "a later flag or alias can't take a value's name from a rule" {
  expect not with_rw.allows(0x2400)
  expect schema_refusal(rw_declarations + [rival_of_full()])
    == "declaration 5: can't read 'full' at byte 0: {not_yet}"
}

test "a rule in the long form keeps its meaning beside a later flag or alias" {
  schema = Schema(rw_declarations[..5].list() + [:excludes("sync=full", "append"), rival_of_full()])
  expect not schema.allows(0x2400) and schema.allows(0x500) and schema.allows(0x440)
}

test "a flag that's declared earlier keeps the name" {
  schema = Schema([Declaration.flag("full", 0x100)] + rw_declarations)
  expect not schema.allows(0x500) and schema.allows(0x2400)
}

test "an alias can take a value's name only before another alias uses it" {
  write = Declaration.alias("write", "access=write")
  expect schema_refusal(rw_declarations + [write])
    == "declaration 4: can't read 'write' at byte 0: {not_yet}"
  expect Schema(rw_declarations[..4].list() + [write] + rw_declarations[4..].list()).parse("log")
    == 0x441
}

// The declaration comes before the flag `data`, and before the mode that has that value too.
fn early_refusal(declaration: Declaration) -> Text? {
  schema_refusal([declaration, :flag("data", 0x100), :flag("other", 0x200)] + rw_declarations)
}

test early_refusal {
  :alias("a", "create | -data")            => "declaration 0: can't read '-data' at byte 9: {not_yet}"
  :alias("a", "+ data, bogus")             => "declaration 0: can't read '+ data' at byte 0: {not_yet}"
  :alias("a", "bogus, data")               => "declaration 0: can't read 'bogus' at byte 0: nothing has that name"
  :alias("a", "read|write|data")           => "declaration 0: can't read 'write' at byte 5: {two_values}"
  :alias("a", "data=1")                    => "declaration 0: can't read 'data=1' at byte 0: only a mode that's being set can have a value"
  :alias("a", "sync=data|other")           => none
  :alias("rw", "rw")                       => "declaration 0: can't read 'rw' at byte 0: {not_yet}"
  :requires("create", " -data")            => "declaration 0: can't read '-data' at byte 1: {not_yet}"
  :requires_any("other", ["log", "+data"]) => "declaration 0: can't read '+data' at byte 0: {not_yet}"
  :excludes("data", "create")              => "declaration 0: can't read 'data' at byte 0: {not_yet}"
  :forbids("other|data")                   => "declaration 0: can't read 'data' at byte 6: {not_yet}"
  :requires("other", "log")                => none
}

test "a name that's declared both before and after its use is refused as a duplicate" {
  full = Declaration.flag("full", 0x100)
  expect schema_refusal([full] + rw_declarations + [:alias("full", "create")])
    == "declaration 7: 'full' is declared twice"
}

test refusal {
  basic, "create|-write" => ParseError { at: 7, term: "-write", problem: :value_turned_off("access") }
  basic, "-full"         => ParseError { at: 0, term: "-full", problem: :value_turned_off("sync") }
  basic, "write, - read" => ParseError { at: 7, term: "- read", problem: :value_turned_off("access") }
  basic, "-access=write" => ParseError { at: 0, term: "-access=write", problem: :unexpected_value }
  basic, "write=1"       => ParseError { at: 0, term: "write=1", problem: :unexpected_value }
  basic, "-write=1"      => ParseError { at: 0, term: "-write=1", problem: :unexpected_value }
}

test "a rule that turns a value off gets the same advice" {
  expect schema_refusal(rw_declarations + [:requires("create", "-rw")])
    == "declaration 6: can't read '-rw' at byte 0: a value can't be turned off, so write '-access' to reset its mode"
}
