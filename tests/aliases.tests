// Examples of declaring an alias, and of turning one off with a minus sign.
import flagword { Declaration, Override, ParseError, Schema, Violation }
import ./helpers { basic_declarations, files, refusal, schema_refusal }

test "an alias stands for its expression" {
  expect files.parse("journal|-read") == 0x1a
  expect files.parse_override("frozen") == Override(clear: 0x8a, set: 0x1)
}

test "an alias can use a flag that's declared after it" {
  expect Schema([:alias("old_name", "new_name"), :flag("new_name", 0x4)]).parse("old_name") == 0x4
}

// Three of these aliases turn nothing on.
const logging_declarations: List<Declaration> = [
  :flag("read", 0x1),
  :flag("write", 0x2),
  :flag("verbose", 0x4),
  :mode("sync", 0x30, [("none", 0), ("data", 1), ("full", 2)]),
  :alias("readonly", "-write"),
  :alias("quiet", "-verbose"),
  :alias("nosync", "sync=none"),
  :alias("ro", "read|-write"),
  :alias("fast", "sync=data"),
]

const logging = Schema(logging_declarations)

const nothing_on = "the alias turns nothing on, so it can't be turned off"

const something_off = "the alias turns something off, so there's no knowing what to put back"

test "a minus sign clears what an alias turns on, and resets the whole of a mode" {
  expect files.parse_override("-journal") == Override(clear: 0x3b)
  expect logging.parse_override("-fast") == Override(clear: 0x30)
}

test "a plus sign before any alias is accepted, and so is a minus sign before 0" {
  expect logging.parse_override("+quiet") == Override(clear: 0x4)
  expect logging.parse_override("-0") == Override()
}

// What a minus sign before an alias for this expression clears, or why it's refused.
fn turned_off(expression: Str) -> Text {
  schema = Schema(basic_declarations + [:alias("it", expression)])
  off = schema.parse_override("-it") catch error { return error.problem.message() }
  expect off.set == 0
  "0x{off.clear.hex(1)}"
}

test turned_off {
  "read|create"    => something_off
  "-append|create" => something_off
  "-sync|create"   => something_off
  "create|-0x10"   => something_off
  "create|-0x1000" => something_off
  "-append"        => nothing_on
  "0x11|-0x20"     => something_off
  "0x11"           => "0x11"
  "log"            => "0x443"
  "data"           => "0x3000"
  "0x1000"         => "0x1000"
  "0x1000|-0x2000" => "0x3000"
  "-create|create" => "0x40"
}

const terminal: List<Declaration> = [
  :flag("icanon", 0x2),
  :flag("echo", 0x8),
  :mode("csize", 0x30, [("cs5", 0), ("cs8", 3)]),
  :alias("raw", "-icanon|-echo|cs8"),
]

test refusal {
  logging, "read | -quiet"              => ParseError { at: 7, term: "-quiet", problem: :nothing_to_turn_off }
  logging, "-readonly"                  => ParseError { at: 0, term: "-readonly", problem: :nothing_to_turn_off }
  logging, "-nosync"                    => ParseError { at: 0, term: "-nosync", problem: :nothing_to_turn_off }
  logging, "readonly, -readonly, write" => ParseError { at: 10, term: "-readonly", problem: :nothing_to_turn_off }
  logging, "read, - quiet "             => ParseError { at: 6, term: "- quiet", problem: :nothing_to_turn_off }
  logging, "-quiet=1"                   => ParseError { at: 0, term: "-quiet=1", problem: :unexpected_value }
  logging, "quiet, readonly, nosync"    => none
  logging, "-ro"                        => ParseError { at: 0, term: "-ro", problem: :turns_something_off }
  files, "-frozen"                      => ParseError { at: 0, term: "-frozen", problem: :turns_something_off }
  Schema(terminal), "raw, -raw"         => ParseError { at: 5, term: "-raw", problem: :turns_something_off }
}

fn refusal_of_tenth(declaration: Declaration) -> Text? {
  schema_refusal(logging_declarations + [declaration])
}

test refusal_of_tenth {
  :alias("loud", "-quiet")                 => "declaration 9: can't read '-quiet' at byte 0: {nothing_on}"
  :requires("read", "-readonly")           => "declaration 9: can't read '-readonly' at byte 0: {nothing_on}"
  :requires_any("read", ["ro", "-nosync"]) => "declaration 9: can't read '-nosync' at byte 0: {nothing_on}"
  :excludes("-quiet", "read")              => "declaration 9: can't read '-quiet' at byte 0: {nothing_on}"
  :forbids("-quiet")                       => "declaration 9: can't read '-quiet' at byte 0: {nothing_on}"
  :requires("read", "readonly")            => none
}

test "a rule or an alias can't turn off an alias that turns flags off" {
  expect schema_refusal(
    terminal + [each(Declaration.requires("echo", "-raw"), :alias("sane", "-raw"))]
  ) == "declaration 4: can't read '-raw' at byte 0: {something_off}"
}

test "an alias that decides no bit is read, but can't be turned off and is never printed" {
  schema = Schema(logging_declarations + [:alias("nothing", "0")])
  expect schema.parse("nothing") == 0
  expect schema.parse("-nothing") fails ParseError { at: 0, term: "-nothing", .. }
  expect schema.format(0) == "nosync|readonly|quiet"
}

test "requiring an alias to be off rejects more than excluding it does" {
  off = Schema(logging_declarations + [:requires("read", "-fast")])
  expect off.allows(0x1) and not off.allows(0x11) and not off.allows(0x21)

  excluded = Schema(logging_declarations + [:excludes("read", "fast")])
  expect excluded.allows(0x1) and not excluded.allows(0x11) and excluded.allows(0x21)
}

// A flag can't overlap a mode, so an alias is the only way to name one of a mode's bits.
const sharing = Schema([
  :mode("permissions", 0o777, []),
  :flag("secret", 0o1000),
  :alias("world_writable", "0o002"),
  :requires("secret", "-world_writable"),
])

test "turning off an alias for part of a mode leaves the rest of the mode alone" {
  expect sharing.parse("permissions=0o666, -world_writable") == 0o664
}

test "a rule that needs part of a mode off doesn't look at the rest" {
  expect sharing.check(0o1644) succeeds
  expect sharing.check(0o1646) fails Violation { declaration: 3, .. }
}
