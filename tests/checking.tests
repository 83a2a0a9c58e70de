// Examples of checking a word against the rules, and of how a rejection is explained.
import flagword { Schema, Violation }
import ./helpers { basic_declarations, files, violation_of }

fn objection_to(expression: Str) -> Text? {
  word = files.parse(expression)
  violation = violation_of(files, word)
  expect files.allows(word) == (violation is none)
  "{try violation}"
}

test objection_to {
  "0"                         => none
  "0xff00000000000000"        => none
  "truncate|write"            => none
  "create|append"             => none
  "level=7|journal"           => none
  "truncate"                  => "truncate requires write, but the word has -write|truncate"
  "create|read"               => "create requires write or append, but the word has -write|-append|create"
  "rw|truncate|append"        => "truncate excludes append, but the word has append|truncate"
  "sync=3"                    => "sync=3 is forbidden, but the word has sync=3"
  "level=7|journal|sync=full" => "level=7 requires journal, but the word has read|write|append|sync=full|level=7"
  "exec"                      => "-read excludes exec, but the word has -read|exec"
}

test "of several broken rules, the first one declared is named" {
  expect files.check(files.parse("sync=3|truncate|append")) fails Violation { declaration: 12, .. }
}

test "an explanation covers bits with no name" {
  schema = Schema([:flag("read", 0x1), :requires("read", "0x30")])
  expect schema.check(0x111) fails Violation { found: "read|0x10|-0x20", .. }
}

test "rules may contradict each other, and a number is forbidden only in full" {
  schema = Schema(
    basic_declarations
      + [:requires("create", "append"), :excludes("create", "append"), :forbids("0xf0000")]
  )
  expect schema.allows(0) and schema.allows(0x10000)
  expect schema.check(0x40) fails Violation { declaration: 6, .. }
  expect schema.check(0x440) fails Violation { declaration: 7, .. }
  expect violation_of(schema, 0xf0000).map(violation => "{violation}")
    == "0xf0000 is forbidden, but the word has 0xf0000"
}
