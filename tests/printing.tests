// Examples of printing words and overrides, and of saving a word as the change from another.
import flagword { Declaration, Override, Schema }
import ./helpers { files, open_flags }

fn text_of(word: u64) -> Text { files.format(word) }

test text_of {
  0                     => "0"
  0x2                   => "write"
  0x3                   => "rw"
  0x7                   => "rw|rx"
  0x1b                  => "journal"
  0x1f                  => "journal|rx"
  0x2b                  => "rw|append|full"
  0x41                  => "frozen|create"
  0x30                  => "sync=3"
  0x8140                => "create|level=5"
  0x200                 => "0x200"
  0x8000_0000_0000_0202 => "write|0x8000000000000200"
}

test "a mode is printed at 0 only if that value has a name" {
  schema = Schema([:mode("access", 0x3, [("read", 0)]), :mode("sync", 0xc, [("data", 1)])])
  expect schema.format(0) == "read"
}

test "an alias is printed even if later ones cover it, but not if earlier ones do" {
  flags: List<Declaration> = [:flag("a", 0x1), :flag("b", 0x2), :flag("c", 0x4), :flag("d", 0x8)]
  first = Schema(flags + [:alias("bc", "b|c"), :alias("ab", "a|b"), :alias("cd", "c|d")])
  expect first.format(0xf) == "bc|ab|cd"
  expect first.format_override(Override(set: 0xf)) == "bc|ab|cd"

  last = Schema(flags + [:alias("ab", "a|b"), :alias("cd", "c|d"), :alias("bc", "b|c")])
  expect last.format(0xf) == "ab|cd"
  expect last.format_override(Override(set: 0xf)) == "ab|cd"
}

test "a word's mode with gaps goes by its lowest set bit, unless its 0 has a name" {
  unnamed = Schema([:mode("level", 0x5, []), :flag("fast", 0x2)])
  expect unnamed.format(0x3) == "level=1|fast" and unnamed.format(0x6) == "fast|level=2"

  named = Schema([:mode("level", 0x5, [("low", 0)]), :flag("fast", 0x2)])
  expect named.format(0x6) == "level=2|fast" and named.format(0x2) == "low|fast"
}

test "format_to keeps what the text already has" {
  var out = "was "
  files.format_to(edit out, 0)
  out.add(", now ")
  files.format_to(edit out, 0x43)
  expect out == "was 0, now rw|create"
}

test "every 16-bit word parses back from its text" {
  for word in 0..1 << 16 { expect files.parse(files.format(u64(word))) == u64(word) }
}

test "a mode can fill the whole word" (word: u64) {
  schema = Schema([:mode("all", u64.max_value(), [])])
  expect schema.parse(schema.format(word)) == word
}

fn reprinted(expression: Str) -> Text {
  change = open_flags.parse_override(expression)
  text = open_flags.format_override(change)
  expect open_flags.parse_override(text) == change
  text
}

test reprinted {
  "log, -truncate, exclusive"         => "log|new|-truncate"
  "create|append"                     => "create|append"
  "sync=data, -append, access=both"   => "both|-append|data"
  "-sync"                             => "sync=0"
  "-log"                              => "read|-create|-append"
  ""                                  => "0"
  "-sync, -append, truncate"          => "truncate|-append|sync=0"
  "0x1000, -0x10001, 0x20000, append" => "append|0x21000|-0x10001"
  "0x1, create, append"               => "create|append|0x1"
  "0x1, -0x2, create, append"         => "log"
  "-0x8000000000000000"               => "-0x8000000000000000"
}

test "an alias that turns things off fits only an override that turns them off" {
  schema = Schema([:flag("read", 0x1), :flag("write", 0x2), :alias("ro", "read|-write")])
  expect schema.format_override(Override(set: 0x1)) == "read"
  expect schema.format_override(Override(clear: 0x2, set: 0x1)) == "ro"
}

test "a mode goes by its lowest bit that no alias said, whether that's set or cleared" {
  schema = Schema([:mode("level", 0x5, []), :flag("fast", 0x2), :alias("odd", "0x1")])
  expect schema.format_override(schema.parse_override("fast, level=2")) == "level=2|fast"
  expect schema.format_override(schema.parse_override("fast, level=1")) == "odd|fast|level=1"
}

test "an override parses back from its text" (clear: u64, set: u64) {
  change = Override(clear, set)
  expect open_flags.parse_override(open_flags.format_override(change)) == change
}

fn change_between(before: u64, after: u64) -> (u64, u64, Text) {
  change = open_flags.change_between(before, after)
  (change.clear, change.set, open_flags.format_override(change))
}

test change_between {
  0x441, 0x10242 => (0x401, 0x10202, "both|truncate|-append|0x10000")
  0x1000, 0x3000 => (0, 0x3000, "sync=3")
  0x441, 0x441   => (0, 0, "0")
  0x11000, 0     => (0x13000, 0, "sync=0|-0x10000")
}

test "the change between two words turns the first into the second" (before: u64, after: u64) {
  expect open_flags.change_between(before, after).apply(before) == after
}

test "a printed word doesn't turn off a default, but a saved override does" (other: u64) {
  (defaults, word) = (open_flags.parse("create|full"), open_flags.parse("write|append"))
  expect open_flags.parse_override(open_flags.format(word)).apply(defaults) == 0x2441

  change = open_flags.format_override(open_flags.change_between(defaults, word))
  expect open_flags.parse_override(change).apply(defaults) == word

  whole = open_flags.format_override(Override(clear: ~word, set: word))
  expect open_flags.parse_override(whole).apply(other) == word
}
