// Examples of printing overrides and tracing stacks of them, with the flags for opening a file.
import flagword { Blame, Layer, Override, Schema, Trace }
import ./helpers { open_flags }

fn reprinted(expression: Str) -> Text {
  change = open_flags.parse_override(expression)
  text = open_flags.format_override(change)
  expect open_flags.parse_override(text) == change
  text
}

test reprinted {
  "log, -truncate, exclusive"         => "log|new|-truncate"
  "create|append"                     => "create|append"
  "sync=data, -append, access=both"   => "both|-append|data"
  "-sync"                             => "sync=0"
  "-log"                              => "read|-create|-append"
  ""                                  => "0"
  "-sync, -append, truncate"          => "truncate|-append|sync=0"
  "0x1000, -0x10001, 0x20000, append" => "append|0x21000|-0x10001"
  "0x1, create, append"               => "create|append|0x1"
  "0x1, -0x2, create, append"         => "log"
  "-0x8000000000000000"               => "-0x8000000000000000"
}

test "an alias that turns things off fits only an override that turns them off" {
  schema = Schema([:flag("read", 0x1), :flag("write", 0x2), :alias("ro", "read|-write")])
  expect schema.format_override(Override(set: 0x1)) == "read"
  expect schema.format_override(Override(clear: 0x2, set: 0x1)) == "ro"
}

test "a mode goes by its lowest bit that no alias said, whether that's set or cleared" {
  schema = Schema([:mode("level", 0x5, []), :flag("fast", 0x2), :alias("odd", "0x1")])
  expect schema.format_override(schema.parse_override("fast, level=2")) == "level=2|fast"
  expect schema.format_override(schema.parse_override("fast, level=1")) == "odd|fast|level=1"
}

test "an override parses back from its text" (clear: u64, set: u64) {
  change = Override(clear, set)
  expect open_flags.parse_override(open_flags.format_override(change)) == change
}

fn change_between(before: u64, after: u64) -> (u64, u64, Text) {
  change = open_flags.change_between(before, after)
  (change.clear, change.set, open_flags.format_override(change))
}

test change_between {
  0x441, 0x10242 => (0x401, 0x10202, "both|truncate|-append|0x10000")
  0x1000, 0x3000 => (0, 0x3000, "sync=3")
  0x441, 0x441   => (0, 0, "0")
  0x11000, 0     => (0x13000, 0, "sync=0|-0x10000")
}

test "the change between two words turns the first into the second" (before: u64, after: u64) {
  expect open_flags.change_between(before, after).apply(before) == after
}

test "a printed word doesn't turn off a default, but a saved override does" (other: u64) {
  (defaults, word) = (open_flags.parse("create|full"), open_flags.parse("write|append"))
  expect open_flags.parse_override(open_flags.format(word)).apply(defaults) == 0x2441

  change = open_flags.format_override(open_flags.change_between(defaults, word))
  expect open_flags.parse_override(change).apply(defaults) == word

  whole = open_flags.format_override(Override(clear: ~word, set: word))
  expect open_flags.parse_override(whole).apply(other) == word
}

fn trace_of(defaults: u64, said: [(Text, Text)]) -> Trace {
  layers = said.map(((label, text)) => Layer { label, change: open_flags.parse_override(text) })
  open_flags.trace(defaults, layers)
}

fn Trace.share_texts(self) -> List<Text> { @shares.map(share => open_flags.format_override(share)) }

fn Trace.positions(self) -> List<Int> { @broken.map(rule => rule.violation.declaration) }

fn Trace.messages(self) -> List<Text> { @broken.map(rule => "{rule}") }

fn Trace.blamed(self) -> List<List<Size?>> {
  @broken.map(rule => rule.blame.map(entry => entry.layer))
}

test "two layers break a rule that neither breaks alone" {
  traced = trace_of(0, [("config", "log"), ("command line", "overwrite")])
  expect traced.word == 0x641
  expect traced.share_texts() == ["append", "overwrite"]
  expect traced.positions() == [11]
  expect traced.broken[0].violation.found == "append|truncate"
  expect traced.messages()
    == ["append excludes truncate, but the word has append from config, truncate from command line"]
}

test "every broken rule is listed, and a layer that repeats a bit takes it over" {
  traced =
    trace_of(0, [("system", "new, append"), ("user", "truncate"), ("user", "-create, truncate")])
  expect traced.word == 0x680
  expect traced.share_texts() == ["exclusive|append", "0", "-create|truncate"]
  expect traced.positions() == [9, 10, 11]
  expect traced.blamed() == [[0, 2], [none, 2], [0, 2]]
  expect traced.messages() == [
    "exclusive requires create, but the word has exclusive from system, -create from user",
    "truncate requires access=write or access=both, but the word has access=read from defaults, truncate from user",
    "append excludes truncate, but the word has append from system, truncate from user",
  ]
}

test "a mode can be split between a layer and the defaults" {
  traced = trace_of(0x1, [("config", "0x2")])
  expect traced.word == 0x3
  expect traced.positions() == [12]
  expect traced.broken[0].violation.found == "access=3"
  expect traced.messages()
    == ["access=3 is forbidden, but the word has 0x1 from defaults, 0x2 from config"]
}

test "a rule that's broken only partway up the stack doesn't count" {
  traced = trace_of(0, [
    ("config", "exclusive"),
    ("environment", "sync=data"),
    ("command line", "create, sync=full"),
  ])

  expect traced.word == 0x20c0
  expect traced.share_texts() == ["exclusive", "0", "create|full"]
  expect traced.broken.is_empty()
}

test "the defaults can break rules with no layers" {
  traced = trace_of(0x680, [])
  expect traced.word == 0x680 and traced.shares.is_empty()
  expect traced.positions() == [9, 10, 11]
  expect traced.blamed() == [[none], [none], [none]]
  expect traced.messages()[0]
    == "exclusive requires create, but the word has -create|exclusive from defaults"
}

test "blame covers the whole of a mode that a rule looks at in part, and no other number" {
  schema = Schema([:mode("level", 0x7, []), :flag("fast", 0x8), :requires("0x101", "fast")])
  layers = [Layer { label: "defaults", change: schema.parse_override("0x304, -0x2, -fast") }]
  [rule] = schema.trace(0x1, layers).broken else panic("the one rule is broken")
  expect rule.violation.found == "level=5|-fast|0x100"
  expect rule.blame == [
    Blame { layer: none, label: "defaults", found: "0x1" },
    Blame { layer: 0, label: "defaults", found: "-fast|0x104|-0x2" },
  ]
}

test "each bit can have its own owner, at the top of a deep stack" {
  schema = Schema([:forbids("0xffffffffffffffff")])
  layers =
    List.filled_by(1000, at => Layer { label: "", change: Override(set: u64(1) << (at % 64)) })
  expect schema.trace(0, layers).blamed() == [List.filled_by(64, at => Size.of(936 + at))]
}
