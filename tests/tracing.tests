// Examples of tracing a stack of layers, and of which ones are blamed for a broken rule.
import flagword { Blame, Layer, Override, Schema, Trace }
import ./helpers { open_flags }

fn trace_of(defaults: u64, said: [(Text, Text)]) -> Trace {
  layers = said.map(((label, text)) => Layer { label, change: open_flags.parse_override(text) })
  open_flags.trace(defaults, layers)
}

fn Trace.share_texts(self) -> List<Text> { @shares.map(share => open_flags.format_override(share)) }

fn Trace.positions(self) -> List<Int> { @broken.map(rule => rule.violation.declaration) }

fn Trace.messages(self) -> List<Text> { @broken.map(rule => "{rule}") }

fn Trace.blamed(self) -> List<List<Size?>> {
  @broken.map(rule => rule.blame.map(entry => entry.layer))
}

test "two layers break a rule that neither breaks alone" {
  traced = trace_of(0, [("config", "log"), ("command line", "overwrite")])
  expect traced.word == 0x641
  expect traced.share_texts() == ["append", "overwrite"]
  expect traced.positions() == [11]
  expect traced.broken[0].violation.found == "append|truncate"
  expect traced.messages()
    == ["append excludes truncate, but the word has append from config, truncate from command line"]
}

test "every broken rule is listed, and a layer that repeats a bit takes it over" {
  traced =
    trace_of(0, [("system", "new, append"), ("user", "truncate"), ("user", "-create, truncate")])
  expect traced.word == 0x680
  expect traced.share_texts() == ["exclusive|append", "0", "-create|truncate"]
  expect traced.positions() == [9, 10, 11]
  expect traced.blamed() == [[0, 2], [none, 2], [0, 2]]
  expect traced.messages() == [
    "exclusive requires create, but the word has exclusive from system, -create from user",
    "truncate requires access=write or access=both, but the word has access=read from defaults, truncate from user",
    "append excludes truncate, but the word has append from system, truncate from user",
  ]
}

test "a mode can be split between a layer and the defaults" {
  traced = trace_of(0x1, [("config", "0x2")])
  expect traced.word == 0x3
  expect traced.positions() == [12]
  expect traced.broken[0].violation.found == "access=3"
  expect traced.messages()
    == ["access=3 is forbidden, but the word has 0x1 from defaults, 0x2 from config"]
}

test "a rule that's broken only partway up the stack doesn't count" {
  traced = trace_of(0, [
    ("config", "exclusive"),
    ("environment", "sync=data"),
    ("command line", "create, sync=full"),
  ])

  expect traced.word == 0x20c0
  expect traced.share_texts() == ["exclusive", "0", "create|full"]
  expect traced.broken.is_empty()
}

test "the defaults can break rules with no layers" {
  traced = trace_of(0x680, [])
  expect traced.word == 0x680 and traced.shares.is_empty()
  expect traced.positions() == [9, 10, 11]
  expect traced.blamed() == [[none], [none], [none]]
  expect traced.messages()[0]
    == "exclusive requires create, but the word has -create|exclusive from defaults"
}

test "blame covers the whole of a mode that a rule looks at in part, and no other number" {
  schema = Schema([:mode("level", 0x7, []), :flag("fast", 0x8), :requires("0x101", "fast")])
  layers = [Layer { label: "defaults", change: schema.parse_override("0x304, -0x2, -fast") }]
  [rule] = schema.trace(0x1, layers).broken else panic("the one rule is broken")
  expect rule.violation.found == "level=5|-fast|0x100"
  expect rule.blame == [
    Blame { layer: none, label: "defaults", found: "0x1" },
    Blame { layer: 0, label: "defaults", found: "-fast|0x104|-0x2" },
  ]
}

test "each bit can have its own owner, at the top of a deep stack" {
  schema = Schema([:forbids("0xffffffffffffffff")])
  layers =
    List.filled_by(1000, at => Layer { label: "", change: Override(set: u64(1) << (at % 64)) })
  expect schema.trace(0, layers).blamed() == [List.filled_by(64, at => Size.of(936 + at))]
}
