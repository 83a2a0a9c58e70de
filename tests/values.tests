// Examples of a mode's value going by its own name, and of names that it has to share.
import flagword { Declaration, Layer, Override, ParseError, ParseProblem, Schema, SchemaError }
import ./helpers { open_declarations, open_flags, refusal }

test "a value's name decides the whole of its mode" {
  expect open_flags.parse(each("write|create", "access=write|create")) == 0x41
  expect open_flags.parse_override("+both, full") == Override(clear: 0x1001, set: 0x2002)
  expect open_flags.parse_override("access=write, read") == Override(clear: 0x3)
}

test refusal {
  open_flags, "create|-write"        => ParseError { at: 7, term: "-write", problem: :value_turned_off("access") }
  open_flags, "create|-access=write" => ParseError { at: 7, term: "-access=write", problem: :unexpected_value }
  open_flags, "-read"                => ParseError { at: 0, term: "-read", problem: :value_turned_off("access") }
  open_flags, "write=1"              => ParseError { at: 0, term: "write=1", problem: :unexpected_value }
  open_flags, "WRITE"                => ParseError { at: 0, term: "WRITE", problem: :unknown_name }
  open_flags, "access"               => ParseError { at: 0, term: "access", problem: :missing_value }
  open_flags, "sync=write"           => ParseError { at: 0, term: "sync=write", problem: :unknown_value }
  open_flags, "write, read"          => ParseError { at: 7, term: "read", problem: :clashing_values }
  open_flags, "write, -access"       => none
}

fn text_of(word: u64) -> Text { open_flags.format(word) }

test text_of {
  0x41   => "write|create"
  0x2002 => "both|full"
  0x1241 => "overwrite|data"
  0x3003 => "access=3|sync=3"
  0      => "read"
}

fn reprinted(text: Str) -> Text { open_flags.format_override(open_flags.parse_override(text)) }

test reprinted {
  "sync=data, -append, access=both" => "both|-append|data"
  "-log"                            => "read|-create|-append"
  "-sync"                           => "sync=0"
}

test "a trace's shares print in the short form, and its blame has the long one" {
  traced = open_flags.trace(0, [
    Layer { label: "config", change: open_flags.parse_override("both, truncate") },
    Layer { label: "command line", change: open_flags.parse_override("read") },
  ])

  expect traced.word == 0x200
  expect traced.shares.map(share => open_flags.format_override(share)) == ["truncate", "read"]
  expect traced.broken.map(rule => rule.violation.declaration) == [10]
  expect "{traced.broken[0]}"
    == "truncate requires access=write or access=both, but the word has truncate from config, access=read from command line"
}

test "an alias and a rule can use a value's name, and the explanation has the long form" {
  schema = Schema(
    open_declarations + [:alias("journal", "write|append|full"), :excludes("full", "truncate")]
  )
  expect schema.parse("journal") == 0x2401
  expect schema.format(0x2401) == "journal"
  expect schema.parse_override("-journal") == Override(clear: 0x3403)
  schema.check(0x2201) catch violation {
    expect violation.declaration == 14
    expect "{violation}" == "full excludes truncate, but the word has truncate|sync=full"
    return
  }

  expect false
}

test "an alias can use the name of a value that's declared after it" {
  expect Schema([:alias("safe", "full"), :mode("sync", 0x3, [("full", 2)])]).parse("safe") == 0x2
}

// Most of these values share a name with something else.
const crowded = Schema([
  :flag("early", 0x100),
  :mode("color", 0x7, [("auto", 1), ("early", 2), ("late", 3), ("pager", 4), ("tty", 1)]),
  :mode("pager", 0x70, [("auto", 1), ("less", 2), ("quiet", 3), ("color", 4), ("late", 5)]),
  :mode("wide", 0xff_0000, [("auto", 1), ("wide", 2), ("0644", 3), ("größe", 4)]),
  :flag("late", 0x200),
  :alias("quiet", "pager=less|early"),
])

fn crowded_change(expression: Str) -> (u64, u64) {
  change = crowded.parse_override(expression)
  (change.clear, change.set)
}

test crowded_change {
  "early"       => (0, 0x100)
  "-early"      => (0x100, 0)
  "late"        => (0, 0x200)
  "quiet"       => (0x50, 0x120)
  "-quiet"      => (0x170, 0)
  "-pager"      => (0x70, 0)
  "color=early" => (0x5, 0x2)
  "pager=quiet" => (0x40, 0x30)
  "pager=auto"  => (0x60, 0x10)
  "tty"         => (0x6, 0x1)
  "0644"        => (0xfc_0000, 0x3_0000)
  "+größe"      => (0xfb_0000, 0x4_0000)
}

test refusal {
  crowded, "auto"        => ParseError { at: 0, term: "auto", problem: :ambiguous_value }
  crowded, "less, +auto" => ParseError { at: 6, term: "+auto", problem: :ambiguous_value }
  crowded, "-auto"       => ParseError { at: 0, term: "-auto", problem: :unexpected_value }
  crowded, "pager"       => ParseError { at: 0, term: "pager", problem: :missing_value }
  crowded, "color"       => ParseError { at: 0, term: "color", problem: :missing_value }
  crowded, "wide"        => ParseError { at: 0, term: "wide", problem: :missing_value }
}

fn crowded_text(word: u64) -> Text {
  text = crowded.format(word)
  expect crowded.parse(text) == word
  text
}

test crowded_text {
  0x1      => "color=auto"  // Its other name, `tty`, isn't used.
  0x2      => "color=early"
  0x24     => "color=pager|less"
  0x233    => "color=late|pager=quiet|late"
  0x1_0010 => "pager=auto|wide=auto"
  0x2_0000 => "wide=wide"
  0x3_0000 => "0644"
  0x4_0000 => "größe"
}

test "a name that several modes have is refused with advice" {
  _ = crowded.parse("auto") catch error {
    expect "{error}"
      == "can't read 'auto' at byte 0: several modes have that value, so write it as mode=value"
    return
  }

  expect false
}

test "an alias that was declared by hand for a value keeps its minus sign" {
  schema = Schema(open_declarations + [:alias("write", "access=write")])
  expect schema.parse("write|create") == 0x41
  expect schema.parse_override("-write") == Override(clear: 0x3)
  expect schema.format(0x41) == "write|create"
}

// Otherwise `write` would mean one thing in that expression, and another everywhere else.
test "an alias's name never stands for a value, even before the alias is declared" {
  first = Declaration.alias(each("write", "earlier"), "write")
  problem = ParseError { at: 0, term: "write", problem: :declared_later }
  expect Schema(open_declarations + [first, :alias("write", "both")]) fails SchemaError {
    declaration: 13,
    problem: :bad_expression(problem),
  }
}
