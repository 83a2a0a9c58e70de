// Examples of a value whose name a flag, a mode, an alias or another mode's value has too.
import flagword { Declaration, Override, ParseError, Schema, SchemaError }
import ./helpers {
  basic, basic_declarations, open_declarations, refusal, schema_refusal, two_values,
}

// Most of these values share a name with something else.
const crowded = Schema([
  :flag("early", 0x100),
  :mode("color", 0x7, [("auto", 1), ("early", 2), ("late", 3), ("pager", 4), ("tty", 1)]),
  :mode("pager", 0x70, [("auto", 1), ("less", 2), ("quiet", 3), ("color", 4), ("late", 5)]),
  :mode("wide", 0xff_0000, [("auto", 1), ("wide", 2), ("0644", 3), ("größe", 4)]),
  :flag("late", 0x200),
  :alias("quiet", "pager=less|early"),
])

fn crowded_change(expression: Str) -> (u64, u64) {
  change = crowded.parse_override(expression)
  (change.clear, change.set)
}

test crowded_change {
  "early"       => (0, 0x100)
  "-early"      => (0x100, 0)
  "late"        => (0, 0x200)
  "quiet"       => (0x50, 0x120)
  "-quiet"      => (0x170, 0)
  "-pager"      => (0x70, 0)
  "color=early" => (0x5, 0x2)
  "pager=quiet" => (0x40, 0x30)
  "pager=auto"  => (0x60, 0x10)
  "tty"         => (0x6, 0x1)
  "0644"        => (0xfc_0000, 0x3_0000)
  "+größe"      => (0xfb_0000, 0x4_0000)
}

test refusal {
  crowded, "auto"        => ParseError { at: 0, term: "auto", problem: :ambiguous_value }
  crowded, "less, +auto" => ParseError { at: 6, term: "+auto", problem: :ambiguous_value }
  crowded, "-auto"       => ParseError { at: 0, term: "-auto", problem: :unexpected_value }
  crowded, "pager"       => ParseError { at: 0, term: "pager", problem: :missing_value }
  crowded, "color"       => ParseError { at: 0, term: "color", problem: :missing_value }
  crowded, "wide"        => ParseError { at: 0, term: "wide", problem: :missing_value }
}

fn crowded_text(word: u64) -> Text {
  text = crowded.format(word)
  expect crowded.parse(text) == word
  text
}

test crowded_text {
  0x1      => "color=auto"  // Its other name, `tty`, isn't used.
  0x2      => "color=early"
  0x24     => "color=pager|less"
  0x233    => "color=late|pager=quiet|late"
  0x1_0010 => "pager=auto|wide=auto"
  0x2_0000 => "wide=wide"
  0x3_0000 => "0644"
  0x4_0000 => "größe"
}

test "an alias that was declared by hand for a value keeps its minus sign" {
  schema = Schema(open_declarations + [:alias("write", "access=write")])
  expect schema.parse("write|create") == 0x41
  expect schema.parse_override("-write") == Override(clear: 0x3)
  expect schema.format(0x41) == "write|create"
}

test "an alias that was declared by hand for a value is no short form, and so never clashes" {
  write = Declaration.alias("write", "access=write")
  schema = Schema(basic_declarations[..4].list() + [write] + basic_declarations[4..].list())
  expect schema.parse("read|write") == 0x1 and schema.parse("write|read") == 0
  expect refusal(schema, "read|write|both")
    == ParseError { at: 11, term: "both", problem: :clashing_values }
}

const not_yet = "a value has that name, and so does a flag or an alias that isn't declared yet"

fn rival_of_full() -> Declaration {
  each(Declaration.flag("full", 0x100), :alias("full", "create"))
}

test "a later flag or alias can't take a value's name from a rule" {
  expect not basic.allows(0x2400)
  expect schema_refusal(basic_declarations + [rival_of_full()])
    == "declaration 5: can't read 'full' at byte 0: {not_yet}"
}

test "a rule in the long form keeps its meaning beside a later flag or alias" {
  schema =
    Schema(basic_declarations[..5].list() + [:excludes("sync=full", "append"), rival_of_full()])
  expect not schema.allows(0x2400) and schema.allows(0x500) and schema.allows(0x440)
}

test "a flag that's declared earlier keeps the name" {
  schema = Schema([Declaration.flag("full", 0x100)] + basic_declarations)
  expect not schema.allows(0x500) and schema.allows(0x2400)
}

test "an alias can take a value's name only before another alias uses it" {
  write = Declaration.alias("write", "access=write")
  expect schema_refusal(basic_declarations + [write])
    == "declaration 4: can't read 'write' at byte 0: {not_yet}"
  expect Schema(basic_declarations[..4].list() + [write] + basic_declarations[4..].list())
      .parse("log")
    == 0x441
}

// The declaration comes before the flag `data`, and before the mode that has that value too.
fn early_refusal(declaration: Declaration) -> Text? {
  schema_refusal([declaration, :flag("data", 0x100), :flag("other", 0x200)] + basic_declarations)
}

test early_refusal {
  :alias("a", "create | -data")            => "declaration 0: can't read '-data' at byte 9: {not_yet}"
  :alias("a", "+ data, bogus")             => "declaration 0: can't read '+ data' at byte 0: {not_yet}"
  :alias("a", "bogus, data")               => "declaration 0: can't read 'bogus' at byte 0: nothing has that name"
  :alias("a", "read|write|data")           => "declaration 0: can't read 'write' at byte 5: {two_values}"
  :alias("a", "data=1")                    => "declaration 0: can't read 'data=1' at byte 0: only a mode that's being set can have a value"
  :alias("a", "sync=data|other")           => none
  :alias("both", "both")                   => "declaration 0: can't read 'both' at byte 0: {not_yet}"
  :requires("create", " -data")            => "declaration 0: can't read '-data' at byte 1: {not_yet}"
  :requires_any("other", ["log", "+data"]) => "declaration 0: can't read '+data' at byte 0: {not_yet}"
  :excludes("data", "create")              => "declaration 0: can't read 'data' at byte 0: {not_yet}"
  :forbids("other|data")                   => "declaration 0: can't read 'data' at byte 6: {not_yet}"
  :requires("other", "log")                => none
}

test "a name that's declared both before and after its use is refused as a duplicate" {
  full = Declaration.flag("full", 0x100)
  expect schema_refusal([full] + basic_declarations + [:alias("full", "create")])
    == "declaration 7: 'full' is declared twice"
}

// Otherwise `write` would mean one thing in that expression, and another everywhere else.
test "an alias's name never stands for a value, even before the alias is declared" {
  first = Declaration.alias(each("write", "earlier"), "write")
  problem = ParseError { at: 0, term: "write", problem: :declared_later }
  expect Schema(open_declarations + [first, :alias("write", "both")]) fails SchemaError {
    declaration: 13,
    problem: :bad_expression(problem),
  }
}
