// Compares every answer, to the byte, with the plain version's.
import flagword { Declaration, Layer, Override, ParseError, Schema, Violation }
import random { Rng }
import ./helpers { any_word, violation_of }
import ./plain { PlainSchema }
import ../bench/sample { Traffic }

data Pair { fast: Schema, plain: PlainSchema }

fn Pair.new(declarations: [Declaration]) -> Pair {
  Pair { fast: Schema(declarations), plain: PlainSchema(declarations) }
}

type Reading = read_as(Override) | refused(ParseError)

fn reading(parse: fn() -> Override fails ParseError) -> Reading {
  :read_as(parse() catch error { return :refused(error) })
}

fn Pair.compare_text(self, text: Str) {
  expect reading(() => @fast.parse_override(text)) == reading(() => @plain.parse_override(text))
}

fn Pair.compare_word(self, word: u64) {
  text = @plain.format(word)
  expect @fast.format(word) == text
  expect @fast.parse(text) == word

  var appended = "é|"
  @fast.format_to(edit appended, word)
  expect appended == "é|{text}"

  violation = @plain.violation(word)
  expect violation_of(@fast, word) == violation
  expect @fast.allows(word) == (violation is none)
}

test "the benchmark's calls get the plain answers" {
  set_time_limit(120s)
  pair = Pair(sample.declarations())
  traffic = Traffic(pair.fast, call_count: 2000)
  for text in traffic.expressions { pair.compare_text(text) }
  for call in traffic.calls { pair.compare_word(traffic.word_of(call, pair.fast)) }
}

// A schema in the making, with the terms that it can read so far.
data Draft {
  declarations: List<Declaration> = [],
  terms: List<Text> = [],
  long_forms: Map<Text, Text> = Map(),  // Of those that are short forms.
  name_count: Size = 0,
  untaken: List<Text> = common_names,  // Those that no flag, mode or alias has yet.
}

// Each of these may name values of several modes, and a flag, a mode or an alias too.
const common_names: List<Text> = ["on", "off", "auto", "4k", "größe", "c".repeat(33)]

fn pick(edit rng: Rng, choices: [Text]) -> Text { choices[rng.below(choices.size)] }

// Names of every length up to 70 bytes, which differ only in a number somewhere inside them.
fn Draft.any_name(edit self, edit rng: Rng) -> Text {
  @name_count += 1
  longest = [2, 8, 8, 16, 33][rng.below(5)]
  letter = pick(edit rng, ["n", "n", "n", "n", "n", "n", "ö", "n-"])
  "{"a".repeat(rng.below(longest))}{letter}{@name_count}{"z".repeat(rng.below(longest))}"
}

fn Draft.any_declared_name(edit self, edit rng: Rng) -> Text {
  if @untaken.is_empty() or rng.below(25) > 0 { return @any_name(edit rng) }
  @untaken.remove(rng.below(@untaken.size))
}

fn Draft.add_mode(edit self, edit rng: Rng, name: Str, mask: u64) {
  largest = u64.max_value() >> (64 - mask.count_ones())
  var common = copy common_names
  values = List.filled_by(rng.below(6), _ => {
    value = if rng.below(3) == 0 {
      common.remove(rng.below(common.size))
    } else {
      @any_name(edit rng)
    }

    (value, any_word(edit rng) & largest & [0, 3, largest][rng.below(3)])
  })

  @declarations.push(:mode(name, mask, values))
  for (value, _) in values {
    @terms.push("{name}={value}")
    if common_names.has(value) { continue }
    for short in [value, "+{value}"] {
      @terms.push(short)
      @long_forms[short] = "{name}={value}"
    }
  }

  @terms.extend(["-{name}", "{name}=0", "{name}={any_word(edit rng) & largest}"])
}

// Deals the bits out to flags, narrow and wide modes, and numbers, in order or scattered.
fn Draft.add_fields(edit self, edit rng: Rng) {
  var free = List.filled_by(64, bit => bit)
  if rng.below(3) == 0 { rng.shuffle(edit free) }
  while not free.is_empty() {
    kind = rng.below(10)
    width = if kind < 7 { 1 } else { min(1 + rng.below([4, 4, 12][rng.below(3)]), free.size) }
    var mask: u64 = 0
    for bit in free.split_off(free.size - width) { mask |= u64(1) << bit }
    name = @any_declared_name(edit rng)
    if kind < 7 {
      @declarations.push(:flag(name, mask))
      @terms.extend([name, "+{name}", "-{name}"])
    } else if kind < 9 {
      @add_mode(edit rng, name, mask)
    } else {
      @terms.extend(["{mask}", "-0x{mask.hex(1)}", "0b1{"0".repeat(rng.below(64))}"])
    }
  }
}

// Unless they may clash, a mode's second value and any later ones are put in the long form.
fn Draft.any_expression(self, edit rng: Rng, most_terms: Size, may_clash: Bool = false) -> Text {
  var text = "", first_of_mode = Map<Str, Text>()
  for count in 0..1 + rng.below(most_terms) {
    if count > 0 {
      text.add(pick(edit rng, ["|", "|", ",", " | ", ", ", "\t|\n  "]))
    }

    term = pick(edit rng, @terms)
    if not may_clash
        and @long_forms.get(term) is some(long)
        and first_of_mode.get_or_insert(long.cut('=').0, long) != long {
      text.add(long)
    } else {
      text.add(term)
    }
  }

  text
}

fn any_draft(edit rng: Rng) -> Draft {
  var draft = Draft {}
  draft.add_fields(edit rng)
  for _ in 0..rng.below([4, 30, 80][rng.below(3)]) {
    name = draft.any_declared_name(edit rng)
    draft.declarations.push(:alias(name, draft.any_expression(edit rng, 4)))
    draft.terms.push(name)
  }

  for _ in 0..rng.below([3, 10, 80][rng.below(3)]) {
    options = List.filled_by(4, _ => pick(edit rng, draft.terms))
    draft.declarations.push(match rng.below(4) {
      0 => :requires(options[0], options[1])
      1 => :requires_any(options[0], options[1..].list())
      2 => :excludes(options[0], options[1])
      else => :forbids(options[0])
    })
  }

  draft
}

// Puts a stray character into the text, or in place of one of its own.
fn garbled(edit rng: Rng, text: Str) -> Text {
  chars = text.char_list()
  at = rng.below(chars.size + 1)
  stray = pick(edit rng, ["", " ", "  ", "|", ",", "=", "-", "+", "0", "z", "é", "\u{0}", "\u{b}"])
  after = chars[min(at + rng.below(2), chars.size)..]
  Text.from_chars(chars[..at]) + stray + Text.from_chars(after)
}

test "made-up schemas read good and garbled expressions as the plain version does" (seed: u32) {
  set_time_limit(120s)
  var rng = random.new(seed)
  draft = any_draft(edit rng)
  pair = Pair(draft.declarations)
  for _ in 0..20 {
    text = draft.any_expression(edit rng, [1, 8, 40][rng.below(3)])
    pair.compare_text(text)
    pair.compare_text("-{text}")
    pair.compare_text(text.replace("=", pick(edit rng, [" =", "= ", " = "])))
    pair.compare_text(text + pick(edit rng, [" ", "|", ", ", "\u{0}"]))
    pair.compare_text(garbled(edit rng, text))
    pair.compare_text(draft.any_expression(edit rng, 40, may_clash: true))
  }

  for name in common_names {
    for text in [name, "-{name}", "{name}=1", "0 | +{name} | 0"] { pair.compare_text(text) }
  }
}

test "made-up schemas print and explain words as the plain version does" (seed: u32) {
  set_time_limit(120s)
  var rng = random.new(seed)
  draft = any_draft(edit rng)
  pair = Pair(draft.declarations)
  pair.compare_word(0)
  pair.compare_word(u64.max_value())
  for _ in 0..6 {
    pair.compare_word(any_word(edit rng))
    pair.compare_word(pair.plain.parse_override(draft.any_expression(edit rng, 8)).set)
  }
}

// An expression's change, which may have lost or gained some bits, so that modes are cut in two.
fn Pair.any_override(self, edit rng: Rng, draft: Draft) -> Override {
  change = @plain.parse_override(draft.any_expression(edit rng, [1, 4, 20][rng.below(3)]))
  few = any_word(edit rng) & any_word(edit rng) & any_word(edit rng)
  match rng.below(4) {
    0 => Override(clear: change.clear & ~few, set: change.set & ~few)
    1 => change.then(Override(clear: few, set: few & any_word(edit rng)))
    else => change
  }
}

fn Pair.compare_override(self, change: Override) {
  text = @plain.format_override(change)
  expect @fast.format_override(change) == text
  expect @fast.parse_override(text) == change
}

test "made-up schemas print overrides and compare words as the plain version does" (seed: u32) {
  set_time_limit(120s)
  var rng = random.new(seed)
  draft = any_draft(edit rng)
  pair = Pair(draft.declarations)
  pair.compare_override(Override())
  pair.compare_override(Override(clear: u64.max_value(), set: any_word(edit rng)))
  for _ in 0..8 {
    change = pair.any_override(edit rng, draft)
    pair.compare_override(change)

    before = any_word(edit rng)
    after = change.apply(before)
    expect pair.fast.change_between(before, after) == pair.plain.change_between(before, after)
  }
}

test "made-up schemas trace stacks as the plain version does" (seed: u32) {
  set_time_limit(120s)
  var rng = random.new(seed)
  draft = any_draft(edit rng)
  pair = Pair(draft.declarations)
  for most_layers in [2, 8, 30] {
    defaults = any_word(edit rng)
    layers = List.filled_by(rng.below(most_layers + 1), _ => Layer {
      label: pick(edit rng, ["config", "user", "defaults", "", "é, |"]),
      change: pair.any_override(edit rng, draft),
    })

    expect pair.fast.trace(defaults, layers) == pair.plain.trace(defaults, layers)
  }
}

test "any text is read as the plain version reads it" (text: Text) {
  Pair([:flag("a", 0x1), :mode("b", 0x6, [("a", 1)]), :alias("c", "a|b=2")]).compare_text(text)
}

test "a term is read the same wherever it falls in a long text" {
  set_time_limit(120s)
  (fits, too_long) = ("r".repeat(32), "r".repeat(33))
  pair = Pair([:flag("a", 0x1), :flag(fits, 0x2), :flag(too_long, 0x4), :flag("ö", 0x8)])
  last = each("", "-a", "+-a", "a ", "a\u{0}", "ö", "0x10", "nope", fits, too_long)
  for size in 0..270 {
    pair.compare_text("{" ".repeat(size)}{last}")
    pair.compare_text("a{" ".repeat(size)}|{last}")
    pair.compare_text("{" ".repeat(size % 2)}{"a,".repeat(size / 2)}{last}")
  }
}

test "a word is printed the same wherever its line fills up" {
  set_time_limit(120s)
  size = each(1..35)
  flags = List.filled_by(48, bit => Declaration.flag("{bit}x".pad_end(size, 'x'), u64(1) << bit))
  pair = Pair(flags + [:alias("all", "0xffffffffffffffff"), :requires("0x1", "all")])
  for count in 1..=48 {
    word = ((u64(1) << count) - 1) | 0xa5a5_0000_0000_0000
    pair.compare_word(word)
    pair.compare_override(Override(clear: 0xffff_0000_0000_0000, set: word))
  }
}
