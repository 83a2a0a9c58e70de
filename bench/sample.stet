// Makes up the schema and the calls that the benchmarks use. They're the same in every run.
import flagword { Declaration, Override, Schema }
import random { Rng }

const flag_count = 40
const mode_widths = [2, 3, 4, 2, 3, 4]
const alias_count = 20
const rule_count = 60

// The names to write terms with. `values` has whole terms, such as "sync=full".
data Vocabulary {
  declarations: List<Declaration> = [],
  flags: List<Text> = [],
  values: List<Text> = [],
  aliases: List<Text> = [],
}

fn any_name(edit rng: Rng, longest: Size = 16) -> Text {
  var name = ""
  for _ in 0..4 + rng.below(longest - 3) { name.push(Ascii(97 + rng.below(26))) }
  name
}

fn pick(edit rng: Rng, names: [Text]) -> Text { names[rng.below(names.size)] }

fn Vocabulary.any_option(self, edit rng: Rng) -> Text {
  pick(edit rng, if rng.below(5) == 0 { @values } else { @flags })
}

// Flags, modes and six bits with no name share the word, in any order.
fn Vocabulary.add_fields(edit self, edit rng: Rng) {
  var widths = List.filled(flag_count, 1) + List.filled(6, 0), bit = 0
  widths.extend(mode_widths)
  rng.shuffle(edit widths)
  for width in widths {
    name = any_name(edit rng)
    if width == 1 {
      @declarations.push(:flag(name, u64(1) << bit))
      @flags.push(name)
    } else if width > 1 {
      values = List.filled_by(3 << (width - 2), number => (any_name(edit rng, 10), u64(number + 1)))
      @declarations.push(:mode(name, ((u64(1) << width) - 1) << bit, values))
      for (value, _) in values { @values.push("{name}={value}") }
    }

    bit += max(width, 1)
  }
}

// One rule in three names an alias, on either side.
fn Vocabulary.any_rule(self, edit rng: Rng, number: Size) -> Declaration {
  var first = @any_option(edit rng), second = @any_option(edit rng)
  if number % 3 == 0 {
    second = pick(edit rng, @aliases)
    if rng.below(3) == 0 { swap(edit first, edit second) }
  }

  match number % 10 {
    0..=2 => :requires(first, second)
    3..=5 => :requires_any(first, [second, @any_option(edit rng), @any_option(edit rng)])
    6..=8 => :excludes(first, second)
    else => :forbids(pick(edit rng, if number % 3 == 0 { @aliases } else { @values }))
  }
}

fn vocabulary() -> Vocabulary {
  var rng = random.new(1), made = Vocabulary {}
  made.add_fields(edit rng)
  for _ in 0..alias_count {
    name = any_name(edit rng)
    options = List.filled_by(2 + rng.below(5), _ => made.any_option(edit rng))
    made.declarations.push(:alias(name, options.join("|")))
    made.aliases.push(name)
  }

  for number in 0..rule_count { made.declarations.push(made.any_rule(edit rng, number)) }
  made
}

pub fn declarations() -> List<Declaration> { vocabulary().declarations }

fn Vocabulary.any_expression(self, edit rng: Rng, term_count: Size) -> Text {
  terms = List.filled_by(term_count, _ => match rng.below(10) {
    0 => pick(edit rng, @aliases)
    1..=3 => "-{pick(edit rng, @flags)}"
    else => @any_option(edit rng)
  })

  terms.join(pick(edit rng, ["|", " | ", ", "]))
}

// If the call parses an expression, that takes the place of its first override.
pub data Call {
  overrides: [u16; 6],
  expression: u16,
  depth: u8,
  default: u8,
  parses: Bool,
  prints: Bool,
}

pub data Traffic {
  defaults: List<u64>,
  pool: List<Override>,
  expressions: List<Text>,
  calls: List<Call>,  // Too many for a branch predictor to learn.
}

pub fn Traffic.new(schema: Schema, call_count: Size = 50_000) -> Traffic {
  words = vocabulary()
  var rng = random.new(2), defaults = List<u64>()
  while defaults.size < 100 {
    word = schema.parse(words.any_expression(edit rng, 12))
    if schema.allows(word) and word.count_ones() >= 9 { defaults.push(word) }
  }

  pool = List.filled_by(1000, _ => {
    schema.parse_override(words.any_expression(edit rng, 1 + rng.below(3)))
  })

  expressions = List.filled_by(2000, _ => words.any_expression(edit rng, 1 + rng.below(8)))
  var traffic = Traffic { defaults, pool, expressions, calls: [] }
  traffic.calls = List.filled_by(call_count, _ => traffic.any_call(edit rng, schema))
  traffic
}

// Draws the call's kind first, and then overrides until the word is allowed or rejected to match.
fn Traffic.any_call(self, edit rng: Rng, schema: Schema) -> Call {
  is_allowed = rng.below(50) != 0
  (depth, parses, prints) = (u8(2 + rng.below(5)), rng.below(20) == 0, rng.below(20) == 0)
  loop {
    var overrides = [u16(0); 6]
    for edit id in overrides[..depth] { id = u16(rng.below(@pool.size)) }
    (expression, default) = (u16(rng.below(@expressions.size)), u8(rng.below(@defaults.size)))
    call = Call { overrides, expression, depth, default, parses, prints }
    if schema.allows(@word_of(call, schema)) == is_allowed { return call }
  }
}

pub fn Traffic.word_of(self, call: Call, schema: Schema) -> u64 {
  var word = @defaults[call.default]
  for place, id in call.overrides[..call.depth] {
    is_parsed = place == 0 and call.parses
    change = if is_parsed {
      schema.parse_override(@expressions[call.expression])
    } else {
      @pool[id]
    }

    word = change.apply(word)
  }

  word
}
