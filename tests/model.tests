// Makes up whole schemas, and compares the package with a model that works one bit at a time.
import flagword { Declaration, Override, ParseError, ParseProblem, Schema, SchemaError, Violation }
import random { Rng }
import ./helpers { any_word, violation_of }

// An expression, and the bits that it turns on or off, in order. A short form also has the name of
// its mode and the number that it gives it.
data Term { text: Text, steps: List<(Int, Bool)>, short_form: (Text, Int)? = none }

// The rules are kept as they were declared, and their options are looked up in `terms`.
data Model {
  declarations: List<Declaration> = [],
  terms: List<Term> = [],
  aliases: List<Term> = [],
  modes: List<List<Int>> = [],  // The bits of each one.
  allowed: u64 = 0,             // A word that keeps every rule.
}

fn is_on(word: u64, bit: Int) -> Bool { ((word >> bit) & 1) == 1 }

fn Term.apply(self, word: u64) -> u64 {
  var changed = word
  for (bit, on) in @steps {
    if is_on(changed, bit) != on { changed ^= u64(1) << bit }
  }

  changed
}

fn Term.bits(self) -> Set<Int> { Set.of(@steps.map(step => step.0)) }

fn Term.clashes_with(self, other: Term) -> Bool {
  @short_form is some((mode, number))
    and other.short_form is some((other_mode, other_number))
    and mode == other_mode
    and number != other_number
}

fn Model.has(self, word: u64, option: Str) -> Bool {
  term = @terms.first_where(term => term.text == option) else panic("the option was made up here")
  term.apply(word) == word
}

fn Model.breaks(self, word: u64, declaration: Declaration) -> Bool {
  match declaration {
    :flag(..) | :mode(..) | :alias(..) => false
    :requires(option, needed) => @has(word, option) and not @has(word, needed)
    :requires_any(option, others) =>
      @has(word, option) and others.all(other => not @has(word, other))
    :excludes(option, other) => @has(word, option) and @has(word, other)
    :forbids(option) => @has(word, option)
  }
}

fn Model.any_term(self, edit rng: Rng) -> Term { @terms[rng.below(@terms.size)] }

// One that has to be accepted.
fn Model.any_expression(self, edit rng: Rng) -> Term {
  var terms = List<Term>()
  for _ in 0..1 + rng.below(4) {
    term = @any_term(edit rng)
    if not terms.any(earlier => earlier.clashes_with(term)) { terms.push(term) }
  }

  Term { text: terms.map(term => term.text).join("|"), steps: terms.flat_map(term => term.steps) }
}

fn Model.add_switch(edit self, name: Str, bits: [Int]) {
  @terms.push(Term { text: name, steps: bits.map(bit => (bit, true)) })
  @terms.push(Term { text: "-{name}", steps: bits.map(bit => (bit, false)) })
}

fn Model.add_mode(edit self, edit rng: Rng, name: Str, mask: u64, bits: [Int]) {
  var values = List<(Text, u64)>()
  for number in 0..1 << bits.size {
    is_named = rng.below(2) == 0

    // A name that's this mode's own is a term by itself too.
    is_own = rng.below(2) == 0
    value = if is_own { "{name}_v{number}" } else { "v{number}" }
    if is_named { values.push((value, u64(number))) }
    steps = List.filled_by(bits.size, digit => (bits[digit], is_on(u64(number), digit)))
    @terms.push(Term { text: if is_named { "{name}={value}" } else { "{name}={number}" }, steps })
    if is_named and is_own {
      @terms.push(Term { text: value, steps, short_form: (name, number) })
    }
  }

  @declarations.push(:mode(name, mask, values))
  @modes.push(bits)

  // A number can change part of a mode.
  bit = bits[rng.below(bits.size)]
  @add_switch("{u64(1) << bit}", [bit])
}

fn Model.add_alias(edit self, name: Str, expression: Term) {
  alias = Term { text: name, steps: expression.steps }
  @declarations.push(:alias(name, expression.text))
  @terms.push(alias)
  @aliases.push(alias)

  if @can_turn_off(alias) {
    @terms.push(Term { text: "-{name}", steps: alias.bits().map(bit => (bit, false)) })
  }
}

// It has to turn something on, and nothing off.
fn Model.can_turn_off(self, alias: Term) -> Bool {
  alias.apply(0) != 0 and alias.bits().all(bit => @is_turned_on_by(alias, bit))
}

// Whether the alias sets this bit, or gives the whole of its mode a value other than 0.
fn Model.is_turned_on_by(self, alias: Term, bit: Int) -> Bool {
  whole = @modes.first_where(mode => mode.has(bit) and alias.bits().has_all(Set.of(mode)))
  mode = whole else return is_on(alias.apply(0), bit)
  mode.any(other => is_on(alias.apply(0), other))
}

// Deals the bits out to flags, modes and numbers with no name, in order or scattered.
fn Model.add_fields(edit self, edit rng: Rng) {
  var free = List.filled_by(64, bit => bit)
  if rng.below(2) == 0 { rng.shuffle(edit free) }
  for field in 0..1 + rng.below(64) {
    if free.is_empty() { return }
    kind = rng.below(6)
    width = if kind < 4 { 1 } else { min(1 + rng.below(3), free.size) }
    bits = free.split_off(free.size - width).sorted()
    mask = Term { text: "", steps: bits.map(bit => (bit, true)) }.apply(0)
    match kind {
      4 => @add_mode(edit rng, "mode{field}", mask, bits)
      5 => @add_switch("{mask}", bits)
      else => {
        @declarations.push(:flag("flag{field}", mask))
        @add_switch("flag{field}", bits)
      }
    }
  }
}

fn Model.any_rule(self, edit rng: Rng) -> Declaration {
  option = @any_term(edit rng).text
  match rng.below(10) {
    0 => :forbids(option)
    1..=3 => :requires(option, @any_term(edit rng).text)
    4..=6 => :excludes(option, @any_term(edit rng).text)
    else => :requires_any(option, List.filled_by(1 + rng.below(3), _ => @any_term(edit rng).text))
  }
}

fn any_model(edit rng: Rng, max_rules: Int) -> Model {
  var model = Model { allowed: any_word(edit rng) }
  model.add_fields(edit rng)
  for number in 0..rng.below(12) {
    model.add_alias("alias{number}", model.any_expression(edit rng))
  }

  // If the rules were left to chance, every word would break one of the first few.
  for _ in 0..rng.below(max_rules + 1) {
    rule = model.any_rule(edit rng)
    if not model.breaks(model.allowed, rule) {
      model.declarations.insert(rng.below(model.declarations.size + 1), rule)
    }
  }

  model
}

// Words that an alias or a rule is likely to match, or just miss.
fn Model.words(self, edit rng: Rng) -> List<u64> {
  var words: List<u64> = [0, u64.max_value(), @allowed]
  for _ in 0..6 {
    words.push(any_word(edit rng))
    words.push(@allowed ^ (u64(1) << rng.below(64)))
    words.push(@any_expression(edit rng).apply(@allowed))
    words.push(@any_expression(edit rng).apply(0))
  }

  words
}

test "any word parses back from its text" (seed: u32) {
  var rng = random.new(seed)
  model = any_model(edit rng, 0)
  schema = Schema(model.declarations)
  for word in model.words(edit rng) { expect schema.parse(schema.format(word)) == word }
}

test "a folded stack of expressions does what their terms do in order" (seed: u32, word: u64) {
  var rng = random.new(seed)
  model = any_model(edit rng, 0)
  schema = Schema(model.declarations)

  var stack = List<Override>(), expected = word
  for _ in 0..6 {
    expression = model.any_expression(edit rng)
    stack.push(schema.parse_override(expression.text))
    expected = expression.apply(expected)
    expect Override.fold(stack).apply(word) == expected
  }
}

test "an expression is refused just when two short forms clash, and at the later one" (seed: u32) {
  var rng = random.new(seed)
  model = any_model(edit rng, 0)
  schema = Schema(model.declarations)

  for mode in model.modes {
    // Most of the terms are about this mode, in either form or by an alias or a number.
    rivals = model.terms.filter(term => term.bits().has_any(Set.of(mode)))
    var text = "", terms = List<Term>(), clash: Size? = none, expected: u64 = 0
    for count in 0..1 + rng.below([4, 30][rng.below(2)]) {
      term = if rng.below(4) == 0 {
        model.any_term(edit rng)
      } else {
        rivals[rng.below(rivals.size)]
      }

      if count > 0 { text.add(["|", ",", " | ", ",\t "][rng.below(4)]) }
      if clash is none and terms.any(earlier => earlier.clashes_with(term)) { clash = text.size }
      if not term.text.starts_with("-") and rng.below(4) == 0 { text.push('+') }
      text.add(term.text)
      expected = term.apply(expected)
      terms.push(term)
    }

    as_alias = model.declarations + [:alias("drawn", text)]
    if clash is some(start) {
      expect schema.parse(text) fails ParseError { at: start, .. }
      expect Schema(as_alias) fails SchemaError {
        declaration: model.declarations.size,
        problem: :bad_expression(ParseError { at: start, .. }),
      }
    } else {
      expect schema.parse(text) == expected
      expect Schema(as_alias).parse("drawn") == expected
    }
  }
}

test "a minus sign before any short form is refused, with a term that resets its mode" (seed: u32) {
  var rng = random.new(seed)
  model = any_model(edit rng, 0)
  schema = Schema(model.declarations)

  for term in model.terms {
    (mode, _) = term.short_form else continue
    _ = schema.parse("-{term.text}") catch error {
      expect "{error}".ends_with("so write '-{mode}' to reset its mode")
      expect schema.parse_override("-{mode}")
        == Override(clear: schema.parse_override(term.text).mask())
      continue
    }

    expect false
  }
}

test "a minus sign undoes an alias, or is refused wherever it stands if it can't" (seed: u32) {
  var rng = random.new(seed)
  model = any_model(edit rng, 0)
  schema = Schema(model.declarations)

  for alias in model.aliases {
    term = "-{alias.text}"
    others = model.any_expression(edit rng).text
    before = if rng.below(2) == 0 { "" } else { "{others}, " }
    after = if rng.below(2) == 0 { "" } else { "|{others}" }
    if not model.can_turn_off(alias) {
      problem: ParseProblem = if alias.apply(0) == 0 {
        :nothing_to_turn_off
      } else {
        :turns_something_off
      }

      expect schema.parse(before + term + after) fails ParseError {
        at: before.size,
        term: term,
        problem: problem,
        ..,
      }
    } else {
      expect schema.parse(before + term + after) succeeds
      word = alias.apply(any_word(edit rng))
      expect schema.parse_override(term).apply(word) != word
    }
  }
}

test "an alias is printed just when it fits, and broader ones leave some of it unsaid" (seed: u32) {
  var rng = random.new(seed)
  model = any_model(edit rng, 0)
  schema = Schema(model.declarations)
  broadest_first = model.aliases.sorted_by(alias => -alias.bits().size)

  for word in model.words(edit rng) {
    var said = Set<Int>(), expected = List<Text>()
    for alias in broadest_first {
      if alias.apply(word) != word or said.has_all(alias.bits()) { continue }
      said.add_all(alias.bits())
      expected.push(alias.text)
    }

    text = schema.format(word)
    printed = text.split('|').list()
    expect printed.first_items(expected.size).join("|") == expected.join("|")

    // No other term repeats what the aliases said, or is untrue of the word.
    for rest in printed[expected.size..] {
      expect not rest.starts_with("alias")
      if model.terms.first_where(term => term.text == rest) is some(term) {
        expect term.apply(word) == word and not said.has_all(term.bits())
      }
    }
  }
}

test "a word is rejected just when it breaks a rule, and the first is named" (seed: u32) {
  set_time_limit(120s)
  var rng = random.new(seed)
  model = any_model(edit rng, 250)
  schema = Schema(model.declarations)

  for word in model.words(edit rng) {
    expected = model.declarations.find_where(declaration => model.breaks(word, declaration))
    violation = violation_of(schema, word)
    expect violation?.declaration == expected
    expect schema.allows(word) == (expected is none)

    // The explanation is true of the word, and any word that it's true of breaks the rule.
    if violation is some(Violation { declaration, found, .. }) {
      described = schema.parse_override(found)
      expect described.apply(word) == word
      expect model.breaks(described.apply(any_word(edit rng)), model.declarations[declaration])
    }
  }
}

// The first alias that has this name as a term, or else the first such rule.
fn first_user(declarations: [Declaration], name: Str) -> Size? {
  declarations.find_where(each => each is :alias(_, text) and text.split('|').has(name))
    else declarations.find_where(each => match each {
      :flag(..) | :mode(..) | :alias(..) => false
      :requires(a, b) | :excludes(a, b) => a == name or b == name
      :requires_any(option, others) => option == name or others.any(other => other == name)
      :forbids(option) => option == name
    })
}

// A declaration that has this value's name, and where to put it. It means something else if it's
// last.
fn Model.any_rival(self, edit rng: Rng, name: Str, mode: Str) -> (Declaration, Size) {
  end = @declarations.size
  spare = List.filled_by(64, bit => u64(1) << bit).first_where(bit => {
    not @declarations.any(each => each is :flag(_, mask) | :mode(_, mask, _) and (mask & bit) != 0)
  })

  match (rng.below(3), spare) {
    (0, some(bit)) => (:flag(name, bit), end)
    (1, _) => (:alias(name, "{any_word(edit rng)}"), end)
    else => (:alias(name, "{mode}={name}"), rng.below(end + 1))
  }
}

test "a new name changes no earlier alias or rule, and is refused just when it would" (seed: u32) {
  set_time_limit(120s)
  var rng = random.new(seed)
  model = any_model(edit rng, 20)
  words = model.words(edit rng)

  for term in model.terms {
    (mode, _) = term.short_form else continue
    (rival, position) = model.any_rival(edit rng, term.text, mode)
    var longer = copy model.declarations
    longer.insert(position, rival)

    if first_user(longer[..position], term.text) is some(user) {
      expect Schema(longer) fails SchemaError {
        declaration: user,
        problem: :bad_expression(ParseError { term: term.text, .. }),
      }

      continue
    }

    schema = Schema(longer)
    for word in words {
      expect schema.allows(word) == not model.declarations.any(rule => model.breaks(word, rule))
      for alias in model.aliases {
        expect schema.parse_override(alias.text).apply(word) == alias.apply(word)
      }
    }
  }
}
