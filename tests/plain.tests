// A plain version of the whole package, with maps, lists and one loop for each job, which
// same_as_plain.tests compares it with. It only takes valid declarations. It shares no code with
// the package or with model.tests, and should stay that way.
import flagword {
  Blame, BrokenRule, Declaration, Layer, Override, ParseError, ParseProblem, Trace, Violation,
}

type Mode { mask: u64, values: List<(Text, u64)> }
type Field { name: Text, mask: u64, mode: Mode? }
type Meaning = switch(on: Override, off: Override?) | mode(Mode)
type Rule { declaration: Size, wording: Text, triggers: List<Override>, remedies: List<Override> }

pub type PlainSchema {
  meanings: Map<Text, Meaning> = Map(),
  fields: List<Field> = [],
  aliases: List<(Text, Override)> = [],
  rules: List<Rule> = [],
}

pub fn PlainSchema.new(declarations: [Declaration]) -> PlainSchema {
  var plain = PlainSchema {}
  for declaration in declarations {
    if declaration is :flag(name, mask) {
      plain.meanings[name] = :switch(Override(set: mask), Override(clear: mask))
      plain.fields.push(Field { name, mask, mode: none })
    } else if declaration is :mode(name, mask, values) {
      plain.meanings[name] = :mode(Mode { mask, values })
      plain.fields.push(Field { name, mask, mode: Mode { mask, values } })
    }
  }

  for declaration in declarations {
    :alias(name, expression) = declaration else continue
    on = plain.parse_override(expression)
    is_refused =
      on.set == 0 or bits_of(on.clear).any(bit => not plain.is_in_mode_turned_on(on, bit))
    plain.meanings[name] = :switch(on, if is_refused { none } else { Override(clear: on.mask()) })
    plain.aliases.push((name, on))
  }

  plain.aliases.sort_by(alias => -alias.1.mask().count_ones())
  for position, declaration in declarations {
    match declaration {
      :flag(..) | :mode(..) | :alias(..) => {}
      :requires(a, b) => plain.add_rule(position, "{a} requires {b}", [a], [b])
      :requires_any(a, b) => plain.add_rule(position, "{a} requires {b.join(" or ")}", [a], b)
      :excludes(a, b) => plain.add_rule(position, "{a} excludes {b}", [a, b], [])
      :forbids(a) => plain.add_rule(position, "{a} is forbidden", [a], [])
    }
  }

  plain
}

fn PlainSchema.is_in_mode_turned_on(self, on: Override, bit: Int) -> Bool {
  mode = @fields.first_where(field => is_on(field.mask, bit))?.mode else return false
  bits_of(mode.mask).all(own => decision(on, own) is not none) and mode.number_in(on.set) != 0
}

fn PlainSchema.add_rule(edit self, declaration: Size, wording: Str, given: [Text], needed: [Text]) {
  triggers = given.map(option => @parse_override(option))
  remedies = needed.map(option => @parse_override(option))
  @rules.push(Rule { declaration, wording, triggers, remedies })
}

const separators = ascii_set("|,")

pub fn PlainSchema.parse_override(self, expression: Str) -> Override fails ParseError {
  var clear: u64 = 0, set: u64 = 0, rest = expression.trim_start()
  if rest.is_empty() { return Override() }
  var given = Map<Text, u64>()  // The value that a short form gave each mode.

  loop {
    (padded, after) = rest.cut_in(separators)
    term = padded.trim_end()
    change = @parse_term(term) catch problem {
      fail ParseError { at: expression.size - rest.size, term, problem }
    }

    if @mode_of_short_form(term.trim_prefix("+").trim()) is some(mode)
        and given.get_or_insert(mode, change.set) != change.set {
      fail ParseError { at: expression.size - rest.size, term, problem: :clashing_values }
    }

    (clear, set) = (clear | change.clear, (set & ~change.clear) | change.set)
    rest = (after else return Override(clear, set)).trim_start()
  }
}

fn PlainSchema.parse_term(self, term: Str) -> Override fails ParseProblem {
  is_off = term.starts_with("-")
  unsigned = if is_off { term.trim_prefix("-") } else { term.trim_prefix("+") }
  (padded, value) = unsigned.cut('=')
  name = padded.trim()

  match @meanings.get(name) {
    some(:mode(mode)) if not is_off => {
      bits = mode.parse_value((value else fail :missing_value).trim_start())
      Override(clear: mode.mask, set: bits)
    }
    some(_) if value is not none => fail :unexpected_value
    some(:mode(mode)) => Override(clear: mode.mask)
    some(:switch(on, _)) if is_off and on.set == 0 => fail :nothing_to_turn_off
    some(:switch(on, off)) => if is_off { off else fail :turns_something_off } else { on }
    none => {
      if name.is_empty() { fail :missing_name }
      if @modes_with(name) is [mode, ..] {
        if is_off and value is none and @modes_with(name).size == 1 {
          fail :value_turned_off(mode.name)
        }

        if is_off or value is not none { fail :unexpected_value }
        if @modes_with(name).size > 1 { fail :ambiguous_value }
        return @parse_term("{mode.name}={name}")
      }

      bits = parse_number(name) else fail unless_numeric(name, :unknown_name)
      if value is not none { fail :unexpected_value }
      if is_off { Override(clear: bits) } else { Override(set: bits) }
    }
  }
}

fn PlainSchema.modes_with(self, value: Str) -> List<Field> {
  @fields.filter(field => field.mode is some(mode) and mode.values.any(named => named.0 == value))
}

fn PlainSchema.mode_of_short_form(self, name: Str) -> Text? {
  if not @meanings.has(name) and @modes_with(name) is [mode] { mode.name } else { none }
}

fn Mode.parse_value(self, value: Str) -> u64 fails ParseProblem {
  if value.is_empty() { fail :missing_value }
  named = @values.first_where(named => named.0 == value)
  var number = named?.1 else parse_number(value) else fail unless_numeric(value, :unknown_value)
  var bits: u64 = 0
  for bit in bits_of(@mask) {
    bits |= (number & 1) << bit
    number >>= 1
  }

  if number != 0 { fail :value_too_large }
  bits
}

fn unless_numeric(text: Str, problem: ParseProblem) -> ParseProblem {
  if text.get(0) is some('0'..='9') { :bad_number } else { problem }
}

fn parse_number(text: [u8]) -> u64? {
  match text {
    ['0', 'x' | 'X', ..] => text[2..].parse_digits_u64(16)
    ['0', 'o' | 'O', ..] => text[2..].parse_digits_u64(8)
    ['0', 'b' | 'B', ..] => text[2..].parse_digits_u64(2)
    ['0', _, ..] => none
    else => text.parse_digits_u64(10)
  }
}

fn bits_of(mask: u64) -> List<Int> {
  List.filled_by(64, bit => bit).filter(bit => ((mask >> bit) & 1) == 1)
}

fn Mode.number_in(self, word: u64) -> u64 {
  var number: u64 = 0
  for digit, bit in bits_of(@mask) { number |= ((word >> bit) & 1) << digit }
  number
}

fn Mode.name_in(self, word: u64) -> Text? {
  number = @number_in(word)
  @values.first_where(named => named.1 == number)?.0
}

fn Field.format(self, word: u64) -> Text {
  mode = @mode else return if (word & @mask) == 0 { "-{@name}" } else { @name }
  "{@name}={mode.name_in(word) else "{mode.number_in(word)}"}"
}

// A value's name is enough, unless a flag, a mode, an alias or another mode's value has it too.
fn PlainSchema.short_form(self, field: Field, word: u64) -> Text {
  name = field.mode?.name_in(word) else return field.format(word)
  if @meanings.has(name) or @modes_with(name).size > 1 { field.format(word) } else { name }
}

fn PlainSchema.unnamed(self) -> u64 {
  var unnamed = u64.max_value()
  for field in @fields { unnamed &= ~field.mask }
  unnamed
}

pub fn PlainSchema.format(self, word: u64) -> Text {
  var terms = List<Text>(), said: u64 = 0
  for (name, meaning) in @aliases {
    if meaning.apply(word) == word and (meaning.mask() & ~said) != 0 {
      terms.push(name)
      said |= meaning.mask()
    }
  }

  for bit in bits_of(~said) {
    field = @fields.first_where(field => ((field.mask & ~said) >> bit) & 1 == 1) else continue
    is_named_zero = field.mode is some(mode) and mode.name_in(0) is not none
    if ((word >> bit) & 1) == 1 or is_named_zero {
      terms.push(@short_form(field, word))
      said |= field.mask
    }
  }

  unnamed = word & @unnamed() & ~said
  if unnamed != 0 { terms.push("0x{unnamed.hex(1)}") }
  if terms.is_empty() { "0" } else { terms.join("|") }
}

fn is_on(word: u64, bit: Int) -> Bool { ((word >> bit) & 1) == 1 }

// Whether the override sets the bit or clears it, or none if it leaves it alone.
fn decision(change: Override, bit: Int) -> Bool? {
  if is_on(change.set, bit) { true } else if is_on(change.clear, bit) { false } else { none }
}

fn numbers(word: u64, mask: u64) -> List<Text> {
  var terms = List<Text>()
  if (mask & word) != 0 { terms.push("0x{(mask & word).hex(1)}") }
  if (mask & ~word) != 0 { terms.push("-0x{(mask & ~word).hex(1)}") }
  terms
}

pub fn PlainSchema.format_override(self, change: Override) -> Text {
  var terms = List<Text>(), unsaid = change.clear | change.set
  for (name, meaning) in @aliases {
    if (meaning.mask() & unsaid) == 0 { continue }
    if bits_of(meaning.mask()).all(bit => decision(change, bit) == decision(meaning, bit)) {
      terms.push(name)
      unsaid &= ~meaning.mask()
    }
  }

  whole = @fields.filter(field => {
    (field.mask & unsaid) != 0 and bits_of(field.mask).all(bit => decision(change, bit) is not none)
  })

  for field in whole.sorted_by(field => bits_of(field.mask & unsaid)[0]) {
    terms.push(@short_form(field, change.set))
  }

  for field in whole { unsaid &= ~field.mask }
  terms.extend(numbers(change.set, unsaid))
  if terms.is_empty() { "0" } else { terms.join("|") }
}

pub fn PlainSchema.change_between(self, before: u64, after: u64) -> Override {
  var clear: u64 = 0, set: u64 = 0
  for bit in 0..64 {
    own = u64(1) << bit
    part = @fields.first_where(field => is_on(field.mask, bit))?.mask else own
    if (before & part) == (after & part) { continue }
    if is_on(after, bit) { set |= own } else { clear |= own }
  }

  Override(clear, set)
}

fn Rule.is_broken_by(self, word: u64) -> Bool {
  @triggers.all(option => option.apply(word) == word)
    and @remedies.all(option => option.apply(word) != word)
}

pub fn PlainSchema.violation(self, word: u64) -> Violation? {
  @explain(try @rules.first_where(rule => rule.is_broken_by(word)), word)
}

fn PlainSchema.explain(self, rule: Rule, word: u64) -> Violation {
  var mask: u64 = 0
  for option in rule.triggers + rule.remedies { mask |= option.mask() }
  var terms = @fields.filter(field => (field.mask & mask) != 0).map(field => field.format(word))
  terms.extend(numbers(word, mask & @unnamed()))
  Violation { declaration: rule.declaration, rule: rule.wording, found: terms.join("|") }
}

// The bits whose last layer is the one at this position, or that have none.
fn owned_bits(layers: [Layer], owner: Int?) -> u64 {
  var owned: u64 = 0
  for bit in 0..64 {
    last = layers.find_last_where(layer => decision(layer.change, bit) is not none)
    if last == owner { owned |= u64(1) << bit }
  }

  owned
}

pub fn PlainSchema.trace(self, defaults: u64, layers: [Layer]) -> Trace {
  var word = defaults, shares = List<Override>()
  for at, Layer { change, .. } in layers {
    word = change.apply(word)
    owned = owned_bits(layers, at)
    shares.push(Override(clear: change.clear & owned, set: change.set & owned))
  }

  var owners: List<(Size?, Text, u64)> = [(none, "defaults", owned_bits(layers, none))]
  for at, layer in layers { owners.push((at, layer.label, owned_bits(layers, at))) }

  var broken = List<BrokenRule>()
  for rule in @rules.filter(rule => rule.is_broken_by(word)) {
    violation = @explain(rule, word)
    described = @parse_override(violation.found).mask()
    blame = owners.filter_map(((layer, label, owned)) => {
      if (owned & described) == 0 { return none }
      Blame { layer, label, found: @describe(word, owned & described) }
    })

    broken.push(BrokenRule { violation, blame })
  }

  Trace { word, shares, broken }
}

fn PlainSchema.describe(self, word: u64, mask: u64) -> Text {
  whole = @fields.filter(field => (field.mask & mask) == field.mask)
  var rest = mask
  for field in whole { rest ^= field.mask }
  (whole.map(field => field.format(word)) + numbers(word, rest)).join("|")
}
