// Reads expressions such as "read | sync=full | -append | 0x100".

part of names

pub type ParseProblem =
  | missing_name
  | unknown_name
  | bad_number
  | missing_value
  | unexpected_value
  | unknown_value
  | value_too_large
  | nothing_to_turn_off
  | ambiguous_value
  | clashing_values
  | declared_later
  | turns_something_off
  | value_turned_off(mode: Text)

pub fn ParseProblem.message(self) -> Text {
  match self {
    :missing_name => "a name or a number is missing"
    :unknown_name => "nothing has that name"
    :bad_number => "that isn't a 64-bit number such as 9, 0x1f, 0o17 or 0b11"
    :missing_value => "a mode needs a value"
    :unexpected_value => "only a mode that's being set can have a value"
    :unknown_value => "the mode has no such value"
    :value_too_large => "the number doesn't fit in the mode"
    :nothing_to_turn_off => "the alias turns nothing on, so it can't be turned off"
    :ambiguous_value => "several modes have that value, so write it as mode=value"
    :clashing_values => "an earlier term gave its mode another value, and a mode holds only one"
    :declared_later =>
      "a value has that name, and so does a flag or an alias that isn't declared yet"
    :turns_something_off => "the alias turns something off, so there's no knowing what to put back"
    :value_turned_off(mode) => "a value can't be turned off, so write '-{mode}' to reset its mode"
  }
}

// `at` is where the term starts in the expression, in bytes.
pub data ParseError { at: Size, term: Text, problem: ParseProblem }

ParseError is Shown {
  fn text(self) -> Text { "can't read '{@term}' at byte {@at}: {@problem.message()}" }
}

const separators = ascii_set("|,")

// Folds an expression's terms from left to right.
pub fn Names.parse(self, expression: Str) -> Override fails ParseError {
  claim if succeeds { @reading(expression) == result } else { @reading(expression) is none }

  // Filling a window takes longer than reading one short term without it.
  if expression.size <= 8 and expression.find_in(separators) is none {
    proof read_one_more(@meanings, expression, Override(), Override(), 0, expression.size)
    return @parse_alone(Span { expression, from: 0, to: expression.size })
  }

  @parse_by_window(expression)
}

simd fn Names.parse_by_window(self, expression: Str) -> Override fails ParseError {
  claim if succeeds { @reading(expression) == result } else { @reading(expression) is none }

  // `short_forms` is what the short forms so far do.
  var folded = Override(), short_forms = Override(), base: Size = 0
  while base <= expression.size {
    invariant is_read_up_to(@meanings, expression, base, folded, short_forms)
    decreases expression.size + 1 - base

    var bytes = window.empty(), from: Size = 0
    var ends = window.fill(edit bytes, expression.bytes[base..])
    while ends.next() is some(to) {
      invariant from <= window.window_size
        and is_read_up_to(@meanings, expression, base + from, folded, short_forms)
      invariant every place in 0..window.window_size {
        ends.has(place) == (place >= from and ends_term(expression, base + place))
      }

      invariant from == ends.from and ends.text == expression.bytes[base..]
      decreases window.window_size - from

      prove is_one_term(expression, base + from, base + to)
      proof read_one_more(@meanings, expression, folded, short_forms, base + from, base + to)
      (start, size) = window.trimmed(bytes, from, to)
      known = @index.find(@terms, bytes, start, size)
      proof if known is some(Term { meaning, short_form, .. }) {
        prove bytes[start..start + size]
          == expression.bytes[base + from..base + to][start - from - 1..start - from - 1 + size]
        padding_is_ignored(
          @meanings,
          expression.bytes[base + from..base + to],
          start - from - 1,
          size,
          meaning,
        )
        prove read_at(@meanings, expression, base + from, base + to) == meaning
        prove short_form_at(@meanings, expression, base + from, base + to) == short_form
      }

      change = if known is some(term) and add_short_form(edit short_forms, term.short_form) {
        term.meaning
      } else {
        @parse_slowly(Span { expression, from: base + from, to: base + to }, edit short_forms)
      }

      folded = folded.then(change)
      from = to + 1
    }

    // This term is longer than a window.
    if from == 0 {
      to = base + expression.bytes[base..].find_in_or_end(separators)
      proof read_one_more(@meanings, expression, folded, short_forms, base, to)
      folded = folded.then(@parse_slowly(Span { expression, from: base, to }, edit short_forms))
      base = to + 1
    }

    base += from
  }

  folded
}

// Adds a short form's setting to those before it, unless one of them gave its mode another value.
inline fn add_short_form(edit short_forms: Override, setting: Override) -> Bool {
  short_forms = short_forms.together_with(setting) else return false
  true
}

// Where a term is in an expression, with any space around it.
type Span { expression: Str, from: Size, to: Size }
  where from <= to
    and (from == 0 or window.can_cut(expression, from - 1))
    and window.can_cut(expression, to)

// It's inline so that it needs no guard. With a `require` in its place, `stet prove` can't handle a
// constant schema.
inline fn Span.starting_at(expression: Str, from: Size) -> Span {
  Span { expression, from, to: from + expression.bytes[from..].find_in_or_end(separators) }
}

fn Span.term(self) -> Str {
  claim result == @expression.bytes[@from..@to].trim()

  @expression[@from..@to].trim_start().trim_end()
}

fn Span.error(self, take problem: ParseProblem) -> ParseError {
  ParseError { at: @to - @expression[@from..@to].trim_start().size, term: @term(), problem }
}

// Reads a term as if no short form came before it.
inline fn Names.parse_alone(self, span: Span) -> Override fails ParseError {
  spec meaning = read_at(@meanings, span.expression, span.from, span.to)
  claim if succeeds { meaning == result } else { meaning is none }

  var short_forms = Override()
  @parse_slowly(span, edit short_forms)
}

// Reads any term, or says what's wrong with it.
fn Names.parse_slowly(self, span: Span, edit short_forms: Override) -> Override fails ParseError {
  spec meaning = read_at(@meanings, span.expression, span.from, span.to)
  spec more =
    (old short_forms).together_with(short_form_at(@meanings, span.expression, span.from, span.to))
  claim if succeeds {
    meaning == result and more == short_forms
  } else {
    meaning is none or more is none
  }

  term = span.term()
  if term.is_empty() and span.to - span.from == span.expression.size { return Override() }
  @parse_term(term, edit short_forms) catch problem { fail span.error(problem) }
}

// Where an alias or a rule is among the declarations. `takeovers` has each name that a value shares
// with a flag or an alias, and where that's declared.
pub data Scope { position: Size, takeovers: read Map<Str, Size> }

// No term of the text is a value's name that a flag or an alias has yet to take.
pub spec fn Scope.allows(self, text: [u8]) -> Bool {
  every name, taken in @takeovers { taken < @position or not mentions(text, name) }
}

// There's no knowing whether such a name was meant for the value, or for what takes it over.
fn Scope.check(self, span: Span) fails ParseError {
  claim succeeds == every name, taken in @takeovers {
    taken < @position or name_in(span.expression.bytes[span.from..span.to].trim()) != name
  }

  term = span.term()
  if term.is_empty() { return }
  (name, value) = without_sign(term).cut('=')
  if value is none and @takeovers.get(name.trim()) is some(taken) and taken >= @position {
    fail span.error(:declared_later)
  }
}

// Reads an alias's expression a term at a time, so that the first bad one is the one reported.
fn Names.parse_alias(self, expression: Str, scope: Scope) -> Override fails ParseError {
  claim if succeeds { @reading(expression) == result }
  claim succeeds == (@reading(expression) is not none and scope.allows(expression))

  var folded = Override(), short_forms = Override(), from: Size = 0
  while from <= expression.size {
    invariant is_read_up_to(@meanings, expression, from, folded, short_forms)
    invariant scope.allows(expression) == scope.allows_from(expression, from)
    decreases expression.size + 1 - from

    span = Span.starting_at(expression, from)
    proof read_one_more(@meanings, expression, folded, short_forms, from, span.to)
    proof check_one_more(scope, expression, from, span.to)
    scope.check(span)
    folded = folded.then(@parse_slowly(span, edit short_forms))
    from = span.to + 1
  }

  folded
}

// Reads one side of a rule. It can't have several terms, because "a|b" would look like "a or b"
// there, and mean "a and b".
pub fn Names.parse_option(self, text: Str, scope: Scope) -> Override fails SchemaProblem {
  claim if succeeds { @reading(text) == result }
  claim succeeds
    == (@reading(text) is some(change)
      and change.mask() != 0
      and scope.allows(text)
      and not text.bytes.any(byte => is_separator(byte)))

  // Each term is read alone, so that "read|write" is refused for having two, and not as a clash.
  var option = Override(), from: Size = 0
  while from <= text.size {
    invariant starts_term(text, from) and scope.allows(text) == scope.allows_from(text, from)
    invariant if from > 0 and not text.bytes.any(byte => is_separator(byte)) {
      @reading(text) == option
    }

    decreases text.size + 1 - from

    span = Span.starting_at(text, from)
    proof if not text.bytes.any(byte => is_separator(byte)) { one_term_is_read(@meanings, text) }
    proof check_one_more(scope, text, from, span.to)
    scope.check(span) catch error { fail SchemaProblem.bad_expression(error) }
    option = @parse_alone(span) catch error { fail SchemaProblem.bad_expression(error) }
    from = span.to + 1
  }

  if option.mask() == 0 or text.find_in(separators) is not none { fail :not_one_option(text) }
  option
}

fn Names.parse_term(self, term: Str, edit short_forms: Override) -> Override fails ParseProblem {
  proved require term.bytes.trim() == term
  spec meaning = read_term(@meanings, term)
  spec short_form = short_form_of(@meanings, term)
  claim if succeeds { meaning == result }
  claim if succeeds {
    if short_form == Override() {
      short_forms == old short_forms
    } else {
      (old short_forms).together_with(short_form) == short_forms
    }
  }

  claim if fails {
    meaning is none or (old short_forms).together_with(short_form) is none
  }

  is_off = term.starts_with("-")
  unsigned = without_sign(term)

  // No name is a number, so there's no need to look for one.
  proof {
    unfold read_term(@meanings, term)
    prove is_off == (term.size > 0 and term[0] == '-')
    number_is_solid(unsigned)
    solid_is_trimmed(unsigned)
  }

  proof short_form_goes_by_name(@meanings, term, unsigned)
  if parse_number(unsigned) is some(bits) { return change_by_number(bits, is_off) }

  (padded, value) = unsigned.cut('=')
  name = padded.trim()
  prove if @meanings.has(name) {
    is_safe_name(name) and name.size > 0 and read_number(name) is none
  }

  // Only a value's name by itself is a short form. Saying so once keeps the search short.
  prove short_form_of(@meanings, term)
    == if value is none and @meanings.get(name) is some(:value(some(own))) {
      own
    } else {
      Override()
    }

  match @meanings.get(name) {
    some(:mode(mode)) if not is_off => {
      text = value else fail :missing_value
      prove text.size == 0 or text[text.size - 1] == term[term.size - 1]
      prove text.trim_start() == text.bytes.trim()
      bits = mode.parse_value(text.trim_start())
      Override(clear: mode.mask, set: bits)
    }
    some(_) if value is not none => fail :unexpected_value
    some(:mode(mode)) => Override(clear: mode.mask)
    some(:switch(on, _)) if not is_off => on
    some(:switch(on, off)) => off
      else fail if on.set == 0 { :nothing_to_turn_off } else { :turns_something_off }
    some(:value(setting)) if is_off => fail @problem_turning_off(setting)
    some(:value(none)) => fail :ambiguous_value
    some(:value(some(setting))) => {
      if not add_short_form(edit short_forms, setting) { fail :clashing_values }
      setting
    }
    none => {
      if name.is_empty() { fail :missing_name }
      bits = parse_number(name) else fail unless_numeric(name, :unknown_name)
      if value is not none { fail :unexpected_value }
      change_by_number(bits, is_off)
    }
  }
}

// A name that several modes have has no setting, and so no one mode to reset instead.
fn Names.problem_turning_off(self, setting: Override?) -> ParseProblem {
  mode = @fields.first_where(field => field.mask == setting?.mask()) else return :unexpected_value
  :value_turned_off(mode.name)
}

inline fn without_sign(term: Str) -> Str {
  claim result == term.bytes[Int(term.size > 0 and (term[0] == '-' or term[0] == '+'))..]

  if term.starts_with("-") { term.trim_prefix("-") } else { term.trim_prefix("+") }
}

fn change_by_number(bits: u64, is_off: Bool) -> Override {
  if is_off { Override(clear: bits) } else { Override(set: bits) }
}

fn Mode.parse_value(self, value: Str) -> u64 fails ParseProblem {
  proved require has_safe_values(@bits_of)
  spec bits = match read_number(value) {
    some(number) => fields.spread(number, @mask)
    none => @bits_of.get(value)
  }

  claim if succeeds { bits == result } else { bits is none }

  if value.is_empty() { fail :missing_value }
  if parse_number(value) is some(number) {
    return fields.deposit(number, @mask) else fail :value_too_large
  }

  @bits_of.get(value) else fail unless_numeric(value, :unknown_value)
}

// Something unknown that starts with a digit was probably meant as a number.
fn unless_numeric(text: Str, take problem: ParseProblem) -> ParseProblem {
  if text.get(0) is some('0'..='9') { :bad_number } else { problem }
}

// A decimal can't have a leading zero, since C would read it as octal and most people wouldn't.
inline fn parse_number(text: [u8]) -> u64? {
  claim result == read_number(text)

  if text.get(0) is some('0'..='9') { parse_numeral(text) } else { none }
}

fn parse_numeral(text: [u8]) -> u64? {
  match text {
    ['0', 'x' | 'X', ..] => parse_digits(text[2..], 16)
    ['0', 'o' | 'O', ..] => parse_digits(text[2..], 8)
    ['0', 'b' | 'B', ..] => parse_digits(text[2..], 2)
    ['0', _, ..] => none
    else => parse_digits(text, 10)
  }
}

// std's parse_digits returns an Int, which has no room for a word's top bit.
fn parse_digits(digits: [u8], radix: Int) -> u64? {
  require 2 <= radix <= 16
  claim result == read_digits(digits, radix)

  if digits.is_empty() { return none }
  var number: u64 = 0
  for at, digit in digits {
    invariant number == value_of_digits(digits[..at], radix)

    proof valued_on(digits, radix, at + 1)
    shifted = try number.checked_mul(u64(radix))
    number = try shifted.checked_add(u64(try digit.to_digit(radix)))
  }

  number
}
