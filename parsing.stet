// Reads expressions such as "read | sync=full | -append | 0x100".

part of names

pub type ParseProblem =
  | missing_name
  | unknown_name
  | bad_number
  | missing_value
  | unexpected_value
  | unknown_value
  | value_too_large
  | nothing_to_turn_off
  | ambiguous_value
  | clashing_values
  | declared_later
  | turns_something_off
  | value_turned_off(mode: Text)

pub fn ParseProblem.message(self) -> Text {
  match self {
    :missing_name => "a name or a number is missing"
    :unknown_name => "nothing has that name"
    :bad_number => "that isn't a 64-bit number such as 9, 0x1f, 0o17 or 0b11"
    :missing_value => "a mode needs a value"
    :unexpected_value => "only a mode that's being set can have a value"
    :unknown_value => "the mode has no such value"
    :value_too_large => "the number doesn't fit in the mode"
    :nothing_to_turn_off => "the alias turns nothing on, so it can't be turned off"
    :ambiguous_value => "several modes have that value, so write it as mode=value"
    :clashing_values => "an earlier term gave its mode another value, and a mode holds only one"
    :declared_later =>
      "a value has that name, and so does a flag or an alias that isn't declared yet"
    :turns_something_off => "the alias turns something off, so there's no knowing what to put back"
    :value_turned_off(mode) => "a value can't be turned off, so write '-{mode}' to reset its mode"
  }
}

// `at` is where the term starts in the expression, in bytes.
pub data ParseError { at: Size, term: Text, problem: ParseProblem }

ParseError is Shown {
  fn text(self) -> Text { "can't read '{@term}' at byte {@at}: {@problem.message()}" }
}

const separators = ascii_set("|,")

// Folds an expression's terms from left to right.
pub fn Names.parse(self, expression: Str) -> Override fails ParseError {
  claim if succeeds { @reading(expression) == result } else { @reading(expression) is none }

  // Filling a window takes longer than reading one short term without it.
  if expression.size <= 8 and expression.find_in(separators) is none {
    proof read_one_more(@meanings, expression, Override(), Override(), 0, expression.size)
    var short_forms = Override()
    return @parse_slowly(Span { expression, from: 0, to: expression.size }, edit short_forms)
  }

  @parse_by_window(expression)
}

simd fn Names.parse_by_window(self, expression: Str) -> Override fails ParseError {
  claim if succeeds { @reading(expression) == result } else { @reading(expression) is none }

  // `short_forms` is what the short forms so far do.
  var folded = Override(), short_forms = Override(), base: Size = 0
  while base <= expression.size {
    invariant is_read_up_to(@meanings, expression, base, folded, short_forms)
    decreases expression.size + 1 - base

    var bytes = window.empty(), from: Size = 0
    var ends = window.fill(edit bytes, expression.bytes[base..])
    while ends.next() is some(to) {
      invariant from <= window.window_size
        and is_read_up_to(@meanings, expression, base + from, folded, short_forms)
      invariant every place in 0..window.window_size {
        ends.has(place) == (place >= from and ends_term(expression, base + place))
      }

      invariant from == ends.from and ends.text == expression.bytes[base..]
      decreases window.window_size - from

      prove is_one_term(expression, base + from, base + to)
      proof read_one_more(@meanings, expression, folded, short_forms, base + from, base + to)
      (start, size) = window.trimmed(bytes, from, to)
      known = @index.find(@terms, bytes, start, size)
      proof if known is some(Term { meaning, short_form, .. }) {
        prove bytes[start..start + size]
          == expression.bytes[base + from..base + to][start - from - 1..start - from - 1 + size]
        padding_is_ignored(
          @meanings,
          expression.bytes[base + from..base + to],
          start - from - 1,
          size,
          meaning,
        )
        prove read_at(@meanings, expression, base + from, base + to) == meaning
        prove short_form_at(@meanings, expression, base + from, base + to) == short_form
      }

      change = if known is some(term) and try_add_short_form(edit short_forms, term.short_form) {
        term.meaning
      } else {
        @parse_slowly(Span { expression, from: base + from, to: base + to }, edit short_forms)
      }

      folded = folded.then(change)
      from = to + 1
    }

    // This term is longer than a window.
    if from == 0 {
      to = base + expression.bytes[base..].find_in_or_end(separators)
      proof read_one_more(@meanings, expression, folded, short_forms, base, to)
      folded = folded.then(@parse_slowly(Span { expression, from: base, to }, edit short_forms))
      base = to + 1
    }

    base += from
  }

  folded
}

// Adds a short form's setting to those before it, unless one of them gave its mode another value.
inline fn try_add_short_form(edit short_forms: Override, setting: Override) -> Bool {
  short_forms = short_forms.together_with(setting) else return false
  true
}

inline fn add_short_form(edit short_forms: Override, setting: Override, span: Span)
    fails ParseError {
  if not try_add_short_form(edit short_forms, setting) { fail span.error(:clashing_values) }
}

// Where a term is in an expression, with any space around it.
type Span { expression: Str, from: Size, to: Size }
  where from <= to
    and (from == 0 or window.can_cut(expression, from - 1))
    and window.can_cut(expression, to)

// It's inline so that it needs no guard. With a `require` in its place, `stet prove` can't handle a
// constant schema.
inline fn Span.starting_at(expression: Str, from: Size) -> Span {
  Span { expression, from, to: from + expression.bytes[from..].find_in_or_end(separators) }
}

fn Span.term(self) -> Str {
  claim result == @expression.bytes[@from..@to].trim()

  @expression[@from..@to].trim()
}

fn Span.is_whole(self) -> Bool { @to - @from == @expression.size }

fn Span.error(self, take problem: ParseProblem) -> ParseError {
  ParseError { at: @to - @expression[@from..@to].trim_start().size, term: @term(), problem }
}

// A term that's been taken apart, as `-sync` or `sync = full` is. `number` is the name's, if that's
// written as one.
type SplitTerm { span: Span, text: Str, is_off: Bool, name: Str, number: u64?, value: Str? }
  claim @text == @span.expression.bytes[@span.from..@span.to].trim()
  claim is_split_into(@text, @is_off, @name, @value) and @number == read_number(@name)

inline fn Span.split(self) -> SplitTerm {
  claim identical(result.span, self)

  text = @term()
  is_off = text.get(0) == '-'
  unsigned = if text.get(0) is some('-' | '+') { text[1..] } else { text }

  // This is only for speed. A number has no `=` or space, so there's no need to look for them.
  if parse_number(unsigned) is some(number) {
    proof number_is_solid(unsigned)
    return SplitTerm { span: self, text, is_off, name: unsigned, number, value: none }
  }

  (padded, value) = unsigned.cut('=')
  name = padded.trim()
  SplitTerm { span: self, text, is_off, name, number: parse_number(name), value }
}

// Reads a term that the index doesn't have, or says what's wrong with it.
fn Names.parse_slowly(self, span: Span, edit short_forms: Override) -> Override fails ParseError {
  spec meaning = read_at(@meanings, span.expression, span.from, span.to)
  spec more =
    (old short_forms).together_with(short_form_at(@meanings, span.expression, span.from, span.to))
  claim if succeeds {
    meaning == result and more == short_forms
  } else {
    meaning is none or more is none
  }

  parsed = @parse_term(span.split()) catch problem { fail span.error(problem) }
  if parsed.is_short_form { add_short_form(edit short_forms, parsed.meaning, span) }
  parsed.meaning
}

// Reads the expression of an alias or a rule a term at a time, so that the first bad one is the one
// reported. `may_clash` is for a caller who is going to refuse the expression anyway.
fn Names.parse_in_scope(self, expression: Str, scope: Scope, may_clash: Bool = false) -> Override
    fails ParseError {
  claim if succeeds and not may_clash { @reading(expression) == result }
  claim if not may_clash {
    succeeds == (@reading(expression) is not none and scope.allows(expression))
  }

  var folded = Override(), short_forms = Override(), from: Size = 0
  while from <= expression.size {
    invariant starts_term(expression, from)
    invariant may_clash or is_read_up_to(@meanings, expression, from, folded, short_forms)
    invariant scope.allows(expression)
      == (from > expression.size or scope.allows(expression.bytes[from..]))
    decreases expression.size + 1 - from

    span = Span.starting_at(expression, from)
    proof if not may_clash {
      read_one_more(@meanings, expression, folded, short_forms, from, span.to)
    }

    proof check_one_more(scope, expression, from, span.to)
    term = span.split()
    scope.check(term)
    parsed = @parse_term(term) catch problem { fail span.error(problem) }
    if parsed.is_short_form and not may_clash {
      add_short_form(edit short_forms, parsed.meaning, span)
    }

    folded = folded.then(parsed.meaning)
    from = span.to + 1
  }

  folded
}

// Reads one side of a rule.
pub fn Names.parse_options(self, options: [Str], scope: Scope) -> List<Override>
    fails SchemaProblem {
  claim if succeeds {
    every option in options { scope.allows(option) }
  }

  claim if succeeds {
    result.size == options.size and every at, option in options { @reading(option) == result[at] }
  }

  var parsed = List<Override>()
  parsed.reserve(options.size)
  for option in options { parsed.push(@parse_option(option, scope)) }
  parsed
}

// An option can't have several terms, because "a|b" would look like "a or b" in a rule, and mean
// "a and b".
fn Names.parse_option(self, text: Str, scope: Scope) -> Override fails SchemaProblem {
  claim if succeeds { @reading(text) == result }
  claim succeeds
    == (@reading(text) is some(change)
      and change.mask() != 0
      and scope.allows(text)
      and not text.bytes.any(byte => is_separator(byte)))

  // "read|write" is refused for having two terms, and not as a clash.
  has_several = text.find_in(separators) is not none
  option = @parse_in_scope(text, scope, may_clash: has_several) catch error {
    fail SchemaProblem.bad_expression(error)
  }

  if has_several or option.mask() == 0 { fail :not_one_option(text) }
  option
}

// What one term does, and whether it has to agree with the other short forms in its expression.
type Parsed { meaning: Override, is_short_form: Bool = false }

// Reads one term, without regard to any other. It may only be blank if it's all there is.
//
// It's inline for speed. Otherwise `parse_slowly` is small enough to be put in the window's loop,
// which makes that about a tenth longer.
inline fn Names.parse_term(self, term: SplitTerm) -> Parsed fails ParseProblem {
  spec meaning = read_at(@meanings, term.span.expression, term.span.from, term.span.to)
  claim if succeeds { meaning == result.meaning } else { meaning is none }
  claim if succeeds {
    short_form_of(@meanings, term.text)
      == if result.is_short_form { result.meaning } else { Override() }
  }

  match (term.number, term.value) {
    (some(bits), none) => Parsed { meaning: change_by_number(bits, term.is_off) }
    (_, some(value)) => Parsed { meaning: @parse_setting(term, value) }
    _ if term.text.is_empty() and term.span.is_whole() => Parsed { meaning: Override() }
    else => @parse_name(term.name, term.is_off)
  }
}

fn change_by_number(bits: u64, is_off: Bool) -> Override {
  if is_off { Override(clear: bits) } else { Override(set: bits) }
}

// Reads a term that's a name, with or without a sign.
inline fn Names.parse_name(self, name: Str, is_off: Bool) -> Parsed fails ParseProblem {
  proved require read_number(name) is none
  spec meaning = read_name(@meanings, name, is_off)
  claim if succeeds { meaning == result.meaning } else { meaning is none }
  claim if succeeds {
    result.is_short_form == (@meanings.get(name) is some(:value(_)))
  }

  found = @meanings.get(name) else fail problem_with_unknown(name)
  match found {
    :switch(on, _) if not is_off => Parsed { meaning: on }
    :switch(_, some(off)) => Parsed { meaning: off }
    :mode(mode) if is_off => Parsed { meaning: Override(clear: mode.mask) }
    :value(some(setting)) if not is_off => Parsed { meaning: setting, is_short_form: true }
    else => fail @problem_with(found, is_off)
  }
}

// Says why `parse_name` refuses a declared name.
fn Names.problem_with(self, found: Meaning, is_off: Bool) -> ParseProblem {
  match found {
    :switch(on, _) => if on.set == 0 { :nothing_to_turn_off } else { :turns_something_off }
    :mode(_) => :missing_value
    :value(setting) => if is_off { @problem_turning_off(setting) } else { :ambiguous_value }
  }
}

// A name that several modes have has no setting, and so no one mode to reset instead.
fn Names.problem_turning_off(self, setting: Override?) -> ParseProblem {
  mode = @fields.first_where(field => field.mask == setting?.mask()) else return :unexpected_value
  :value_turned_off(mode.name)
}

fn problem_with_unknown(name: Str) -> ParseProblem {
  if name.is_empty() { :missing_name } else { unless_numeric(name, :unknown_name) }
}

// Reads a term of the form `name=value`.
inline fn Names.parse_setting(self, term: SplitTerm, value: Str) -> Override fails ParseProblem {
  spec meaning = if term.is_off {
    none
  } else {
    read_setting(@meanings, term.name, value.bytes.trim())
  }

  claim if succeeds { meaning == result } else { meaning is none }

  found = @meanings.get(term.name) else {
    fail if term.number is none { problem_with_unknown(term.name) } else { :unexpected_value }
  }

  :mode(mode) = found else fail :unexpected_value
  if term.is_off { fail :unexpected_value }
  Override(clear: mode.mask, set: mode.parse_value(value.trim()))
}

fn Mode.parse_value(self, value: Str) -> u64 fails ParseProblem {
  proved require has_safe_values(@bits_of)
  spec bits = match read_number(value) {
    some(number) => fields.spread(number, @mask)
    none => @bits_of.get(value)
  }

  claim if succeeds { bits == result } else { bits is none }

  if value.is_empty() { fail :missing_value }
  if parse_number(value) is some(number) {
    return fields.deposit(number, @mask) else fail :value_too_large
  }

  @bits_of.get(value) else fail unless_numeric(value, :unknown_value)
}

// Something unknown that starts with a digit was probably meant as a number.
fn unless_numeric(text: Str, take problem: ParseProblem) -> ParseProblem {
  if text.get(0) is some('0'..='9') { :bad_number } else { problem }
}

// A decimal can't have a leading zero, since C would read it as octal and most people wouldn't.
inline fn parse_number(text: [u8]) -> u64? {
  claim result == read_number(text)

  if text.get(0) is some('0'..='9') { parse_numeral(text) } else { none }
}

fn parse_numeral(text: [u8]) -> u64? {
  match text {
    ['0', 'x' | 'X', ..] => parse_digits(text[2..], 16)
    ['0', 'o' | 'O', ..] => parse_digits(text[2..], 8)
    ['0', 'b' | 'B', ..] => parse_digits(text[2..], 2)
    ['0', _, ..] => none
    else => parse_digits(text, 10)
  }
}

// std's parse_digits returns an Int, which has no room for a word's top bit.
fn parse_digits(digits: [u8], radix: Int) -> u64? {
  require 2 <= radix <= 16
  claim result == read_digits(digits, radix)

  if digits.is_empty() { return none }
  var number: u64 = 0
  for at, digit in digits {
    invariant number == value_of_digits(digits[..at], radix)

    proof valued_on(digits, radix, at + 1)
    shifted = try number.checked_mul(u64(radix))
    number = try shifted.checked_add(u64(try digit.to_digit(radix)))
  }

  number
}
