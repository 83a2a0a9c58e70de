// Times each call by itself: on the load's schema and traffic, and then on tiny and unusual input.
import flagword { Declaration, Layer, Override, Schema }
import extra/timing
import ./sample { Traffic }

// Each rule is set off by one of the high flags, and is kept by any word that has flags 0 to 7.
fn many_rules(count: Size) -> List<Declaration> {
  List.filled_by(64, bit => Declaration.flag("flag{bit}", u64(1) << bit))
    + List.filled_by(count, rule => Declaration.requires("flag{8 + rule % 56}", "flag{rule % 8}"))
}

// Names that are long or aren't ASCII, a wide mode and a mode with gaps.
fn odd_names() -> List<Declaration> {
  [
    :flag("größe", 0x1),
    :flag("a_flag_whose_name_is_much_longer_than_most_are", 0x2),
    :mode("wide", 0xff_ff00, [("low", 1), ("high", 60_000)]),
    :mode("apart", 0x1_0100_0004, [("both", 5)]),
  ]
}

// Modes of this many bits, with a name for every value.
fn named_modes(count: Size, width: Size) -> List<Declaration> {
  List.filled_by(count, mode => {
    values = List.filled_by(1 << width, number => ("value{number}of{mode}", u64(number)))
    Declaration.mode("mode{mode}", ((u64(1) << width) - 1) << (width * mode), values)
  })
}

fn many_names(count: Size) -> List<Declaration> {
  [Declaration.mode("id", 0xffff_ffff, List.filled_by(count, id => ("value{id}", u64(id))))]
    + List.filled_by(count, id => Declaration.alias("alias{id}", "id=value{id}"))
}

fn main() {
  schema = Schema(sample.declarations())
  traffic = Traffic(schema)
  words = traffic.calls.map(call => traffic.word_of(call, schema))
  allowed = timing.inputs(words.filter(word => schema.allows(word)))
  rejected = timing.inputs(words.filter(word => not schema.allows(word)))
  expressions = timing.inputs(traffic.expressions)
  stacks = timing.inputs(traffic.calls.map(call => (Int(call.overrides[0]) / 2, Int(call.depth))))
  printed = timing.inputs(words[..2000].map(word => schema.format(word)))
  to_declare = timing.inputs([sample.declarations()])
  changes = timing.inputs(traffic.pool)
  layers = traffic.pool.map(change => Layer { label: "command line", change })

  (tiny, strict) = (Schema([:flag("read", 0x1)]), Schema(many_rules(1024)))
  (odd, large) = (Schema(odd_names()), Schema(many_names(10_000)))
  (narrow, wide) = (Schema(named_modes(15, 4)), Schema(named_modes(4, 6)))
  narrow_texts =
    timing.inputs(words[..2000].map(word => narrow.format(word & 0xfff_ffff_ffff_ffff)))
  wide_words = words[..2000].map(word => word & 0xff_ffff)
  (wide_texts, wide_inputs) =
    (timing.inputs(wide_words.map(word => wide.format(word))), timing.inputs(wide_words))
  by_alias = Schema(many_rules(0) + [:alias("wide", "flag0|flag63"), :requires("flag1", "wide")])
  alias_words = timing.inputs(words.map(word => u64(word.count_ones() & 2) | 0x8000_0000_0000_0001))
  (ones, twos) = (timing.inputs([u64(1)]), timing.inputs([2]))
  kept_words = timing.inputs(words.map(word => word | 0xff))
  odd_words = timing.inputs(words.map(word => word & 0x1_01ff_ff07))
  ids = timing.inputs(List.filled_by(10_000, id => u64(id)))
  (tiny_texts, odd_texts, number_texts, long_texts) = (
    timing.inputs(["read"]),
    timing.inputs(["größe, wide = high, a_flag_whose_name_is_much_longer_than_most_are"]),
    timing.inputs(["0x100|wide=77|-4|apart=3"]),
    timing.inputs([traffic.expressions.join("|")]),
  )

  (to_declare_tiny, to_declare_large) =
    (timing.inputs([many_rules(0)[..1].list()]), timing.inputs([many_names(10_000)]))
  var out = ""
  report = timing.run((edit bench) => {
    bench.time("fold 2 to 6", stacks, ((at, depth)) => Override.fold(traffic.pool[at..at + depth]))
    bench.time("allows", allowed, word => schema.allows(word))
    bench.time("allows, rejecting", rejected, word => schema.allows(word))
    bench.time("check, explaining", rejected, word => {
      schema.check(word) catch violation { return violation.found }
      ""
    })

    bench.time("parse", expressions, text => schema.parse(text))
    bench.time("parse a printed word", printed, text => schema.parse(text))
    bench.time("format", allowed, word => schema.format(word))
    bench.time("format_to", allowed, word => {
      out.clear()
      schema.format_to(edit out, word)
      out.size
    })

    bench.time("format_override", changes, change => schema.format_override(change))
    bench.time("change_between", allowed, word => schema.change_between(traffic.defaults[0], word))
    bench.time("trace 2 to 6", stacks, ((at, depth)) => {
      schema.trace(traffic.defaults[0], layers[at..at + depth])
    })

    bench.time("declare", to_declare, list => Schema(list).allows(0))

    bench.time("tiny: fold 2", twos, depth => Override.fold(traffic.pool[..depth]))
    bench.time("tiny: parse", tiny_texts, text => tiny.parse(text))
    bench.time("tiny: format", ones, word => tiny.format(word))
    bench.time("tiny: declare", to_declare_tiny, list => Schema(list).allows(0))

    bench.time("unusual: fold 1,000", twos, half => Override.fold(traffic.pool[..500 * half]))
    bench.time("unusual: allows, 1,024 rules", kept_words, word => strict.allows(word))
    bench.time("unusual: allows, half by alias", alias_words, word => by_alias.allows(word))
    bench.time("unusual: parse odd names", odd_texts, text => odd.parse(text))
    bench.time("unusual: parse numbers", number_texts, text => odd.parse(text))
    bench.time("unusual: parse 9,000 terms", long_texts, text => schema.parse(text))
    bench.time("unusual: parse 15 narrow modes", narrow_texts, text => narrow.parse(text))
    bench.time("unusual: parse 4 wide modes", wide_texts, text => wide.parse(text))
    bench.time("unusual: format 4 wide modes", wide_inputs, word => wide.format(word))
    bench.time("unusual: format odd names", odd_words, word => odd.format(word))
    bench.time("unusual: format 64 flags", ones, one => strict.format(0 -% one))
    bench.time("unusual: format, 10,000 aliases", ids, word => large.format(word))
    bench.time("unusual: declare 20,000 names", to_declare_large, list => Schema(list).allows(0))
  })

  Console.print(report.text())
}
