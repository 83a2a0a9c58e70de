// Times each call on a schema that uses all 64 bits, and the check with more and more rules.
import flagword { Declaration, Override, Schema }
import random { Rng }
import extra/timing

const flag_count = 48
const mode_count = 8

fn any_word(edit rng: Rng) -> u64 { (u64(rng.below(1 << 32)) << 32) | u64(rng.below(1 << 32)) }

fn declare_names() -> List<Declaration> {
  var declarations = List<Declaration>()
  for bit in 0..flag_count { declarations.push(:flag("flag{bit}", u64(1) << bit)) }
  for mode in 0..mode_count {
    mask = u64(3) << (flag_count + 2 * mode)
    declarations.push(:mode("mode{mode}", mask, [("low", 1), ("high", 2)]))
  }

  for alias in 0..12 {
    first = 4 * alias
    declarations.push(:alias("alias{alias}", "flag{first}|flag{first + 1}|flag{first + 2}"))
  }

  declarations
}

// Each rule is set off by one flag, and is kept by any word that has flags 0 to 7 and lacks 8
// to 15.
fn declare_rules(edit rng: Rng, count: Size) -> List<Declaration> {
  List.filled_by(count, _ => {
    option = "flag{16 + rng.below(flag_count - 16)}"
    match rng.below(3) {
      0 => Declaration.requires(option, "flag{rng.below(8)}")
      1 => Declaration.excludes(option, "flag{8 + rng.below(8)}")
      else => Declaration.requires_any(option, ["mode0=high", "flag{rng.below(8)}"])
    }
  })
}

fn main() {
  var rng = random.new(1)
  words = List.filled_by(4096, _ => (any_word(edit rng) & ~u64(0xffff)) | 0xff)
  declarations = [8, 64, 1024].map(count => declare_names() + declare_rules(edit rng, count))
  schemas = declarations.map(list => Schema(list))
  schema = schemas[1]

  // About eight options each, as people would write them.
  sparse = List.filled_by(4096, _ => any_word(edit rng) & any_word(edit rng) & any_word(edit rng))
  texts = sparse.map(word => schema.format(word))
  stacks = texts.map(text => schema.parse_override(text)).chunks(8).map(stack => copy stack)

  allowed = timing.inputs(words)
  rejected = timing.inputs(words.map(word => word ^ 0xffff).filter(word => not schema.allows(word)))
  (to_format, to_parse, to_fold) =
    (timing.inputs(sparse), timing.inputs(texts), timing.inputs(stacks))
  to_declare = timing.inputs([declarations[1]])
  var out = ""
  report = timing.run((edit bench) => {
    bench.time("allows, 8 rules", allowed, word => schemas[0].allows(word))
    bench.time("allows, 64 rules", allowed, word => schemas[1].allows(word))
    bench.time("allows, 1024 rules", allowed, word => schemas[2].allows(word))
    bench.time("allows, rejecting", rejected, word => schema.allows(word))
    bench.time("check, explaining", rejected, word => {
      schema.check(word) catch violation { return violation.found }
      ""
    })

    bench.time("fold 8", to_fold, stack => Override.fold(stack))
    bench.time("parse", to_parse, text => schema.parse(text))
    bench.time("format", to_format, word => schema.format(word))
    bench.time("format_to", to_format, word => {
      out.clear()
      schema.format_to(edit out, word)
      out.size
    })

    bench.time("declare, 64 rules", to_declare, list => Schema(list).allows(0))
  })

  Console.print(report.text())
}
