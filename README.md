# flagword
This is a Stet package for libraries that take their settings as one 64-bit integer, as `open` takes its
flags. You declare once what the bits are called and which of them go together. The package then reads
and prints settings as text, such as `read|write|sync=full`. It combines changes that come from several
places, checks the result against your rules, and says which change broke a rule.

## Words that this page uses
- A **word** is the 64-bit integer that holds the settings.
- A **flag** is one named bit. A **mode** is a group of bits that holds a number, and its **values** can
  have names. An **alias** is a name for a combination.
- A **schema** is your flags, modes and aliases, with the **rules** that a word has to keep.
- An **expression** is a text such as `read|-write`, and each of its parts is a **term**.
- An **override** is a change to a word, kept as one mask to clear and one to set. It **decides** the bits
  that it sets or clears, and leaves the others alone.
- A **layer** is an override with a label that says where it came from, such as a config file. A **stack**
  of them is applied in order to a word of defaults. To **fold** a stack is to make one override of it.

## A first use
Add the package to your program with `stet add DIR local/flagword`, where DIR is this folder. This example
declares a schema, reads the defaults, applies two overrides and checks the result. The check fails, so it
then asks which layers are to blame. The comments show what it prints.

```stet
import local/flagword { Layer, Override, Schema }

// As a constant, the schema is worked out at build time, and a mistake in it stops the build.
const options = Schema([
  :flag("read", 0x1),
  :flag("write", 0x2),
  :flag("append", 0x4),
  :mode("sync", 0x30, [("data", 1), ("full", 2)]),
  :alias("rw", "read | write"),
  :requires("append", "write"),
  :excludes("full", "append"),
])

fn main() {
  defaults = options.parse("rw | data | 0x100")
  Console.print(options.format(defaults))  // rw|data|0x100

  stack = ["append, full", "-write, -sync"].map(text => options.parse_override(text))
  folded = Override.fold(stack)
  Console.print("clear {folded.clear}, set {folded.set}")  // clear 50, set 4
  Console.print(options.format_override(folded))  // -write|append|sync=0

  options.check(folded.apply(defaults)) catch violation {
    Console.print("{violation}")  // append requires write, but the word has -write|append
  }

  traced = options.trace(defaults, [
    Layer { label: "config", change: stack[0] },
    Layer { label: "user", change: stack[1] },
  ])

  // append requires write, but the word has append from config, -write from user
  for rule in traced.broken { Console.print("{rule}") }
}
```

### The demo
demo/main.stet declares the flags for opening a file, and treats each of its arguments as a layer. It
prints the folded change, that change's two masks, the final word, and each rule that the word breaks.

    $ stet build demo/main.stet -o tmp/demo
    $ tmp/demo 'write | create' log '-append, truncate'
    the change is overwrite|-append
    clear 0x402, set 0x241
    0x80241 is overwrite|close-on-exec
    $ tmp/demo log truncate
    the change is overwrite|log
    clear 0x2, set 0x641
    0x80641 is overwrite|log|close-on-exec
    rejected: append excludes truncate, but the word has append from argument 1, truncate from argument 2

## Declarations
`Schema` takes a list of these. If one is wrong, it fails with a `SchemaError` that says which, counting
from 0.

| Declaration | What it declares |
|-|-|
| `:flag(name, mask)` | One bit |
| `:mode(name, mask, values)` | A field that holds a number, and names for any of its values. The number is counted from the mask's lowest bit, and the mask may have gaps |
| `:alias(name, expression)` | A name for an expression, which can use flags, modes, values and earlier aliases |
| `:requires(a, b)` | A word that has `a` must have `b` |
| `:requires_any(a, [b, c])` | A word that has `a` must have at least one of the others |
| `:excludes(a, b)` | No word may have both |
| `:forbids(a)` | No word may have `a`, such as a mode's reserved value |

Each option in a rule is one term, and a word has it if applying that term would change nothing. For
a combination, declare an alias. A word has a number only if it has all of its bits, so `:forbids("0xf0")`
allows 0x10. To reserve each of those bits, forbid each one.

To say "no `fast` with `a`", write `:excludes("a", "fast")`, and not `:requires("a", "-fast")`. With
`fast` as `sync=data`, `-fast` resets all of `sync`, so the second also rejects `a|sync=full`.

## Expressions
Terms are separated by `|` or `,`, and apply from left to right.

| Term | What it does |
|-|-|
| `write`, `+write`, `-write` | Sets or clears a flag |
| `sync=full`, `sync=2`, `-sync` | Gives a mode a value, or resets it to 0 |
| `full`, `+full` | The short form of `sync=full`, which decides the whole mode. `-full` is refused, with the advice to write `-sync` |
| `rw`, `-rw` | Applies an alias, or clears each bit that it decides |
| `0x100`, `-0x100` | Sets or clears bits by number, which can also be written `256`, `0o400` or `0b100000000` |

A mode holds only one value, so an expression is refused if two of its short forms give one mode
different values, whatever stands between them. The error is at the later one. Long forms, aliases,
numbers and separate layers do override, so `data|full` is refused, and `data|sync=full` is `full`.

`-alias` is refused if the alias sets no bit or turns something off, since there's no knowing what to
put back. It turns something off if it clears a flag, puts a mode at 0, or clears any other bit outside
a whole mode that it turns on. With `raw` as `-icanon|-echo|cs8`, declare an alias for the way back, and
don't write `-raw`. That goes for aliases and rules too.

A `ParseError` has the first bad `term`, the byte that it's `at`, and its `problem`, which
`problem.message()` puts in words.

## Traces
`schema.trace(defaults, layers)` shows what each layer did, and never fails. A bit's owner is the last
layer that decides it, even if that only repeats what was there, or the defaults if no layer does.

| In a `Trace` | What it is |
|-|-|
| `word` | The final word |
| `shares` | For each layer, the part of its override that no later one decides |
| `broken` | A `BrokenRule` for every rule that the final word breaks, in declared order |
| `broken[i].violation` | The `Violation` that `check` would give for that rule |
| `broken[i].blame` | A `Blame` for each owner of a bit that the violation describes, with the defaults first and then the layers in order |
| `blame[j].layer`, `label`, `found` | The layer's position from 0 (none for the defaults), its label (`defaults` for the defaults), and its bits as text |

## What's proved
These hold for every list of declarations that `Schema` accepts, and for every word and expression.
They're proved of the tuned code itself, with its tables, and assume only the claims of Stet's std.

- **Round trip.** A printed word parses back, without failing, to the same bits, including bits with
  no name. `format_to` leaves alone what the text already had. A printed override parses back to the
  same clear mask and the same set mask.
- **Printing.** Every term of a printed word is true of it, so no alias is printed that doesn't fit. If
  a declared alias fits, each bit that it decides is decided by a printed term that's at least as broad,
  meaning one that decides at least as many bits.
- **Parsing.** An expression is accepted just when the grammar accepts it, and has the grammar's
  meaning. Parsing and printing always end.
- **Names.** `flag` and `-flag` set and clear the declared bit. `mode=value` and `mode=3` put the
  declared or given number in the mode's bits, and `-mode` clears them.
- **Aliases.** An alias means what its expression means in the finished schema. `-alias` is refused
  just when the alias sets no bit, or clears one outside a whole mode that it turns on. Otherwise it
  clears exactly the bits that the alias decides, and sets nothing. That it knows of every mode is
  only tested.
- **Short forms.** If nothing else has a value's name, `value` and `+value` do just what `mode=value`
  does, and `-value` is refused. If only other values share the name, all three are refused. If a
  flag, a mode or an alias has the name, it keeps its own meaning. No accepted expression has the short
  forms of two different values of one mode. If an alias or a rule uses a value's name, and a flag or
  an alias has that name too, then one that has it is declared earlier.
- **Checking.** `allows` and `check` reject a word just when it breaks a declared rule. A `Violation`
  has the position and the wording of the first declaration that it breaks. What it says the word has
  is true, and any word that has that breaks the same rule.
- **Overrides.** A folded override does to every word exactly what its parts would do in order, and an
  override leaves alone the bits that it doesn't mention.
- **The change between two words** turns the first into the second. It decides the bits that differ,
  the rest of any mode that they're in, and nothing else. That it knows of every mode is only tested.
- **Tracing.** A trace's word is what its layers make of the defaults, in order. A share has just the
  bits that its layer is the last to decide, as the layer decides them. The trace lists each declared
  rule that the word breaks, once and in order, and no other, with its position, its wording, and an
  explanation that's true and is enough to break it.
- **Blame.** Each bit that the explanation describes is in just one entry: that of the last layer to
  decide it, or of the defaults if none does. No entry is empty or has any other bit. The entries are
  in order, have their owners' positions and labels, and say only what those owners said.
- Nothing in the package can panic, short of running out of memory, so none of this rests on a check
  at run time. `allows` and `fold` never allocate.

All of this is about one schema, and not about two versions of it. That a flag or an alias at the end of
the list leaves your other aliases and rules as they were, or else is refused, is only tested.

### Where to read the claims
A claim about one call is at the top of its function, and those about several calls are in
promises/theorems.stet. The other files in promises/ define the claims' words, so read them as part of the
claims. The lemmas are all in proofs/, and you needn't read those.

| File in promises/ | What it defines |
|-|-|
| grammar.stet | What an expression means, and how a declared name has to be read |
| declarations.stet | What each declaration and a trace promise |
| printing.stet | What a printed word says (`is_text_of` and `decides`), and which bits a change between words decides (`is_widened`) |
| stacks.stet | What a stack does (`applied_in_order`), and whose each bit is (`owner_of`) |
| fields.stet | Where a mode's number goes (`spread`) |

## What's only tested
The proofs stop short of these:
- **Which declarations are accepted,** and the position and problem in a `SchemaError`. Bad ones are
  tested by examples, and good ones by made-up schemas and one with thousands of declarations. That
  includes accepting a value whose name something else has.
- **That an alias or a flag never counts as a short form,** and so still overrides a value.
- **That a mode's name by itself is refused,** also where a value has that name.
- **That a name you didn't declare is refused, and never printed.** Parsing is proved to know every
  declared name, but not to know only those.
- **That printing, `change_between` and `-alias` know of every declared flag and mode.** If they missed
  one, its bits would count as unnamed. They'd print as a number, a change could decide just part of a
  mode, and `-alias` could be refused for an alias that only turns that mode on.
- **The position, term and problem in a `ParseError`,** and the messages that errors and broken
  rules are shown with.
- **Which of the true texts is printed:** the order of aliases that are as broad, the order of flags
  and modes, that each term adds to those before it, which name a value gets, whether it has the short
  or the long form, and when a mode at 0 is shown. That goes for words, overrides, explanations and
  blame. For an override, the choice of aliases is only tested too.
- **Which bits an explanation describes** beyond those that it needs, and that `trace` and `check` word
  it alike.
- **That usual terms take the fast path.** One that misses it still gets the proved answer.

Every parse, parse error, printed word and explanation is compared, to the byte, with a plain version
in tests/plain.tests, on the benchmark's calls and on made-up schemas and garbled expressions. So are
printed overrides, changes between words and whole traces, on made-up schemas.
tests/model.tests compares words, aliases and rejections with a bit-by-bit model, which would also show
a mistake in the grammar. slow/importer.sh adds the package to a new program, and releases the example
above, and two programs under `must not panic`. test/guards.sh checks that no other guard is left to
the claims.

## Saving a word
Don't load a printed word as a layer. It needn't mention a flag that's off, or a mode at 0, so whatever
the defaults have there comes back. Either read it with `parse` and use it in place of the defaults, or
save an override:

    options.format_override(options.change_between(defaults, word))    // restores it over those defaults
    options.format_override(Override(clear: ~word, set: word))         // restores it over any

## Shared names
A value has no short form if a flag, a mode, an alias or another mode's value has the same name. The
flag, mode or alias keeps the name, and one that only values share is refused. The long form always
works. Words and overrides are printed in the short form where there is one. Explanations and blame
use the long form, so that the reader sees which mode to mend.

### Adding a name
An alias or a rule is refused if one of its terms, with or without a sign, is a name that a value shares
with a flag or an alias that isn't declared before it. But a flag or an alias that's declared earlier
keeps the name. So if you put a flag `full` above `:excludes("full", "append")`, that rule is about the
flag from then on, with no warning.

To add a flag or an alias safely, put it at the end of the list. Each alias or rule whose meaning it
would change is then refused, and you can write `sync=full` there. Any that should use the new name go
after it. Text that's outside the schema, such as a config file or a word that was printed before, isn't
checked, and `full` there gets the new meaning. If that matters, choose a name that no value has.

## Calls and their speed
The times are from bench/main.stet on one x86-64 core, with 40 flags, 6 modes, 20 aliases and 60
rules. It parses expressions of 1 to 8 terms, and prints words of about 10 options. That schema takes
about 100 KB.

| Call | What it does | Time |
|-|-|-:|
| `Schema(declarations)` | Makes a schema, or fails with a `SchemaError` | 180 µs |
| `schema.parse(text)`, `parse_override(text)` | Reads a word or an `Override`, or fails with a `ParseError`. It doesn't check the rules | 60 ns |
| `schema.format(word)`, `format_to(edit out, word)` | Prints the aliases that fit, broadest first, and then whatever they leave unsaid | 75 ns, 69 ns |
| `schema.format_override(change)` | Prints an override in the same way, with what it clears too | 45 ns for 1 to 3 terms |
| `schema.change_between(before, after)` | The override that decides each flag and unnamed bit that differs, and the whole of each mode that does | 40 ns |
| `schema.allows(word)` | Says whether the word keeps every rule | 5 ns if so, or 17 ns |
| `schema.check(word)` | Like `allows`, but fails with a `Violation` that explains the first broken rule | 50 ns to explain |
| `schema.trace(defaults, layers)` | Gives a `Trace` of a stack, testing each rule by itself | 1.7 µs for 2 to 6 |
| `Override(clear: a, set: b)`, `apply(word)`, `holds_in(word)` | Makes an override from masks, applies it, or tests whether a word already has it | |
| `Override.fold(stack)`, `a.then(b)` | Combines overrides into one, whose `clear` and `set` masks never overlap | 6 ns for 2 to 6, or 1 ns each |

bench/load.stet serves a mix of all these calls, at about 35 ns each. package.counts holds its branch
counts, which make it 3% faster. Take them again after changing the busy code:

    stet build bench/load.stet --profile --for-package -o tmp/load -- tmp/load

## Limits
A check looks up two masks for each of the word's 8 bytes and ANDs them, which tests 64 rules at once
with a 32 KB table. A rule is looked at by itself only if it's broken, or if it applies to the word
and has several alternatives whose bits each span two bytes or more.

Parsing and printing are fastest for ASCII terms of up to 32 bytes, and for modes of up to 4 bits with
no gaps, since a schema spells those out when it's declared. Parsing indexes the first 511 spellings,
apart from any that collide. Each flag, alias and value of such a mode counts as two, as with `write`
and `-write`, or `full` and `sync=full`. Spellings always collide if they have the same length and the
same first and last 8 bytes. Any other term gives the same answers, at about 25 ns each.

Under your own `must not panic`, you can use overrides and make any call on a schema. Stet only
rejects calling `Schema(declarations)` at run time. That keeps two guards, on how many fields and
spellings there are, which the claims rule out, and an importer's `must not panic` doesn't accept
that. Make the schema a `const`, as the example does, or else write `must only panic explicitly`.
