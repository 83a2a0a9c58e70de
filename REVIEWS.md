# Reviews

## 2027-01-07, at f78cd86
**No bug was found.**

### What was tried
- A separate program added the package, and its answers were compared, to the byte, with a new
  model in Python: 418,000 answers on 6,000 made-up schemas. They covered parsing, both kinds of
  printing, changes, checks, folds, traces and every error's text. The schemas had clashing, numeric,
  non-ASCII and 300-byte names, modes with gaps or of 64 bits, up to 300 aliases with many ties, up
  to 130 rules, and bad declarations. Expressions were padded and garbled. 52 of the schemas were
  also built as constants.
- The version before the short form was compared with this one, on 1,293 schemas that it accepts. All
  are still accepted, and 58,000 parses, checks, changes and traces are the same. In bench/main.stet,
  parsing and printing take about as long as they did.
- A million terms, aliases, values, alternatives or layers, 100,000 rules, and a term of 10 MB. No
  run took over 1.5 s.
- slow/importer.sh, `stet prove deps` in an importer, and a run-time schema under `must only panic
  explicitly`. Constant schemas released under `must not panic`: an empty one, and ones with 1,000
  rules, 600 aliases, 3,000 values or clashing names.

### For the owner to decide
Each of these follows the ticket, README.md or NOTES.md, but could hurt a user.

1. **A new flag or alias silently takes over a value's short form, even in rules.** Declare the mode
   `sync` at 0x30 with `data` 1 and `full` 2, the flag `append` 0x4, the alias `safe` for `full`, and
   `:excludes("full", "append")`. Then `safe` and `full` are 0x20, and 0x24 is rejected. Now add
   `:flag("full", 0x100)` at the end. The schema is still accepted, but `safe` and `full` are 0x100,
   and **0x24 passes the check**. Saved text is affected too: without `safe`, 0x24 prints as
   `append|full`, which reads back as 0x104 once the flag is added. The long form was safe from this.
   Should a declaration that uses such a name be refused, or should there be a way to print the long
   form for saving?
2. **`read|write` means write only.** In the demo, `read|write|create` gives `write|create`, and
   `write|read` gives `read`. The ticket asks that the later value win, but this used to be refused,
   and someone who types it most likely wants `both`. Should `parse` refuse two values of one mode in
   a word?
3. **NOTES.md's rule 12 says that a shared name "never gets my declarations refused".** That holds only
   if no alias or rule uses the short form. Take the first schema in 1, and add a mode `log` with a
   value `full`: declaration 2 is refused as ambiguous. Add `:alias("full", "sync=full")` instead, and
   it's refused with "nothing has that name", though two things do. NOTES.md's other rules ask for
   both refusals, so rule 12 may just need narrowing.
4. **Forbidding a mask doesn't reserve its bits.** `:forbids("0xf0")` allows 0x10, as README.md warns.
5. **The refusal of `-write` doesn't say what to write.** It reads "only a mode that's being set can have
   a value", to someone who typed no mode and no `=`, and doesn't mention `-access`.

### What's called proved
README.md said that `change_between` is proved to decide the whole of each mode that differs. Its claim
is about the schema's own list of flags and modes, and no claim says that the list has every declared
one. In a scratch copy that left a mode at 0xff00000000000000 off the list, all 199 claims were still
proved. The change from 0 to that mode's value 1 then decided one bit of the eight, and the value
printed in hex. The committed code gets this right, and tests cover it. README.md now names the gap.

## 2027-01-07, a second review, at b9b55dd
**No bug was found.** This review looked where the first didn't.

### What was tried
- **Other builds.** One importer made up 600 schemas, and printed 91,000 lines of parses, errors, words,
  overrides, checks and traces. They were the same, to the byte, in a development build, a plain one,
  `--min`, `--no-avx512`, a release, WASI and JavaScript, and in a shorter run under valgrind. It also
  builds for ARM and RISC-V, but wasn't run there. Windows and Mac weren't tried.
- **Other languages,** through a small library with a constant schema. From C, 8 threads printed, parsed,
  checked and traced 4 million words at once, with each text right beside an unreadable page. There was
  no wrong answer and no crash, and it took under 3 MB. `allows` and `fold` work with `--freestanding`.
  Python, JavaScript and Wasm each kept bits 53 and 63 in a round trip.
- **Releases.** The package's own `stet release --scripts` passes. So does an importer that proves claims
  of its own from those of `check`, `fold` and `round_trip`, and one under `must not panic` with two
  constant schemas, kept in a list and in a record. A misspelled name in a constant stops the build, and
  the message says which.
- **A real set of flags.** Linux's termios, whose speed is a mode with a gap: 20,000 overrides matched
  plain masking with the system's constants, and read back after printing.
- **Text as people give it** to the demo: a byte order mark, CR, a newline, a no-break space, escape
  codes, bad UTF-8, `--create`, `~create` and `create=0`. Only the CR was accepted, as space, and the
  log escapes control characters.
- **Awkward shapes,** at 100,000 and a million items: values in the top bits or in a mask with gaps, names
  that differ only in the middle, a chain of aliases, terms longer than a window, `format_to` on one
  growing text, and 10,000 broken rules over 64 owners. Time grew in step with size, to about 1 s.

### For the owner to decide
Both follow README.md, but could hurt a user. The first review's five are still open.

1. **`-alias` can leave an alias in force, and change something else.** Declare termios's mode `csize` at
   0x30, with `cs5` 0 to `cs8` 3, and the alias `raw` for `-icanon|-echo|-isig|-parenb|cs8`. Then `-raw` is
   accepted and means just `cs5`. So `raw, -raw` leaves echo, line editing and signals off, and picks
   5-bit characters. Someone who knows `stty -raw` expects line editing back. An earlier ticket refused
   `-quiet` for this harm, and kept `-alias` for any alias that sets a bit. Should it also be refused
   where the alias turns a flag off?
2. **A printed word, given back as a layer, doesn't restore that word.** The demo, given
   `-close-on-exec|log`, prints "0x441 is log". Given `log`, it gives 0x80441, since a word's text needn't
   mention a flag that's off, and the defaults have that one on. `parse` does give 0x441. A program that
   saves `format(word)` and loads it with `parse_override` silently undoes what its user turned off.
   Should README.md warn of this?
