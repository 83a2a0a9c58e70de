# Reviews

## 2027-01-07, at f78cd86
**No bug was found.**

### What was tried
- A separate program added the package, and its answers were compared, to the byte, with a new
  model in Python: 418,000 answers on 6,000 made-up schemas. They covered parsing, both kinds of
  printing, changes, checks, folds, traces and every error's text. The schemas had clashing, numeric,
  non-ASCII and 300-byte names, modes with gaps or of 64 bits, up to 300 aliases with many ties, up
  to 130 rules, and bad declarations. Expressions were padded and garbled. 52 of the schemas were
  also built as constants.
- The version before the short form was compared with this one, on 1,293 schemas that it accepts. All
  are still accepted, and 58,000 parses, checks, changes and traces are the same. In bench/main.stet,
  parsing and printing take about as long as they did.
- A million terms, aliases, values, alternatives or layers, 100,000 rules, and a term of 10 MB. No
  run took over 1.5 s.
- slow/importer.sh, `stet prove deps` in an importer, and a run-time schema under `must only panic
  explicitly`. Constant schemas released under `must not panic`: an empty one, and ones with 1,000
  rules, 600 aliases, 3,000 values or clashing names.

### For the owner to decide
Each of these follows the ticket, README.md or NOTES.md, but could hurt a user.

1. **A new flag or alias silently takes over a value's short form, even in rules.** Declare the mode
   `sync` at 0x30 with `data` 1 and `full` 2, the flag `append` 0x4, the alias `safe` for `full`, and
   `:excludes("full", "append")`. Then `safe` and `full` are 0x20, and 0x24 is rejected. Now add
   `:flag("full", 0x100)` at the end. The schema is still accepted, but `safe` and `full` are 0x100,
   and **0x24 passes the check**. Saved text is affected too: without `safe`, 0x24 prints as
   `append|full`, which reads back as 0x104 once the flag is added. The long form was safe from this.
   Should a declaration that uses such a name be refused, or should there be a way to print the long
   form for saving?
2. **`read|write` means write only.** In the demo, `read|write|create` gives `write|create`, and
   `write|read` gives `read`. The ticket asks that the later value win, but this used to be refused,
   and someone who types it most likely wants `both`. Should `parse` refuse two values of one mode in
   a word?
3. **NOTES.md's rule 12 says that a shared name "never gets my declarations refused".** That holds only
   if no alias or rule uses the short form. Take the first schema in 1, and add a mode `log` with a
   value `full`: declaration 2 is refused as ambiguous. Add `:alias("full", "sync=full")` instead, and
   it's refused with "nothing has that name", though two things do. NOTES.md's other rules ask for
   both refusals, so rule 12 may just need narrowing.
4. **Forbidding a mask doesn't reserve its bits.** `:forbids("0xf0")` allows 0x10, as README.md warns.
5. **The refusal of `-write` doesn't say what to write.** It reads "only a mode that's being set can have
   a value", to someone who typed no mode and no `=`, and doesn't mention `-access`.

### What's called proved
README.md said that `change_between` is proved to decide the whole of each mode that differs. Its claim
is about the schema's own list of flags and modes, and no claim says that the list has every declared
one. In a scratch copy that left a mode at 0xff00000000000000 off the list, all 199 claims were still
proved. The change from 0 to that mode's value 1 then decided one bit of the eight, and the value
printed in hex. The committed code gets this right, and tests cover it. README.md now names the gap.
