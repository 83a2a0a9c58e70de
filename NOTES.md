# Notes

## Open questions
None.

## Rules that must always hold
1. A word that I print and parse back has the same bits, including bits with no name.
2. A folded override does exactly what its parts would do in order.
3. Every rejection names a rule that I declared, and that the word really breaks.
4. A word that breaks one of my rules never passes the check.
5. An override leaves alone every bit that it doesn't mention.
6. A word is printed with the broadest aliases that fit it, and never with one that doesn't fit.
7. A minus sign before an alias is never accepted as an empty override. It clears some bit, or it's
   refused.
8. An override that I print and parse back has the same clear mask and the same set mask.
9. A bit is always put down to the last layer that decides it, or to the defaults if none does.
10. A trace lists just the rules that its final word breaks, and that word is what folding the stack
    gives.
11. A term that's accepted as a value's name does just what its long form, `mode=value`, does.
12. A value may have the same name as a flag, a mode, an alias or another mode's value. That gets my
    declarations refused only where an alias or a rule uses the name by itself, and never changes what
    the flag, mode, alias or long form means.
13. No accepted expression has two short forms that disagree about a mode.
14. In an alias or a rule, a value's name never means a flag or an alias that's declared later.
15. An accepted `-alias` clears exactly the bits that the alias decides.

## Other rules
- An alias's breadth is the number of bits that it decides, on or off. Of two that are as broad, the
  one declared first is printed first.
- An alias that fits is left out only if those printed before it decide all of its bits. So an alias
  for a single flag is printed in place of that flag.
- Printed aliases may overlap. With `rw` and `rx` declared, read, write and execute print as `rw|rx`.
  An alias stays even if later ones cover it, so `bc`, `ab` and `cd` print as `bc|ab|cd`.
- An alias that decides no bit is never printed.
- After a word's aliases come flags and modes from the lowest bit up, and then unnamed bits as one hex
  number. A word with nothing to say prints as `0`.
- A mode with gaps is placed by its lowest bit that no printed alias decides. In a word, unless its 0
  has a name, only set bits count, so its place can vary with its value.
- An explanation lists flags and modes in the order that they were declared.
- A word's mode at 0 is printed only if 0 has a name. Of two names for one value, the first is
  printed.
- A word or an override has a value's name by itself if that reads back as the value, and otherwise the
  long form with the same name. It doesn't turn to the value's other names. Explanations and blame
  always have the long form.
- An alias fits an override that decides all of the alias's bits, and in the same way. Those that fit
  are chosen and ordered as for a word. `-alias` is never printed.
- After an override's aliases comes each flag, and each mode that it decides in full, that has a bit
  still unsaid. They go by their lowest such bit. A cleared flag is `-flag`, and a mode gets its
  value's name or else its decimal number, also at 0.
- An override ends with the bits still unsaid, including those of a mode that it decides only in part:
  one hex number for those set, and then one with a minus sign for those cleared. Either is left out
  if it's empty. An override that decides nothing prints as `0`.
- A layer owns the bits that no later one decides, even where it only repeats what was there.
- Blame splits all the bits that the explanation describes. That's the whole of a mode, even if the
  rule looks at only part of it.
- Blame has one entry for each owner of any of those bits, with the defaults first and then the layers
  in order. Its text has no aliases. It has flags and modes in declared order, and then numbers, which
  include the owner's part of a mode that's split between owners.
- A label is any text, and is shown as it is. Only the position tells apart two layers with the same
  label, or the defaults from a layer that's labelled `defaults`.
- A blank expression is 0, or no change. An empty term, as in `read||write`, is refused.
- A decimal with a leading zero, such as `0644`, is refused unless it's a declared name, since it
  might be meant as octal.
- Names are case-sensitive. A name can't start with `+` or `-`, or contain `|`, `,`, `=`, an ASCII
  space or an ASCII control character.
- A name may look like a number, unless it would be read as one. So `0644` and
  `18446744073709551616` can name any bits, but a mode's value can't be named `9600`.
- Flags and modes can't share a bit. They and the aliases can't share a name.
- An alias isn't declared yet in its own expression. So one that has a value's name needs the long form
  there.
- A name that values of several modes have is refused by itself, with its own message.
- `value=1` is refused with the same message as `-mode=value`. So is `-value` if several modes have that
  name, since there's no one mode to reset.
- A rule's option such as `read|write` is refused for not being one option, and not for its clash.
- A bit or a mode value with no name passes the check, unless a rule says otherwise.
- `-alias` means the same in a rule as in an expression, so a word has it only if applying it would
  change nothing. All of what the alias turns on has to be off, and a mode is off only at 0.
- `-alias` goes by what the alias does in the end, and not by its terms. So it's accepted for
  `-create|create`, and for numbers that give a whole mode a value other than 0.
- Of several bad declarations, the first bad flag or mode is reported, or else the first bad alias, or
  else the first bad rule. Of several bad terms in one, the first is reported.
- A rule's option has to decide at least one bit, and `requires_any` needs at least one alternative.
- Rules that contradict each other are accepted, and reject the words that break them.
