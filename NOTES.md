# Notes

## Open questions
None.

## Rules that must always hold
1. A word or an override that I print and parse back has the same bits, including bits with no name. An
   override has the same clear mask and the same set mask.
2. A folded override does exactly what its parts would do in order.
3. An override leaves alone every bit that it doesn't mention.
4. A word that breaks one of my rules never passes the check, and every rejection names a rule that I
   declared and that the word really breaks.
5. A word is printed with the broadest aliases that fit it, and never with one that doesn't fit.
6. An accepted `-alias` clears exactly the bits that the alias decides, and always at least one.
7. A bit is always put down to the last layer that decides it, or to the defaults if none does.
8. A trace lists just the rules that its final word breaks, and that word is what folding the stack
   gives.
9. An accepted short form does just what its long form, `mode=value`, does.
10. No accepted expression has two short forms that disagree about a mode.
11. A value may have the same name as a flag, a mode, an alias or another mode's value. That never
    changes what the flag, mode, alias or long form means, and gets my declarations refused only where
    an alias or a rule uses the name by itself. There it never means a flag or an alias that's declared
    later.

## Other rules
### Declaring
- Names are case-sensitive. A name can't start with `+` or `-`, or contain `|`, `,`, `=`, an ASCII
  space or an ASCII control character.
- A name may look like a number, unless it would be read as one. So `0644` and
  `18446744073709551616` can name any bits, but a mode's value can't be named `9600`.
- Flags and modes can't share a bit. They and the aliases can't share a name.
- An alias isn't declared yet in its own expression. So one that has a value's name needs the long form
  there.
- A rule's option has to decide at least one bit, and `requires_any` needs at least one alternative. An
  option with several terms is refused for that, even if its short forms clash.
- Rules that contradict each other are accepted, and reject the words that break them.
- Of several bad declarations, the first bad flag or mode is reported, or else the first bad alias, or
  else the first bad rule. Of several bad terms in one, the first is reported.

### Parsing and checking
- A blank expression is 0, or no change. An empty term, as in `read||write`, is refused.
- A decimal with a leading zero, such as `0644`, is refused unless it's a declared name, since it
  might be meant as octal.
- A name that values of several modes have is refused with the advice to write the long form. With a
  minus sign it gets no advice, since there's no one mode to reset.
- `-alias` goes by what the alias does in the end, and not by its terms. So it's accepted for
  `-create|create`, and for numbers that give a whole mode a value other than 0.
- A bit or a mode value with no name passes the check, unless a rule says otherwise.

### Printing
- An alias's breadth is the number of bits that it decides, on or off. Of two that are as broad, the
  one declared first is printed first.
- An alias that fits is left out just when it decides no bit that those printed before it don't. So
  printed aliases may overlap, as in `bc|ab|cd`, an alias for a single flag is printed in place of that
  flag, and one that decides no bit is never printed.
- After a word's aliases come flags and modes from the lowest bit up, and then unnamed bits as one hex
  number. A word's mode at 0 is printed only if 0 has a name.
- A mode with gaps is placed by its lowest bit that no printed alias decides. In a word, unless its 0
  has a name, only set bits count, so its place can vary with its value.
- Of two names for one value, the first is printed, even if only the second has a short form.
- An alias fits an override that decides all of the alias's bits, and in the same way. `-alias` is never
  printed.
- After an override's aliases comes each flag, and each mode that it decides in full, that has a bit
  still unsaid. They go by their lowest such bit. A cleared flag is `-flag`, and a mode gets its
  value's name or else its decimal number, also at 0.
- An override ends with the bits still unsaid, including those of a mode that it decides only in part:
  one hex number for those set, and then one with a minus sign for those cleared. Either is left out
  if it's empty.
- A word or an override with nothing to say prints as `0`.

### Explaining and blaming
- An explanation describes the whole of a mode, even if the rule looks at only part of it.
- Explanations and blame have no aliases. They have flags and modes in declared order, and then
  numbers. In blame, those include the owner's part of a mode that's split between owners.
- A label is any text, and is shown as it is. Only the position tells apart two layers with the same
  label, or the defaults from a layer that's labelled `defaults`.
