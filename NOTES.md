# Notes

## Open questions
- **May printed aliases overlap?** They may. With `rw` and `rx` declared, read, write and execute
  print as `rw|rx` and not `rw|execute`, since `rx` is the broadest name that fits.
- **Does a check refuse a bit or a mode value that has no name?** Not unless a rule says so, since
  every rejection has to name a declared rule.

## Rules that must always hold
1. A word that I print and parse back has the same bits, including bits with no name.
2. A folded override does exactly what its parts would do in order.
3. Every rejection names a rule that I declared, and that the word really breaks.
4. A word that breaks one of my rules never passes the check.
5. An override leaves alone every bit that it doesn't mention.
6. A word is printed with the broadest aliases that fit it, and never with one that doesn't fit.
