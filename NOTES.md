# Notes

## Rules that must always hold
1. A table whose opposing win rates don't add up to exactly 100% is refused, and no other is refused
   for its sums.
2. No faction wins more than 50% against the mix that the report calls the equilibrium, before its
   shares are rounded.
3. The shares of every printed mix total exactly 100.
4. A faction is called outclassed only beside a blend of others that, as printed, does better
   against every opponent. Every faction that has such a blend is listed.
5. A faction is worth playing exactly when some equilibrium uses it, however small its share. Breaking
   even against an equilibrium isn't enough.
6. A tweak or a pair that leaves more factions worth playing is never ranked below one that leaves
   fewer, and none is left out without a word.
7. Every suggestion works: applied alone, it gives its faction at least the target, and with `--keep`
   drives nobody out.
8. No smaller allowed change of the same kind works, and `none` appears only when no allowed change of
   that kind works.
9. Every suggestion is ranked exactly once, and is paired like any other tweak.
10. `--round` never changes who is worth playing, which changes are suggested, or the order of the
    ranking.
11. A suggestion is marked exactly when some equilibrium of its changed table gives its faction less
    than the target.
12. With `--keep`, the mix that ends the report plays every faction that was worth playing.
13. Options that break their rules exit with 2, and never crash it.

## Other rules
These are the ones that neither SPEC.md nor README.md gives.

### The files
- Names match whatever their case, the kind or number of spaces between their words, and any invisible
  characters. A name can't be blank or hold a control character, and a faction can't be called `*`.
- Spaces around a cell, rows of empty cells and the table's first cell are ignored.
- A number may end in `%` or have an exponent, as in `5e1`. One with a digit other than 0 after its
  15th decimal place is refused, not rounded.
- Every matchup that doesn't add up is reported at once. Other mistakes are reported one at a time.
- A tweak is refused if it names a matchup twice, from either side, has two `*` rows for a faction, or
  takes a rate outside 0 to 100.

### The answers
- The most even equilibrium is the one whose smallest share is as large as it can be, then its next
  smallest, and so on.
- A tie isn't "better", so a blend that only equals a faction against one opponent doesn't outclass it.
- The effects of two tweaks are added. The file can't say that two interact.
- Suggestions are ranked as if they were listed after the designer's tweaks.

### The printed report
- A mix is rounded once, from its exact shares, and by the same method with or without `--round`.
  Without it, an equilibrium's shares have one decimal place, or more if a played faction would show as
  0, and a blend's have as few as keep it ahead.
- The equilibrium's rows go by the exact shares, and its lines about 0% are in the header's order. The
  rates below a blend are those of the shares that are printed.
- In the ranking and the Change column, a name that could be misread is in quotes: a tweak such as
  `"A + B"`, a faction such as `"Orcs, Wild"`, `"-"`, and any that begins with a quote. A tweak that's
  called `none` has no quotes, so only the share beside it shows that it works.
