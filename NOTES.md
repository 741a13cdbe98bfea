# Notes

## Open questions about the spec
None.

## Rules that must always hold
1. A table whose opposing win rates don't add up to exactly 100% is refused, and no other is refused
   for its sums.
2. No faction wins more than 50% against the mix that the report calls the equilibrium, before its
   shares are rounded.
3. The shares of every printed mix total exactly 100.
4. A faction is called outclassed only beside a blend of others that, as printed, does better
   against every opponent. Every faction that has such a blend is listed.
5. A faction is worth playing exactly when some equilibrium uses it.
6. A tweak or a pair that leaves more factions worth playing is never ranked below one that leaves
   fewer, and none is left out without a word.
7. Every suggestion works: applied alone, it gives its faction at least the target, and with `--keep`
   drives nobody out.
8. No smaller allowed change of the same kind works, and `none` appears only when no allowed change of
   that kind works.
9. Every suggestion is ranked exactly once, and is paired like any other tweak.
10. `--round` never changes who is worth playing, which changes are suggested, or the order of the
    ranking.
11. A suggestion is marked exactly when some equilibrium of its changed table gives its faction less
    than the target.
12. With `--keep`, the mix that ends the report plays every faction that was worth playing.
13. Options that break their rules exit with 2, and never crash it.

## Other rules
- A faction is worth playing however small its share. One that only breaks even against an
  equilibrium isn't.
- When several mixes are equilibria, the most even one is printed: its smallest share is as large as
  it can be, then its next smallest, and so on.
- A tie against one opponent isn't "better", so a blend that only equals a faction there doesn't
  outclass it.
- Tweaks are ranked by the net count, so one that brings in a faction and drives out another gains 0.
- The effects of two tweaks are added. The file can't say that two interact.
- Names match whatever their case, the kind or number of spaces between their words, and any invisible
  characters. Spaces around a cell are dropped. A name can't be blank or hold a control character, and
  a faction can't be called `*`.
- Direction marks are only dropped from the files. An option's number that has one is refused.
- The table's rows may come in any order, its first cell is ignored, and so are rows of empty cells.
- A number may end in `%` or have an exponent, as in `5e1`. One with a digit other than 0 after its
  15th decimal place is refused, not rounded.
- Every matchup that doesn't add up is reported at once. Other mistakes are reported one at a time.
- Without `--round`, an equilibrium's shares have one decimal place, or more if a played faction would
  show as 0. A blend's have as few as keep it ahead.
- A mix is rounded once, from its exact shares. Each goes down to its last digit, or to a multiple of N
  with `--round N`, and the spare steps go to those that lost the most, one each. A tie goes to the
  faction that's earlier in the header.
- With `--round`, the equilibrium's rows still go by the exact shares, and its win rates are against the
  exact mix. The lines about factions that round to 0% come last, in the header's order. The rates below
  a blend are those of the shares that are printed.
- The blend that's shown is the one whose smallest lead is greatest, before rounding. If `--round N`
  would cost it its lead, no other blend in multiples of N is looked for, and the report has no sentence
  about its finer shares.
- A tweak that names a matchup twice, from either side, or has two `*` rows for a faction, is refused.
  A `*` row adds to the tweak's other rows.
- Rates are never capped. A tweak that takes one outside 0 to 100 is refused, and a pair that does is
  listed as not ranked, even with `--top`.
- Tweaks that tie in every way keep the file's order.
- In the ranking, a name that could be misread is in quotes: a tweak such as `"A + B"`, a faction such
  as `"Orcs, Wild"`, `"-"`, and any that begins with a quote.
- A faction is short if its unrounded share of the most even equilibrium is below the target, even if
  it's worth playing, or its share is printed as the target.
- A change that would take a rate outside 0 to 100 doesn't work. Between working changes of equal size,
  the short faction's greater unrounded share wins, and then the other faction that's earlier in the
  header.
- A suggestion works or not by the most even equilibrium, so one that's marked `*` is still suggested,
  and no larger change is looked for. With `--keep`, a faction is kept if any equilibrium plays it.
- Suggestions are listed after the designer's tweaks, in the order of their rows.
- If a suggestion that's added has a name that matches another tweak's, there's no report, and the
  exit code is 1.
- The Change column quotes names as the ranking does. So a tweak that's called `none` has no quotes,
  and only the share beside it shows that it works.
