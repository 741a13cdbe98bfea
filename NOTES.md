# Notes

## Open questions about the spec
- **What is "worth playing"?** Taken as: experts use the faction in at least one equilibrium, however
  small its share. A faction that only breaks even against one equilibrium doesn't count.
- **Which mix is printed when several are equilibria?** The most even one: its smallest share is as
  large as it can be, then its next smallest, and so on.
- **Is a tie against one opponent "better"?** Taken as no, so a faction that a blend equals against one
  opponent and beats against the rest isn't called outclassed.
- **Does a swap "widen" the set?** Taken as no: tweaks are ranked by the net count, so one that brings
  in a neglected faction and drives out another gains 0. They could be ranked by who comes in instead.
- **How do two tweaks combine?** Their effects are added. The file can't say that two interact.

## Rules that must always hold
1. A table whose opposing win rates don't add up to exactly 100% is refused, and no other is refused
   for its sums.
2. No faction wins more than 50% against the mix that the report calls the equilibrium, before its
   shares are rounded.
3. The shares of every printed mix total exactly 100.
4. A faction is called outclassed only beside a blend of others that, as printed, does better
   against every opponent. Every faction that has such a blend is listed.
5. A faction is worth playing exactly when some equilibrium uses it.
6. A tweak or a pair that leaves more factions worth playing is never ranked below one that leaves
   fewer, and none is left out without a word.

## Other rules
- Names match whatever their case, the kind or number of spaces between their words, and any invisible
  characters. Spaces around a cell are dropped. A name can't be blank or hold a control character, and
  a faction can't be called `*`.
- The table's rows may come in any order, its first cell is ignored, and so are rows of empty cells.
- A number may end in `%` or have an exponent, as in `5e1`. One with a digit other than 0 after its
  15th decimal place is refused, not rounded.
- Every matchup that doesn't add up is reported at once. Other mistakes are reported one at a time.
- An equilibrium's shares have one decimal place, or more if a played faction would show as 0. A
  blend's have as few as keep it ahead. When rounding ties, the earlier faction gets the spare digit.
- The blend that's shown is the one whose smallest lead is greatest, before rounding.
- A tweak that names a matchup twice, from either side, or has two `*` rows for a faction, is refused.
  A `*` row adds to the tweak's other rows.
- Rates are never capped. A tweak that takes one outside 0 to 100 is refused, and a pair that does is
  listed as not ranked, even with `--top`.
- Tweaks that tie in every way keep the file's order.
- In the ranking, a name that could be misread is in quotes: a tweak such as `"A + B"`, a faction such
  as `"Orcs, Wild"`, `"-"`, and any that begins with a quote.
