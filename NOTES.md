# Notes

## Open questions about the spec
- **What is "worth playing"?** Taken as: experts use the faction in at least one equilibrium, however
  small its share. A faction that only breaks even against one equilibrium doesn't count.
- **Which mix is printed when several are equilibria?** The most even one: its smallest share is as
  large as it can be, then its next smallest, and so on.
- **Does "every opponent" include the faction itself?** Taken as yes, so a blend has to win more than
  50% against the faction that it outclasses. A tie against any opponent isn't "better".
- **How do two tweaks combine?** Their effects are added. The file can't say that two interact.

## Rules that must always hold
1. A table whose opposing win rates don't add up to exactly 100% is refused, and no other is refused
   for its sums.
2. No faction wins more than 50% against the mix that the report calls the equilibrium, before its
   shares are rounded.
3. The shares of every printed mix total exactly 100.
4. A faction is called outclassed only beside a blend of others that, as printed, does better
   against every opponent.
5. A faction is worth playing exactly when some equilibrium uses it.
6. A tweak or a pair that leaves more factions worth playing is never ranked below one that leaves
   fewer, and none is left out without a word.
