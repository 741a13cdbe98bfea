# Reviews

## 2027-01-07, at 547748e

### What was tried
- 3,500 random runs, each compared line by line with a separate model in exact fractions. The tables
  had 1 to 9 factions, with many ties, twins, rates of 0 and 100, and leads in the 15th decimal place.
  About half had tweaks, a quarter `--suggest`, and most `--round`. No report differed.
- Odd files: byte-order marks, each kind of line end, UTF-16, a file that's cut short or given twice,
  the two files swapped, a pipe, a folder, and the report piped back in. Odd numbers, names that look
  alike or look like the report's own words, the edges of each option, and a full or closed output.
- Size: 90 factions (under 3 s), 500 tweaks (2 s, 86 MB), and `--suggest` on 40 factions (64 s). The
  times in README.md hold.

### Bugs
One, and it's minor. No report was wrong.

1. **The smallest `--step` with a large `--limit` panics.**
   - Input: `balance examples/matchups.csv --suggest --step 0.000000000000001 --limit 100`. Each number
     is allowed by itself. `--limit 73` panics too, and `--limit 72` doesn't.
   - Right answer: exit code 2 and "--step and --limit must allow from 1 to 200 sizes", as with
     `--limit 72`. README.md allows 1 to 200 sizes, and gives 2 for a wrong command line.
   - What it did: exit code 101, with "stopped: Where at src/goals.stet:28 (not a valid Size)" and a
     stack trace.

### For the owner to decide
These follow NOTES.md, so they aren't counted as bugs, but they could mislead a designer.

1. **A suggestion may work only by an exact tie, and the report doesn't say so.** If A beats B 55% of
   the time, `--suggest` offers `B +5` at 50.0%, and ends "With B +5, experts would play: 50.0% A +
   50.0% B". But every mix is then an equilibrium, even 100% A, and if the true rate is 55.1%, B gets
   nothing. The first section warns "Other mixes are equilibria too", but the suggestions and the last
   mix never do. It's common: on 40 random tables of 6 factions, with whole rates from 40 to 60, 84 of
   299 suggestions left an equilibrium that doesn't play the faction at all. Should these be marked?
2. **`--round` can print a blend that isn't round, though a round one would do.** This is the open
   question in NOTES.md. With `--round 10`, the table below gives "B: outclassed by 24% A + 76% C",
   with no word on why. 20% A + 80% C isn't ahead against D, but 30% A + 70% C is ahead against
   everyone. Should another round blend be looked for, or the report explain itself?

       F,A,B,C,D
       A,-,46,44,58
       B,54,-,40,46
       C,56,60,-,43
       D,42,54,57,-

3. **With `--round`, a suggestion that works can look as if it fails.** On the example table,
   `--suggest --keep --round 50` shows `Swarm +4 vs Mages` at 0%, under a heading that promises "at
   least 5%". The ticket asks for the 0%, but no line explains it, as one does for the equilibrium.
