# Reviews

## 2027-01-07, at 547748e

### What was tried
- 3,500 random runs, each compared line by line with a separate model in exact fractions. The tables
  had 1 to 9 factions, with many ties, twins, rates of 0 and 100, and leads in the 15th decimal place.
  About half had tweaks, a quarter `--suggest`, and most `--round`. No report differed.
- Odd files: byte-order marks, each kind of line end, UTF-16, a file that's cut short or given twice,
  the two files swapped, a pipe, a folder, and the report piped back in. Odd numbers, names that look
  alike or look like the report's own words, the edges of each option, and a full or closed output.
- Size: 90 factions (under 3 s), 500 tweaks (2 s, 86 MB), and `--suggest` on 40 factions (64 s). The
  times in README.md hold.

### Bugs
One, and it's minor. No report was wrong.

1. **The smallest `--step` with a large `--limit` panics.**
   - Input: `balance examples/matchups.csv --suggest --step 0.000000000000001 --limit 100`. Each number
     is allowed by itself. `--limit 73` panics too, and `--limit 72` doesn't.
   - Right answer: exit code 2 and "--step and --limit must allow from 1 to 200 sizes", as with
     `--limit 72`. README.md allows 1 to 200 sizes, and gives 2 for a wrong command line.
   - What it did: exit code 101, with "stopped: Where at src/goals.stet:28 (not a valid Size)" and a
     stack trace.

### For the owner to decide
These follow NOTES.md, so they aren't counted as bugs, but they could mislead a designer.

1. **A suggestion may work only by an exact tie, and the report doesn't say so.** If A beats B 55% of
   the time, `--suggest` offers `B +5` at 50.0%, and ends "With B +5, experts would play: 50.0% A +
   50.0% B". But every mix is then an equilibrium, even 100% A, and if the true rate is 55.1%, B gets
   nothing. The first section warns "Other mixes are equilibria too", but the suggestions and the last
   mix never do. It's common: on 40 random tables of 6 factions, with whole rates from 40 to 60, 84 of
   299 suggestions left an equilibrium that doesn't play the faction at all. Should these be marked?
2. **`--round` can print a blend that isn't round, though a round one would do.** This is the open
   question in NOTES.md. With `--round 10`, the table below gives "B: outclassed by 24% A + 76% C",
   with no word on why. 20% A + 80% C isn't ahead against D, but 30% A + 70% C is ahead against
   everyone. Should another round blend be looked for, or the report explain itself?

       F,A,B,C,D
       A,-,46,44,58
       B,54,-,40,46
       C,56,60,-,43
       D,42,54,57,-

3. **With `--round`, a suggestion that works can look as if it fails.** On the example table,
   `--suggest --keep --round 50` shows `Swarm +4 vs Mages` at 0%, under a heading that promises "at
   least 5%". The ticket asks for the 0%, but no line explains it, as one does for the equilibrium.

## 2027-01-07, a second review, at fc3ed7b

### What was tried
- 300 tables of 10 to 16 factions, full of ties and twins, of which 259 had several equilibria. The
  equilibrium's shares, with and without `--round`, and the lines about other mixes and breaking even
  all matched a separate solver in exact fractions.
- On the same tables, each of 2,275 suggestions was applied by hand, and gave the share in its row.
  Pasting them into a list of tweaks, or running on one core, left the report as it was. Shuffling the
  header changed no suggestion's size, nor who is outclassed. Ties in the ranking kept their order.
- Regular tables of 20 to 60 factions: all even, rings, chains, ladders, twins and Elo ratings. The
  slowest was `--suggest` on 30 even factions, at 37 s. On 20 factions with 15 decimal places, `--keep`
  or `--share 20` takes 12 to 14 s, where the defaults take 5.
- Quoted cells, also after a byte-order mark, and empty columns. Emoji, and names in other scripts.
  Numbers that would overflow 64 or 128 bits, or have thousands of digits, and the largest `--top`.
  Links, and file names that aren't UTF-8.

### Bugs
None that's new. The panic above is still there.

### For the owner to decide
These are new, and each follows the tickets or NOTES.md.

1. **With `--keep`, the report can end by recommending a pair that drives a faction out.** `--keep`
   applies to each suggestion alone, and not to pairs. In this table only A is played. With
   `--suggest --keep`, the report ends "With B +3 + B +3 vs A, experts would play: 66.7% B + 16.7% C +
   16.6% D", though the pair in second place gains as many and keeps A. The "Drops out" column does name
   A. It was rare, at 1 of 469 recommendations on random tables. Should `--keep` cover the ranking too?

       F,A,B,C,D
       A,-,53,53,54
       B,47,-,49,45
       C,47,51,-,58
       D,46,55,42,-

2. **A `*` row lets a matchup be given from both sides, which doubles the change without a word.** Say
   that A beats B 55% of the time. The rows `x,B,A,+3` and `x,A,B,-3` are refused as a repeat. But
   `x,B,*,+3` and `x,A,B,-3` are accepted as 6 points, so the report says that B comes in and A drops
   out, where 3 points would change neither. Adding is right for a designer who means "and 3 more
   against A". Should the report say when a tweak's rows overlap?
3. **The recommended change may bring a faction in with a tiny share.** The ranking counts any share,
   whatever `--share` is. With `--suggest`, this table's first row is `E +7 vs B`, "5 (+2)", with C
   coming in, and only the last line shows that C gets 0.3%. Rows further down show no shares at all.
   On random tables of 6 factions, 45 of 162 recommended mixes had a share below 1%. Should the ranking
   show each row's smallest share?

       F,A,B,C,D,E
       A,-,42,44,59,53
       B,58,-,52,48,50
       C,56,48,-,40,53
       D,41,52,60,-,57
       E,47,50,47,43,-

4. **Rates that a script works out from game counts are often refused.** For 2 wins in 3 games, Python's
   `wins / games * 100` gives 66.66666666666666 and 33.33333333333333, which "add up to
   99.99999999999999%, not 100%". Of 2,012 records of 10 to 100 games, 914 are refused like that. The
   message is true, and rule 1 asks for it. Should it, or README.md, say to round one side and take the
   other from 100?
5. **An invisible direction mark gets a name refused, and the message doesn't say that it's invisible.**
   Text that's pasted from Hebrew or Arabic often has U+200E or U+200F. `A` followed by U+200E gives "the
   name in column 2 has a line break or a control character", though a zero-width space there is ignored.
   NOTES.md says both that names match whatever their invisible characters, and that they can't hold a
   control character. Which are these marks?
