import ../equilibrium
import ../samples { Edge, SearchableCount, game_of, read_game, read_tweaks }

fn section_of(rows: Str, top: Int? = none) -> Text {
  game = read_game(",A,B\nA,,50\nB,50,\n")
  listed = read_tweaks(game, rows)
  before = equilibrium.solve(game.matchups).mix
  text(game, before, listed, ranking.rank(game.matchups, listed), top, false, none)
}

test "says which pairs aren't ranked, and when nothing helps" {
  expect section_of("Big,A,B,30\nSmall,B,*,-20.5") == """
    TWEAKS

    Rank  Tweaks  Worth playing  Points moved  Comes in  Drops out
       1  Small          1 (-1)          20.5  -         B
       2  Big            1 (-1)            30  -         B

    Not ranked, since no such win rate exists:
    With Big + Small, A would win 100.5% against B.

    No tweak or pair widens the set of factions worth playing.

    """
  expect section_of("") == "TWEAKS\n\nNo tweaks are listed.\n"
}

test "with --top, a pair that isn't ranked is still named" {
  expect section_of("Big,A,B,30\nSmall,B,*,-20.5", top: 1).lines()[2..] == [
    "Rank  Tweaks  Worth playing  Points moved  Comes in  Drops out",
    "   1  Small          1 (-1)          20.5  -         B",
    "",
    "These are the first 1 of 2.",
    "",
    "Not ranked, since no such win rate exists:",
    "With Big + Small, A would win 100.5% against B.",
    "",
    "No tweak or pair widens the set of factions worth playing.",
  ]
}

test "the last mix has a warning just when a plain search finds two equilibria" (
  size: SearchableCount,
  edges: [Edge; 21],
) {
  // The first faction beats all the others until the tweak, which leads to the drawn table.
  after = samples.tied_matchups(size, edges)
  lead = tweaks.Effect { faction: 0, opponent: none, change: 20 }
  game = game_of(tweaks.apply(after, [lead]))
  listed = [Tweak { name: "Nerf", effects: [tweaks.Effect { ..lead, change: -20 }] }]
  before = equilibrium.solve(game.matchups).mix
  text = text(game, before, listed, ranking.rank(game.matchups, listed), none, false, none)

  found = samples.coarse_equilibria(after).map(deal => samples.ratio(samples.mix_of(deal)))
  expect text.ends_with("\nOther mixes are equilibria too. This is the most even one.\n")
    == (Set.of(found).size > 1)
}

// The tweak file refuses such a tweak, but the report doesn't count on that.
test "a tweak is named even if nothing at all can be ranked" {
  game = read_game(",A,B\nA,,50\nB,50,\n")
  effect = tweaks.Effect { faction: 0, opponent: 1, change: 51 }
  listed = [Tweak { name: "Huge", effects: [effect] }]
  before = equilibrium.solve(game.matchups).mix
  expect text(game, before, listed, ranking.rank(game.matchups, listed), none, false, none)
    .contains("With Huge, A would win 101% against B.")
}

test "a tweak that's named like a pair can be told from that pair" {
  expect section_of("Up,A,B,1\nOn,A,B,2\nUp + On,A,B,4").lines()[3..9] == [
    `   1  Up                     1 (-1)             1  -         B`,
    `   2  On                     1 (-1)             2  -         B`,
    `   3  "Up + On"              1 (-1)             4  -         B`,
    `   4  Up + On                1 (-1)             3  -         B`,
    `   5  Up + "Up + On"         1 (-1)             5  -         B`,
    `   6  On + "Up + On"         1 (-1)             6  -         B`,
  ]
}
