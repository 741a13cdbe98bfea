import ../equilibrium
import ../samples { Edge, SearchableCount, game_of, read_game, read_tweaks }
import ../tweaks { Effect }

fn section_of(game: Game, listed: [Tweak], top: Int? = none) -> Text {
  before = equilibrium.solve(game.matchups).mix
  assessed = assessment.assess(game.matchups, before, listed, must_keep: false)
  text(game, assessed, top, round_to: none)
}

const even_pair = ",A,B\nA,,50\nB,50,\n"

fn section_for_rows(rows: Str, top: Int? = none) -> Text {
  game = read_game(even_pair)
  section_of(game, read_tweaks(game, rows), top)
}

test "says which pairs aren't ranked, and when nothing helps" {
  expect section_for_rows("Big,A,B,30\nSmall,B,*,-20.5") == """
    TWEAKS

    Rank  Tweaks  Worth playing  Points moved  Comes in  Drops out
       1  Small          1 (-1)          20.5  -         B
       2  Big            1 (-1)            30  -         B

    Not ranked, since no such win rate exists:
    With Big + Small, A would win 100.5% against B.

    No tweak or pair widens the set of factions worth playing.

    """
  expect section_for_rows("") == "TWEAKS\n\nNo tweaks are listed.\n"
}

test "with --top, a pair that isn't ranked is still named" {
  expect section_for_rows("Big,A,B,30\nSmall,B,*,-20.5", top: 1).lines()[2..] == [
    "Rank  Tweaks  Worth playing  Points moved  Comes in  Drops out",
    "   1  Small          1 (-1)          20.5  -         B",
    "",
    "These are the first 1 of 2.",
    "",
    "Not ranked, since no such win rate exists:",
    "With Big + Small, A would win 100.5% against B.",
    "",
    "No tweak or pair widens the set of factions worth playing.",
  ]
}

test "the last mix has a warning just when a plain search finds two equilibria" (
  size: SearchableCount,
  edges: [Edge; 21],
) {
  // The first faction beats all the others until the tweak, which leads to the drawn table.
  after = samples.tied_matchups(size, edges)
  lead = Effect { faction: 0, opponent: none, change: 20 }
  game = game_of(tweaks.apply(after, [lead]))
  listed = [Tweak { name: "Nerf", effects: [Effect { ..lead, change: -20 }] }]

  found = samples.coarse_equilibria(after).map(deal => samples.ratio(samples.mix_of(deal)))
  expect section_of(game, listed)
      .ends_with("\nOther mixes are equilibria too. This is the most even one.\n")
    == (Set.of(found).size > 1)
}

// The tweak file refuses such a tweak, but the report doesn't count on that.
test "a tweak is named even if nothing at all can be ranked" {
  listed = [Tweak { name: "Huge", effects: [Effect { faction: 0, opponent: 1, change: 51 }] }]
  expect section_of(read_game(even_pair), listed).contains("With Huge, A would win 101% against B.")
}

test "a tweak that's named like a pair can be told from that pair" {
  expect section_for_rows("Up,A,B,1\nOn,A,B,2\nUp + On,A,B,4").lines()[3..9] == [
    `   1  Up                     1 (-1)             1  -         B`,
    `   2  On                     1 (-1)             2  -         B`,
    `   3  "Up + On"              1 (-1)             4  -         B`,
    `   4  Up + On                1 (-1)             3  -         B`,
    `   5  Up + "Up + On"         1 (-1)             5  -         B`,
    `   6  On + "Up + On"         1 (-1)             6  -         B`,
  ]
}
