import ../samples { read_game }

fn section_of(table: Str, round_to: Multiple? = none) -> Text {
  game = read_game(table)
  text(game, equilibrium.solve(game.matchups), round_to)
}

test "a near miss shows below 50%, and the printed shares total 100" {
  expect section_of(",D,A,B,C\nD,,50,50,49.99\nA,50,,60,40\nB,50,40,,60\nC,50.01,60,40,\n") == """
    EQUILIBRIUM

    Worth playing: 3 of 4 factions.

    Faction   Share  Wins against the mix
    A         33.4%                 50.0%
    B         33.3%                 50.0%
    C         33.3%                 50.0%
    D          0.0%                 49.9%
    Total    100.0%

    Shares are rounded. Win rates are against the exact mix, and are rounded down.

    """
}

test "says when there are other equilibria, and why breaking even isn't enough" {
  text = section_of(",A,B,C\nA,,50,40\nB,50,,60\nC,60,40,\n")
  expect text.lines().last_items(2) == [
    "Other mixes are equilibria too. This is the most even one.",
    "C can break even against this mix, but any mix with C can be beaten.",
  ]
}

test "in round numbers, the rows keep their order, and the lines about 0% come last" {
  // A, B and C have 1, 2 and 40 of 43 games.
  expect section_of(",A,B,C\nA,,90,48\nB,10,,51\nC,52,49,\n", round_to: 50) == """
    EQUILIBRIUM

    Worth playing: 3 of 3 factions.

    Faction  Share  Wins against the mix
    C         100%                 50.0%
    B           0%                 50.0%
    A           0%                 50.0%
    Total     100%

    Shares are rounded. Win rates are against the exact mix, and are rounded down.
    A is worth playing, but its share rounds to 0%.
    B is worth playing, but its share rounds to 0%.

    """

  // A, B and C have a third each.
  ties = ",A,B,C,D\nA,,50,50,40\nB,50,,50,60\nC,50,50,,50\nD,60,40,50,\n"
  expect section_of(ties, round_to: 50).lines().last_items(3) == [
    "Other mixes are equilibria too. This is the most even one.",
    "D can break even against this mix, but any mix with D can be beaten.",
    "C is worth playing, but its share rounds to 0%.",
  ]
}
