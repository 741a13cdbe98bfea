// A list of tweaks, its ranking and --top.
import server/scenarios { CommandResult, run_command, write_file }
import ./helpers { expect_report, opening, run_on, with_tool }
import ./tables { a_beats_b, example_matchups, example_tweaks }

test "ranks the example's tweaks, and shows the best one's mix" with scenarios {
  with_tool(() => {
    write_file("tweaks.csv", example_tweaks)
    result = run_on(example_matchups, "tweaks.csv --top 3")
    expect result.exit_code == 0
    expect result.stdout.cut_text("\nTWEAKS\n\n").1 == """
      Rank  Tweaks                              Worth playing  Points moved  Comes in        Drops out
         1  Cheaper caravans + Costlier horses         5 (+2)            40  Swarm, Traders  -
         2  Golem wards                                3 (+0)             9  -               -
         3  Faster hatching                            3 (+0)            10  Swarm           Raiders

      These are the first 3 of 10.

      With Cheaper caravans + Costlier horses, experts would play:
      26.9% Knights + 15.4% Raiders + 11.5% Mages + 23.1% Swarm + 23.1% Traders

      """
  })
}

test "--top needs something to rank, and at least one row" with scenarios {
  with_tool(() => {
    write_file("tweaks.csv", example_tweaks)
    expect run_on(example_matchups, "--top 3").exit_code == 2
    expect run_on(example_matchups, "tweaks.csv --top 0").exit_code == 2
  })
}

test "--top never hides a pair that couldn't be ranked" with scenarios {
  with_tool(() => {
    table = """
      F,A,B
      A,-,50
      B,50,-
      """
    tweaks = """
      tweak,faction,opponent,change
      Longer bows,A,B,+26
      Thinner hides,B,*,-25
      """
    write_file("tweaks.csv", tweaks)
    report = """
      EQUILIBRIUM

      Worth playing: 2 of 2 factions.

      Faction   Share  Wins against the mix
      A         50.0%                 50.0%
      B         50.0%                 50.0%
      Total    100.0%

      Shares are rounded. Win rates are against the exact mix, and are rounded down.
      Other mixes are equilibria too. This is the most even one.

      OUTCLASSED

      No faction is outclassed by a blend of the others.

      TWEAKS

      Rank  Tweaks         Worth playing  Points moved  Comes in  Drops out
         1  Thinner hides         1 (-1)            25  -         B

      These are the first 1 of 2.

      Not ranked, since no such win rate exists:
      With Longer bows + Thinner hides, A would win 101% against B.  <--

      No tweak or pair widens the set of factions worth playing.

      """
    expect_report(table, "tweaks.csv --top 1", report)
  })
}

test "the mix that ends the ranking says so if it isn't the only equilibrium" with scenarios {
  with_tool(() => {
    tweaks = """
      tweak,faction,opponent,change
      Sharper axes,B,A,+5
      """
    write_file("tweaks.csv", tweaks)
    sections = """
      TWEAKS

      Rank  Tweaks        Worth playing  Points moved  Comes in  Drops out
         1  Sharper axes         2 (+1)             5  B         -

      With Sharper axes, experts would play:
      50.0% A + 50.0% B
      Other mixes are equilibria too. This is the most even one.  <--

      """
    expect_report(a_beats_b, "tweaks.csv", opening(a_beats_b) + sections)
  })
}

test "a * row adds to the tweak's other rows, even one from the other side" with scenarios {
  with_tool(() => {
    tweaks = """
      tweak,faction,opponent,change
      Rework,B,*,+3
      Rework,A,B,-3
      """
    write_file("tweaks.csv", tweaks)
    sections = """
      TWEAKS

      Rank  Tweaks  Worth playing  Points moved  Comes in  Drops out
         1  Rework         1 (+0)             6  B         A  <--

      No tweak or pair widens the set of factions worth playing.

      """
    expect_report(a_beats_b, "tweaks.csv", opening(a_beats_b) + sections)
  })
}

test "a tweak that names a matchup from both sides is refused" with scenarios {
  with_tool(() => {
    tweaks = """
      tweak,faction,opponent,change
      Rework,B,A,+3
      Rework,A,B,-3
      """
    write_file("tweaks.csv", tweaks)
    expect run_on(a_beats_b, "tweaks.csv") == CommandResult {
      exit_code: 1,
      stderr: "balance: tweaks.csv: line 3: Rework already has a change for A against B\n",
    }
  })
}

test "a mistake in the tweaks is refused before anything is printed" with scenarios {
  with_tool(() => {
    write_file("matchups.csv", example_matchups)
    write_file("tweaks.csv", "tweak,faction,opponent,change\nOops,Elves,*,1\n")
    expect run_command("matchups.csv tweaks.csv") == CommandResult {
      exit_code: 1,
      stderr: "balance: tweaks.csv: line 2: Elves isn't in the matchup table\n",
    }
  })
}
