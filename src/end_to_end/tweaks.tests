// A list of tweaks, its ranking and --top.
import server/scenarios { CommandResult, run_command, write_file }
import ./helpers { expect_report, opening, run_on, with_tool }
import ./tables { a_beats_b, example_matchups, example_tweaks }

test "ranks the example's tweaks, and shows the best one's mix" with scenarios {
  with_tool(() => {
    write_file("tweaks.csv", example_tweaks)
    result = run_on(example_matchups, "tweaks.csv --top 3")
    expect result.exit_code == 0
    expect result.stdout.cut_text("\nTWEAKS\n\n").1 == """
      Rank  Tweaks                              Worth playing  Points moved  Comes in        Drops out
         1  Cheaper caravans + Costlier horses         5 (+2)            40  Swarm, Traders  -
         2  Golem wards                                3 (+0)             9  -               -
         3  Faster hatching                            3 (+0)            10  Swarm           Raiders

      These are the first 3 of 10.

      With Cheaper caravans + Costlier horses, experts would play:
      26.9% Knights + 15.4% Raiders + 11.5% Mages + 23.1% Swarm + 23.1% Traders

      """
  })
}

test "--top needs something to rank, and at least one row" with scenarios {
  with_tool(() => {
    write_file("tweaks.csv", example_tweaks)
    expect run_on(example_matchups, "--top 3").exit_code == 2
    expect run_on(example_matchups, "tweaks.csv --top 0").exit_code == 2
  })
}

test "the mix that ends the ranking says so if it isn't the only equilibrium" with scenarios {
  with_tool(() => {
    tweaks = """
      tweak,faction,opponent,change
      Sharper axes,B,A,+5
      """
    write_file("tweaks.csv", tweaks)
    sections = """
      TWEAKS

      Rank  Tweaks        Worth playing  Points moved  Comes in  Drops out
         1  Sharper axes         2 (+1)             5  B         -

      With Sharper axes, experts would play:
      50.0% A + 50.0% B
      Other mixes are equilibria too. This is the most even one.  <--

      """
    expect_report(a_beats_b, "tweaks.csv", opening(a_beats_b) + sections)
  })
}

test "a mistake in the tweaks is refused before anything is printed" with scenarios {
  with_tool(() => {
    write_file("matchups.csv", example_matchups)
    write_file("tweaks.csv", "tweak,faction,opponent,change\nOops,Elves,*,1\n")
    expect run_command("matchups.csv tweaks.csv") == CommandResult {
      exit_code: 1,
      stderr: "balance: tweaks.csv: line 2: Elves isn't in the matchup table\n",
    }
  })
}
