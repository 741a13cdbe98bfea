// --suggest, with --share, --step and --limit. keep.tests has --keep.
import server/scenarios { CommandResult, run_command, write_file }
import ./helpers { expect_report, opening, run_on, with_tool }
import ./tables { a_beats_b, even_cycle, example_matchups, four_factions, rare_elves }

// The options

test "the search's options need --suggest, even at their defaults" with scenarios {
  with_tool(() => {
    for options in ["--share 5", "--step 0.5", "--limit 10", "--keep"] {
      result = run_on(a_beats_b, options)
      expect result.exit_code == 2 and result.stdout == ""
      expect result.stderr.contains("need --suggest")
    }
  })
}

test "a number that's out of range, or too few or too many sizes, exits with 2" with scenarios {
  with_tool(() => {
    numbers = ["0", "-1", "100.000000000000001", "5.0000000000000001", "1e9", "five", "''"]
    wrong = ["--share", "--step", "--limit"].flat_map(name => numbers.map(each => "{name} {each}"))
    for options in wrong + ["--step 10.5", "--limit 0.4", "--step 0.1 --limit 20.1", "--top 0"] {
      result = run_on(a_beats_b, "--suggest {options}")
      expect result.exit_code == 2 and result.stdout == ""
    }
  })
}

test "the smallest step with a large limit is refused for its sizes" with scenarios {
  with_tool(() => {
    for limit in [72, 73, 100] {
      expect run_on(a_beats_b, "--suggest --step 0.000000000000001 --limit {limit}")
        == CommandResult {
          exit_code: 2,
          stderr: "balance: --step and --limit must allow from 1 to 200 sizes (see --help)\n",
        }
    }
  })
}

test "the numbers are written as in the tables, and may allow 1 size or 200" with scenarios {
  with_tool(() => {
    for (options, wording) in [
      ("--share 1e2 --step +10.0", "100%, in steps of 10 up to 10:"),
      ("--share ' 2.50 % ' --limit 100%", "2.5%, in steps of 0.5 up to 100:"),
      ("--step 5e-2 --limit 10.04", "5%, in steps of 0.05 up to 10.04:"),
    ] {
      expect run_on(a_beats_b, "--suggest {options}").stdout.contains("at least {wording}\n")
    }
  })
}

// Which changes are suggested

test "suggests a change of each kind, and ranks them alone and in pairs" with scenarios {
  with_tool(() => {
    sections = """
      SUGGESTIONS

      The smallest changes that give a faction at least 5%, in steps of 0.5 up to 10:

      Faction  Kind     Change                 Share
      Swarm    buff     Swarm +1.5             44.4%  <--
      Swarm    nerf     Raiders -2.5           44.5%  <--
      Swarm    matchup  Swarm +3.5 vs Knights  55.2%  <--

      TWEAKS

      Rank  Tweaks                                Worth playing  Points moved  Comes in  Drops out
         1  Swarm +3.5 vs Knights                        3 (+0)           3.5  Swarm     Raiders
         2  Swarm +1.5                                   3 (+0)           4.5  Swarm     Raiders
         3  Raiders -2.5                                 3 (+0)           7.5  Swarm     Raiders
         4  Swarm +1.5 + Swarm +3.5 vs Knights           3 (+0)             8  Swarm     Raiders
         5  Raiders -2.5 + Swarm +3.5 vs Knights         3 (+0)            11  Swarm     Raiders
         6  Swarm +1.5 + Raiders -2.5                    3 (+0)            12  Swarm     Raiders

      No tweak or pair widens the set of factions worth playing.

      """
    expect_report(four_factions, "--suggest", opening(four_factions) + sections)
  })
}

test "a faction that's worth playing is short if it's below the target" with scenarios {
  with_tool(() => {
    sections = """
      SUGGESTIONS

      The smallest changes that give a faction at least 5%, in steps of 0.5 up to 3.2:

      Faction  Kind     Change        Share
      Elves    buff     none              -
      Elves    nerf     Dwarves -1.5   6.1%  <--
      Elves    matchup  none              -

      TWEAKS

      Rank  Tweaks        Worth playing  Points moved  Comes in  Drops out
         1  Dwarves -1.5         3 (+0)             3  -         -

      No tweak or pair widens the set of factions worth playing.

      """
    expect_report(rare_elves, "--suggest --limit 3.2", opening(rare_elves) + sections)
  })
}

test "a change that takes a rate past 100% isn't suggested" with scenarios {
  with_tool(() => {
    table = "Faction,Elves,Orcs,Goblins\nElves,50,56,96\nOrcs,44,50,98\nGoblins,4,2,50"
    sections = """
      SUGGESTIONS

      The smallest changes that give a faction at least 5%, in steps of 2 up to 8:

      Faction  Kind     Change            Share
      Orcs     buff     none                  -  <--
      Orcs     nerf     Elves -6          50.0%  *
      Orcs     matchup  Orcs +6 vs Elves  50.0%  *
      Goblins  buff     none                  -
      Goblins  nerf     none                  -
      Goblins  matchup  none                  -

      * Another equilibrium gives the faction less than 5%.

      TWEAKS

      Rank  Tweaks                       Worth playing  Points moved  Comes in  Drops out
         1  Orcs +6 vs Elves                    2 (+1)             6  Orcs      -
         2  Elves -6                            2 (+1)            12  Orcs      -
         3  Elves -6 + Orcs +6 vs Elves         1 (+0)            18  Orcs      Elves

      With Orcs +6 vs Elves, experts would play:
      50.0% Elves + 50.0% Orcs
      Other mixes are equilibria too. This is the most even one.

      """
    expect_report(table, "--suggest --step 2 --limit 8", opening(table) + sections)
  })
}

test "when nobody is short, there's nothing to rank" with scenarios {
  with_tool(() => {
    sections = """
      SUGGESTIONS

      Every faction has at least 5%.

      TWEAKS

      No tweaks are listed.

      """
    expect_report(even_cycle, "--suggest", opening(even_cycle) + sections)
  })
}

// The lines below them

test "a suggestion is marked if another equilibrium gives its faction too little" with scenarios {
  with_tool(() => {
    table = """
      Faction,Elves,Orcs,Dwarves,Goblins
      Elves,50,49,54,44
      Orcs,51,50,48,53
      Dwarves,46,52,50,43
      Goblins,56,47,57,50
      """
    report = """
      EQUILIBRIUM

      Worth playing: 3 of 4 factions.

      Faction   Share  Wins against the mix
      Orcs      58.3%                 50.0%
      Dwarves   25.0%                 50.0%
      Goblins   16.7%                 50.0%
      Elves      0.0%                 49.4%
      Total    100.0%

      Shares are rounded. Win rates are against the exact mix, and are rounded down.

      OUTCLASSED

      Elves: outclassed by 42% Dwarves + 58% Goblins.

      Against  Elves  The blend
      Elves    50%    51.8%
      Orcs     49%    49.1%
      Dwarves  54%    54.06%
      Goblins  44%    47.06%

      SUGGESTIONS

      The smallest changes that give a faction at least 5%, in steps of 1 up to 6:

      Faction  Kind     Change            Share
      Elves    buff     Elves +1          37.5%
      Elves    nerf     Dwarves -1        14.3%
      Elves    matchup  Elves +1 vs Orcs  11.1%  *  <--

      * Another equilibrium gives the faction less than 5%.  <--

      TWEAKS

      Rank  Tweaks                       Worth playing  Points moved  Comes in  Drops out
         1  Elves +1 vs Orcs                    4 (+1)             1  Elves     -
         2  Dwarves -1                          3 (+0)             3  Elves     Goblins
         3  Elves +1 + Elves +1 vs Orcs         3 (+0)             4  Elves     Dwarves

      These are the first 3 of 6.

      With Elves +1 vs Orcs, experts would play:
      11.1% Elves + 61.1% Orcs + 16.7% Dwarves + 11.1% Goblins
      Other mixes are equilibria too. This is the most even one.

      """
    expect_report(table, "--suggest --step 1 --limit 6 --top 3", report)
  })
}

test "even without --round, the report says why a share shows below the target" with scenarios {
  with_tool(() => {
    sections = """
      SUGGESTIONS

      The smallest changes that give a faction at least 7.31%, in steps of 0.5 up to 3:

      Faction  Kind     Change      Share
      Elves    buff     none            -
      Elves    nerf     Dwarves -2   7.3%  <--
      Elves    matchup  none            -

      Shares are rounded. Before rounding, each is at least 7.31%.  <--

      TWEAKS

      Rank  Tweaks      Worth playing  Points moved  Comes in  Drops out
         1  Dwarves -2         3 (+0)             4  -         -

      No tweak or pair widens the set of factions worth playing.

      """
    expect_report(rare_elves, "--suggest --share 7.31 --limit 3", opening(rare_elves) + sections)
  })
}

// How they join the ranking

test "suggestions are paired with the designer's tweaks, and one of those can stand for one"
    with scenarios {
  with_tool(() => {
    tweaks = """
      tweak,faction,opponent,change
      Faster hatching,Swarm,*,2
      Costlier horses,Knights,*,-4
      """
    write_file("tweaks.csv", tweaks)
    sections = """
      SUGGESTIONS

      The smallest changes that give a faction at least 5%, in steps of 1 up to 10:

      Faction  Kind     Change               Share
      Swarm    buff     Faster hatching      44.5%  <--
      Swarm    nerf     Raiders -3           44.5%
      Swarm    matchup  Swarm +4 vs Knights  57.1%
      Traders  buff     Traders +5           57.2%
      Traders  nerf     none                     -
      Traders  matchup  none                     -
      Golems   buff     Golems +6            42.9%
      Golems   nerf     Knights -6           42.9%
      Golems   matchup  none                     -

      TWEAKS

      Rank  Tweaks                                 Worth playing  Points moved  Comes in       Drops out
         1  Costlier horses + Swarm +4 vs Knights         5 (+2)            24  Swarm, Golems  -  <--
         2  Swarm +4 vs Knights                           3 (+0)             4  Swarm          Raiders
         3  Faster hatching                               3 (+0)            10  Swarm          Raiders
         4  Raiders -3                                    3 (+0)            15  Swarm          Raiders

      These are the first 4 of 28.

      With Costlier horses + Swarm +4 vs Knights, experts would play:
      14.1% Knights + 25.8% Raiders + 9.6% Mages + 30.3% Swarm + 20.2% Golems

      """
    expect_report(
      example_matchups,
      "tweaks.csv --suggest --step 1 --top 4",
      opening(example_matchups) + sections,
    )
  })
}

test "suggestions that change the table alike are ranked once" with scenarios {
  with_tool(() => {
    table = "Faction,Elves,Orcs\nElves,50,55\nOrcs,45,50"
    sections = """
      SUGGESTIONS

      The smallest changes that give a faction at least 50%, in steps of 0.5 up to 10:

      Faction  Kind     Change   Share
      Orcs     buff     Orcs +5  50.0%  *
      Orcs     nerf     Orcs +5  50.0%  *
      Orcs     matchup  Orcs +5  50.0%  *

      * Another equilibrium gives the faction less than 50%.

      TWEAKS

      Rank  Tweaks   Worth playing  Points moved  Comes in  Drops out
         1  Orcs +5         2 (+1)             5  Orcs      -  <--

      With Orcs +5, experts would play:
      50.0% Elves + 50.0% Orcs
      Other mixes are equilibria too. This is the most even one.

      """
    expect_report(table, "--suggest --share 50.0%", opening(table) + sections)
  })
}

test "a suggestion that's named like a different tweak is refused, with no report" with scenarios {
  with_tool(() => {
    write_file("matchups.csv", four_factions)
    write_file("tweaks.csv", "tweak,faction,opponent,change\nSwarm +1.5,Swarm,Mages,1.5\n")
    expect run_command("matchups.csv tweaks.csv --suggest") == CommandResult {
      exit_code: 1,
      stderr: "balance: the suggestion Swarm +1.5 has the same name as a different tweak\n",
    }
  })
}
