// --round, alone and with the other options.
import server/scenarios { write_file }
import ./helpers { expect_report, run_on, with_tool }
import ./tables { a_beats_b, even_cycle, example_matchups, example_tweaks, four_factions }

test "--round takes only its eight numbers, written as in the tables" with scenarios {
  with_tool(() => {
    for number in ["1", "2", "4", "5", "10", "20", "25", "50", "5.0", "+2.5e1", "' 10 % '"] {
      result = run_on(a_beats_b, "--round {number}")
      expect result.exit_code == 0 and result.stdout.contains("\nTotal     100%\n")
    }

    for number in ["3", "2.5", "0", "-5", "100", "0.5", "5.000000000000001", "1e9", "five", "''"] {
      result = run_on(a_beats_b, "--round {number}")
      expect result.exit_code == 2 and result.stdout == ""
      expect result.stderr.contains("--round")
    }
  })
}

test "--round applies to the equilibrium, the blends and the best tweak's mix" with scenarios {
  with_tool(() => {
    write_file("tweaks.csv", example_tweaks)
    report = """
      EQUILIBRIUM

      Worth playing: 3 of 6 factions.

      Faction  Share  Wins against the mix
      Knights    40%                 50.0%  <--
      Mages      35%                 50.0%  <--
      Raiders    25%                 50.0%  <--
      Swarm       0%                 48.6%
      Traders     0%                 45.0%
      Golems      0%                 44.4%
      Total     100%

      Shares are rounded. Win rates are against the exact mix, and are rounded down.

      OUTCLASSED

      Swarm: outclassed by 35% Knights + 60% Raiders + 5% Mages.  <--

      Against  Swarm  The blend
      Knights  44%    44.4%
      Raiders  49%    52.9%
      Mages    54%    54.4%
      Swarm    50%    52.5%
      Traders  55%    55.3%
      Golems   48%    50.6%

      Traders: outclassed by 35% Knights + 45% Raiders + 20% Mages.  <--

      Against  Traders  The blend
      Knights  42%      47.1%
      Raiders  46%      51.1%
      Mages    48%      52.6%
      Swarm    45%      51.75%
      Traders  50%      55%
      Golems   46%      53%

      Golems: outclassed by 100% Knights.

      Against  Golems  The blend
      Knights  45%     50%
      Raiders  53%     60%
      Mages    37%     42%
      Swarm    52%     56%
      Traders  54%     58%
      Golems   50%     55%

      TWEAKS

      Rank  Tweaks                              Worth playing  Points moved  Comes in        Drops out
         1  Cheaper caravans + Costlier horses         5 (+2)            40  Swarm, Traders  -
         2  Golem wards                                3 (+0)             9  -               -
         3  Faster hatching                            3 (+0)            10  Swarm           Raiders

      These are the first 3 of 10.

      With Cheaper caravans + Costlier horses, experts would play:
      25% Knights + 15% Raiders + 10% Mages + 25% Swarm + 25% Traders  <--

      """
    expect_report(example_matchups, "tweaks.csv --top 3 --round 5", report)
  })
}

test "--round applies to the suggestions' shares" with scenarios {
  with_tool(() => {
    table = """
      Faction,Elves,Orcs,Dwarves,Goblins
      Elves,50,59,45,54
      Orcs,41,50,56,47
      Dwarves,55,44,50,52
      Goblins,46,53,48,50
      """
    report = """
      EQUILIBRIUM

      Worth playing: 3 of 4 factions.

      Faction  Share  Wins against the mix
      Dwarves    40%                 50.0%
      Elves      40%                 50.0%
      Orcs       20%                 50.0%
      Goblins     0%                 48.6%
      Total     100%

      Shares are rounded. Win rates are against the exact mix, and are rounded down.

      OUTCLASSED

      Goblins: outclassed by 60% Elves + 40% Orcs.

      Against  Goblins  The blend
      Elves    46%      46.4%
      Orcs     53%      55.4%
      Dwarves  48%      49.4%
      Goblins  50%      51.2%

      SUGGESTIONS

      The smallest changes that give a faction at least 5%, in steps of 2 up to 10:

      Faction  Kind     Change                 Share
      Goblins  buff     Goblins +2               60%  <--
      Goblins  nerf     Elves -4                 60%  <--
      Goblins  matchup  Goblins +4 vs Dwarves    40%  <--

      TWEAKS

      Rank  Tweaks                 Worth playing  Points moved  Comes in  Drops out
         1  Goblins +4 vs Dwarves         3 (+0)             4  Goblins   Orcs
         2  Elves -4                      3 (+0)            12  Goblins   Elves

      These are the first 2 of 6.

      No tweak or pair widens the set of factions worth playing.

      """
    expect_report(table, "--suggest --step 2 --top 2 --round 20", report)
  })
}

test "with --round, a tie for the spare step goes to the earlier faction" with scenarios {
  with_tool(() => {
    report = """
      EQUILIBRIUM

      Worth playing: 3 of 3 factions.

      Faction  Share  Wins against the mix
      Elves      40%                 50.0%  <--
      Orcs       30%                 50.0%
      Dwarves    30%                 50.0%
      Total     100%

      Shares are rounded. Win rates are against the exact mix, and are rounded down.

      OUTCLASSED

      No faction is outclassed by a blend of the others.

      """
    expect_report(even_cycle, "--round 10%", report)
  })
}

test "--round starts from the exact shares, and not from those with one place" with scenarios {
  with_tool(() => {
    table = """
      Faction,Elves,Orcs,Dwarves
      Elves,50,80,44.984
      Orcs,20,50,54.984
      Dwarves,55.016,45.016,50
      """
    report = """
      EQUILIBRIUM

      Worth playing: 3 of 3 factions.

      Faction  Share  Wins against the mix
      Dwarves    75%                 50.0%
      Orcs       15%                 50.0%  <--
      Elves      10%                 50.0%  <--
      Total     100%

      Shares are rounded. Win rates are against the exact mix, and are rounded down.

      OUTCLASSED

      No faction is outclassed by a blend of the others.

      """
    expect_report(table, "--round 5", report)
  })
}

test "a faction that's worth playing may round to 0%, and the report says so" with scenarios {
  with_tool(() => {
    table = """
      Faction,Elves,Orcs,Dwarves
      Elves,50,50.5,40
      Orcs,49.5,50,60
      Dwarves,60,40,50
      """
    report = """
      EQUILIBRIUM

      Worth playing: 3 of 3 factions.

      Faction  Share  Wins against the mix
      Elves      50%                 50.0%
      Orcs       50%                 50.0%
      Dwarves     0%                 50.0%
      Total     100%

      Shares are rounded. Win rates are against the exact mix, and are rounded down.
      Dwarves is worth playing, but its share rounds to 0%.  <--

      OUTCLASSED

      No faction is outclassed by a blend of the others.

      """
    expect_report(table, "--round 10", report)
  })
}

test "a faction that rounds to 0% stays in the best tweak's mix" with scenarios {
  with_tool(() => {
    table = """
      Faction,Elves,Orcs,Dwarves
      Elves,50,49,40
      Orcs,51,50,60
      Dwarves,60,40,50
      """
    tweaks = """
      tweak,faction,opponent,change
      Longer bows,Elves,Orcs,1.5
      """
    write_file("tweaks.csv", tweaks)
    report = """
      EQUILIBRIUM

      Worth playing: 1 of 3 factions.

      Faction  Share  Wins against the mix
      Orcs      100%                 50.0%
      Elves       0%                 49.0%
      Dwarves     0%                 40.0%
      Total     100%

      Shares are rounded. Win rates are against the exact mix, and are rounded down.

      OUTCLASSED

      Elves: outclassed by 100% Orcs.

      Against  Elves  The blend
      Elves    50%    51%
      Orcs     49%    50%
      Dwarves  40%    60%

      TWEAKS

      Rank  Tweaks       Worth playing  Points moved  Comes in        Drops out
         1  Longer bows         3 (+2)           1.5  Elves, Dwarves  -

      With Longer bows, experts would play:
      50% Elves + 50% Orcs + 0% Dwarves  <--

      """
    expect_report(table, "tweaks.csv --round 10", report)
  })
}

test "the report says why a suggestion that works shows 0%" with scenarios {
  with_tool(() => {
    report = """
      EQUILIBRIUM

      Worth playing: 3 of 4 factions.

      Faction  Share  Wins against the mix
      Knights    50%                 50.0%
      Mages      50%                 50.0%
      Raiders     0%                 50.0%
      Swarm       0%                 48.6%
      Total     100%

      Shares are rounded. Win rates are against the exact mix, and are rounded down.
      Raiders is worth playing, but its share rounds to 0%.

      OUTCLASSED

      Swarm: outclassed by 23% Knights + 60% Raiders + 17% Mages.

      Against  Swarm  The blend
      Knights  44%    45.36%
      Raiders  49%    50.26%
      Mages    54%    55.36%
      Swarm    50%    51.3%

      SUGGESTIONS

      The smallest changes that give a faction at least 5% and drive nobody out, in steps of 0.5 up to 10:

      Faction  Kind     Change             Share
      Swarm    buff     none                   -
      Swarm    nerf     none                   -
      Swarm    matchup  Swarm +4 vs Mages     0%  *  <--

      * Another equilibrium gives the faction less than 5%.
      Shares are rounded. Before rounding, each is at least 5%.  <--

      TWEAKS

      Rank  Tweaks             Worth playing  Points moved  Comes in  Drops out
         1  Swarm +4 vs Mages         4 (+1)             4  Swarm     -

      With Swarm +4 vs Mages, experts would play:
      50% Knights + 0% Raiders + 50% Mages + 0% Swarm
      Other mixes are equilibria too. This is the most even one.

      """
    expect_report(four_factions, "--suggest --keep --top 2 --round 50", report)
  })
}

test "a blend keeps finer shares if round ones would cost it its lead" with scenarios {
  with_tool(() => {
    table = """
      F,A,B,C,D
      A,-,46,44,58
      B,54,-,40,46
      C,56,60,-,43
      D,42,54,57,-
      """
    report = """
      EQUILIBRIUM

      Worth playing: 3 of 4 factions.

      Faction  Share  Wins against the mix
      C          40%                 50.0%
      A          30%                 50.0%
      D          30%                 50.0%
      B           0%                 46.3%
      Total     100%

      Shares are rounded. Win rates are against the exact mix, and are rounded down.

      OUTCLASSED

      B: outclassed by 24% A + 76% C.  <--

      Against  B    The blend
      A        54%  54.56%
      B        50%  56.64%
      C        40%  48.56%
      D        46%  46.6%

      """
    expect_report(table, "--round 10", report)
  })
}
