// The report on a table alone. Other tests rely on these for the two sections that open theirs.
import server/scenarios { run_command, write_file }
import ./helpers { expect_report, with_tool }
import ./tables { a_beats_all, a_beats_b, rare_elves }

test "prints the equilibrium" with scenarios {
  with_tool(() => {
    write_file("pair.csv", ",A,B\nA,,45\nB,55,\n")
    result = run_command("pair.csv")
    expect result.exit_code == 0 and result.stdout.contains("\nB        100.0%")
  })
}

test "the loser of two factions is outclassed by the winner" with scenarios {
  with_tool(() => {
    report = """
      EQUILIBRIUM

      Worth playing: 1 of 2 factions.

      Faction   Share  Wins against the mix
      A        100.0%                 50.0%
      B          0.0%                 45.0%
      Total    100.0%

      Shares are rounded. Win rates are against the exact mix, and are rounded down.

      OUTCLASSED

      B: outclassed by 100% A.  <--

      Against  B    The blend
      A        45%  50%
      B        50%  55%

      """
    expect_report(a_beats_b, "", report)
  })
}

test "a faction that nobody plays needn't be outclassed" with scenarios {
  with_tool(() => {
    report = """
      EQUILIBRIUM

      Worth playing: 1 of 4 factions.  <--

      Faction   Share  Wins against the mix
      A        100.0%                 50.0%
      B          0.0%                 47.0%
      C          0.0%                 47.0%
      D          0.0%                 46.0%
      Total    100.0%

      Shares are rounded. Win rates are against the exact mix, and are rounded down.

      OUTCLASSED

      B: outclassed by 100% A.  <--

      Against  B    The blend
      A        47%  50%
      B        50%  53%
      C        49%  53%
      D        45%  54%

      """
    expect_report(a_beats_all, "", report)
  })
}

test "a faction with a small share is worth playing" with scenarios {
  with_tool(() => {
    report = """
      EQUILIBRIUM

      Worth playing: 3 of 3 factions.  <--

      Faction   Share  Wins against the mix
      Orcs      48.8%                 50.0%
      Dwarves   48.8%                 50.0%
      Elves      2.4%                 50.0%  <--
      Total    100.0%

      Shares are rounded. Win rates are against the exact mix, and are rounded down.

      OUTCLASSED

      No faction is outclassed by a blend of the others.

      """
    expect_report(rare_elves, "", report)
  })
}

test "a share gets a second decimal place if it would otherwise show as 0" with scenarios {
  with_tool(() => {
    table = """
      Faction,Elves,Orcs,Dwarves
      Elves,-,90,10
      Orcs,10,-,50.02
      Dwarves,90,49.98,-
      """
    report = """
      EQUILIBRIUM

      Worth playing: 3 of 3 factions.

      Faction    Share  Wins against the mix
      Orcs      49.99%                 50.0%
      Dwarves   49.99%                 50.0%
      Elves      0.02%                 50.0%  <--
      Total    100.00%

      Shares are rounded. Win rates are against the exact mix, and are rounded down.

      OUTCLASSED

      No faction is outclassed by a blend of the others.

      """
    expect_report(table, "", report)
  })
}

test "a faction that only breaks even isn't worth playing, and the report says why" with scenarios {
  with_tool(() => {
    table = """
      Faction,Elves,Orcs,Dwarves
      Elves,-,50,40
      Orcs,50,-,60
      Dwarves,60,40,-
      """
    report = """
      EQUILIBRIUM

      Worth playing: 2 of 3 factions.

      Faction   Share  Wins against the mix
      Elves     50.0%                 50.0%
      Orcs      50.0%                 50.0%
      Dwarves    0.0%                 50.0%
      Total    100.0%

      Shares are rounded. Win rates are against the exact mix, and are rounded down.
      Other mixes are equilibria too. This is the most even one.  <--
      Dwarves can break even against this mix, but any mix with Dwarves can be beaten.  <--

      OUTCLASSED

      No faction is outclassed by a blend of the others.

      """
    expect_report(table, "", report)
  })
}
