// How the real main reads its files and exits. The tests of each option are in end_to_end/.
import server/scenarios { CommandResult, run_command, start_command, write_file }
import ./end_to_end/helpers { expect_report, run_on, with_tool }
import ./end_to_end/tables { example_matchups }

test "a table that doesn't add up is refused, and no report is printed" with scenarios {
  with_tool(() => {
    write_file("bad.csv", ",A,B\nA,,55\nB,44,40\n")
    expect run_command("bad.csv") == CommandResult {
      exit_code: 1,
      stderr: "balance: bad.csv: A against B (55%) and B against A (44%) add up to 99%, not 100%\n"
        + "balance: bad.csv: B against itself must be 50%, but is 40%\n",
    }
  })
}

test "rates that were each worked out from game counts may be refused for their sum"
    with scenarios {
  with_tool(() => {
    table = """
      Faction,Elves,Orcs
      Elves,-,66.66666666666666
      Orcs,33.33333333333333,-
      """
    result = run_on(table, "")
    expect result.exit_code == 1 and result.stdout == ""
    expect result.stderr.contains("add up to 99.99999999999999%")
  })
}

test "a missing file or a wrong command line exits with 2" with scenarios {
  with_tool(() => {
    expect run_command("gone.csv")
      == CommandResult { exit_code: 2, stderr: "balance: \"gone.csv\": no such file or folder\n" }
    expect run_command("").exit_code == 2
  })
}

test "both files may be as a spreadsheet exports them, and names that need quotes get them"
    with scenarios {
  with_tool(() => {
    table = "\u{feff}Faction,Elves,Orcs,\"Dwarves, Deep\"\r\n"
      + "orcs,51%,,60%\r\n"
      + "\"DWARVES, DEEP\", 60 ,4e1,-\r\n"
      + "Elves,50,49,40\r\n"
      + ",,,\r\n"
    write_file("tweaks.csv", "Tweak,Faction,Opponent,Change\r\nBows + arrows,elves,ORCS,+3%\r\n")
    report = """
      EQUILIBRIUM

      Worth playing: 1 of 3 factions.

      Faction         Share  Wins against the mix
      Orcs           100.0%                 50.0%
      Elves            0.0%                 49.0%
      Dwarves, Deep    0.0%                 40.0%
      Total          100.0%

      Shares are rounded. Win rates are against the exact mix, and are rounded down.

      OUTCLASSED

      Elves: outclassed by 100% Orcs.

      Against        Elves  The blend
      Elves          50%    51%
      Orcs           49%    50%
      Dwarves, Deep  40%    60%

      TWEAKS

      Rank  Tweaks           Worth playing  Points moved  Comes in                Drops out
         1  "Bows + arrows"         3 (+2)             3  Elves, "Dwarves, Deep"  -  <--

      With "Bows + arrows", experts would play:  <--
      45.5% Elves + 45.4% Orcs + 9.1% Dwarves, Deep

      """
    expect_report(table, "tweaks.csv", report)
  })
}

test "direction marks in names and numbers are ignored, and never printed" with scenarios {
  with_tool(() => {
    table = """
      F,Elves\u{200e},\u{202b}Orcs\u{202c},Dwarves
      \u{200f}Elves,-,49,40
      Orcs,51,-,60\u{61c}
      \u{2067}Dwarves\u{2069},60,40,-
      """
    tweaks = """
      tweak,faction,opponent,change
      Blunter \u{200f}axes,Orcs\u{200f},Elves,\u{200e}-3
      """
    write_file("tweaks.csv", tweaks)
    report = """
      EQUILIBRIUM

      Worth playing: 1 of 3 factions.

      Faction   Share  Wins against the mix
      Orcs     100.0%                 50.0%  <--
      Elves      0.0%                 49.0%
      Dwarves    0.0%                 40.0%
      Total    100.0%

      Shares are rounded. Win rates are against the exact mix, and are rounded down.

      OUTCLASSED

      Elves: outclassed by 100% Orcs.

      Against  Elves  The blend
      Elves    50%    51%
      Orcs     49%    50%
      Dwarves  40%    60%

      TWEAKS

      Rank  Tweaks        Worth playing  Points moved  Comes in        Drops out
         1  Blunter axes         3 (+2)             3  Elves, Dwarves  -  <--

      With Blunter axes, experts would play:
      45.5% Elves + 45.4% Orcs + 9.1% Dwarves

      """
    expect_report(table, "tweaks.csv", report)
  })
}

test "a reader that goes away, as head does, ends the tool with 141" with scenarios {
  with_tool(() => {
    write_file("matchups.csv", example_matchups)
    process = start_command("matchups.csv")
    process.close_output()
    expect process.wait_for_exit(1m) == 141
  })
}
