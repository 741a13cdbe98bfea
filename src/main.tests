// These tests run the real main on a simulated machine.
import server/scenarios { CommandResult, run_command, start_command, write_file }

fn with_tool(scene: fn()) { scenarios.run(main, autostart: false, scene) }

test "a table that doesn't add up is refused, and no report is printed" with scenarios {
  with_tool(() => {
    write_file("bad.csv", ",A,B\nA,,55\nB,44,40\n")
    expect run_command("bad.csv") == CommandResult {
      exit_code: 1,
      stderr: "balance: bad.csv: A against B (55%) and B against A (44%) add up to 99%, not 100%\n"
        + "balance: bad.csv: B against itself must be 50%, but is 40%\n",
    }
  })
}

test "a missing file or a wrong command line exits with 2" with scenarios {
  with_tool(() => {
    expect run_command("gone.csv")
      == CommandResult { exit_code: 2, stderr: "balance: \"gone.csv\": no such file or folder\n" }
    expect run_command("").exit_code == 2
  })
}

test "prints the equilibrium" with scenarios {
  with_tool(() => {
    write_file("pair.csv", ",A,B\nA,,45\nB,55,\n")
    result = run_command("pair.csv")
    expect result.exit_code == 0 and result.stdout.contains("\nB        100.0%")
  })
}

const example_matchups: [u8] = embed "../examples/matchups.csv"
const example_tweaks: [u8] = embed "../examples/tweaks.csv"

test "ranks the example's tweaks, and shows the best one's mix" with scenarios {
  with_tool(() => {
    write_file("matchups.csv", example_matchups)
    write_file("tweaks.csv", example_tweaks)
    result = run_command("matchups.csv tweaks.csv --top 3")
    expect result.exit_code == 0
    expect result.stdout.cut_text("\nTWEAKS\n\n").1 == """
      Rank  Tweaks                              Worth playing  Points moved  Comes in        Drops out
         1  Cheaper caravans + Costlier horses         5 (+2)            40  Swarm, Traders  -
         2  Golem wards                                3 (+0)             9  -               -
         3  Faster hatching                            3 (+0)            10  Swarm           Raiders

      These are the first 3 of 10.

      With Cheaper caravans + Costlier horses, experts would play:
      26.9% Knights + 15.4% Raiders + 11.5% Mages + 23.1% Swarm + 23.1% Traders

      """
    expect run_command("matchups.csv --top 3").exit_code == 2
    expect run_command("matchups.csv tweaks.csv --top 0").exit_code == 2
  })
}

test "a mistake in the tweaks is refused before anything is printed" with scenarios {
  with_tool(() => {
    write_file("matchups.csv", example_matchups)
    write_file("tweaks.csv", "tweak,faction,opponent,change\nOops,Elves,*,1\n")
    expect run_command("matchups.csv tweaks.csv") == CommandResult {
      exit_code: 1,
      stderr: "balance: tweaks.csv: line 2: Elves isn't in the matchup table\n",
    }
  })
}

test "a reader that goes away, as head does, ends the tool with 141" with scenarios {
  with_tool(() => {
    write_file("matchups.csv", example_matchups)
    process = start_command("matchups.csv")
    process.close_output()
    expect process.wait_for_exit(1m) == 141
  })
}
