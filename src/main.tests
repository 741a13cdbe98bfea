// These tests run the real main on a simulated machine.
import server/scenarios { CommandResult, run_command, start_command, write_file }

fn with_tool(scene: fn()) { scenarios.run(main, autostart: false, scene) }

test "a table that doesn't add up is refused, and no report is printed" with scenarios {
  with_tool(() => {
    write_file("bad.csv", ",A,B\nA,,55\nB,44,40\n")
    expect run_command("bad.csv") == CommandResult {
      exit_code: 1,
      stderr: "balance: bad.csv: A against B (55%) and B against A (44%) add up to 99%, not 100%\n"
        + "balance: bad.csv: B against itself must be 50%, but is 40%\n",
    }
  })
}

test "a missing file or a wrong command line exits with 2" with scenarios {
  with_tool(() => {
    expect run_command("gone.csv")
      == CommandResult { exit_code: 2, stderr: "balance: \"gone.csv\": no such file or folder\n" }
    expect run_command("").exit_code == 2
  })
}

test "prints the equilibrium" with scenarios {
  with_tool(() => {
    write_file("pair.csv", ",A,B\nA,,45\nB,55,\n")
    result = run_command("pair.csv")
    expect result.exit_code == 0 and result.stdout.contains("\nB        100.0%")
  })
}

const example_matchups: [u8] = embed "../examples/matchups.csv"
const example_tweaks: [u8] = embed "../examples/tweaks.csv"

test "ranks the example's tweaks, and shows the best one's mix" with scenarios {
  with_tool(() => {
    write_file("matchups.csv", example_matchups)
    write_file("tweaks.csv", example_tweaks)
    result = run_command("matchups.csv tweaks.csv --top 3")
    expect result.exit_code == 0
    expect result.stdout.cut_text("\nTWEAKS\n\n").1 == """
      Rank  Tweaks                              Worth playing  Points moved  Comes in        Drops out
         1  Cheaper caravans + Costlier horses         5 (+2)            40  Swarm, Traders  -
         2  Golem wards                                3 (+0)             9  -               -
         3  Faster hatching                            3 (+0)            10  Swarm           Raiders

      These are the first 3 of 10.

      With Cheaper caravans + Costlier horses, experts would play:
      26.9% Knights + 15.4% Raiders + 11.5% Mages + 23.1% Swarm + 23.1% Traders

      """
    expect run_command("matchups.csv --top 3").exit_code == 2
    expect run_command("matchups.csv tweaks.csv --top 0").exit_code == 2
  })
}

test "a mistake in the tweaks is refused before anything is printed" with scenarios {
  with_tool(() => {
    write_file("matchups.csv", example_matchups)
    write_file("tweaks.csv", "tweak,faction,opponent,change\nOops,Elves,*,1\n")
    expect run_command("matchups.csv tweaks.csv") == CommandResult {
      exit_code: 1,
      stderr: "balance: tweaks.csv: line 2: Elves isn't in the matchup table\n",
    }
  })
}

test "a reader that goes away, as head does, ends the tool with 141" with scenarios {
  with_tool(() => {
    write_file("matchups.csv", example_matchups)
    process = start_command("matchups.csv")
    process.close_output()
    expect process.wait_for_exit(1m) == 141
  })
}

// Runs the tool on two factions, of which the second is 5 points behind.
fn run_on_pair(options: Str) -> CommandResult {
  write_file("pair.csv", ",A,B\nA,,55\nB,45,\n")
  run_command("pair.csv {options}")
}

test "the search's options need --suggest, even at their defaults" with scenarios {
  with_tool(() => {
    for options in ["--share 5", "--step 0.5", "--limit 10", "--keep"] {
      result = run_on_pair(options)
      expect result.exit_code == 2 and result.stdout == ""
      expect result.stderr.contains("need --suggest")
    }
  })
}

test "a number that's out of range, or too few or too many sizes, exits with 2" with scenarios {
  with_tool(() => {
    numbers = ["0", "-1", "100.000000000000001", "5.0000000000000001", "1e9", "five", "''"]
    wrong = ["--share", "--step", "--limit"].flat_map(name => numbers.map(each => "{name} {each}"))
    for options in wrong + ["--step 10.5", "--limit 0.4", "--step 0.1 --limit 20.1", "--top 0"] {
      result = run_on_pair("--suggest {options}")
      expect result.exit_code == 2 and result.stdout == ""
    }
  })
}

test "the numbers are written as in the tables, and may allow 1 size or 200" with scenarios {
  with_tool(() => {
    for (options, wording) in [
      ("--share 1e2 --step +10.0", "100%, in steps of 10 up to 10:"),
      ("--share ' 2.50 % ' --limit 100%", "2.5%, in steps of 0.5 up to 100:"),
      ("--step 5e-2 --limit 10.04", "5%, in steps of 0.05 up to 10.04:"),
    ] {
      expect run_on_pair("--suggest {options}").stdout.contains("at least {wording}\n")
    }
  })
}

test "a suggestion that's named like a different tweak is refused, with no report" with scenarios {
  with_tool(() => {
    write_file(
      "matchups.csv",
      """
        Faction,Knights,Raiders,Mages,Swarm
        Knights,50,60,42,56
        Raiders,40,50,62,51
        Mages,58,38,50,46
        Swarm,44,49,54,50
        """,
    )
    write_file("tweaks.csv", "tweak,faction,opponent,change\nSwarm +1.5,Swarm,Mages,1.5\n")
    expect run_command("matchups.csv tweaks.csv --suggest") == CommandResult {
      exit_code: 1,
      stderr: "balance: the suggestion Swarm +1.5 has the same name as a different tweak\n",
    }
  })
}
