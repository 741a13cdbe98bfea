// These tests run the real main on a simulated machine.
import server/scenarios { CommandResult, run_command, write_file }

fn with_tool(scene: fn()) { scenarios.run(main, autostart: false, scene) }

test "a table that doesn't add up is refused, and no report is printed" with scenarios {
  with_tool(() => {
    write_file("bad.csv", ",A,B\nA,,55\nB,44,40\n")
    expect run_command("bad.csv") == CommandResult {
      exit_code: 1,
      stderr: "balance: bad.csv: A against B (55%) and B against A (44%) add up to 99%, not 100%\n"
        + "balance: bad.csv: B against itself must be 50%, but is 40%\n",
    }
  })
}

test "a missing file or a wrong command line exits with 2" with scenarios {
  with_tool(() => {
    expect run_command("gone.csv")
      == CommandResult { exit_code: 2, stderr: "balance: \"gone.csv\": no such file or folder\n" }
    expect run_command("").exit_code == 2
  })
}

test "prints the equilibrium" with scenarios {
  with_tool(() => {
    write_file("pair.csv", ",A,B\nA,,45\nB,55,\n")
    result = run_command("pair.csv")
    expect result.exit_code == 0 and result.stdout.contains("\nB        100.0%")
  })
}
