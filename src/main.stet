// balance MATCHUPS [TWEAKS] [--top N]
//
// Reads the files and prints the report. No other module reaches the outside world.
import cli
import io
import system
import ./equilibrium
import ./matchup_file
import ./outclassing
import ./ranking
import ./report
import ./sheet { Refusal }
import ./tweak_file
import ./tweaks { Tweak }

type RowCount = Int where it >= 1

// Finds the mix of factions that expert players would choose, and ranks tweaks that widen it.
data Options {
  matchups: cli.File,  // a CSV table of how often each row's faction beats each column's
  tweaks: cli.File?,   // a CSV list with the columns tweak, faction, opponent and change
  top: RowCount?,      // list only the best N tweaks and pairs
} where top is none or tweaks is not none, "--top needs a file of tweaks"

Options is cli.Cli { matchups as "MATCHUPS", tweaks as "TWEAKS", top as "--top N" }

type Failure = refused(file: Text, Refusal) | unreadable(io.Error) | output_lost(io.Error)

fn load<T: Owned>(file: cli.File, parse: fn(Str) -> T fails Refusal) -> T {
  text = io.read_text(file.path()) catch e { fail Failure.unreadable(e) }
  parse(text) catch refusal { fail Failure.refused(file.text(), refusal) }
}

fn run(options: Options) {
  // Nothing is printed for a table that's refused.
  claim if matchup_file.read failed _ { fails and io.printed() == "" }

  // The sections, which have claims of their own, are about what was read and asked for.
  claim before report.equilibrium_section(about, _) {
    last matchup_file.read returned parsed and parsed == about
  }

  claim before report.outclassed_section(about, _) {
    last matchup_file.read returned parsed and parsed == about
  }

  claim before report.tweaks_section(about, _, proposed, _, top) {
    last matchup_file.read returned parsed
      and parsed == about
      and last tweak_file.read returned all
      and all == proposed
      and top == options.top
  }

  // They're printed as they are, and none is left out.
  claim if succeeds {
    last report.equilibrium_section returned first
      and last report.outclassed_section returned second
      and if options.tweaks is none {
        io.printed() == first + "\n" + second
      } else {
        last report.tweaks_section returned third
          and io.printed() == first + "\n" + second + "\n" + third
      }
  }

  game = load(options.matchups, text => matchup_file.read(text))
  listed: List<Tweak>? = if options.tweaks is some(file) {
    load(file, text => tweak_file.read(text, game))
  } else {
    none
  }

  found = equilibrium.solve(game.matchups)
  var sections: List<Text> = [
    report.equilibrium_section(game, found),
    report.outclassed_section(game, outclassing.find_all(game.matchups, found.mix)),
  ]

  if listed is some(proposed) {
    ranked = ranking.rank(game.matchups, proposed)
    sections.push(report.tweaks_section(game, found.mix, proposed, ranked, options.top))
  }

  io.with_stdout(print => print(sections.join("\n"))) catch e { fail Failure.output_lost(e) }
}

// Prints the failure on standard error, and returns the exit code.
fn report_failure(failure: Failure) -> u8 {
  match failure {
    :refused(file, refusal) => {
      for problem in refusal.problems {
        Log.line("balance: {system.unquoted_line("{file}: {problem}")}")
      }

      1
    }
    :unreadable(e) => io.report(2, "balance: {e}")
    :output_lost(e) => io.report(3, "balance: the report is incomplete: {e}")
  }
}

fn main() -> u8 {
  options = cli.read<Options>("balance") catch e { return cli.report(e) }
  run(options) catch failure { return report_failure(failure) }
  0
}
