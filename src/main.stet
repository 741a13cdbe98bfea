// balance MATCHUPS [TWEAKS] [--top N] [--round N]
//   [--suggest [--share P] [--step S] [--limit L] [--keep]]
//
// Reads the files and prints the report. No other module reaches the outside world.
import cli
import io
import system
import unicode
import ./assessment
import ./equilibrium
import ./goals { Amount, Goal }
import ./matchup_file
import ./matchups { Points, points_text }
import ./outclassing
import ./report/equilibrium_section
import ./report/outclassed_section
import ./report/suggestions_section
import ./report/tweaks_section
import ./shares { Multiple }
import ./sheet { Refusal }
import ./suggestions
import ./tweak_file
import ./tweak_list { NameTaken }
import ./tweaks { Tweak }

type RowCount = Int where it >= 1

const max_sizes = 200

// An option's number, which is written as in the tables.
type Number { amount: Amount }

Number is Shown {
  fn text(self) -> Text { points_text(@amount) }
}

Number is FromText {
  misfit = "must be above 0 and at most 100, with at most 15 decimal places"

  fn read(text: Str) -> Number? {
    Number { amount: try Amount.of(try sheet.read_points(unicode.trim(text))) }
  }
}

// The N of `--round N`, which is written as in the tables too.
type Rounding { multiple: Multiple }

Rounding is Shown {
  fn text(self) -> Text { "{@multiple}" }
}

Rounding is FromText {
  misfit = "must be 1, 2, 4, 5, 10, 20, 25 or 50"

  fn read(text: Str) -> Rounding? {
    points = try sheet.read_points(unicode.trim(text))
    whole = points.to_int(:down)
    if points != Points(whole) { return none }
    Rounding { multiple: try Multiple.of(whole) }
  }
}

// Finds the mix of factions that expert players would choose, and ranks tweaks that widen it.
// A blend keeps finer shares if --round would cost it its lead over the faction that it outclasses.
data Options {
  matchups: cli.File,  // a CSV table of how often each row's faction beats each column's
  tweaks: cli.File?,   // a CSV list with the columns tweak, faction, opponent and change
  top: RowCount?,      // list only the best N tweaks and pairs
  round: Rounding?,    // print shares as multiples of N percent: 1, 2, 4, 5, 10, 20, 25 or 50
  suggest: Bool,       // find and rank the smallest changes that give each faction a share
  share: Number?,      // the share to aim for, in percent (default 5)
  step: Number?,       // try changes of S, 2S, 3S and so on, in points (default 0.5)
  limit: Number?,      // try no change above L points (default 10)
  keep: Bool,          // suggest and recommend only changes that drive nobody out
}
  where top is none or tweaks is not none or suggest, "--top needs a file of tweaks or --suggest",
    suggest or (share is none and step is none and limit is none and not keep),
    "--share, --step, --limit and --keep need --suggest",
    1 <= goal_of(share, step, limit, keep).size_count() <= max_sizes,
    "--step and --limit must allow from 1 to 200 sizes"

Options is cli.Cli {
  matchups as "MATCHUPS",
  tweaks as "TWEAKS",
  top as "--top N",
  round as "--round N",
  share as "--share P",
  step as "--step S",
  limit as "--limit L"
}

fn goal_of(share: Number?, step: Number?, limit: Number?, must_keep: Bool) -> Goal {
  usual = Goal {}
  Goal {
    share: share?.amount else usual.share,
    step: step?.amount else usual.step,
    limit: limit?.amount else usual.limit,
    must_keep,
  }
}

type Failure =
  | refused(file: Text, Refusal)
  | name_taken(NameTaken)
  | unreadable(io.Error)
  | output_lost(io.Error)

fn load<T: Owned>(file: cli.File, parse: fn(Str) -> T fails Refusal) -> T {
  text = io.read_text(file.path()) catch e { fail Failure.unreadable(e) }
  parse(text) catch refusal { fail Failure.refused(file.text(), refusal) }
}

fn run(options: Options) {
  // Nothing is printed for a table that's refused.
  claim if matchup_file.read failed _ { fails and io.printed() == "" }

  // The sections, which have claims of their own, are about what was read and asked for.
  claim before equilibrium_section.text(about, _, rounding) {
    last matchup_file.read returned parsed
      and parsed == about
      and rounding == options.round?.multiple
  }

  claim before outclassing.find_all(_, _, rounding) { rounding == options.round?.multiple }
  claim before outclassed_section.text(about, _) {
    last matchup_file.read returned parsed and parsed == about
  }

  claim before suggestions.find_all(table, mix, goal) {
    last matchup_file.read returned parsed
      and parsed.matchups == table
      and equilibrium.solve(table).mix == mix
      and goal == goal_of(options.share, options.step, options.limit, options.keep)
  }

  claim before tweak_list.with_suggestions(about, own, added) {
    last matchup_file.read returned parsed
      and parsed == about
      and last suggestions.find_all returned searched
      and searched == added
      and if options.tweaks is none {
        own.is_empty()
      } else {
        last tweak_file.read returned all and all == own
      }
  }

  claim before suggestions_section.text(about, aim, shown, proposed, rounding) {
    last matchup_file.read returned parsed
      and parsed == about
      and rounding == options.round?.multiple
      and last suggestions.find_all(_, _, aim) returned searched
      and searched == shown
      and last tweak_list.with_suggestions returned all
      and all == proposed
  }

  claim before tweaks_section.text(about, shown, top, rounding) {
    last matchup_file.read returned parsed
      and parsed == about
      and last assessment.assess returned assessed
      and assessed == shown
      and top == options.top
      and rounding == options.round?.multiple
  }

  claim before assessment.assess(table, _, proposed, must_keep) {
    last matchup_file.read returned parsed
      and parsed.matchups == table
      and must_keep == options.keep
      and if options.suggest {
        last tweak_list.with_suggestions returned all and all == proposed
      } else {
        last tweak_file.read returned all and all == proposed
      }
  }

  // They're printed as they are, and none is left out.
  claim if succeeds and not options.suggest {
    last equilibrium_section.text returned first
      and last outclassed_section.text returned second
      and if options.tweaks is none {
        io.printed() == first + "\n" + second
      } else {
        last tweaks_section.text returned third
          and io.printed() == first + "\n" + second + "\n" + third
      }
  }

  claim if succeeds and options.suggest {
    last equilibrium_section.text returned first
      and last outclassed_section.text returned second
      and last suggestions_section.text returned third
      and last tweaks_section.text returned fourth
      and io.printed() == first + "\n" + second + "\n" + third + "\n" + fourth
  }

  game = load(options.matchups, text => matchup_file.read(text))
  var listed = List<Tweak>()
  if options.tweaks is some(file) { listed = load(file, text => tweak_file.read(text, game)) }

  round_to = options.round?.multiple
  found = equilibrium.solve(game.matchups)
  var sections: List<Text> = [
    equilibrium_section.text(game, found, round_to),
    outclassed_section.text(game, outclassing.find_all(game.matchups, found.mix, round_to)),
  ]

  if options.suggest {
    goal = goal_of(options.share, options.step, options.limit, options.keep)
    suggested = suggestions.find_all(game.matchups, found.mix, goal)
    listed = tweak_list.with_suggestions(game, listed, suggested) catch e {
      fail Failure.name_taken(e)
    }

    sections.push(suggestions_section.text(game, goal, suggested, listed, round_to))
  }

  if options.suggest or options.tweaks is not none {
    assessed = assessment.assess(game.matchups, found.mix, listed, options.keep)
    sections.push(tweaks_section.text(game, assessed, options.top, round_to))
  }

  io.with_stdout(print => print(sections.join("\n"))) catch e { fail Failure.output_lost(e) }
}

// Prints the failure on standard error, and returns the exit code.
fn report_failure(failure: Failure) -> u8 {
  match failure {
    :refused(file, refusal) => {
      for problem in refusal.problems {
        Log.line("balance: {system.unquoted_line("{file}: {problem}")}")
      }

      1
    }
    :name_taken(taken) => {
      problem = "the suggestion {taken.name} has the same name as a different tweak"
      io.report(1, "balance: {system.unquoted_line(problem)}")
    }
    :unreadable(e) => io.report(2, "balance: {e}")
    :output_lost(e) => io.report(3, "balance: the report is incomplete: {e}")
  }
}

fn read_options() -> Options {
  // This covers reading each option's number, and testing the rules between them.
  claim never panics

  cli.read<Options>("balance")
}

fn main() -> u8 {
  options = read_options() catch e { return cli.report(e) }
  run(options) catch failure { return report_failure(failure) }
  0
}
