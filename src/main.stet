// balance MATCHUPS [TWEAKS] [--top N] [--round N]
//   [--suggest [--share P] [--step S] [--limit L] [--keep]]
//
// Reads the files and prints the report. No other module reaches the outside world.
import cli
import io
import system
import unicode
import ./assessment
import ./equilibrium { Equilibrium }
import ./goals { Amount, Goal }
import ./matchup_file { Game }
import ./matchups { Points, points_text }
import ./mixes { Mix }
import ./outclassing
import ./report/equilibrium_section
import ./report/outclassed_section
import ./report/suggestions_section
import ./report/tweaks_section
import ./shares { Multiple }
import ./sheet { Refusal }
import ./suggestions
import ./theory { is_widest_equilibrium }
import ./tweak_file
import ./tweak_list { NameTaken }
import ./tweaks { Tweak }

type RowCount = Int where it >= 1

const max_sizes = 200

// An option's number, which is written as in the tables.
type Number { amount: Amount }

Number is Shown {
  fn text(self) -> Text { points_text(@amount) }
}

Number is FromText {
  misfit = "must be above 0 and at most 100, with at most 15 decimal places"

  fn read(text: Str) -> Number? {
    Number { amount: try Amount.of(try sheet.read_points(unicode.trim(text))) }
  }
}

// The N of `--round N`, which is written as in the tables too.
type Rounding { multiple: Multiple }

Rounding is Shown {
  fn text(self) -> Text { "{@multiple}" }
}

Rounding is FromText {
  misfit = "must be 1, 2, 4, 5, 10, 20, 25 or 50"

  fn read(text: Str) -> Rounding? {
    points = try sheet.read_points(unicode.trim(text))
    whole = points.to_int(:down)
    if points != Points(whole) { return none }
    Rounding { multiple: try Multiple.of(whole) }
  }
}

// Finds the mix of factions that expert players would choose, and ranks tweaks that widen it.
// A blend keeps finer shares if --round would cost it its lead over the faction that it outclasses.
data Options {
  matchups: cli.File,  // a CSV table of how often each row's faction beats each column's
  tweaks: cli.File?,   // a CSV list with the columns tweak, faction, opponent and change
  top: RowCount?,      // list only the best N tweaks and pairs
  round: Rounding?,    // print shares as multiples of N percent: 1, 2, 4, 5, 10, 20, 25 or 50
  suggest: Bool,       // find and rank the smallest changes that give each faction a share
  share: Number?,      // the share to aim for, in percent (default 5)
  step: Number?,       // try changes of S, 2S, 3S and so on, in points (default 0.5)
  limit: Number?,      // try no change above L points (default 10)
  keep: Bool,          // suggest and recommend only changes that drive nobody out
}
  where top is none or tweaks is not none or suggest, "--top needs a file of tweaks or --suggest",
    suggest or (share is none and step is none and limit is none and not keep),
    "--share, --step, --limit and --keep need --suggest",
    1 <= goal_of(share, step, limit, keep).size_count() <= max_sizes,
    "--step and --limit must allow from 1 to 200 sizes"

Options is cli.Cli {
  matchups as "MATCHUPS",
  tweaks as "TWEAKS",
  top as "--top N",
  round as "--round N",
  share as "--share P",
  step as "--step S",
  limit as "--limit L"
}

fn goal_of(share: Number?, step: Number?, limit: Number?, must_keep: Bool) -> Goal {
  usual = Goal {}
  Goal {
    share: share?.amount else usual.share,
    step: step?.amount else usual.step,
    limit: limit?.amount else usual.limit,
    must_keep,
  }
}

type Failure =
  | refused(file: Text, Refusal)
  | name_taken(NameTaken)
  | unreadable(io.Error)
  | output_lost(io.Error)

fn load<T: Owned>(file: cli.File, parse: fn(Str) -> T fails Refusal) -> T {
  text = io.read_text(file.path()) catch e { fail Failure.unreadable(e) }
  parse(text) catch refusal { fail Failure.refused(file.text(), refusal) }
}

fn run(options: Options) {
  // Nothing is printed for a table that's refused.
  claim if matchup_file.read failed _ { fails and io.printed() == "" }

  // What's printed is the whole report on the files that were read.
  claim if succeeds {
    last matchup_file.read returned game
      and last report_text(game, own, options) returned report
      and io.printed() == report
      and if options.tweaks is none {
        own.is_empty()
      } else {
        last tweak_file.read returned listed and listed == own
      }
  }

  game = load(options.matchups, text => matchup_file.read(text))
  var own = List<Tweak>()
  if options.tweaks is some(file) { own = load(file, text => tweak_file.read(text, game)) }

  report = report_text(game, own, options) catch e { fail Failure.name_taken(e) }
  io.with_stdout(print => print(report)) catch e { fail Failure.output_lost(e) }
}

// `own` has the designer's tweaks. Each section has claims about what it says, so the claims here
// and below only add that it's about what was read and asked for, and that none is changed or left
// out.
fn report_text(game: Game, own: [Tweak], options: Options) -> Text {
  claim if succeeds {
    last table_sections(game, found, options.round?.multiple) returned opening
      and found.mix == equilibrium.solve(game.matchups).mix
      and if options.suggest {
        last suggested_sections(game, found.mix, own, options) returned rest
          and result == opening + "\n" + rest
      } else if options.tweaks is not none {
        last ranked_section(game, found.mix, own, options) returned rest
          and result == opening + "\n" + rest
      } else {
        result == opening
      }
  }

  found = equilibrium.solve(game.matchups)
  opening = table_sections(game, found, options.round?.multiple)
  if options.suggest {
    opening + "\n" + suggested_sections(game, found.mix, own, options)
  } else if options.tweaks is not none {
    opening + "\n" + ranked_section(game, found.mix, own, options)
  } else {
    opening
  }
}

// The two sections that every report has.
fn table_sections(game: Game, found: Equilibrium, round_to: Multiple?) -> Text {
  proved require is_widest_equilibrium(found.mix, game.matchups)
  claim last equilibrium_section.text(game, found, round_to) returned first
    and last outclassing.find_all(game.matchups, found.mix, round_to) returned outclassed
    and last outclassed_section.text(game, outclassed) returned second
    and result == first + "\n" + second

  first = equilibrium_section.text(game, found, round_to)
  outclassed = outclassing.find_all(game.matchups, found.mix, round_to)
  first + "\n" + outclassed_section.text(game, outclassed)
}

// The suggestions, and then their ranking along with the designer's own tweaks.
fn suggested_sections(game: Game, before: Mix, own: [Tweak], options: Options) -> Text {
  proved require is_widest_equilibrium(before, game.matchups)
  claim if succeeds {
    goal = goal_of(options.share, options.step, options.limit, options.keep)
    round_to = options.round?.multiple
    last suggestions.find_all(game.matchups, before, goal) returned suggested
      and last tweak_list.with_suggestions(game, own, suggested) returned listed
      and last suggestions_section.text(game, goal, suggested, listed, round_to) returned first
      and last ranked_section(game, before, listed, options) returned second
      and result == first + "\n" + second
  }

  goal = goal_of(options.share, options.step, options.limit, options.keep)
  suggested = suggestions.find_all(game.matchups, before, goal)
  listed = tweak_list.with_suggestions(game, own, suggested)
  first = suggestions_section.text(game, goal, suggested, listed, options.round?.multiple)
  first + "\n" + ranked_section(game, before, listed, options)
}

fn ranked_section(game: Game, before: Mix, listed: [Tweak], options: Options) -> Text {
  proved require is_widest_equilibrium(before, game.matchups)
  claim last assessment.assess(game.matchups, before, listed, options.keep) returned assessed
    and last tweaks_section.text(game, assessed, options.top, options.round?.multiple) returned text
    and result == text

  assessed = assessment.assess(game.matchups, before, listed, options.keep)
  tweaks_section.text(game, assessed, options.top, options.round?.multiple)
}

// Prints the failure on standard error, and returns the exit code.
fn report_failure(failure: Failure) -> u8 {
  match failure {
    :refused(file, refusal) => {
      for problem in refusal.problems {
        Log.line("balance: {system.unquoted_line("{file}: {problem}")}")
      }

      1
    }
    :name_taken(taken) => {
      problem = "the suggestion {taken.name} has the same name as a different tweak"
      io.report(1, "balance: {system.unquoted_line(problem)}")
    }
    :unreadable(e) => io.report(2, "balance: {e}")
    :output_lost(e) => io.report(3, "balance: the report is incomplete: {e}")
  }
}

fn read_options() -> Options {
  // This covers reading each option's number, and testing the rules between them.
  claim never panics

  cli.read<Options>("balance")
}

fn main() -> u8 {
  options = read_options() catch e { return cli.report(e) }
  run(options) catch failure { return report_failure(failure) }
  0
}
