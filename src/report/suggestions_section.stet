// Words the section on suggestions: a row for each, and the footnotes that those rows need.
import unicode
import ../goals { Goal }
import ../matchup_file { Game }
import ../matchups { points_text }
import ../numerals { is_percentage }
import ../shares { Multiple, Shares, stands_for }
import ../suggestions { Proposal, Suggestion }
import ../tweak_list
import ../tweaks { Tweak }
import ./quoting { choice_text, names_choice }

// The row has the faction and the kind. Then it has the name of the first tweak that makes the
// change, the faction's rounded share after it, and a mark just if it's doubtful. Or else it says
// that there's no such change.
spec fn shows_suggestion(
  row: [Text],
  suggestion: Suggestion,
  listed: [Tweak],
  game: Game,
  round_to: Multiple?,
) -> Bool {
  row.size >= 4
    and suggestion.faction < game.names.size
    and row[0] == game.names[suggestion.faction]
    and row[1] == suggestion.kind.name
    and if suggestion.proposal is some(Proposal { fix, is_doubtful }) {
      (if is_doubtful { row.size == 5 and row[4] == "*" } else { row.size == 4 })
        and (any at: Size {
          tweak_list.is_first_alike(listed, at, fix.effect, game.matchups)
            and names_choice(row[2], [at], listed)
        })
        and any rounded: Shares {
          stands_for(rounded, fix.mix, round_to)
            and is_percentage(row[3], rounded.mix.weight(suggestion.faction), rounded.places)
        }
    } else {
      row.size == 4 and row[2] == "none" and row[3] == "-"
    }
}

// `listed` has the designer's tweaks and the suggestions, and gives each change its name.
pub fn text(
  game: Game,
  goal: Goal,
  suggested: [Suggestion],
  listed: [Tweak],
  round_to: Multiple?,
) -> Text {
  // It ends with a table that has a row for each suggestion, in the same order, and its footnotes.
  claim suggested.is_empty() or any unicode.format_table(rows, _) returned table {
    result.ends_with(table + footnotes(goal, suggested, round_to))
      and rows.size == 1 + suggested.size
      and every at, suggestion in suggested {
        shows_suggestion(rows[at + 1], suggestion, listed, game, round_to)
      }
  }

  if suggested.is_empty() {
    return "SUGGESTIONS\n\nEvery faction has at least {points_text(goal.share)}%.\n"
  }

  var rows: List<List<Text>> = [["Faction", "Kind", "Change", "Share"]]
  for done, suggestion in suggested {
    invariant rows.size == 1 + done and every at, earlier in suggested[..done] {
      shows_suggestion(rows[at + 1], earlier, listed, game, round_to)
    }

    rows.push(suggestion_row(game, suggestion, listed, round_to))
  }

  table = unicode.format_table(rows, [:left, :left, :left, :right])
  heading = "SUGGESTIONS\n\n{goal_text(goal)}\n"
  heading + table + footnotes(goal, suggested, round_to)
}

fn footnotes(goal: Goal, suggested: [Suggestion], round_to: Multiple?) -> Text {
  target = points_text(goal.share)
  var text = ""
  if suggested.any(suggestion => suggestion.proposal?.is_doubtful == true) {
    text += "* Another equilibrium gives the faction less than {target}%.\n"
  }

  if suggested.any(suggestion => looks_short(suggestion, goal, round_to)) {
    text += "Shares are rounded. Before rounding, each is at least {target}%.\n"
  }

  if text.is_empty() { "" } else { "\n" + text }
}

// The share that's printed in the suggestion's row is below the target.
fn looks_short(suggestion: Suggestion, goal: Goal, round_to: Multiple?) -> Bool {
  fix = suggestion.proposal?.fix else return false
  goal.is_short(suggestion.faction, shares.round_equilibrium(fix.mix, round_to).mix)
}

fn goal_text(goal: Goal) -> Text {
  keeping = if goal.must_keep { " and drive nobody out" } else { "" }
  "The smallest changes that give a faction at least {points_text(goal.share)}%{keeping}, "
    + "in steps of {points_text(goal.step)} up to {points_text(goal.limit)}:\n"
}

fn suggestion_row(
  game: Game,
  suggestion: Suggestion,
  listed: [Tweak],
  round_to: Multiple?,
) -> List<Text> {
  claim shows_suggestion(result, suggestion, listed, game, round_to)

  var row: List<Text> = [game.names[suggestion.faction], suggestion.kind.name]
  if suggestion.proposal is some(Proposal { fix, is_doubtful }) {
    at = tweak_list.find_alike(game.matchups, listed, fix.effect)
      else panic("every suggestion is listed")
    share = shares.round_equilibrium(fix.mix, round_to).share_text(suggestion.faction)
    row.append([choice_text(listed, [at]), share])
    if is_doubtful { row.push("*") }
  } else {
    row.append(["none", "-"])
  }

  row
}
