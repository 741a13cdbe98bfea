// Words the section on tweaks: their ranking, and the advice that ends the report.
import big
import unicode
import ../assessment { Advice, Assessment }
import ../matchup_file { Game }
import ../matchups { Points }
import ../mixes { Mix }
import ../numerals { decimal_text }
import ../ranking { Candidate, Impossible, is_ranking }
import ../shares { Multiple, Shares, mix_text, spells_mix, stands_for }
import ../theory { is_widest_equilibrium }
import ../tweaks { Tweak }
import ./equilibrium_section { others_too }
import ./quoting { choice_text, names_choice, names_only_in }

const nothing_widens = "\nNo tweak or pair widens the set of factions worth playing.\n"
const none_keeps = "\nEvery tweak or pair that widens the set drives a faction out.\n"

// With `top`, only that many rows are listed.
pub fn text(game: Game, assessed: Assessment, top: Int?, round_to: Multiple?) -> Text {
  spec candidates = assessed.ranked.candidates

  proved require is_widest_equilibrium(assessed.before, game.matchups)
  proved require is_ranking(assessed.ranked, game.matchups, assessed.listed)
  proved require if assessed.advice is :recommend(best) { candidates.has(best) }

  // The table has every candidate, or else the first `top`.
  spec shown_count = min(top else candidates.size, candidates.size)
  claim assessed.listed.is_empty() or any unicode.format_table(rows, _) returned table {
    result.starts_with("TWEAKS\n\n" + table)
      and lists_candidates(rows, candidates[..shown_count], assessed.listed)
  }

  // However few are shown, the pairs that couldn't be ranked are named, and the advice is given.
  claim assessed.listed.is_empty()
    or result.contains(not_ranked_text(game, assessed.listed, assessed.ranked.impossible))
  claim assessed.listed.is_empty()
    or ends_with_advice(result, assessed.advice, assessed.listed, game.names, round_to)

  // No other mix is recommended.
  claim before best_mix_text(_, _, best, _) {
    assessed.advice is :recommend(chosen) and chosen == best
  }

  Assessment { before, listed, ranked, advice } = assessed
  if listed.is_empty() { return "TWEAKS\n\nNo tweaks are listed.\n" }
  shown = ranked.candidates.first_items(top else ranked.candidates.size)
  rows = ranking_rows(game, before, listed, shown)
  var text = "TWEAKS\n\n" + unicode.format_table(rows, [:right, :left, :right, :right])
  if shown.size < ranked.candidates.size {
    text += "\nThese are the first {shown.size} of {ranked.candidates.size}.\n"
  }

  spec start = text.size
  not_ranked = not_ranked_text(game, listed, ranked.impossible)
  text += not_ranked
  text += advice_text(game, listed, advice, round_to)
  prove appears_at(text, not_ranked, start)
  text
}

// Below the heading, there's a row for each candidate, in the same order.
spec fn lists_candidates(rows: [List<Text>], candidates: [Candidate], listed: [Tweak]) -> Bool {
  rows.size == 1 + candidates.size and every at, candidate in candidates {
    shows_candidate(rows[at + 1], at + 1, candidate, listed)
  }
}

// The row has the candidate's rank, the names of its tweaks and its count of factions.
spec fn shows_candidate(row: [Text], rank: Int, candidate: Candidate, listed: [Tweak]) -> Bool {
  row.size >= 3
    and row[0] == signed_decimal(rank)
    and names_choice(row[1], candidate.choice, listed)
    and row[2].starts_with(signed_decimal(candidate.playable) + " (")
}

fn ranking_rows(
  game: Game,
  before: Mix,
  listed: [Tweak],
  candidates: [Candidate],
) -> List<List<Text>> {
  proved require every candidate in candidates { ranking.is_choice(candidate.choice, listed.size) }
  claim lists_candidates(result, candidates, listed)

  var rows: List<List<Text>> = [
    ["Rank", "Tweaks", "Worth playing", "Points moved", "Comes in", "Drops out"],
  ]
  for at, candidate in candidates {
    gain = candidate.playable - before.played().size
    moved = decimal_text(big.Integer.from_i128(candidate.moved), Points.places)
    rows.push([
      "{at + 1}",
      choice_text(listed, candidate.choice),
      if gain < 0 { "{candidate.playable} ({gain})" } else { "{candidate.playable} (+{gain})" },
      moved.without_trailing_zeros(),
      names_only_in(game, candidate.after.mix, before),
      names_only_in(game, before, candidate.after.mix),
    ])
  }

  rows
}

fn not_ranked_text(game: Game, listed: [Tweak], impossible: [Impossible]) -> Text {
  claim every entry in impossible {
    result.contains("With " + choice_text(listed, entry.choice) + ", ")
  }

  if impossible.is_empty() { return "" }
  var text = "\nNot ranked, since no such win rate exists:\n"
  for entry in impossible {
    text += "With {choice_text(listed, entry.choice)}, "
    text += "{entry.excess.describe(game.names)}.\n"
  }

  text
}

spec fn ends_with_advice(
  text: [u8],
  advice: Advice,
  listed: [Tweak],
  names: [Text],
  round_to: Multiple?,
) -> Bool {
  match advice {
    :recommend(best) => recommends(text, best, listed, names, round_to)
    :nothing_widens => text.ends_with(nothing_widens)
    :none_keeps => text.ends_with(none_keeps)
  }
}

fn advice_text(game: Game, listed: [Tweak], advice: Advice, round_to: Multiple?) -> Text {
  proved require if advice is :recommend(best) { ranking.is_choice(best.choice, listed.size) }
  claim ends_with_advice(result, advice, listed, game.names, round_to)

  match advice {
    :recommend(best) => "\n" + best_mix_text(game, listed, best, round_to)
    :nothing_widens => nothing_widens
    :none_keeps => none_keeps
  }
}

// The text ends with the names of the candidate's tweaks, its mix, rounded, and a warning just if
// that isn't the only equilibrium.
spec fn recommends(
  text: [u8],
  best: Candidate,
  listed: [Tweak],
  names: [Text],
  round_to: Multiple?,
) -> Bool {
  warning = if best.after.is_unique { "" } else { others_too }
  any choice: Text {
    names_choice(choice, best.choice, listed) and any rounded: Shares {
      stands_for(rounded, best.after.mix, round_to) and any line: Text {
        spells_mix(line, rounded, best.after.mix, names)
          and text.ends_with("With " + choice + ", experts would play:\n" + line + "\n" + warning)
      }
    }
  }
}

fn best_mix_text(game: Game, listed: [Tweak], best: Candidate, round_to: Multiple?) -> Text {
  proved require ranking.is_choice(best.choice, listed.size)
  claim recommends(result, best, listed, game.names, round_to)

  mix = mix_text(game.names, shares.round_equilibrium(best.after.mix, round_to), best.after.mix)
  warning = if best.after.is_unique { "" } else { others_too }
  "With {choice_text(listed, best.choice)}, experts would play:\n{mix}\n{warning}"
}
