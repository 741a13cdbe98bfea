// Words the results for a designer.
import big
import unicode
import ./equilibrium { Equilibrium }
import ./matchup_file { Game }
import ./matchups { Points, points_text }
import ./mixes { Mix }
import ./numerals { decimal_text, percent_text }
import ./outclassing { Outclassed }
import ./ranking { Candidate, Choice, Ranking }
import ./shares { mix_text }
import ./tweak_file
import ./tweaks { Tweak }

pub fn equilibrium_section(game: Game, found: Equilibrium) -> Text {
  playable = found.mix.played().size
  factions = game.names.size.with_noun("faction", "factions")
  var text = "EQUILIBRIUM\n\nWorth playing: {playable} of {factions}.\n\n"
  text += equilibrium_table(game, found.mix)
  text += "\nShares are rounded. Win rates are against the exact mix, and are rounded down.\n"
  if not found.is_unique {
    text += "Other mixes are equilibria too. This is the most even one.\n"
  }

  for faction, name in game.names {
    breaks_even = found.mix.compare_wins(game.matchups, faction, matchups.even) == 0
    if breaks_even and not found.mix.plays(faction) {
      text += "{name} can break even against this mix, but any mix with {name} can be beaten.\n"
    }
  }

  text
}

// Lists the factions from the most played to the least, and the unplayed from the nearest miss.
fn equilibrium_table(game: Game, mix: Mix) -> Text {
  rounded = shares.round_keeping_all(mix)
  wins = List.filled_by(game.names.size, faction => mix.count_wins(game.matchups, faction))
  var order = List<Size>.filled_by(game.names.size, faction => faction)
  order.sort_with((a, b) => {
    by_share = mix.weights[a].compare(mix.weights[b])
    by_share > 0 or (by_share == 0 and wins[a].compare(wins[b]) < 0)
  })

  var rows: List<List<Text>> = [["Faction", "Share", "Wins against the mix"]]
  for faction in order {
    rows.push([
      game.names[faction],
      rounded.share_text(faction),
      opposing_rate_text(mix, wins[faction]),
    ])
  }

  rows.push(["Total", percent_text(rounded.mix.total, rounded.places)])
  unicode.format_table(rows, [:left, :right, :right])
}

// The win rate of an opponent against whom the mix has these wins. It's rounded down, so that a
// faction that falls just short never shows as 50.0%.
fn opposing_rate_text(mix: Mix, wins: big.Integer) -> Text {
  (all, tenth): (Points, Points) = (100, 0.1)
  losses = mix.total.mul_int(all.units).sub(wins)
  tenths = losses.div_rem_floor(mix.total.mul_int(tenth.units)) else panic("a total is positive")
  percent_text(tenths.quotient, 1)
}

pub fn outclassed_section(game: Game, outclassed: [Outclassed]) -> Text {
  var text = "OUTCLASSED\n"
  if outclassed.is_empty() {
    text += "\nNo faction is outclassed by a blend of the others.\n"
  }

  for entry in outclassed {
    text += "\n{game.names[entry.faction]}: outclassed by {mix_text(game.names, entry.blend)}.\n\n"
    text += comparison_table(game, entry)
  }

  text
}

// The blend's rates aren't rounded, so every lead shows, and a reader can check it by hand.
fn comparison_table(game: Game, entry: Outclassed) -> Text {
  // The blend's total is 100 with its own places, so to divide by it is to move the point.
  places = Points.places + 2 + entry.blend.places
  var rows: List<List<Text>> = [["Against", game.names[entry.faction], "The blend"]]
  for opponent, name in game.names {
    own_rate = points_text(game.matchups.rates[entry.faction][opponent])
    wins = entry.blend.mix.count_wins(game.matchups, opponent)
    blend_rate = decimal_text(wins, places).without_trailing_zeros()
    rows.push([name, "{own_rate}%", "{blend_rate}%"])
  }

  unicode.format_table(rows, [])
}

// `before` is the equilibrium with no tweaks. With `top`, only that many are listed.
pub fn tweaks_section(
  game: Game,
  before: Mix,
  listed: [Tweak],
  ranked: Ranking,
  top: Int?,
) -> Text {
  best = ranked.candidates.first() else return "TWEAKS\n\nNo tweaks are listed.\n"
  shown = ranked.candidates.first_items(top else ranked.candidates.size)
  var text = "TWEAKS\n\n" + ranking_table(game, before, listed, shown)
  if shown.size < ranked.candidates.size {
    text += "\nThese are the first {shown.size} of {ranked.candidates.size}.\n"
  }

  if not ranked.impossible.is_empty() { text += "\nNot ranked, since no such win rate exists:\n" }
  for entry in ranked.impossible {
    text += "With {choice_text(listed, entry.choice)}, {tweak_file.describe(entry.excess, game.names)}.\n"
  }

  if best.playable > before.played().size {
    mix = mix_text(game.names, shares.round_keeping_all(best.mix))
    text + "\nWith {choice_text(listed, best.choice)}, experts would play:\n{mix}\n"
  } else {
    text + "\nNo tweak or pair widens the set of factions worth playing.\n"
  }
}

fn ranking_table(game: Game, before: Mix, listed: [Tweak], candidates: [Candidate]) -> Text {
  var rows: List<List<Text>> = [
    ["Rank", "Tweaks", "Worth playing", "Points moved", "Comes in", "Drops out"],
  ]
  for at, candidate in candidates {
    gain = candidate.playable - before.played().size
    moved = decimal_text(big.Integer.from_i128(candidate.moved), Points.places)
    rows.push([
      "{at + 1}",
      choice_text(listed, candidate.choice),
      if gain < 0 { "{candidate.playable} ({gain})" } else { "{candidate.playable} (+{gain})" },
      moved.without_trailing_zeros(),
      names_only_in(game, candidate.mix, before),
      names_only_in(game, before, candidate.mix),
    ])
  }

  unicode.format_table(rows, [:right, :left, :right, :right])
}

fn choice_text(listed: [Tweak], choice: Choice) -> Text {
  choice.map(at => listed[at].name).join(" + ")
}

fn names_only_in(game: Game, mix: Mix, other: Mix) -> Text {
  factions = mix.played().filter(faction => not other.plays(faction))
  if factions.is_empty() { "-" } else { factions.map(faction => game.names[faction]).join(", ") }
}
