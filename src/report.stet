// Words the results for a designer.
import big
import unicode
import ./equilibrium { Equilibrium }
import ./matchup_file { Game }
import ./matchups { Points, points_text }
import ./mixes { Mix }
import ./outclassing { Outclassed }
import ./shares { Shares }

pub fn equilibrium_section(game: Game, found: Equilibrium) -> Text {
  playable = found.mix.played().size
  factions = game.names.size.with_noun("faction", "factions")
  var text = "EQUILIBRIUM\n\nWorth playing: {playable} of {factions}.\n\n"
  text += equilibrium_table(game, found.mix)
  text += "\nShares are rounded. Win rates are against the exact mix, and are rounded down.\n"
  if not found.is_unique {
    text += "Other mixes are equilibria too. This is the most even one.\n"
  }

  for faction, name in game.names {
    breaks_even = found.mix.compare_wins(game.matchups, faction, matchups.even) == 0
    if breaks_even and not found.mix.plays(faction) {
      text += "{name} can break even against this mix, but any mix with {name} can be beaten.\n"
    }
  }

  text
}

// Lists the factions from the most played to the least, and the unplayed from the nearest miss.
fn equilibrium_table(game: Game, mix: Mix) -> Text {
  rounded = shares.round_keeping_all(mix)
  wins = List.filled_by(game.names.size, faction => mix.count_wins(game.matchups, faction))
  var order = List<Size>.filled_by(game.names.size, faction => faction)
  order.sort_with((a, b) => {
    by_share = mix.weights[a].compare(mix.weights[b])
    by_share > 0 or (by_share == 0 and wins[a].compare(wins[b]) < 0)
  })

  var rows: List<List<Text>> = [["Faction", "Share", "Wins against the mix"]]
  for faction in order {
    rows.push([
      game.names[faction],
      rounded.share_text(faction),
      opposing_rate_text(mix, wins[faction]),
    ])
  }

  rows.push(["Total", shares.decimal_text(rounded.mix.total, rounded.places) + "%"])
  unicode.format_table(rows, [:left, :right, :right])
}

// The win rate of an opponent against whom the mix has these wins. It's rounded down, so that a
// faction that falls just short never shows as 50.0%.
fn opposing_rate_text(mix: Mix, wins: big.Integer) -> Text {
  (all, tenth): (Points, Points) = (100, 0.1)
  losses = mix.total.mul_int(all.units).sub(wins)
  tenths = losses.div_rem_floor(mix.total.mul_int(tenth.units)) else panic("a total is positive")
  shares.decimal_text(tenths.quotient, 1) + "%"
}

pub fn outclassed_section(game: Game, outclassed: [Outclassed]) -> Text {
  var text = "OUTCLASSED\n"
  if outclassed.is_empty() {
    text += "\nNo faction is outclassed by a blend of the others.\n"
  }

  for entry in outclassed {
    text += "\n{game.names[entry.faction]}: outclassed by {blend_text(game, entry.blend)}.\n\n"
    text += comparison_table(game, entry)
  }

  text
}

fn blend_text(game: Game, blend: Shares) -> Text {
  blend.mix.played().map(faction => "{blend.share_text(faction)} {game.names[faction]}").join(" + ")
}

// The blend's rates aren't rounded, so every lead shows, and a reader can check it by hand.
fn comparison_table(game: Game, entry: Outclassed) -> Text {
  // The blend's total is 100 with its own places, so to divide by it is to move the point.
  places = Points.places + 2 + entry.blend.places
  var rows: List<List<Text>> = [["Against", game.names[entry.faction], "The blend"]]
  for opponent, name in game.names {
    own_rate = points_text(game.matchups.rates[entry.faction][opponent])
    wins = entry.blend.mix.count_wins(game.matchups, opponent)
    blend_rate = shares.decimal_text(wins, places).without_trailing_zeros()
    rows.push([name, "{own_rate}%", "{blend_rate}%"])
  }

  unicode.format_table(rows, [])
}
