// Words the section on the equilibrium: each faction's share, and how it does against the mix.
import big
import unicode
import ../equilibrium { Equilibrium }
import ../matchup_file { Game }
import ../matchups { Points }
import ../mixes { Mix }
import ../numerals { is_percentage, percent_text, percent_units }
import ../shares { Multiple, Shares, stands_for }
import ../theory { count_worth_playing, is_widest_equilibrium }

pub const others_too = "Other mixes are equilibria too. This is the most even one.\n"

pub fn text(game: Game, found: Equilibrium, round_to: Multiple?) -> Text {
  proved require is_widest_equilibrium(found.mix, game.matchups)
  claim result.starts_with(
    "EQUILIBRIUM\n\nWorth playing: " + signed_decimal(count_worth_playing(game.matchups)) + " of "
  )

  claim any unicode.format_table(rows, _) returned table {
    result.contains(table) and any rounded: Shares {
      stands_for(rounded, found.mix, round_to)
        and tabulates(rows, rounded, game.names)
        and explains_zeros(result, found.mix, rounded, game.names)
    }
  }

  proof theory.widest_plays_what_is_worth_playing(found.mix, game.matchups)
  playable = found.mix.played().size
  factions = game.names.size.with_noun("faction", "factions")
  rounded = shares.round_equilibrium(found.mix, round_to)
  table = unicode.format_table(equilibrium_rows(game, found.mix, rounded), [:left, :right, :right])
  heading = "EQUILIBRIUM\n\nWorth playing: {playable} of {factions}.\n\n"
  text =
    heading + table + "\n" + footnotes(game, found) + rounded_away_text(game, found.mix, rounded)
  prove appears_at(text, table, heading.size)
  text
}

fn footnotes(game: Game, found: Equilibrium) -> Text {
  var text = "Shares are rounded. Win rates are against the exact mix, and are rounded down.\n"
  if not found.is_unique { text += others_too }

  for faction, name in game.names {
    breaks_even = found.mix.compare_wins(game.matchups, faction, matchups.even) == 0
    if breaks_even and not found.mix.plays(faction) {
      text += "{name} can break even against this mix, but any mix with {name} can be beaten.\n"
    }
  }

  text
}

// The text ends with a line for each played faction that shows as 0, in the header's order.
spec fn explains_zeros(text: [u8], mix: Mix, rounded: Shares, names: [Text]) -> Bool {
  any lines: List<Text> {
    text.ends_with(lines.join("")) and are_zero_lines(lines, mix, rounded, names, names.size)
  }
}

// These are the lines for the first `count` factions.
spec fn are_zero_lines(
  lines: [Text],
  mix: Mix,
  rounded: Shares,
  names: [Text],
  count: Int,
) -> Bool {
  lost = range_list(0, count).filter(each => mix.weight(each) > 0 and rounded.mix.weight(each) == 0)
  count <= names.size and lines.size == lost.size and every at, faction in lost {
    lines[at] == names[faction] + " is worth playing, but its share rounds to 0%.\n"
  }
}

fn rounded_away_text(game: Game, mix: Mix, rounded: Shares) -> Text {
  require mix.weights.size == game.names.size
  claim explains_zeros(result, mix, rounded, game.names)

  var lines = List<Text>()
  for faction, name in game.names {
    invariant are_zero_lines(lines, mix, rounded, game.names, faction)

    if mix.plays(faction) and not rounded.mix.plays(faction) {
      lines.push("{name} is worth playing, but its share rounds to 0%.\n")
    }
  }

  lines.join("")
}

// The rows are a heading, the rounded shares and a total of 100.
spec fn tabulates(rows: [List<Text>], rounded: Shares, names: [Text]) -> Bool {
  rows.size >= 2
    and lists_shares(rows[1..rows.size - 1], rounded, names)
    and share_in(rows[rows.size - 1]) == 100 * big.power(10, rounded.places)
}

// Each faction has one row, with its name and its share, and the numbers in that column total 100.
spec fn lists_shares(rows: [List<Text>], rounded: Shares, names: [Text]) -> Bool {
  rows.sum(row => share_in(row)) == 100 * big.power(10, rounded.places) and any order: List<Size> {
    is_permutation(order.map(faction => Int(faction)), range_list(0, names.size))
      and rows.size == order.size
      and every at, row in rows { is_row_for(row, order[at], rounded, names) }
  }
}

spec fn is_row_for(row: [Text], faction: Int, rounded: Shares, names: [Text]) -> Bool {
  row.size >= 2
    and 0 <= faction < names.size
    and row[0] == names[faction]
    and is_percentage(row[1], rounded.mix.weight(faction), rounded.places)
}

spec fn share_in(row: [Text]) -> Int {
  if row.size >= 2 { percent_units(row[1]) } else { 0 }
}

fn equilibrium_rows(game: Game, mix: Mix, rounded: Shares) -> List<List<Text>> {
  require rounded.mix.weights.size == game.names.size
  claim tabulates(result, rounded, game.names)

  var rows: List<List<Text>> = [["Faction", "Share", "Wins against the mix"]]
  rows.append(faction_rows(game, mix, rounded))
  rows.push(["Total", percent_text(rounded.mix.total, rounded.places)])
  rows
}

// Lists the factions from the most played to the least, and the unplayed from the nearest miss.
fn faction_rows(game: Game, mix: Mix, rounded: Shares) -> List<List<Text>> {
  require rounded.mix.weights.size == game.names.size
  claim lists_shares(result, rounded, game.names)

  wins = List.filled_by(game.names.size, faction => mix.count_wins(game.matchups, faction))
  var order = List<Size>.filled_by(game.names.size, faction => faction)
  spec unsorted = order
  order.sort_with((a, b) => {
    by_share = mix.weights[a].compare(mix.weights[b])
    by_share > 0 or (by_share == 0 and wins[a].compare(wins[b]) < 0)
  })

  var rows = List<List<Text>>()
  for at, faction in order {
    invariant rows.size == at
    invariant every i, row in rows { is_row_for(row, order[i], rounded, game.names) }
    invariant rows.sum(row => share_in(row)) == order[..at].sum(each => rounded.mix.weight(each))

    rows.push([
      game.names[faction],
      rounded.share_text(faction),
      opposing_rate_text(mix, wins[faction]),
    ])
  }

  prove unsorted.map(faction => Int(faction)) == range_list(0, game.names.size)
  proof permutation_map(order, unsorted, faction => Int(faction))
  prove unsorted.sum(each => rounded.mix.weight(each)) == rounded.mix.total.value()
  rows
}

// The win rate of an opponent against whom the mix has these wins. It's rounded down, so that a
// faction that falls just short never shows as 50.0%.
fn opposing_rate_text(mix: Mix, wins: big.Integer) -> Text {
  (all, tenth): (Points, Points) = (100, 0.1)
  losses = mix.total.mul_int(all.units).sub(wins)
  tenths = losses.div_rem_floor(mix.total.mul_int(tenth.units)) else panic("a total is positive")
  percent_text(tenths.quotient, 1)
}
