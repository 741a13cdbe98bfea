// Words the section on outclassed factions, each beside the blend that does better.
import unicode
import ../matchup_file { Game }
import ../matchups { Points, points_text }
import ../numerals { decimal_text }
import ../outclassing { Outclassed, are_all_outclassed }
import ../shares { mix_text, spells_mix }
import ../theory { outclasses }

// The text begins by calling the faction outclassed by a blend that, as printed, does outclass it.
spec fn gives_verdict(text: [u8], entry: Outclassed, game: Game) -> Bool {
  outclasses(entry.blend.mix, entry.faction, game.matchups) and any blend: Text {
    spells_mix(blend, entry.blend, entry.blend.mix, game.names)
      and text.starts_with("\n" + game.names[entry.faction] + ": outclassed by " + blend + ".\n")
  }
}

pub fn text(game: Game, outclassed: [Outclassed]) -> Text {
  proved require are_all_outclassed(outclassed, game.matchups)
  claim outclassed.is_empty() or any verdicts: List<Text> {
    result == "OUTCLASSED\n" + verdicts.join("")
      and verdicts.size == outclassed.size
      and every at, entry in outclassed { gives_verdict(verdicts[at], entry, game) }
  }

  if outclassed.is_empty() {
    return "OUTCLASSED\n\nNo faction is outclassed by a blend of the others.\n"
  }

  verdicts = outclassed.map(entry => verdict_text(game, entry))
  "OUTCLASSED\n" + verdicts.join("")
}

fn verdict_text(game: Game, entry: Outclassed) -> Text {
  proved require outclasses(entry.blend.mix, entry.faction, game.matchups)
  claim gives_verdict(result, entry, game)

  blend = mix_text(game.names, entry.blend, entry.blend.mix)
  "\n{game.names[entry.faction]}: outclassed by {blend}.\n\n" + comparison_table(game, entry)
}

// The blend's rates aren't rounded, so every lead shows, and a reader can check it by hand.
fn comparison_table(game: Game, entry: Outclassed) -> Text {
  // The blend's total is 100 with its own places, so to divide by it is to move the point.
  places = Points.places + 2 + entry.blend.places
  var rows: List<List<Text>> = [["Against", game.names[entry.faction], "The blend"]]
  for opponent, name in game.names {
    own_rate = points_text(game.matchups.rates[entry.faction][opponent])
    wins = entry.blend.mix.count_wins(game.matchups, opponent)
    blend_rate = decimal_text(wins, places).without_trailing_zeros()
    rows.push([name, "{own_rate}%", "{blend_rate}%"])
  }

  unicode.format_table(rows, [])
}
