// Names the suggestions, and lists them as tweaks after the designer's own.
import ./matchup_file { Game }
import ./matchups { Matchups, points_text }
import ./sheet
import ./suggestions { Suggestion }
import ./tweaks { Effect, Tweak }

// A suggestion would have this name, which matches that of a different tweak.
pub data NameTaken { name: Text }

// Adds each suggestion in turn, unless a tweak that's already there changes the table as it does.
pub fn with_suggestions(game: Game, own: [Tweak], suggested: [Suggestion]) -> List<Tweak> {
  var listed = copy own
  for suggestion in suggested {
    fix = suggestion.fix else continue
    if find_alike(game.matchups, listed, fix.effect) is not none { continue }

    name = effect_name(fix.effect, game.names)
    if sheet.find_name(listed.map(tweak => tweak.name), name) is not none {
      fail NameTaken { name }
    }

    listed.push(Tweak { name, effects: [fix.effect] })
  }

  listed
}

// Finds the first tweak that changes the table exactly as the effect does.
pub fn find_alike(matchups: Matchups, listed: [Tweak], effect: Effect) -> Size? {
  listed.find_where(tweak => tweaks.are_alike(matchups, tweak.effects, [effect]))
}

// Writes "Swarm +1.5", "Raiders -2.5" or "Swarm +3.5 vs Knights".
fn effect_name(effect: Effect, names: [Text]) -> Text {
  sign = if effect.change > 0 { "+" } else { "" }
  name = "{names[effect.faction]} {sign}{points_text(effect.change)}"
  if effect.opponent is some(opponent) { "{name} vs {names[opponent]}" } else { name }
}
