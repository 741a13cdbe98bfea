// Names the suggestions, and lists them as tweaks after the designer's own.
import ./goals { Goal }
import ./matchup_file { Game }
import ./matchups { Matchups, points_text }
import ./ranking { Ranking, is_ranking }
import ./sheet { is_same_name }
import ./suggestions { Fix, Suggestion }
import ./tweaks { Effect, Tweak, is_same_change }

// A suggestion would have this name, which matches that of a different tweak.
pub data NameTaken { name: Text }

// The tweak at this position is the first that changes the table as the effect does.
pub spec fn is_first_alike(listed: [Tweak], at: Int, effect: Effect, matchups: Matchups) -> Bool {
  0 <= at < listed.size
    and is_same_change(matchups, listed[at].effects, [effect])
    and every earlier in listed[..at] { not is_same_change(matchups, earlier.effects, [effect]) }
}

spec fn covers(listed: [Tweak], suggested: [Suggestion], matchups: Matchups) -> Bool {
  every suggestion in suggested {
    if suggestion.proposal?.fix is some(fix) {
      any tweak in listed { is_same_change(matchups, tweak.effects, [fix.effect]) }
    }
  }
}

// The tweak is one of the suggestions, and no earlier tweak has its name or makes its change.
spec fn is_addition(
  tweak: Tweak,
  earlier: [Tweak],
  suggested: [Suggestion],
  matchups: Matchups,
) -> Bool {
  (any suggestion in suggested {
    suggestion.proposal?.fix is some(fix) and tweak.effects == [fix.effect]
  })
    and every other in earlier {
      not is_same_name(other.name, tweak.name)
        and not is_same_change(matchups, other.effects, tweak.effects)
    }
}

// The list is the designer's own, and then one tweak for each new change that's suggested.
spec fn is_extension(
  listed: [Tweak],
  own: [Tweak],
  suggested: [Suggestion],
  matchups: Matchups,
) -> Bool {
  own.size <= listed.size and listed[..own.size] == own and every at in own.size..listed.size {
    is_addition(listed[at], listed[..at], suggested, matchups)
  }
}

// Adds each suggestion in turn, unless a tweak that's already there changes the table as it does.
pub fn with_suggestions(game: Game, own: [Tweak], suggested: [Suggestion]) -> List<Tweak> {
  claim if succeeds {
    is_extension(result, own, suggested, game.matchups) and covers(result, suggested, game.matchups)
  }

  var listed = copy own
  for suggestion in suggested {
    fix = suggestion.proposal?.fix else continue
    if find_alike(game.matchups, listed, fix.effect) is not none { continue }

    name = effect_name(fix.effect, game.names)
    if sheet.find_name(listed.map(tweak => tweak.name), name) is not none {
      fail NameTaken { name }
    }

    listed.push(Tweak { name, effects: [fix.effect] })
  }

  listed
}

// Finds the first tweak that changes the table exactly as the effect does.
pub fn find_alike(matchups: Matchups, listed: [Tweak], effect: Effect) -> Size? {
  claim if result is some(at) { is_first_alike(listed, at, effect, matchups) }
  claim if result is none {
    every tweak in listed { not is_same_change(matchups, tweak.effects, [effect]) }
  }

  listed.find_where(tweak => tweaks.are_alike(matchups, tweak.effects, [effect]))
}

// Writes "Swarm +1.5", "Raiders -2.5" or "Swarm +3.5 vs Knights".
fn effect_name(effect: Effect, names: [Text]) -> Text {
  sign = if effect.change > 0 { "+" } else { "" }
  name = "{names[effect.faction]} {sign}{points_text(effect.change)}"
  if effect.opponent is some(opponent) { "{name} vs {names[opponent]}" } else { name }
}

// The tweak that stands for a suggestion is never set aside, so it has just one place in the
// ranking.
pub proof fn is_ranked_once(
  fix: Fix,
  faction: Size,
  goal: Goal,
  at: Size,
  listed: [Tweak],
  ranked: Ranking,
  matchups: Matchups,
) {
  require suggestions.works(fix.effect, fix.mix, faction, matchups, goal)
  require is_first_alike(listed, at, fix.effect, matchups) and is_ranking(ranked, matchups, listed)
  claim ranked.candidates.count(candidate => candidate.choice == [at]) == 1

  prove ranking.is_choice([at], listed.size)
  prove every entry in ranked.impossible { entry.choice != [at] }
}
