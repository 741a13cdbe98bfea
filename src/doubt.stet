// Decides whether a faction's share is doubtful, which is so if any of the table's equilibria gives
// it less than the target. The solver proposes a witness for either answer, which is checked here.
//
// There can be endlessly many equilibria, so it puts the question as a game. One side chooses a
// mix, and is paid its lead over the opponent that the other side chooses. That may be any faction,
// or one more opponent, the target, against which a mix is paid its deficit: the target less the
// faction's share. So an equilibrium is paid at least 0 against every faction, and one in which the
// faction is short is paid above 0 against the target too. Just one of two witnesses exists:
//
// - a mix of opponents that gives the target some weight, and still pays no mix above 0. An
//   equilibrium loses nothing to the factions in it, so it can't have a deficit.
// - a best mix that's paid above 0 against the target. It's an equilibrium, with the faction short.
//
// The solver only answers for the side that chooses a row, so each witness takes a game of its own.
// Ties often leave many best mixes, and the first that the solver finds may give the target no
// weight, or be paid just 0 against it. The `central` one is a witness whenever any of them is.
import big { Integer }
import ./equilibrium
import ./goals { Goal }
import ./matchups { Matchups, Points, even }
import ./mixes { Mix }
import ./theory { forces_share, is_equilibrium }
import ./zero_sum

pub spec fn is_doubtful(faction: Int, matchups: Matchups, goal: Goal) -> Bool {
  any mix: Mix {
    is_equilibrium(mix, matchups) and not goal.is_reached(faction, mix)
  }
}

pub fn exists(faction: Size, matchups: Matchups, goal: Goal) -> Bool {
  require faction < matchups.size() and matchups.size() > 1
  claim result == is_doubtful(faction, matchups, goal)

  size = matchups.size()
  leads = matchups.rates.map(rates => rates.map(rate => (rate - even).units))
  deficits = List.filled_by(size, played => deficit(played, faction, goal))

  // The opponents' game, where the target is the last row.
  weights = zero_sum.best_mixes(leads + [deficits.map(units => -units)]).central().weights
  (opponents, target_weight) = (Mix(weights[..size]), weights[size])
  if rules_out(opponents, target_weight, faction, matchups, goal) { return false }

  // The same game from the other side, where the target is the last column.
  payoffs = List.filled_by(size, played => leads[played] + [deficits[played]])
  witness = zero_sum.best_mixes(payoffs).central()
  if not (equilibrium.is_unbeaten(witness, matchups) and goal.is_short(faction, witness)) {
    panic("the solver's witness of a doubt failed its check")
  }

  true
}

// How far the faction is below the target if only `played` is played, in the units of Points.
fn deficit(played: Size, faction: Size, goal: Goal) -> Int {
  share: Points = if played == faction { 100 } else { 0 }
  (goal.share - share).units
}

// The opponents beat every mix in which the faction is short, so no such mix is an equilibrium.
fn rules_out(
  opponents: Mix,
  target_weight: Integer,
  faction: Size,
  matchups: Matchups,
  goal: Goal,
) -> Bool {
  require opponents.weights.size == matchups.size() and faction < matchups.size()
  claim if result { not is_doubtful(faction, matchups, goal) }

  if target_weight.sign() <= 0 { return false }
  for played in 0..matchups.size() {
    lead = opponents.count_wins(matchups, played).sub(opponents.total.mul_int(even.units))
    if lead.compare(target_weight.mul_int(deficit(played, faction, goal))) < 0 { return false }
  }

  prove forces_share(opponents, target_weight.value(), faction, goal.share.units, matchups)
  prove every mix: Mix {
    if is_equilibrium(mix, matchups) { goal.is_reached(faction, mix) }
  } by {
    theory.equilibrium_has_forced_share(
      opponents,
      target_weight.value(),
      faction,
      goal.share.units,
      mix,
      matchups,
    )
  }

  true
}
