// Decides whether any of a table's equilibria leaves a faction below the target. The solver
// proposes a witness for either answer, which is checked here.
import big { Integer }
import ./equilibrium
import ./goals { Goal }
import ./matchups { Matchups, Points, even }
import ./mixes { Mix }
import ./theory { forces_share, is_equilibrium }
import ./zero_sum

pub spec fn has_short_equilibrium(faction: Int, matchups: Matchups, goal: Goal) -> Bool {
  any mix: Mix {
    is_equilibrium(mix, matchups) and not goal.is_reached(faction, mix)
  }
}

// It solves the game with one more opponent, the target, against which a mix is paid however far
// the faction's share falls short. Either some equilibrium is paid above 0 for that, or the other
// side can bring the target into its mix at no loss.
pub fn can_fall_short(faction: Size, matchups: Matchups, goal: Goal) -> Bool {
  require faction < matchups.size() and matchups.size() > 1
  claim result == has_short_equilibrium(faction, matchups, goal)

  size = matchups.size()
  leads = matchups.rates.map(rates => rates.map(rate => (rate - even).units))
  shortfalls = List.filled_by(size, played => shortfall(played, faction, goal))

  replies = zero_sum.best_mixes(leads + [shortfalls.map(units => -units)]).central().weights
  if rules_out(Mix(replies[..size]), replies[size], faction, matchups, goal) { return false }

  payoffs = List.filled_by(size, played => leads[played] + [shortfalls[played]])
  witness = zero_sum.best_mixes(payoffs).central()
  if not (equilibrium.is_unbeaten(witness, matchups) and goal.is_short(faction, witness)) {
    panic("the solver's worst case failed its check")
  }

  true
}

// How far the faction is below the target if only `played` is played, in the units of Points.
fn shortfall(played: Size, faction: Size, goal: Goal) -> Int {
  share: Points = if played == faction { 100 } else { 0 }
  (goal.share - share).units
}

// The opponents beat every mix in which the faction is short, so no such mix is an equilibrium.
fn rules_out(
  opponents: Mix,
  stake: Integer,
  faction: Size,
  matchups: Matchups,
  goal: Goal,
) -> Bool {
  require opponents.weights.size == matchups.size() and faction < matchups.size()
  claim if result { not has_short_equilibrium(faction, matchups, goal) }

  if stake.sign() <= 0 { return false }
  for played in 0..matchups.size() {
    lead = opponents.count_wins(matchups, played).sub(opponents.total.mul_int(even.units))
    if lead.compare(stake.mul_int(shortfall(played, faction, goal))) < 0 { return false }
  }

  prove forces_share(opponents, stake.value(), faction, goal.share.units, matchups)
  prove every mix: Mix {
    if is_equilibrium(mix, matchups) { goal.is_reached(faction, mix) }
  } by {
    theory.equilibrium_has_forced_share(
      opponents,
      stake.value(),
      faction,
      goal.share.units,
      mix,
      matchups,
    )
  }

  true
}
