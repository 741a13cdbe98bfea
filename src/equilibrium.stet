// The mix that experts would choose, and the factions that are worth playing. The solver proposes
// them, and they're checked here before anything relies on them.
import ./matchups { Matchups, even }
import ./mixes { Mix }
import ./theory { is_equilibrium, is_widest_equilibrium, is_worth_playing }
import ./zero_sum

pub data Equilibrium { mix: Mix, is_unique: Bool }

// Returns the most even equilibrium, which plays just the factions that are worth playing.
pub fn solve(matchups: Matchups) -> Equilibrium {
  claim is_widest_equilibrium(result.mix, matchups)

  best = zero_sum.best_mixes(matchups.rates.map(row => row.map(rate => rate.units)))
  (mix, central) = (best.most_even(), best.central())
  is_right = is_unbeaten(mix, matchups)
    and is_unbeaten(central, matchups)
    and beats_all_left_out(central, mix, matchups)
  if not is_right { panic("the solver's equilibrium failed its check") }

  Equilibrium { mix, is_unique: best.is_unique() }
}

// The witness is an equilibrium that beats the faction, so no equilibrium plays that faction. It's
// much quicker to check this than to solve the table.
pub fn shuts_out(witness: Mix, faction: Size, matchups: Matchups) -> Bool {
  claim if result { not is_worth_playing(faction, matchups) }

  if witness.compare_wins(matchups, faction, even) <= 0 or not is_unbeaten(witness, matchups) {
    return false
  }

  proof theory.beaten_is_not_worth_playing(witness, faction, matchups)
  true
}

pub fn is_unbeaten(mix: Mix, matchups: Matchups) -> Bool {
  claim result == is_equilibrium(mix, matchups)

  if mix.weights.size != matchups.size() { return false }
  for opponent in 0..matchups.size() {
    if mix.compare_wins(matchups, opponent, even) < 0 { return false }
  }

  true
}

// A faction that loses to one equilibrium has no share in any, so this shows that `mix` leaves out
// nothing worth playing.
fn beats_all_left_out(witness: Mix, mix: Mix, matchups: Matchups) -> Bool {
  proved require is_equilibrium(witness, matchups) and is_equilibrium(mix, matchups)
  claim if result { is_widest_equilibrium(mix, matchups) }

  for faction in 0..matchups.size() {
    if not mix.plays(faction) and witness.compare_wins(matchups, faction, even) <= 0 {
      return false
    }
  }

  proof theory.is_widest_by_witness(witness, mix, matchups)
  true
}
