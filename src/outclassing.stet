// Finds the factions that a blend of others beats against every opponent.
import big { Integer }
import ./matchups { Matchups }
import ./mixes { Mix }
import ./shares { Shares }
import ./theory { outclasses }
import ./zero_sum

pub data Outclassed { faction: Size, blend: Shares }

// The factions that the equilibrium plays are skipped, as `theory.outclassed_is_never_played`
// allows.
pub fn find_all(matchups: Matchups, equilibrium: Mix) -> List<Outclassed> {
  claim every entry in result { outclasses(entry.blend.mix, entry.faction, matchups) }

  var found = List<Outclassed>()
  for faction in 0..matchups.size() {
    if equilibrium.plays(faction) { continue }
    if find_blend(matchups, faction) is some(blend) { found.push(Outclassed { faction, blend }) }
  }

  found
}

// Returns a blend that outclasses the faction, or none if there's no such blend. It's the one whose
// smallest lead is greatest, rounded to the fewest decimal places that keep every lead.
fn find_blend(matchups: Matchups, faction: Size) -> Shares? {
  require faction < matchups.size()
  claim if result is some(blend) { outclasses(blend.mix, faction, matchups) }

  if matchups.size() == 1 { return none }
  exact = best_blend(matchups, faction)
  if not does_better(exact, faction, matchups) { return none }

  // This ends because the exact blend has a lead to spare, and each place cuts the error to a
  // tenth.
  var places: Size = 0
  loop {
    blend = shares.round(exact, places)
    if does_better(blend.mix, faction, matchups) { return blend }
    places += 1
  }
}

// Solves the game in which a blend is paid its lead over the faction, and the opponent is chosen to
// make that small.
fn best_blend(matchups: Matchups, faction: Size) -> Mix {
  var leads = matchups.rates.map(rates => {
    List.filled_by(
      rates.size,
      opponent => (rates[opponent] - matchups.rates[faction][opponent]).units,
    )
  })

  _ = leads.remove(faction)

  var weights = copy zero_sum.best_mixes(leads).most_even().weights
  weights.insert(faction, Integer.from_int(0))
  Mix(weights)
}

fn does_better(blend: Mix, faction: Size, matchups: Matchups) -> Bool {
  require blend.weights.size == matchups.size() and faction < matchups.size()
  claim result == outclasses(blend, faction, matchups)

  if blend.plays(faction) { return false }
  for opponent in 0..matchups.size() {
    if blend.compare_wins(matchups, opponent, matchups.rates[faction][opponent]) <= 0 {
      return false
    }
  }

  true
}
