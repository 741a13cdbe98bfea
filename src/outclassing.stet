// Finds the factions that a blend of others beats against every opponent.
import big { Integer }
import ./matchups { Matchups }
import ./mixes { Mix }
import ./shares { Multiple, Shares }
import ./theory { is_best_reply, is_outclassed, outclasses }
import ./zero_sum

pub data Outclassed { faction: Size, blend: Shares }

// The list has each outclassed faction once, in the table's order, with a blend that outclasses it.
pub spec fn are_all_outclassed(found: [Outclassed], matchups: Matchups) -> Bool {
  (every entry in found { outclasses(entry.blend.mix, entry.faction, matchups) })
    and found.map(entry => Int(entry.faction))
      == range_list(0, matchups.rates.size).filter(faction => is_outclassed(faction, matchups))
}

pub fn find_all(matchups: Matchups, equilibrium: Mix, round_to: Multiple?) -> List<Outclassed> {
  require equilibrium.weights.size == matchups.size()
  claim are_all_outclassed(result, matchups)

  var found = List<Outclassed>()
  for faction in 0..matchups.size() {
    // This spares the solver every faction that's worth playing.
    if does_best_against(equilibrium, faction, matchups) { continue }
    if find_blend(matchups, faction, round_to) is some(blend) {
      found.push(Outclassed { faction, blend })
    }
  }

  found
}

// Returns a blend that outclasses the faction, or none if there's no such blend. It's the one whose
// smallest lead is greatest, rounded.
fn find_blend(matchups: Matchups, faction: Size, round_to: Multiple?) -> Shares? {
  require faction < matchups.size()
  claim if result is some(blend) { outclasses(blend.mix, faction, matchups) }
  claim if result is none { not is_outclassed(faction, matchups) }

  // Just one of these two mixes can pass its check, and by the minimax theorem one does.
  if does_best_against(kindest_opponents(matchups, faction), faction, matchups) { return none }
  exact = best_blend(matchups, faction)
  if not does_better(exact, faction, matchups) { panic("the solver's blend failed its check") }
  round_blend(exact, faction, matchups, round_to)
}

// Rounds as `round_to` asks, unless the blend would then fail to outclass the faction. Otherwise it
// has the fewest decimal places that keep every lead.
fn round_blend(exact: Mix, faction: Size, matchups: Matchups, round_to: Multiple?) -> Shares {
  require exact.weights.size == matchups.size() and faction < matchups.size()
  claim outclasses(result.mix, faction, matchups)
  claim if round_to is some(multiple)
      and outclasses(shares.round_to_multiples(exact, multiple).mix, faction, matchups) {
    shares.is_in_multiples(result, exact, multiple)
  }

  if round_to is some(multiple) {
    blend = shares.round_to_multiples(exact, multiple)
    if does_better(blend.mix, faction, matchups) { return blend }
  }

  // This ends because the exact blend has a lead to spare, and each place cuts the error to a
  // tenth.
  var places: Size = 0
  loop {
    blend = shares.round(exact, places)
    if does_better(blend.mix, faction, matchups) { return blend }
    places += 1
  }
}

// Solves the game in which a blend is paid its lead over the faction, and the opponent is chosen to
// make that small.
fn best_blend(matchups: Matchups, faction: Size) -> Mix {
  var leads = matchups.rates.map(rates => {
    List.filled_by(
      rates.size,
      opponent => (rates[opponent] - matchups.rates[faction][opponent]).units,
    )
  })

  _ = leads.remove(faction)

  var weights = copy zero_sum.best_mixes(leads).most_even().weights
  weights.insert(faction, Integer.from_int(0))
  Mix(weights)
}

// Solves the same game for the other side: the opponents against whom the faction is least behind.
fn kindest_opponents(matchups: Matchups, faction: Size) -> Mix {
  leads = List.filled_by(matchups.size(), opponent => {
    matchups.rates.map(rates => (matchups.rates[faction][opponent] - rates[opponent]).units)
  })

  zero_sum.best_mixes(leads).any_one()
}

fn does_best_against(opponents: Mix, faction: Size, matchups: Matchups) -> Bool {
  require opponents.weights.size == matchups.size() and faction < matchups.size()
  claim result == is_best_reply(faction, opponents, matchups)
  claim if result { not is_outclassed(faction, matchups) }

  losses = opponents.count_wins(matchups, faction)
  for other in 0..matchups.size() {
    if opponents.count_wins(matchups, other).compare(losses) < 0 { return false }
  }

  proof theory.best_reply_is_not_outclassed(faction, opponents, matchups)
  true
}

fn does_better(blend: Mix, faction: Size, matchups: Matchups) -> Bool {
  require blend.weights.size == matchups.size() and faction < matchups.size()
  claim result == outclasses(blend, faction, matchups)

  if blend.plays(faction) { return false }
  for opponent in 0..matchups.size() {
    if blend.compare_wins(matchups, opponent, matchups.rates[faction][opponent]) <= 0 {
      return false
    }
  }

  true
}
