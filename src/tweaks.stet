// The adjustments that designers propose, and the table that they would lead to.
import ./matchups { Matchups, Points, Rate, points_text }

pub type Change = Points where -100 <= it <= 100

// The faction wins `change` points more against the opponent, or against every other faction if
// there's none. Its opponents win as much less.
pub data Effect { faction: Size, opponent: Size?, change: Change }

pub data Tweak { name: Text, effects: List<Effect> }

// The faction would win more than 100% of its games against the opponent.
pub data OutOfRange { faction: Size, opponent: Size, rate: Points }

pub fn OutOfRange.describe(self, names: [Text]) -> Text {
  "{names[@faction]} would win {points_text(@rate)}% against {names[@opponent]}"
}

// What the effect adds to the faction's rate against the opponent, in a Rate's units.
spec fn Effect.adds(self, faction: Int, opponent: Int) -> Int {
  if faction == opponent { return 0 }
  if @faction == faction and @is_against(opponent) { return @change.units }
  if @faction == opponent and @is_against(faction) { return -@change.units }
  0
}

spec fn Effect.is_against(self, opponent: Int) -> Bool {
  if @opponent is some(named) { named == opponent } else { true }
}

// The rate after all the effects, in a Rate's units. It may be below 0 or above 100%.
pub spec fn tweaked_units(
  matchups: Matchups,
  effects: [Effect],
  faction: Int,
  opponent: Int,
) -> Int {
  matchups.units(faction, opponent) + effects.sum(effect => effect.adds(faction, opponent))
}

// `after` is the table that the effects lead to.
pub spec fn is_tweaked(after: Matchups, before: Matchups, effects: [Effect]) -> Bool {
  after.rates.size == before.rates.size
    and every faction, row in after.rates { is_tweaked_row(row, before, effects, faction) }
}

spec fn is_tweaked_row(row: [Rate], before: Matchups, effects: [Effect], faction: Int) -> Bool {
  row.size == before.rates.size and every opponent, rate in row {
    rate.units == tweaked_units(before, effects, faction, opponent)
  }
}

// The effects lead to this very rate, and it's above 100%.
pub spec fn is_excess(excess: OutOfRange, matchups: Matchups, effects: [Effect]) -> Bool {
  excess.faction < matchups.rates.size
    and excess.opponent < matchups.rates.size
    and excess.rate.units == tweaked_units(matchups, effects, excess.faction, excess.opponent)
    and excess.rate > 100
}

// The two lists of effects lead to the same rates.
pub spec fn is_same_change(matchups: Matchups, effects: [Effect], others: [Effect]) -> Bool {
  every faction in 0..matchups.rates.size {
    every opponent in 0..matchups.rates.size {
      tweaked_units(matchups, effects, faction, opponent)
        == tweaked_units(matchups, others, faction, opponent)
    }
  }
}

// An impossible rate is a failure, since capping it would rank an effect that nobody estimated.
pub fn apply(matchups: Matchups, effects: [Effect]) -> Matchups {
  // No table has a rate above 100%, so together these say exactly when it fails.
  claim if succeeds { is_tweaked(result, matchups, effects) }
  claim if fails excess { is_excess(excess, matchups, effects) }

  var rates = List<List<Rate>>()
  for faction in 0..matchups.size() {
    invariant rates.size == faction
    invariant every a, row in rates { is_tweaked_row(row, matchups, effects, a) }

    rates.push(apply_to_row(matchups, effects, faction))
  }

  Matchups.of(rates) else panic("what one side gains, the other loses")
}

fn apply_to_row(matchups: Matchups, effects: [Effect], faction: Size) -> List<Rate> {
  require faction < matchups.size()
  claim if succeeds { is_tweaked_row(result, matchups, effects, faction) }
  claim if fails excess { is_excess(excess, matchups, effects) }

  var row = List<Rate>()
  for opponent, rate in matchups.rates[faction] {
    shifted = rate + shift(effects, faction, opponent)
    if shifted < 0 {
      fail OutOfRange { faction: opponent, opponent: faction, rate: 100 - shifted }
    }

    row.push(Rate.of(shifted) else fail OutOfRange { faction, opponent, rate: shifted })
  }

  row
}

// Whether the two lists of effects change the table in exactly the same way.
pub fn are_alike(matchups: Matchups, effects: [Effect], others: [Effect]) -> Bool {
  claim result == is_same_change(matchups, effects, others)

  for faction in 0..matchups.size() {
    for opponent in 0..matchups.size() {
      if shift(effects, faction, opponent) != shift(others, faction, opponent) { return false }
    }
  }

  true
}

// How many points the effects add to the faction's rate against the opponent, all together.
fn shift(effects: [Effect], faction: Size, opponent: Size) -> Points {
  claim result.units == effects.sum(effect => effect.adds(faction, opponent))

  // What one side gains, the other loses.
  claim result.units == -effects.sum(effect => effect.adds(opponent, faction))

  var total: Points = 0
  for effect in effects {
    total += effect.gain(faction, opponent) - effect.gain(opponent, faction)
  }

  total
}

fn Effect.gain(self, faction: Size, opponent: Size) -> Change {
  if @faction == faction and (@opponent is none or @opponent == opponent) { @change } else { 0 }
}

// A matchup only changes by an effect on one of its two factions.
pub proof fn bystanders_are_left_alone(matchups: Matchups, effects: [Effect], a: Int, b: Int) {
  require every effect in effects { effect.faction != a and effect.faction != b }
  claim tweaked_units(matchups, effects, a, b) == matchups.units(a, b)
}
