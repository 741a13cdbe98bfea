// The adjustments that designers propose, and the table that they would lead to.
import ./matchups { Matchups, Points, Rate }

pub type Change = Points where -100 <= it <= 100

// The faction wins `change` points more against the opponent, or against every other faction if
// there's none. Its opponents win as much less.
pub data Effect { faction: Size, opponent: Size?, change: Change }

pub data Tweak { name: Text, effects: List<Effect> }

// The faction would win more than 100% of its games against the opponent.
pub data OutOfRange { faction: Size, opponent: Size, rate: Points }

fn Effect.gain(self, faction: Size, opponent: Size) -> Change {
  if @faction == faction and (@opponent is none or @opponent == opponent) { @change } else { 0 }
}

// How many points the effects add to the faction's rate against the opponent, all together.
pub fn shift(effects: [Effect], faction: Size, opponent: Size) -> Points {
  // What one side gains, the other loses.
  claim result.units == gains(effects, faction, opponent) - gains(effects, opponent, faction)

  var total: Points = 0
  for effect in effects {
    total += effect.gain(faction, opponent) - effect.gain(opponent, faction)
  }

  total
}

spec fn gains(effects: [Effect], faction: Size, opponent: Size) -> Int {
  effects.sum(effect => effect.gain(faction, opponent).units)
}

// An impossible rate is a failure, since capping it would rank an effect that nobody estimated.
pub fn apply(matchups: Matchups, effects: [Effect]) -> Matchups {
  var rates = copy matchups.rates
  for faction, edit row in rates {
    for opponent, edit rate in row {
      shifted = rate + shift(effects, faction, opponent)
      if shifted < 0 {
        fail OutOfRange { faction: opponent, opponent: faction, rate: 100 - shifted }
      }

      rate = Rate.of(shifted) else fail OutOfRange { faction, opponent, rate: shifted }
    }
  }

  Matchups.of(rates) else panic("what one side gains, the other loses")
}
