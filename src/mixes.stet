// A mix of factions, in exact arithmetic: no verdict in the report depends on a rounding error.
import big { Integer }
import ./matchups { Matchups, Rate }

// Each faction is played `weights[faction]` times out of `total`.
pub type Mix { pub readonly weights: List<Integer>, pub readonly total: Integer }
  claim every weight in @weights { weight.value() >= 0 }
  claim @total.value() == @weights.sum(weight => weight.value()) and @total.value() > 0

pub fn Mix.new(take weights: List<Integer>) -> Mix {
  require weights.all(weight => weight.sign() >= 0) and weights.any(weight => weight.sign() > 0)
  claim result.weights == old weights

  var total = Integer.from_int(0)
  for weight in weights { total = total.add(weight) }
  Mix { weights, total }
}

pub fn Mix.plays(self, faction: Size) -> Bool {
  claim result == (@weights[faction].value() > 0)

  @weights[faction].sign() > 0
}

pub fn Mix.plays_same_as(self, other: Mix) -> Bool {
  require @weights.size == other.weights.size
  claim result == every faction in 0..@weights.size { @plays(faction) == other.plays(faction) }

  for faction in 0..@weights.size {
    if @plays(faction) != other.plays(faction) { return false }
  }

  true
}

// The mix plays every faction that the other does.
pub spec fn plays_all_of(mix: Mix, other: Mix) -> Bool {
  every faction in 0..other.weights.size { mix.weight(faction) > 0 or other.weight(faction) == 0 }
}

pub fn Mix.plays_all_of(self, other: Mix) -> Bool {
  require @weights.size == other.weights.size
  claim result == plays_all_of(self, other)

  other.played().all(faction => @plays(faction))
}

// The factions that have a share, in the table's order.
pub fn Mix.played(self) -> List<Size> {
  claim result == range_list(0, @weights.size).filter(faction => @weight(faction) > 0)
  claim result.size == @count_played()

  var played = List<Size>()
  for faction in 0..@weights.size {
    if @plays(faction) { played.push(faction) }
  }

  played
}

pub spec fn Mix.weight(self, faction: Int) -> Int {
  claim result >= 0

  if 0 <= faction < @weights.size { @weights[faction].value() } else { 0 }
}

pub spec fn Mix.count_played(self) -> Int {
  range_list(0, @weights.size).count(faction => @weight(faction) > 0)
}

// The mix's win rate against the opponent, in a Rate's units, times the mix's total.
pub spec fn Mix.wins(self, matchups: Matchups, opponent: Int) -> Int {
  range_list(0, @weights.size).sum(faction => @weight(faction) * matchups.units(faction, opponent))
}

pub fn Mix.count_wins(self, matchups: Matchups, opponent: Size) -> Integer {
  require @weights.size == matchups.size() and opponent < matchups.size()
  claim result.value() == @wins(matchups, opponent)

  var wins = Integer.from_int(0)
  for faction in 0..@weights.size {
    wins = wins.add(@weights[faction].mul_int(matchups.rates[faction][opponent].units))
  }

  wins
}

// Returns -1, 0 or 1 as the mix wins less often than `rate` against the opponent, exactly as often
// or more often.
pub fn Mix.compare_wins(self, matchups: Matchups, opponent: Size, rate: Rate) -> Int {
  require @weights.size == matchups.size() and opponent < matchups.size()
  claim result == (@wins(matchups, opponent) - @total.value() * rate.units).sign()

  @count_wins(matchups, opponent).compare(@total.mul_int(rate.units))
}

// How far the faction's share of this mix is above its share of the other, times both totals.
pub spec fn Mix.share_lead(self, other: Mix, faction: Int) -> Int {
  @weight(faction) * other.total.value() - other.weight(faction) * @total.value()
}

// Returns -1, 0 or 1 as the faction's share of this mix is less than its share of the other, the
// same or greater.
pub fn Mix.compare_share(self, other: Mix, faction: Size) -> Int {
  claim result == @share_lead(other, faction).sign()

  @weights[faction].mul(other.total).compare(other.weights[faction].mul(@total))
}

// A share that's greater than a second is greater than any that the second is at least.
pub proof fn share_lead_carries_over(first: Mix, second: Mix, third: Mix, faction: Int) {
  claim if first.share_lead(second, faction) > 0 and second.share_lead(third, faction) >= 0 {
    first.share_lead(third, faction) > 0
  }

  prove first.share_lead(third, faction) * second.total.value()
    == first.share_lead(second, faction) * third.total.value()
      + second.share_lead(third, faction) * first.total.value()
}
