// How often each faction beats every other. A faction is known by its position in the table.

// Percentage points, with as many decimal places as a spreadsheet exports.
pub type Points = Decimal(15)
pub type Rate = Points where 0 <= it <= 100

pub const even: Rate = 50

// `rates[faction][opponent]` is how often the faction wins.
pub type Matchups { pub readonly rates: List<List<Rate>> }
  claim is_square(@rates) and is_consistent(@rates)

pub spec fn is_square(rates: [List<Rate>]) -> Bool {
  rates.size > 0 and every row in rates { row.size == rates.size }
}

// Opposing win rates add up to 100%, so a faction wins half of its games against itself.
pub spec fn is_consistent(rates: [List<Rate>]) -> Bool {
  every a in 0..rates.size {
    every b in 0..rates.size { rates[a][b] + rates[b][a] == 100 }
  }
}

pub fn add_up(rate: Rate, opposing: Rate) -> Bool { rate + opposing == 100 }

// Returns none if any two opposing rates don't add up.
pub fn Matchups.of(take rates: List<List<Rate>>) -> Matchups? {
  require rates.size > 0 and rates.all(row => row.size == rates.size)
  claim (result is not none) == is_consistent(old rates)
  claim if result is some(matchups) { matchups.rates == old rates }

  for a in 0..rates.size {
    for b in 0..rates.size {
      if not add_up(rates[a][b], rates[b][a]) { return none }
    }
  }

  Matchups { rates }
}

// The number of factions.
pub fn Matchups.size(self) -> Size { @rates.size }

// A win rate as a whole number, for sums in claims.
pub spec fn Matchups.units(self, faction: Int, opponent: Int) -> Int {
  is_listed = 0 <= faction < @rates.size and 0 <= opponent < @rates.size
  if is_listed { @rates[faction][opponent].units } else { 0 }
}

// Writes 52.5 and 50, with no needless zeros.
pub fn points_text(points: Points) -> Text { points.text().without_trailing_zeros() }
