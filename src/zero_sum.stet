// Solves a zero-sum game for the player who chooses a row. Nothing here is proved, so its callers
// check the mixes that it proposes.
import big { Integer }
import ./mixes { Mix }
import ./simplex { Tableau, Variable }

// All the mixes of rows whose worst payoff, over the columns, is as high as it can be.
pub type BestMixes { region: Tableau, weights: List<Variable> }

// Each payoff becomes a positive loss. The best mixes are then those that fit the most weight in
// while no column's loss is above 1.
pub fn best_mixes(payoffs: [List<Int>]) -> BestMixes {
  entries = payoffs.flat_map(row => row)
  highest = entries.max() else panic("a game has a row and a column")

  // Dividing by the common factor keeps the tableau's numbers short.
  var common_factor = 0
  for payoff in entries { common_factor = common_factor.gcd(highest - payoff) }
  unit = if common_factor == 0 { 1 } else { common_factor }

  losses = List.filled_by(payoffs[0].size, column => {
    payoffs.map(row => (highest - row[column]) / unit + 1)
  })

  weights = List.filled_by(payoffs.size, row => Variable(row))
  var region = Tableau(losses)
  region.keep_maximum(weights)
  BestMixes { region, weights }
}

// Whichever best mix the solver came to first.
pub fn BestMixes.any_one(self) -> Mix { Mix(@weights.map(weight => @region.scaled_sum([weight]))) }

// A best mix that plays every row that any best mix plays, and that does better than its worst
// payoff against every column where any best mix does.
pub fn BestMixes.central(self) -> Mix {
  corners = @spanning_corners()
  Mix(List.filled_by(@weights.size, row => {
    var sum = Integer.from_int(0)
    for corner in corners { sum = sum.add(corner[row]) }
    sum
  }))
}

pub fn BestMixes.is_unique(self) -> Bool { @spanning_corners().size == 1 }

// The weights at enough corners that every variable that can be above 0 is so at one of them.
fn BestMixes.spanning_corners(self) -> List<List<Integer>> {
  var region = copy @region, always_zero = @region.live_variables(), corners = List<List<Integer>>()
  loop {
    corners.push(@weights.map(weight => region.scaled_sum([weight])))
    always_zero.retain(variable => region.scaled_sum([variable]).is_zero())
    region.maximize(always_zero)
    if region.scaled_sum(always_zero).is_zero() { return corners }
  }
}

// The best mix whose smallest share is greatest, then its next smallest, and so on. There's just
// one, so it doesn't depend on the order of the rows.
pub fn BestMixes.most_even(self) -> Mix {
  var region = copy @region, parts = @weights.map(weight => List<Variable>.filled(1, weight))

  // Raise the weights together, like a water level. Each round stops at least one from rising.
  loop {
    live = region.live_variables()
    rising = @weights.filter(weight => live.has(weight))
    if rising.is_empty() { break }

    level = region.split_common_part(rising)
    for weight in rising { parts[Int(weight)].push(level) }
    region.keep_maximum([level])
  }

  Mix(parts.map(variables => region.scaled_sum(variables)))
}
