import ./equilibrium
import ./matchups { Rate }
import ./samples { Edge, FactionCount, matchups_from, mix_of, ratio, tied_matchups }

// Three factions beat each other in a cycle, and the fourth has these rates against them.
fn cycle_and(rates: [Rate; 3]) -> Matchups {
  matchups_from(4, [70, 30, 100 - rates[0], 70, 100 - rates[1], 100 - rates[2]])
}

test "a blend outclasses a faction that no single one does" {
  table = cycle_and([45, 45, 45])
  blend =
    find_blend(table, 3, round_to: none) else panic("an equal blend wins 50% against all three")
  expect ratio(blend.mix) == [34, 33, 33, 0]
  for single in [[1, 0, 0, 0], [0, 1, 0, 0], [0, 0, 1, 0]] {
    expect not does_better(mix_of(single), 3, table)
  }
}

test "a tie against one opponent isn't enough" {
  expect find_blend(matchups_from(3, [60, 55, 54]), 1, round_to: none) is not none
  expect find_blend(matchups_from(3, [60, 55, 55]), 1, round_to: none) is none
  expect find_blend(matchups_from(1, []), 0, round_to: none) is none
}

test "a faction that nobody plays isn't outclassed if it's the best answer to something" {
  // The fourth loses to the cycle's equal mix, and beats the first faction most often.
  table = cycle_and([71, 10, 10])
  expect not does_best_against(mix_of([1, 1, 1, 0]), 3, table)
  expect does_best_against(mix_of([1, 0, 0, 0]), 3, table)
  expect find_blend(table, 3, round_to: none) is none
}

test "a narrow lead gets as many places as it needs to survive rounding" {
  rate: Rate = 49.999999999999999
  blend =
    find_blend(cycle_and([rate; 3]), 3, round_to: none) else panic("an equal blend is just ahead")
  expect blend.share_text(0) == "33.333333333333334%"
}

test "a blend is in round numbers if it's still ahead, and may lose a faction" {
  blend = find_blend(cycle_and([35, 35, 35]), 3, round_to: 50) else panic("it's far behind")
  expect blend.places == 0 and ratio(blend.mix) == [1, 1, 0, 0]
}

test "a blend that round numbers would leave level or behind is rounded as usual" {
  // A blend of 40, 30 and 30 wins 48% against the third faction, and one of 50 and 50 wins 40%
  // against the first.
  (rate, multiple): (Rate, Multiple) = each((48, 10), (49, 10), (40, 50), (49.999, 1))
  table = cycle_and([rate; 3])
  blend = find_blend(table, 3, round_to: multiple) else panic("an equal blend is ahead")
  expect blend == find_blend(table, 3, round_to: none)
}

// If some mix of opponents suits the faction at least as well as it does any other, then no blend
// can be ahead against all of them. The solver finds that mix, and plain sums check it.
fn is_best_against_some_mix(table: Matchups, faction: Size) -> Bool {
  size = table.size()
  leads = List.filled_by(size, opponent => {
    table.rates.map(rates => (table.rates[faction][opponent] - rates[opponent]).units)
  })

  opponents = zero_sum.best_mixes(leads).central()
  for other in 0..size {
    var lead = Integer.from_int(0)
    for opponent, weight in opponents.weights {
      lead = lead.add(weight.mul_int(leads[opponent][other]))
    }

    if lead.sign() < 0 { return false }
  }

  true
}

fn expect_none_missed(table: Matchups) {
  outclassed = find_all(table, equilibrium.solve(table).mix, none).map(entry => entry.faction)
  for faction in 0..table.size() {
    expect outclassed.has(faction) != is_best_against_some_mix(table, faction)
  }
}

test "no outclassed faction is missed" (size: FactionCount, rates: [Rate; 21]) {
  expect_none_missed(matchups_from(size, rates))
}

test "no outclassed faction is missed among ties" (size: FactionCount, edges: [Edge; 21]) {
  expect_none_missed(tied_matchups(size, edges))
}

// The blend's smallest lead over the faction, times the sum of its weights.
fn smallest_lead(weights: [Int], table: Matchups, faction: Size) -> Int {
  leads = List.filled_by(table.size(), opponent => {
    own = table.rates[faction][opponent]
    List
      .filled_by(weights.size, other => {
        weights[other] * (table.rates[other][opponent] - own).to_int(:down)
      })
      .sum()
  })

  leads.min() else panic("a table has a faction")
}

// A blend needs a faction other than the one that it outclasses.
type BlendCount = Int where 2 <= it <= 5

test "a plain search finds no blend with a greater smallest lead, and none that was missed" (
  size: BlendCount,
  edges: [Edge; 21],
) {
  table = tied_matchups(size, edges)
  outclassed = find_all(table, equilibrium.solve(table).mix, none).map(entry => entry.faction)
  for faction in 0..size {
    best = ratio(best_blend(table, faction))
    best_lead = smallest_lead(best, table, faction)
    expect outclassed.has(faction) == (best_lead > 0)
    for deal in samples.deals(size, 6) {
      if deal[faction] > 0 { continue }
      expect smallest_lead(deal, table, faction) * best.sum() <= best_lead * deal.sum()
    }
  }
}
