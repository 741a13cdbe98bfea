import ./matchups { Rate }
import ./samples { Edge, FactionCount, matchups_from, matchups_of, mix_of, ratio, tied_matchups }

test "in a cycle of three, each faction's share is the margin between the other two" {
  found = solve(matchups_of([[50, 60, 30], [40, 50, 55], [70, 45, 50]]))
  expect ratio(found.mix) == [1, 4, 2] and found.is_unique
}

test "a faction that beats all others is the only one worth playing" {
  expect ratio(solve(matchups_from(3, [100, 50.000000000000001, 0])).mix) == [1, 0, 0]
  expect ratio(solve(matchups_of([[50]])).mix) == [1]
}

test "when every matchup is even, all factions share equally" {
  found = solve(matchups_from(4, [50; 6]))
  expect ratio(found.mix) == [1, 1, 1, 1] and not found.is_unique
}

test "breaking even against the printed mix doesn't make a faction worth playing" {
  // The third faction ties with the first, and loses to the second.
  expect ratio(solve(matchups_from(3, [50, 50, 60])).mix) == [1, 1, 0]

  // Here it breaks even against an equal mix of the two, but any share of it loses to the second.
  expect ratio(solve(matchups_from(3, [50, 40, 60])).mix) == [1, 1, 0]
}

test "the checks reject a mix that can be beaten, and one that leaves out too much" {
  cycle = matchups_from(3, [60, 40, 60])
  expect is_unbeaten(mix_of([1, 1, 1]), cycle)
  expect not is_unbeaten(mix_of([100, 100, 101]), cycle)
  expect not beats_all_left_out(mix_of([1, 1]), mix_of([1, 0]), matchups_from(2, [50]))
}

test "a mix shuts a faction out only if it's an equilibrium, and does more than tie with it" {
  expect shuts_out(mix_of([1, 0]), 1, matchups_from(2, [51]))
  expect not shuts_out(mix_of([1, 0]), 1, matchups_from(2, [50]))
  expect not shuts_out(mix_of([1, 0, 0]), 1, matchups_from(3, [60, 40, 60]))
}

test "any table has an answer that passes the checks" (size: FactionCount, rates: [Rate; 21]) {
  _ = solve(matchups_from(size, rates))
}

test "the order of the factions doesn't matter, even with ties" (
  size: FactionCount,
  edges: [Edge; 21],
) {
  table = tied_matchups(size, edges)
  forward = solve(table)
  backward = solve(matchups_of(table.rates.reversed().map(row => row.reversed())))
  expect ratio(forward.mix) == ratio(backward.mix).reversed()
  expect forward.is_unique == backward.is_unique
}

test "a plain search finds no more even equilibrium, and agrees on whether there are others" (
  size: samples.SearchableCount,
  edges: [Edge; 21],
) {
  table = tied_matchups(size, edges)
  found = solve(table)
  weights = ratio(found.mix)
  var has_others = false
  for deal in samples.coarse_equilibria(table) {
    ours = weights.map(weight => weight * deal.sum())
    theirs = deal.map(games => games * weights.sum())
    if theirs == ours { continue }
    has_others = true
    expect theirs.sorted() < ours.sorted()
  }

  expect found.is_unique == not has_others
}
