import ./goals { Amount }
import ./matchups { Rate }
import ./samples { Edge, matchups_from, mix_of, tied_matchups }

test "exactly the target isn't less" {
  // The only equilibrium gives the second faction half.
  cycle = matchups_from(3, [60, 30, 60])
  expect not exists(1, cycle, Goal { share: 50 })
  expect exists(1, cycle, Goal { share: 50.000000000000001 })

  // The first two tie, and the third beats any mix in which the first has less than a quarter.
  range = matchups_from(3, [50, 65, 45])
  expect not exists(0, range, Goal { share: 25 })
  expect exists(0, range, Goal { share: 25.000000000000001 })
  expect exists(1, range, Goal { share: 0.000000000000001 })
}

test "the check rejects opponents that don't beat every short mix, and a target with no weight" {
  (range, goal) = (matchups_from(3, [50, 65, 45]), Goal { share: 25 })
  (one, zero) = (Integer.from_int(1), Integer.from_int(0))
  expect rules_out(mix_of([2, 0, 5]), one, 0, range, goal)
  expect not rules_out(mix_of([2, 0, 4]), one, 0, range, goal)
  expect not rules_out(mix_of([2, 0, 6]), one, 0, range, goal)
  expect not rules_out(mix_of([1, 0, 5]), one, 0, range, goal)
  expect not rules_out(mix_of([1, 0, 0]), zero, 1, range, goal)
}

type RivalCount = Int where 2 <= it <= 7

test "any table and target have an answer that passes a check" (
  size: RivalCount,
  rates: [Rate; 21],
  edges: [Edge; 21],
  share: Amount,
) {
  for table in [matchups_from(size, rates), tied_matchups(size, edges)] {
    for faction in 0..size { _ = exists(faction, table, Goal { share }) }
  }
}
