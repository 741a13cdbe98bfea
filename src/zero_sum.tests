import ./samples { ratio }

test "solves a game that isn't square" {
  best = best_mixes([[3, -1, 9], [-2, 1, 9]])
  expect best.is_unique()
  expect ratio(best.central()) == [3, 4] and ratio(best.most_even()) == [3, 4]
}

test "when every mix is as good, the most even one is uniform" {
  best = best_mixes([[7], [7], [7]])
  expect not best.is_unique()
  expect best.central().played() == [0, 1, 2] and ratio(best.most_even()) == [1, 1, 1]
}

test "copies of a row split its share equally, and a worse row gets none" {
  best = best_mixes([[1, 0], [0, 1], [0, 0], [0, 1], [0, 1]])
  expect best.central().played() == [0, 1, 3, 4]
  expect ratio(best.most_even()) == [3, 1, 0, 1, 1]
}

test "a row that can have only a small share gets all of it" {
  // The first column fixes the worst payoff at 0, and the second limits the last row to a tenth.
  expect ratio(best_mixes([[0, 1], [0, 1], [0, -9]]).most_even()) == [9, 9, 2]
}
