import ./samples { matchups_of, mix_of }

test "a mix's win rate is the weighted average of its factions' rates" {
  table = matchups_of([[50, 60, 20], [40, 50, 70], [80, 30, 50]])
  mix = mix_of([1, 3, 0])
  expect mix.played() == [0, 1]
  expect mix.compare_wins(table, 2, 57.5) == 0
  expect mix.compare_wins(table, 2, 57.499999999999999) == 1
  expect mix.compare_wins(table, 0, 50) == -1
}
