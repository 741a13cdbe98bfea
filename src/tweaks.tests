import ./samples { matchups_from }

test "effects add up, and the opponent loses what the faction gains" {
  effects = [
    Effect { faction: 0, opponent: none, change: 2 },
    Effect { faction: 1, opponent: none, change: -1 },
    Effect { faction: 2, opponent: 0, change: 0.5 },
  ]
  expect apply(matchups_from(3, [50, 60, 70]), effects).rates
    == [[50, 53, 61.5], [47, 50, 69], [38.5, 31, 50]]
}

test "only the combined effect has to stay within 0 to 100" {
  table = matchups_from(2, [5])
  (down, up) = (
    Effect { faction: 0, opponent: 1, change: -6 },
    Effect { faction: 0, opponent: none, change: 1 },
  )
  expect apply(table, [down]) fails OutOfRange { faction: 1, opponent: 0, rate: 101 }
  expect apply(table, [down, up]).rates == [[50, 0], [100, 50]]
}

test "effects are alike if they lead to the same table, however they're written" {
  table = matchups_from(3, [50, 60, 70])
  buff = Effect { faction: 0, opponent: none, change: 2 }
  (first, second) =
    (Effect { faction: 0, opponent: 1, change: 2 }, Effect { faction: 2, opponent: 0, change: -2 })
  expect are_alike(table, [buff], [first, second])
  expect not are_alike(table, [buff], [first])
  expect are_alike(matchups_from(2, [50]), [buff], [first])
}
