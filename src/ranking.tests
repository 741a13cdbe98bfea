import ./samples { Edge, FactionCount, matchups_from, tied_matchups }
import ./tweaks { Change, Effect }

fn tweak(faction: Size, opponent: Size?, change: Change) -> Tweak {
  Tweak { name: "tweak", effects: [Effect { faction, opponent, change }] }
}

fn Ranking.summary(self) -> List<(Choice, Size)> {
  @candidates.map(candidate => (candidate.choice, candidate.playable))
}

test "a pair ranks first when it does what neither tweak does alone" {
  // The first faction beats both others. Together the tweaks make the third beat it, for a cycle.
  ranking = rank(matchups_from(3, [60, 55, 60]), [tweak(2, 0, 4), tweak(0, 2, -3)])
  expect ranking.summary() == [([0, 1], 3), ([1], 1), ([0], 1)]
}

test "a tweak that narrows the field ranks last, and a needless partner doesn't help" {
  ranking =
    rank(matchups_from(3, [60, 40, 60]), [tweak(0, none, 15), tweak(1, 2, 2), tweak(1, 2, -2)])
  expect ranking.summary() == [([1], 3), ([2], 3), ([1, 2], 3), ([0], 1), ([0, 1], 1), ([0, 2], 1)]
}

test "a pair that would pass 100% is set aside" {
  ranking = rank(matchups_from(2, [90]), [tweak(0, 1, 6), tweak(0, 1, 5)])
  expect ranking.summary() == [([1], 1), ([0], 1)]
  expect ranking.impossible
    == [Impossible { choice: [0, 1], excess: OutOfRange { faction: 0, opponent: 1, rate: 101 } }]
}

test "a sweeping tweak can move more points than a Points holds" {
  strong = List.filled_by(15, faction => Effect { faction, opponent: none, change: 50 })
  table = samples.matchups_of(List.filled(30, List<matchups.Rate>.filled(30, 50)))
  [candidate] = rank(table, [Tweak { name: "half", effects: strong }]).candidates else panic("one")
  expect candidate.playable == 15 and candidate.moved == 11_250_000_000_000_000_000
}

type Boost = Int where -30 <= it <= 30

test "every tweak and pair is accounted for once, with its own table's count" (
  size: FactionCount,
  edges: [Edge; 21],
  boosts: [(u8, Boost); 3],
) {
  table = tied_matchups(size, edges)
  listed = boosts.map(((faction, boost)) => tweak(Int(faction) % size, none, Change(boost)))
  ranking = rank(table, listed)

  seen =
    ranking.candidates.map(entry => entry.choice) + ranking.impossible.map(entry => entry.choice)
  expect seen.sorted() == [[0], [0, 1], [0, 2], [1], [1, 2], [2]]

  for candidate in ranking.candidates {
    var rates = copy table.rates
    for a in 0..size {
      for b in 0..size {
        var change = 0
        for at in candidate.choice {
          (faction, boost) = (Int(boosts[at].0) % size, boosts[at].1)
          if faction == a { change += boost }
          if faction == b { change -= boost }
        }

        rates[a][b] += matchups.Points(change)
      }
    }

    expect candidate.playable == equilibrium.solve(samples.matchups_of(rates)).mix.played().size
  }
}
