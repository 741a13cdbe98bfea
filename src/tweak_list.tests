import ./samples { read_game, read_tweaks, suggest }

// The names of the designer's tweaks and the suggestions, in the order that they're listed.
fn names_listed(table: Str, rows: Str) -> List<Text> {
  game = read_game(table)
  (_, listed) = suggest(game, Goal {}, own: read_tweaks(game, rows))
  listed.map(tweak => tweak.name)
}

const four = ",K,R,M,S\nK,,60,42,56\nR,40,,62,51\nM,58,38,,46\nS,44,49,54,\n"

test "suggestions come after the designer's tweaks, in the order of their rows" {
  expect names_listed(four, "Own,K,M,1") == ["Own", "S +1.5", "R -2.5", "S +3.5 vs K"]
}

test "a suggestion isn't added if a tweak or an earlier suggestion does the same" {
  expect names_listed(four, "Own,K,S,-3.5") == ["Own", "S +1.5", "R -2.5"]
  expect names_listed(four, "Own,S,K,1.5\nOwn,S,R,1.5\nOwn,M,S,-1.5")
    == ["Own", "R -2.5", "S +3.5 vs K"]
  expect names_listed(",A,B\nA,,60\nB,40,\n", "") == ["B +10"]
}

test "a suggestion can't be added under a name that matches another tweak's" {
  expect names_listed(four, "s  +1.5,S,M,1.5") fails NameTaken { name: "S +1.5" }
}

test "a name is no trouble if the suggestion that would have it isn't added" {
  expect names_listed(four, "S +1.5,S,*,1.5") == ["S +1.5", "R -2.5", "S +3.5 vs K"]
  expect names_listed(four, "S +1.5,K,M,1\nOwn,S,*,1.5")
    == ["S +1.5", "Own", "R -2.5", "S +3.5 vs K"]
}

test "two different suggestions can't have the same name either" {
  // The second faction's buff is named like the third's matchup against the first.
  table = ",B +2,A +2 vs B,A\nB +2,,52,52\nA +2 vs B,48,,50\nA,48,50,\n"
  expect names_listed(table, "") fails NameTaken { name: "A +2 vs B +2" }
}
