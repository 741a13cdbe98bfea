import ./equilibrium
import ./samples { read_game, read_tweaks }

// Only A is worth playing here. "Rework B" brings in the other three and drives A out, and
// "Rework D" brings in C and D beside it.
const table = ",A,B,C,D\nA,,53,53,54\nB,47,,49,45\nC,47,51,,58\nD,46,55,42,\n"
const rework_b = "Rework B,B,*,3\nRework B,B,A,3\n"
const rework_d = "Rework D,D,*,4\nRework D,D,A,4\n"

fn advice_for(rows: Str, must_keep: Bool) -> Advice {
  game = read_game(table)
  before = equilibrium.solve(game.matchups).mix
  assess(game.matchups, before, read_tweaks(game, rows), must_keep).advice
}

test "the first in the ranking is recommended, unless it drives out a faction that must be kept" {
  both = rework_b + rework_d
  expect advice_for(both, must_keep: false) is :recommend(best) and best.choice == [0]
  expect advice_for(both, must_keep: true) is :recommend(best) and best.choice == [1]
}

test "with nothing to recommend, the advice says why" {
  expect advice_for(rework_b, must_keep: true) is :none_keeps
  expect advice_for("Small,B,A,1", must_keep: each(false, true)) is :nothing_widens
}
