import ../equilibrium
import ../samples { read_game }

test "an outclassed faction comes with its blend, and the exact rates of both" {
  game = read_game(",A,B,C,D\nA,,70,30,70\nB,30,,70,45\nC,70,30,,58\nD,30,55,42,\n")
  outclassed = outclassing.find_all(game.matchups, equilibrium.solve(game.matchups).mix, none)
  expect text(game, outclassed) == """
    OUTCLASSED

    D: outclassed by 55% A + 45% B.

    Against  D    The blend
    A        30%  41%
    B        55%  61%
    C        42%  48%
    D        50%  58.75%

    """
}

test "says when no faction is outclassed" {
  game = read_game(",A,B\nA,,50\nB,50,\n")
  expect text(game, []).ends_with("No faction is outclassed by a blend of the others.\n")
}
