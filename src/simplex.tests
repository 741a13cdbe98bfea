const x = Variable(0)
const y = Variable(1)

fn Tableau.sum_is(self, variables: [Variable], numerator: Int, denominator: Int) -> Bool {
  @scaled_sum(variables).mul_int(denominator) == @denominator.mul_int(numerator)
}

test "finds the corner where two constraints meet" {
  var tableau = Tableau([[1, 3], [4, 1]])
  tableau.keep_maximum([x, y])
  expect tableau.sum_is([x], 2, 11) and tableau.sum_is([y], 3, 11)
  expect tableau.live_variables().sorted() == [x, y]
}

test "a later goal stays among the points that were best for an earlier one" {
  var tableau = Tableau([[2, 2], [3, 1]])
  tableau.keep_maximum([x, y])
  tableau.maximize([x])
  expect tableau.sum_is([x], 1, 4) and tableau.sum_is([y], 1, 4)
  tableau.maximize([y])
  expect tableau.sum_is([x], 0, 1) and tableau.sum_is([y], 1, 2)
}

test "the greatest common part is the greatest minimum" {
  var tableau = Tableau([[1, 4]])
  common = tableau.split_common_part([x, y])
  tableau.keep_maximum([common])
  expect tableau.sum_is([common], 1, 5) and tableau.sum_is([x, y], 0, 1)
}
