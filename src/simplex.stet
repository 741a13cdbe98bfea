// Linear programming by the simplex method, in whole numbers of any size.
//
// Every entry of the tableau is a fraction over one shared denominator. A pivot divides by the
// previous denominator with no remainder, which keeps the numbers short without any gcd.
import big { Integer }

pub type Variable = distinct Int

// Says that `denominator * x + sum(coefficients[c] * nonbasic[c]) == value`, for some variable x.
type Row { coefficients: List<Integer>, value: Integer }

// A bounded region in which no variable is negative, and one of its corners. At that corner the
// nonbasic variables are 0. A variable that's neither basic nor nonbasic is 0 in the whole region.
pub type Tableau {
  rows: List<Row>,
  basic: List<Variable>,     // One for each row.
  nonbasic: List<Variable>,  // One for each column.
  denominator: Integer,
  variable_count: Int,
}

// The region where `sum(constraint[i] * x[i]) <= 1` for every constraint. The variables are the
// x[i], numbered from 0, and then the slack of each constraint.
pub fn Tableau.new(constraints: [List<Int>]) -> Tableau {
  require constraints.size > 0
  require constraints.all(row => row.size == constraints[0].size and row.all(entry => entry > 0))

  width = constraints[0].size
  one = Integer.from_int(1)
  Tableau {
    rows: constraints.map(row => Row {
      coefficients: row.map(n => Integer.from_int(n)),
      value: one,
    }),
    basic: List.filled_by(constraints.size, row => Variable(width + row)),
    nonbasic: List.filled_by(width, column => Variable(column)),
    denominator: one,
    variable_count: width + constraints.size,
  }
}

// The variables that may still be above 0 somewhere in the region.
pub fn Tableau.live_variables(self) -> List<Variable> { @basic + @nonbasic }

// The sum of the variables at the current corner, times that corner's denominator.
pub fn Tableau.scaled_sum(self, variables: [Variable]) -> Integer {
  var sum = Integer.from_int(0)
  for at, row in @rows {
    if variables.has(@basic[at]) { sum = sum.add(row.value) }
  }

  sum
}

// Moves to a corner where the sum of the variables is greatest.
pub fn Tableau.maximize(edit self, variables: [Variable]) { _ = @climb(variables) }

// Shrinks the region to the points where the sum of the variables is greatest.
pub fn Tableau.keep_maximum(edit self, variables: [Variable]) {
  objective = @climb(variables)
  for column in reverse 0..@nonbasic.size {
    if objective.coefficients[column].is_zero() { continue }
    _ = @nonbasic.remove(column)
    for edit row in @rows { _ = row.coefficients.remove(column) }
  }
}

// Splits each of the variables into a part that they have in common, which is returned, and the
// rest, which keeps the variable's name. To maximize the common part is to maximize their minimum.
pub fn Tableau.split_common_part(edit self, variables: [Variable]) -> Variable {
  for at, edit row in @rows {
    var sum = if variables.has(@basic[at]) { @denominator } else { Integer.from_int(0) }
    for column, variable in @nonbasic {
      if variables.has(variable) { sum = sum.add(row.coefficients[column]) }
    }

    row.coefficients.push(sum)
  }

  common = Variable(@variable_count)
  @variable_count += 1
  @nonbasic.push(common)
  common
}

// Pivots until the sum of the variables can't rise, and returns that sum's row.
fn Tableau.climb(edit self, variables: [Variable]) -> Row {
  var objective = @row_for_sum(variables), is_stalled = false
  while @entering_column(objective, is_stalled) is some(column) {
    leaving = @leaving_row(column) else panic("the region is bounded")
    is_stalled = @rows[leaving].value.is_zero()
    objective.eliminate(column, @rows[leaving], @denominator)
    @pivot(leaving, column)
  }

  objective
}

fn Tableau.row_for_sum(self, variables: [Variable]) -> Row {
  var coefficients = @nonbasic.map(variable => {
    if variables.has(variable) { @denominator.neg() } else { Integer.from_int(0) }
  })

  for at, row in @rows {
    if not variables.has(@basic[at]) { continue }
    for column, edit sum in coefficients { sum = sum.add(row.coefficients[column]) }
  }

  Row { coefficients, value: @scaled_sum(variables) }
}

// The steepest column is usually the quickest way up, but can lead in a circle when pivots gain
// nothing. So after such a pivot this takes the lowest variable, which can't (Bland's rule).
fn Tableau.entering_column(self, objective: Row, is_stalled: Bool) -> Size? {
  var best: Size? = none
  for column, cost in objective.coefficients {
    if cost.sign() >= 0 { continue }
    if best is some(rival) {
      is_better = if is_stalled {
        @nonbasic[column] < @nonbasic[rival]
      } else {
        cost.compare(objective.coefficients[rival]) < 0
      }

      if not is_better { continue }
    }

    best = column
  }

  best
}

// The row whose variable reaches 0 first as the column's rises. Bland's rule needs a tie to go to
// the lowest variable.
fn Tableau.leaving_row(self, column: Size) -> Size? {
  var best: Size? = none
  for at, row in @rows {
    if row.coefficients[column].sign() <= 0 { continue }
    if best is some(rival) {
      other = @rows[rival]
      order =
        row.value.mul(other.coefficients[column]).compare(other.value.mul(row.coefficients[column]))
      if order > 0 or (order == 0 and @basic[at] > @basic[rival]) { continue }
    }

    best = at
  }

  best
}

fn Tableau.pivot(edit self, leaving: Size, column: Size) {
  pivot_row = @rows[leaving]
  for at, edit row in @rows {
    if at != leaving { row.eliminate(column, pivot_row, @denominator) }
  }

  swap(edit @rows[leaving].coefficients[column], edit @denominator)
  swap(edit @basic[leaving], edit @nonbasic[column])
}

// Rewrites the row in terms of the variable that leaves, in place of the column's.
fn Row.eliminate(edit self, column: Size, pivot_row: Row, denominator: Integer) {
  (pivot, factor) = (pivot_row.coefficients[column], @coefficients[column])
  for at, edit entry in @coefficients {
    entry = if at == column {
      factor.neg()
    } else {
      divide_exactly(entry.mul(pivot).sub(pivot_row.coefficients[at].mul(factor)), denominator)
    }
  }

  @value = divide_exactly(@value.mul(pivot).sub(pivot_row.value.mul(factor)), denominator)
}

fn divide_exactly(number: Integer, denominator: Integer) -> Integer {
  division = number.div_rem_truncated(denominator) else panic("a pivot is positive")
  if not division.remainder.is_zero() { panic("a pivot leaves no remainder") }
  take division.quotient
}
