// Rounds a mix to percentages that can be printed.
import big { Integer }
import ./mixes { Mix }
import ./numerals { is_percentage, percent_text }

// A mix whose weights count the last printed digit, so with one place, 125 is 12.5%.
pub type Shares { pub readonly mix: Mix, pub readonly places: Size }
  claim @mix.total.value() == 100 * big.power(10, @places)

// Rounds every share down, and then rounds up those that lost the most until they total 100. A tie
// goes to the earlier faction.
pub fn round(mix: Mix, places: Size) -> Shares {
  claim result.places == places and result.mix.weights.size == mix.weights.size

  // Each share is off by less than one in its last digit, so a share of 0 stays 0.
  claim every faction, share in result.mix.weights {
    error =
      share.value() * mix.total.value() - mix.weights[faction].value() * result.mix.total.value()
    error.abs() < mix.total.value()
  }

  whole = Integer.from_int(10).pow(places).mul_int(100)
  var shares = List<Integer>(), shortfalls = List<Integer>(), spare = whole
  for at, weight in mix.weights {
    invariant shares.size == at and are_close(mix, whole, shares, shortfalls)
    invariant spare.value() == whole.value() - sum_of(shares)
    invariant sum_of(shortfalls) >= 0
    invariant sum_of(shortfalls)
      == sum_of(mix.weights[..at]) * whole.value() - sum_of(shares) * mix.total.value()

    division = weight.mul(whole).div_rem_floor(mix.total) else panic("a mix's total is positive")
    spare = spare.sub(division.quotient)
    shares.push(division.quotient)
    shortfalls.push(division.remainder)
  }

  while spare.sign() > 0 {
    invariant shares.size == mix.weights.size and are_close(mix, whole, shares, shortfalls)
    invariant spare.value() == whole.value() - sum_of(shares) and spare.value() >= 0
    invariant sum_of(shortfalls) == spare.value() * mix.total.value()

    neediest = find_largest(shortfalls)
    prove shortfalls[neediest].value() > 0
    shares[neediest] = shares[neediest].add_int(1)
    shortfalls[neediest] = shortfalls[neediest].sub(mix.total)
    spare = spare.sub_int(1)
  }

  Shares { mix: Mix.new(shares), places }
}

spec fn sum_of(numbers: [Integer]) -> Int { numbers.sum(number => number.value()) }

// A shortfall is how far a share is below its exact value, where the mix's total is one last digit.
spec fn are_close(mix: Mix, whole: Integer, shares: [Integer], shortfalls: [Integer]) -> Bool {
  shares.size == shortfalls.size <= mix.weights.size and every at, shortfall in shortfalls {
    shortfall.value().abs() < mix.total.value()
      and shortfall.value()
        == mix.weights[at].value() * whole.value() - shares[at].value() * mix.total.value()
  }
}

fn find_largest(numbers: [Integer]) -> Size {
  require numbers.size > 0
  claim result < numbers.size
  claim every number in numbers { number.value() <= numbers[result].value() }

  var largest: Size = 0
  for at, number in numbers {
    if number.compare(numbers[largest]) > 0 { largest = at }
  }

  largest
}

// Rounds to one decimal place, or to as many as it takes for no played faction to show as 0.
pub fn round_keeping_all(mix: Mix) -> Shares {
  claim result.mix.weights.size == mix.weights.size
  claim every faction in 0..mix.weights.size { result.mix.plays(faction) == mix.plays(faction) }

  var places: Size = 1
  loop {
    shares = round(mix, places)
    if shares.mix.plays_same_as(mix) { return shares }
    places += 1
  }
}

pub fn Shares.share_text(self, faction: Size) -> Text {
  claim is_percentage(result, @mix.weight(faction), @places)

  percent_text(@mix.weights[faction], @places)
}
