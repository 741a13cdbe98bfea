// Helpers that the tests of several modules share.
import big { Integer }
import ./matchups { Matchups, Rate }
import ./mixes { Mix }

pub fn mix_of(weights: [Int]) -> Mix { Mix(weights.map(weight => Integer.from_int(weight))) }

pub fn matchups_of(rates: [List<Rate>]) -> Matchups {
  Matchups.of(rates) else panic("the test's rates add up")
}

// The mix's weights in lowest terms.
pub fn ratio(mix: Mix) -> List<Int> {
  var common = mix.total.magnitude
  for weight in mix.weights { common = common.gcd(weight.magnitude) }
  mix.weights.map(weight => {
    weight.magnitude.div_rem(common)?.quotient.to_integer().to_int() else panic("a small ratio")
  })
}
