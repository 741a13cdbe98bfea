// Helpers that the tests of several modules share.
import big { Integer }
import ./matchups { Matchups, Rate }
import ./mixes { Mix }

pub fn mix_of(weights: [Int]) -> Mix { Mix(weights.map(weight => Integer.from_int(weight))) }

pub fn matchups_of(rates: [List<Rate>]) -> Matchups {
  Matchups.of(rates) else panic("the test's rates add up")
}
