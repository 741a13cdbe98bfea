// Rounds a mix to percentages that can be printed.
import big { Integer }
import ./mixes { Mix, plays_all_of }
import ./numerals { is_percentage, percent_text, percent_units }

// A mix whose weights count the last printed digit, so with one place, 125 is 12.5%.
pub type Shares { pub readonly mix: Mix, pub readonly places: Size }
  claim @mix.total.value() == 100 * big.power(10, @places)

// With `--round`, shares are multiples of this many percent.
pub type Multiple = Int where it is 1 | 2 | 4 | 5 | 10 | 20 | 25 | 50

// Each share is off by less than one in its last digit, so a share of 0 stays 0.
pub spec fn is_rounding_of(rounded: Shares, mix: Mix) -> Bool {
  rounded.mix.weights.size == mix.weights.size and every faction, share in rounded.mix.weights {
    error =
      share.value() * mix.total.value() - mix.weights[faction].value() * rounded.mix.total.value()
    error.abs() < mix.total.value()
  }
}

// Each share is a multiple, with no places, and is less than one multiple from the exact share.
pub spec fn is_in_multiples(rounded: Shares, mix: Mix, multiple: Int) -> Bool {
  multiple > 0
    and rounded.places == 0
    and rounded.mix.weights.size == mix.weights.size
    and every faction in 0..mix.weights.size {
      error = rounded.mix.weight(faction) * mix.total.value() - 100 * mix.weight(faction)
      rounded.mix.weight(faction) % multiple == 0 and error.abs() < multiple * mix.total.value()
    }
}

// It's the rounding that was asked for, or else one in which just the factions that the mix plays
// have a share.
pub spec fn stands_for(rounded: Shares, mix: Mix, round_to: Multiple?) -> Bool {
  if round_to is some(multiple) { return is_in_multiples(rounded, mix, multiple) }
  is_rounding_of(rounded, mix) and every faction in 0..mix.weights.size {
    (rounded.mix.weight(faction) > 0) == (mix.weight(faction) > 0)
  }
}

pub fn round(mix: Mix, places: Size) -> Shares {
  claim result.places == places and result.mix.weights.size == mix.weights.size
  claim is_rounding_of(result, mix)

  Shares { mix: apportion(mix, Integer.from_int(10).pow(places).mul_int(100)), places }
}

// A faction that's played may get 0%.
pub fn round_to_multiples(mix: Mix, multiple: Multiple) -> Shares {
  claim is_in_multiples(result, mix, multiple)

  steps = apportion(mix, Integer.from_int(100 / multiple))
  var percents = List<Integer>()
  for at, count in steps.weights {
    invariant percents.size == at and sum_of(percents) == sum_of(steps.weights[..at]) * multiple
    invariant every i, percent in percents { percent.value() == steps.weight(i) * multiple }

    percents.push(count.mul_int(multiple))
  }

  prove steps.total.value() * multiple == 100
  Shares { mix: Mix(percents), places: 0 }
}

// How far the faction's rounded share is below its exact one, times both totals.
spec fn shortfall_of(faction: Int, rounded: Mix, mix: Mix) -> Int {
  mix.weight(faction) * rounded.total.value() - rounded.weight(faction) * mix.total.value()
}

// Divides `whole` steps among the factions. It rounds every share down, and then rounds up those
// that lost the most until no step is spare. A tie goes to the earlier faction.
fn apportion(mix: Mix, whole: Integer) -> Mix {
  require whole.sign() > 0
  claim result.total.value() == whole.value() and result.weights.size == mix.weights.size
  claim every faction in 0..mix.weights.size {
    shortfall_of(faction, result, mix).abs() < mix.total.value()
  }

  var shares = List<Integer>(), shortfalls = List<Integer>(), spare = whole
  for at, weight in mix.weights {
    invariant shares.size == at and are_close(mix, whole, shares, shortfalls)
    invariant spare.value() == whole.value() - sum_of(shares)
    invariant sum_of(shortfalls) >= 0
    invariant sum_of(shortfalls)
      == sum_of(mix.weights[..at]) * whole.value() - sum_of(shares) * mix.total.value()

    division = weight.mul(whole).div_rem_floor(mix.total) else panic("a mix's total is positive")
    spare = spare.sub(division.quotient)
    shares.push(division.quotient)
    shortfalls.push(division.remainder)
  }

  while spare.sign() > 0 {
    invariant shares.size == mix.weights.size and are_close(mix, whole, shares, shortfalls)
    invariant spare.value() == whole.value() - sum_of(shares) and spare.value() >= 0
    invariant sum_of(shortfalls) == spare.value() * mix.total.value()

    neediest = find_largest(shortfalls)
    prove shortfalls[neediest].value() > 0
    shares[neediest] = shares[neediest].add_int(1)
    shortfalls[neediest] = shortfalls[neediest].sub(mix.total)
    spare = spare.sub_int(1)
  }

  Mix(shares)
}

spec fn sum_of(numbers: [Integer]) -> Int { numbers.sum(number => number.value()) }

// A shortfall is how far a share is below its exact value, where the mix's total is one last digit.
spec fn are_close(mix: Mix, whole: Integer, shares: [Integer], shortfalls: [Integer]) -> Bool {
  shares.size == shortfalls.size <= mix.weights.size and every at, shortfall in shortfalls {
    shortfall.value().abs() < mix.total.value()
      and shortfall.value()
        == mix.weights[at].value() * whole.value() - shares[at].value() * mix.total.value()
  }
}

fn find_largest(numbers: [Integer]) -> Size {
  require numbers.size > 0
  claim result < numbers.size
  claim every number in numbers { number.value() <= numbers[result].value() }

  var largest: Size = 0
  for at, number in numbers {
    if number.compare(numbers[largest]) > 0 { largest = at }
  }

  largest
}

pub fn round_equilibrium(mix: Mix, round_to: Multiple?) -> Shares {
  claim stands_for(result, mix, round_to)

  if round_to is some(multiple) {
    round_to_multiples(mix, multiple)
  } else {
    round_keeping_all(mix)
  }
}

// Rounds to one decimal place, or to as many as it takes for no played faction to show as 0.
fn round_keeping_all(mix: Mix) -> Shares {
  claim stands_for(result, mix, none)

  var places: Size = 1
  loop {
    shares = round(mix, places)
    if shares.mix.plays_same_as(mix) { return shares }
    places += 1
  }
}

pub fn Shares.share_text(self, faction: Size) -> Text {
  claim is_percentage(result, @mix.weight(faction), @places)

  percent_text(@mix.weights[faction], @places)
}

// The text has a term for each faction that `named` plays and for no other, and the numbers that a
// reader finds in those terms total 100.
pub spec fn spells_mix(text: [u8], rounded: Shares, named: Mix, names: [Text]) -> Bool {
  played = range_list(0, names.size).filter(faction => named.weight(faction) > 0)
  any terms: List<Text> {
    text == terms.join(" + ")
      and terms.sum(term => percent_units(term)) == 100 * big.power(10, rounded.places)
      and terms.size == played.size
      and every at, faction in played { is_term(terms[at], rounded, faction, names) }
  }
}

// The term is the faction's share and then its name, as in "12.5% Elves".
spec fn is_term(term: [u8], rounded: Shares, faction: Int, names: [Text]) -> Bool {
  end = term.find_or_end('%') + 1
  0 <= faction < names.size
    and end <= term.size
    and is_percentage(term[..end], rounded.mix.weight(faction), rounded.places)
    and term[end..] == " " + names[faction]
}

// Writes a mix on one line, as in "62.5% Elves + 37.5% Orcs". It has the factions that `named`
// plays, even those whose rounded share is 0.
pub fn mix_text(names: [Text], rounded: Shares, named: Mix) -> Text {
  require names.size == rounded.mix.weights.size == named.weights.size
  proved require plays_all_of(named, rounded.mix)
  claim spells_mix(result, rounded, named, names)

  played = named.played()
  var terms = List<Text>()
  for at, faction in played {
    invariant terms.sum(term => percent_units(term))
      == played[..at].sum(each => rounded.mix.weight(each))

    terms.push(term_text(names, rounded, faction))
  }

  proof played_weights_add_up(rounded.mix, named)
  terms.join(" + ")
}

fn term_text(names: [Text], rounded: Shares, faction: Size) -> Text {
  claim is_term(result, rounded, faction, names)
  claim percent_units(result) == rounded.mix.weight(faction)

  "{rounded.share_text(faction)} {names[faction]}"
}

proof fn played_weights_add_up(mix: Mix, named: Mix) {
  require plays_all_of(named, mix)
  claim range_list(0, mix.weights.size)
      .filter(faction => named.weight(faction) > 0)
      .sum(faction => mix.weight(faction))
    == mix.total.value()
}
