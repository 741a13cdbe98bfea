import ./matchups
import ./samples { mix_of }

fn Shares.texts(self) -> List<Text> { List.filled_by(@mix.weights.size, at => @share_text(at)) }

expect round(mix_of([1, 1, 1]), 1).texts() == ["33.4%", "33.3%", "33.3%"]
expect round(mix_of([0, 1, 2]), 0).texts() == ["0%", "33%", "67%"]
expect round(mix_of([7]), 2).texts() == ["100.00%"]
expect round_keeping_all(mix_of([1, 0, 1])).texts() == ["50.0%", "0.0%", "50.0%"]
expect round_keeping_all(mix_of([1, 99_999])).texts() == ["0.001%", "99.999%"]

test "the printed shares total exactly 100" (first: u32, rest: List<u32>) {
  mix = mix_of([Int(first) + 1] + rest.map(weight => Int(weight)))
  var total: matchups.Points = 0
  for text in round_keeping_all(mix).texts() {
    total += matchups.Points.read(text.trim_suffix("%")) else panic("{text} is a number")
  }

  expect total == 100
}

expect round_to_multiples(mix_of([1, 1, 1]), 10).texts() == ["40%", "30%", "30%"]
expect round_to_multiples(mix_of([0, 1, 1, 1]), 50).texts() == ["0%", "50%", "50%", "0%"]
expect round_to_multiples(mix_of([1, 99_999]), 1).texts() == ["0%", "100%"]

// To one place these are 12.5% and 12.5%, and the tie would go to the first.
expect round_to_multiples(mix_of([1246, 1254, 7500]), 5).texts() == ["10%", "15%", "75%"]

// The rule as it's worded, in plain numbers.
fn round_by_hand(weights: [Int], multiple: Int) -> List<Text> {
  step = multiple * weights.sum()
  var percents = weights.map(weight => 100 * weight / step * multiple)
  by_loss =
    List.filled_by(weights.size, at => at).sorted_by(at => (-(100 * weights[at] % step), at))
  for at in by_loss[..(100 - percents.sum()) / multiple] { percents[at] += multiple }
  percents.map(percent => "{percent}%")
}

test "the spare steps go to those that lost the most" (weights: List<u8>, last: u8) {
  multiple: Multiple = each(1, 2, 4, 5, 10, 20, 25, 50)
  all = weights.map(weight => Int(weight)) + [Int(last) + 1]
  expect round_to_multiples(mix_of(all), multiple).texts() == round_by_hand(all, multiple)
}

test "a mix's line names just the factions that have a share" {
  names: List<Text> = ["Elves", "Orcs", "Dwarves"]
  (close, lopsided) = (round(mix_of([0, 3, 5]), 1), round(mix_of([1, 0, 999]), 0))
  expect mix_text(names, close, close.mix) == "37.5% Orcs + 62.5% Dwarves"
  expect mix_text(names, lopsided, lopsided.mix) == "100% Dwarves"
}

test "a mix's line can name a faction whose share rounds to 0" {
  names: List<Text> = ["Elves", "Orcs", "Dwarves"]
  exact = mix_of([1, 0, 999])
  expect mix_text(names, round_to_multiples(exact, 5), exact) == "0% Elves + 100% Dwarves"
}
