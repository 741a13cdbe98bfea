import ./matchups
import ./samples { mix_of }

fn Shares.texts(self) -> List<Text> { List.filled_by(@mix.weights.size, at => @share_text(at)) }

expect round(mix_of([1, 1, 1]), 1).texts() == ["33.4%", "33.3%", "33.3%"]
expect round(mix_of([0, 1, 2]), 0).texts() == ["0%", "33%", "67%"]
expect round(mix_of([7]), 2).texts() == ["100.00%"]
expect round_keeping_all(mix_of([1, 0, 1])).texts() == ["50.0%", "0.0%", "50.0%"]
expect round_keeping_all(mix_of([1, 99_999])).texts() == ["0.001%", "99.999%"]

test "the printed shares total exactly 100" (first: u32, rest: List<u32>) {
  mix = mix_of([Int(first) + 1] + rest.map(weight => Int(weight)))
  var total: matchups.Points = 0
  for text in round_keeping_all(mix).texts() {
    total += matchups.Points.read(text.trim_suffix("%")) else panic("{text} is a number")
  }

  expect total == 100
}

test "a mix's line names just the factions that have a share" {
  names: List<Text> = ["Elves", "Orcs", "Dwarves"]
  expect mix_text(names, round(mix_of([0, 3, 5]), 1)) == "37.5% Orcs + 62.5% Dwarves"
  expect mix_text(names, round(mix_of([1, 0, 999]), 0)) == "100% Dwarves"
}
