import ../samples

// The marks that the report puts between names, and in place of them.
table Piece | text: Str {
  letter    | "A"
  space     | " "
  plus      | "+"
  joined    | " + "
  comma     | ", "
  dash      | "-"
  quote     | "\""
}

// Names that the files would accept together. Some are others joined as the report joins them.
fn confusing_names(a: [Piece], b: [Piece]) -> List<Text> {
  (first, second) = (a.map(piece => piece.text).join(""), b.map(piece => piece.text).join(""))
  var names = List<Text>()
  for name in [first, second, "{first} + {second}", "{first}, {second}", "\"{first}\"", "-"] {
    if not name.is_blank() and sheet.find_name(names, name) is none { names.push(name.trim()) }
  }

  names
}

test "no two tweaks or pairs are written alike" (a: List<Piece>, b: List<Piece>) {
  listed = confusing_names(a, b).map(name => Tweak { name, effects: [] })
  var written = Set<Text>()
  for first in 0..listed.size {
    expect written.add(choice_text(listed, [first]))
    for second in first + 1..listed.size {
      expect written.add(choice_text(listed, [first, second]))
    }
  }
}

test "no two sets of factions that come in are written alike" (a: List<Piece>, b: List<Piece>) {
  // The last faction is the one that's played before, so it never comes in.
  names = confusing_names(a, b) + ["Z"]
  game = Game { names, matchups: samples.matchups_from(names.size, [50; 21]) }
  var sets: List<List<Int>> = [[]]
  for _ in 1..names.size { sets = sets.flat_map(set => [set + [0], set + [1]]) }
  before = samples.mix_of(sets[0] + [1])
  written = sets.map(set => names_only_in(game, samples.mix_of(set + [1]), before))
  expect Set.of(written).size == sets.size
}
