import ../matchups { Points }
import ../samples { Edge, SearchableCount, game_of, read_game, suggest }

fn section_of(table: Str, goal: Goal, round_to: Multiple? = none) -> Text {
  game = read_game(table)
  (suggested, listed) = suggest(game, goal)
  text(game, goal, suggested, listed, round_to)
}

test "a suggestion's row has the first name for its change, quoted as in the ranking" {
  expect section_of(",A,B + C\nA,,52\nB + C,48,\n", Goal { share: 12.5, must_keep: true }) == """
    SUGGESTIONS

    The smallest changes that give a faction at least 12.5% and drive nobody out, in steps of 0.5 up to 10:

    Faction  Kind     Change      Share
    B + C    buff     "B + C +2"  50.0%  *
    B + C    nerf     "B + C +2"  50.0%  *
    B + C    matchup  "B + C +2"  50.0%  *

    * Another equilibrium gives the faction less than 12.5%.

    """
}

test "a suggestion's share has as many places as the changed table's report would give it" {
  // After the nerf, the shares are 2, 4,000 and 4,000 of 8,002.
  table = ",A,B,C\nA,,90,9\nB,10,,49.02\nC,91,50.98,\n"
  expect section_of(table, Goal { share: 0.02, limit: 1 }).lines()[4..8] == [
    "Faction  Kind     Change      Share",
    "A        buff     none            -",
    "A        nerf     C -1        0.02%",
    "A        matchup  none            -",
  ]
}

test "in round numbers, a suggestion that works may show 0%" {
  table = ",A,B,C\nA,,90,9\nB,10,,49.02\nC,91,50.98,\n"
  expect section_of(table, Goal { share: 0.02, limit: 1 }, round_to: 1).lines()[6]
    == "A        nerf     C -1          0%"
}

test "a row is marked just when a plain search finds an equilibrium that's below the target" (
  size: SearchableCount,
  edges: [Edge; 21],
  must_keep: Bool,
) {
  // The least share of a faction is often exactly 20%, 25% or 50%.
  share = each(5, 20, 25, 50)
  game = game_of(samples.tied_matchups(size, edges))
  goal = Goal { share: goals.Amount(share), step: 5, limit: 10, must_keep }
  (suggested, listed) = suggest(game, goal)
  section = text(game, goal, suggested, listed, none)

  var has_mark = false
  for at, suggestion in suggested {
    var is_doubtful = false
    if suggestion.proposal?.fix is some(fix) {
      found = samples.coarse_equilibria(tweaks.apply(game.matchups, [fix.effect]))
      is_doubtful = found.any(deal => 100 * deal[suggestion.faction] < share * deal.sum())
    }

    expect section.lines()[5 + at].ends_with("  *") == is_doubtful
    has_mark = has_mark or is_doubtful
  }

  expect section.contains("\n\n* Another equilibrium gives the faction less than {share}%.\n")
    == has_mark
}

test "the section explains rounding just when a reader finds a share below the target" (
  size: SearchableCount,
  edges: [Edge; 21],
) {
  // A third is common, and shows as 33.3% or 33.4%.
  (target, round_to): (goals.Amount, Multiple?) = (each(5, 33.3, 33.33, 50), each(none, 10, 50))
  game = game_of(samples.tied_matchups(size, edges))
  goal = Goal { share: target, step: 5 }
  (suggested, listed) = suggest(game, goal)
  if suggested.is_empty() { return }
  lines = text(game, goal, suggested, listed, round_to).lines()

  rows = lines[5..5 + suggested.size]
  printed = rows.join(" ").words().filter_map(word => Points.read(try word.strip_suffix("%")))
  var notes = List<Text>()
  if rows.any(row => row.ends_with("*")) {
    notes.push("* Another equilibrium gives the faction less than {points_text(target)}%.")
  }

  if printed.any(share => share < target) {
    notes.push("Shares are rounded. Before rounding, each is at least {points_text(target)}%.")
  }

  if not notes.is_empty() { notes.insert(0, "") }
  expect lines[5 + rows.size..].map(line => Text(line)) == notes
}

test "says when nobody is short" {
  expect section_of(",A,B\nA,,50\nB,50,\n", Goal { share: 50 })
    == "SUGGESTIONS\n\nEvery faction has at least 50%.\n"
}
