import ./samples { Edge, SearchableCount, game_of, read_game, read_tweaks, suggest }
import ./equilibrium

fn suggestions_of(table: Str, goal: Goal, round_to: Multiple? = none) -> Text {
  game = read_game(table)
  (suggested, listed) = suggest(game, goal)
  suggestions_section(game, goal, suggested, listed, round_to)
}

test "a suggestion's row has the first name for its change, quoted as in the ranking" {
  expect suggestions_of(",A,B + C\nA,,52\nB + C,48,\n", Goal { share: 12.5, must_keep: true })
    == """
      SUGGESTIONS

      The smallest changes that give a faction at least 12.5% and drive nobody out, in steps of 0.5 up to 10:

      Faction  Kind     Change      Share
      B + C    buff     "B + C +2"  50.0%  *
      B + C    nerf     "B + C +2"  50.0%  *
      B + C    matchup  "B + C +2"  50.0%  *

      * Another equilibrium gives the faction less than 12.5%.

      """
}

test "a suggestion's share has as many places as the changed table's report would give it" {
  // After the nerf, the shares are 2, 4,000 and 4,000 of 8,002.
  table = ",A,B,C\nA,,90,9\nB,10,,49.02\nC,91,50.98,\n"
  expect suggestions_of(table, Goal { share: 0.02, limit: 1 }).lines()[4..8] == [
    "Faction  Kind     Change      Share",
    "A        buff     none            -",
    "A        nerf     C -1        0.02%",
    "A        matchup  none            -",
  ]
}

test "in round numbers, a suggestion that works may show 0%" {
  table = ",A,B,C\nA,,90,9\nB,10,,49.02\nC,91,50.98,\n"
  expect suggestions_of(table, Goal { share: 0.02, limit: 1 }, round_to: 1).lines()[6]
    == "A        nerf     C -1          0%"
}

test "a row is marked just when a plain search finds an equilibrium that's below the target" (
  size: SearchableCount,
  edges: [Edge; 21],
  must_keep: Bool,
) {
  // The least share of a faction is often exactly 20%, 25% or 50%.
  share = each(5, 20, 25, 50)
  game = game_of(samples.tied_matchups(size, edges))
  goal = Goal { share: goals.Amount(share), step: 5, limit: 10, must_keep }
  (suggested, listed) = suggest(game, goal)
  text = suggestions_section(game, goal, suggested, listed, none)

  var has_mark = false
  for at, suggestion in suggested {
    var is_doubtful = false
    if suggestion.fix is some(fix) {
      found = samples.coarse_equilibria(tweaks.apply(game.matchups, [fix.effect]))
      is_doubtful = found.any(deal => 100 * deal[suggestion.faction] < share * deal.sum())
    }

    expect text.lines()[5 + at].ends_with("  *") == is_doubtful
    has_mark = has_mark or is_doubtful
  }

  expect text.contains("\n\n* Another equilibrium gives the faction less than {share}%.\n")
    == has_mark
}

test "the section explains rounding just when a reader finds a share below the target" (
  size: SearchableCount,
  edges: [Edge; 21],
) {
  // A third is common, and shows as 33.3% or 33.4%.
  (target, round_to): (goals.Amount, Multiple?) = (each(5, 33.3, 33.33, 50), each(none, 10, 50))
  game = game_of(samples.tied_matchups(size, edges))
  goal = Goal { share: target, step: 5 }
  (suggested, listed) = suggest(game, goal)
  if suggested.is_empty() { return }
  lines = suggestions_section(game, goal, suggested, listed, round_to).lines()

  rows = lines[5..5 + suggested.size]
  printed = rows.join(" ").words().filter_map(word => Points.read(try word.strip_suffix("%")))
  var notes = List<Text>()
  if rows.any(row => row.ends_with("*")) {
    notes.push("* Another equilibrium gives the faction less than {points_text(target)}%.")
  }

  if printed.any(share => share < target) {
    notes.push("Shares are rounded. Before rounding, each is at least {points_text(target)}%.")
  }

  if not notes.is_empty() { notes.insert(0, "") }
  expect lines[5 + rows.size..].map(line => Text(line)) == notes
}

test "says when nobody is short" {
  expect suggestions_of(",A,B\nA,,50\nB,50,\n", Goal { share: 50 })
    == "SUGGESTIONS\n\nEvery faction has at least 50%.\n"
}

fn tweaks_of(rows: Str, top: Int? = none) -> Text {
  game = read_game(",A,B\nA,,50\nB,50,\n")
  listed = read_tweaks(game, rows)
  before = equilibrium.solve(game.matchups).mix
  tweaks_section(game, before, listed, ranking.rank(game.matchups, listed), top, false, none)
}

test "says which pairs aren't ranked, and when nothing helps" {
  expect tweaks_of("Big,A,B,30\nSmall,B,*,-20.5") == """
    TWEAKS

    Rank  Tweaks  Worth playing  Points moved  Comes in  Drops out
       1  Small          1 (-1)          20.5  -         B
       2  Big            1 (-1)            30  -         B

    Not ranked, since no such win rate exists:
    With Big + Small, A would win 100.5% against B.

    No tweak or pair widens the set of factions worth playing.

    """
  expect tweaks_of("") == "TWEAKS\n\nNo tweaks are listed.\n"
}

test "with --top, a pair that isn't ranked is still named" {
  expect tweaks_of("Big,A,B,30\nSmall,B,*,-20.5", top: 1).lines()[2..] == [
    "Rank  Tweaks  Worth playing  Points moved  Comes in  Drops out",
    "   1  Small          1 (-1)          20.5  -         B",
    "",
    "These are the first 1 of 2.",
    "",
    "Not ranked, since no such win rate exists:",
    "With Big + Small, A would win 100.5% against B.",
    "",
    "No tweak or pair widens the set of factions worth playing.",
  ]
}

test "the last mix has a warning just when a plain search finds two equilibria" (
  size: SearchableCount,
  edges: [Edge; 21],
) {
  // The first faction beats all the others until the tweak, which leads to the drawn table.
  after = samples.tied_matchups(size, edges)
  lead = tweaks.Effect { faction: 0, opponent: none, change: 20 }
  game = game_of(tweaks.apply(after, [lead]))
  listed = [Tweak { name: "Nerf", effects: [tweaks.Effect { ..lead, change: -20 }] }]
  before = equilibrium.solve(game.matchups).mix
  text =
    tweaks_section(game, before, listed, ranking.rank(game.matchups, listed), none, false, none)

  found = samples.coarse_equilibria(after).map(deal => samples.ratio(samples.mix_of(deal)))
  expect text.ends_with("\nOther mixes are equilibria too. This is the most even one.\n")
    == (Set.of(found).size > 1)
}

// The tweak file refuses such a tweak, but the report doesn't count on that.
test "a tweak is named even if nothing at all can be ranked" {
  game = read_game(",A,B\nA,,50\nB,50,\n")
  effect = tweaks.Effect { faction: 0, opponent: 1, change: 51 }
  listed = [Tweak { name: "Huge", effects: [effect] }]
  before = equilibrium.solve(game.matchups).mix
  expect tweaks_section(
    game,
    before,
    listed,
    ranking.rank(game.matchups, listed),
    none,
    false,
    none,
  ).contains("With Huge, A would win 101% against B.")
}

test "a tweak that's named like a pair can be told from that pair" {
  expect tweaks_of("Up,A,B,1\nOn,A,B,2\nUp + On,A,B,4").lines()[3..9] == [
    `   1  Up                     1 (-1)             1  -         B`,
    `   2  On                     1 (-1)             2  -         B`,
    `   3  "Up + On"              1 (-1)             4  -         B`,
    `   4  Up + On                1 (-1)             3  -         B`,
    `   5  Up + "Up + On"         1 (-1)             5  -         B`,
    `   6  On + "Up + On"         1 (-1)             6  -         B`,
  ]
}
