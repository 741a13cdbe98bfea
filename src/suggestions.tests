import ./matchups { Rate }
import ./samples { Edge, matchups_from, matchups_of, ratio, tied_matchups }
import ./tweaks { Change }

fn suggest(table: Matchups, goal: Goal) -> List<Suggestion> {
  find_all(table, equilibrium.solve(table).mix, goal)
}

fn changes(table: Matchups, goal: Goal) -> List<Effect?> {
  suggest(table, goal).map(suggestion => suggestion.proposal?.fix.effect)
}

fn effect(faction: Size, opponent: Size?, change: Change) -> Effect? {
  Effect { faction, opponent, change }
}

test "finds the smallest buff, nerf and matchup" {
  expect changes(matchups_from(4, [60, 42, 56, 62, 51, 46]), Goal {})
    == [effect(3, none, 1.5), effect(1, none, -2.5), effect(3, 0, 3.5)]
}

test "a faction that's worth playing can be short, and one that has the target isn't" {
  // The shares are 1, 20 and 20 of 41.
  table = matchups_from(3, [70, 30, 51])
  expect changes(table, Goal { limit: 3.2 }) == [none, effect(2, none, -1.5), none]
  expect suggest(table, Goal { share: 2.4 }).is_empty()
  expect suggest(matchups_from(1, []), Goal { share: 100 }).is_empty()
}

test "a change that would take any rate past 100% doesn't work" {
  expect changes(matchups_from(3, [56, 96, 98]), Goal { step: 2 })[0] is none
  expect changes(matchups_from(3, [56, 96, 94]), Goal { step: 2 })[0] == effect(1, none, 6)
}

test "a change is found even if it's the only size that keeps everyone" {
  table = matchups_from(2, [53])
  expect changes(table, Goal { must_keep: true })[0] == effect(1, none, 3)
  expect changes(table, Goal { step: 2, must_keep: true }) == [none, none, none]
}

test "between equal sizes, the greater share wins, and then the earlier faction" {
  // The last faction gets a third by beating the first, and half by beating either of the others.
  expect changes(matchups_from(4, [40, 55, 51, 40, 51, 51]), Goal { step: 10 })[2]
    == effect(3, 1, 10)
}

// Plain arithmetic on the rates. Returns none if one of them leaves 0 to 100.
fn model_table(table: Matchups, change: Effect) -> Matchups? {
  var rates = copy table.rates
  for other in 0..rates.size {
    if other == change.faction or (change.opponent is some(named) and named != other) { continue }
    rates[change.faction][other] = try Rate.of(rates[change.faction][other] + change.change)
    rates[other][change.faction] = 100 - rates[change.faction][other]
  }

  matchups_of(rates)
}

type Trial { faction: Size, effect: Effect, size: Int, weights: List<Int> }

// Solves every allowed change, and takes the smallest that works. Between equal sizes, the greater
// share wins, and then the earlier faction. It shares only the solver with the search.
fn model_changes(table: Matchups, share: Int, step: Int, limit: Int, keep: Bool) -> List<Effect?> {
  before = ratio(equilibrium.solve(table).mix)
  var all = List<Effect?>()
  for faction in 0..table.size() {
    if before[faction] * 100 >= share * before.sum() { continue }
    for kind in ["buff", "nerf", "matchup"] {
      var working = List<Trial>()
      for other in 0..table.size() {
        if (kind == "buff") != (other == faction) { continue }
        for size in step..=limit by step {
          change = match kind {
            "buff" => Effect { faction, opponent: none, change: Change(size) }
            "nerf" => Effect { faction: other, opponent: none, change: Change(-size) }
            else => Effect { faction, opponent: other, change: Change(size) }
          }

          weights = ratio(equilibrium.solve(model_table(table, change) else continue).mix)
          if weights[faction] * 100 < share * weights.sum() { continue }
          drops_out = List.filled_by(before.size, at => before[at] > 0 and weights[at] == 0)
          if keep and drops_out.has(true) { continue }
          working.push(Trial { faction, effect: change, size, weights })
        }
      }

      working.sort_with((a, b) => a.comes_before(b))
      all.push(working.first()?.effect)
    }
  }

  all
}

fn Trial.comes_before(self, other: Trial) -> Bool {
  if @size != other.size { return @size < other.size }
  @weights[@faction] * other.weights.sum() > other.weights[@faction] * @weights.sum()
}

// The model is too slow for more factions than this.
type ModelCount = Int where 1 <= it <= 5
type Share = Int where 1 <= it <= 100
type Step = Int where 3 <= it <= 10
type WholeRate = Int where 0 <= it <= 100

fn expect_same_as_model(table: Matchups, share: Int, step: Int, limit: Int, must_keep: Bool) {
  goal = Goal { share: Amount(share), step: Amount(step), limit: Amount(limit), must_keep }
  expect changes(table, goal) == model_changes(table, share, step, limit, must_keep)
}

test "agrees with trying every change, when ties are common" (
  size: ModelCount,
  edges: [Edge; 21],
  share: Share,
  step: Step,
  must_keep: Bool,
) {
  expect_same_as_model(tied_matchups(size, edges), share, step, 15, must_keep)
}

test "agrees with trying every change, when some go out of range" (
  size: ModelCount,
  rates: [WholeRate; 10],
  share: Share,
  step: Step,
  must_keep: Bool,
) {
  table = matchups_from(size, rates.map(rate => Rate(rate)))
  expect_same_as_model(table, share, 5 * step, 100, must_keep)
}
