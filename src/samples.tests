// Helpers that the tests of several modules share.
import big { Integer }
import ./equilibrium
import ./goals { Goal }
import ./matchup_file { Game }
import ./matchups { Matchups, Rate }
import ./mixes { Mix }
import ./suggestions { Suggestion }
import ./tweak_file
import ./tweak_list
import ./tweaks { Tweak }

pub fn mix_of(weights: [Int]) -> Mix { Mix(weights.map(weight => Integer.from_int(weight))) }

pub fn matchups_of(rates: [List<Rate>]) -> Matchups {
  Matchups.of(rates) else panic("the test's rates add up")
}

pub fn read_game(table: Str) -> Game {
  matchup_file.read(table) catch e { panic("{e}") }
}

// The factions are called F0, F1 and so on.
pub fn game_of(table: Matchups) -> Game {
  Game { names: List.filled_by(table.size(), faction => "F{faction}"), matchups: table }
}

// Reads a list of tweaks that has these rows below its header.
pub fn read_tweaks(game: Game, rows: Str) -> List<Tweak> {
  tweak_file.read("tweak,faction,opponent,change\n{rows}", game)
}

// Returns the suggestions, and the list of tweaks that has them after the designer's own.
pub fn suggest(game: Game, goal: Goal, own: [Tweak] = []) -> (List<Suggestion>, List<Tweak>) {
  suggested = suggestions.find_all(game.matchups, equilibrium.solve(game.matchups).mix, goal)
  listed = tweak_list.with_suggestions(game, own, suggested)
  (suggested, listed)
}

// The mix's weights in lowest terms.
pub fn ratio(mix: Mix) -> List<Int> {
  var common = mix.total.magnitude
  for weight in mix.weights { common = common.gcd(weight.magnitude) }
  mix.weights.map(weight => {
    weight.magnitude.div_rem(common)?.quotient.to_integer().to_int() else panic("a small ratio")
  })
}

// Few values make ties likely, and those are the solver's hardest cases.
pub table Edge | rate: Rate {
  level        | 50
  ahead        | 55
  behind       | 45
  far_ahead    | 60
  far_behind   | 40
}

pub type FactionCount = Int where 1 <= it <= 7

// A table whose rates above the diagonal are the first of these.
pub fn matchups_from(size: FactionCount, upper_rates: [Rate]) -> Matchups {
  var rates = List.filled(size, List<Rate>.filled(size, 50)), next = 0
  for a in 0..size {
    for b in a + 1..size {
      rates[a][b] = upper_rates[next]
      rates[b][a] = 100 - upper_rates[next]
      next += 1
    }
  }

  matchups_of(rates)
}

pub fn tied_matchups(size: FactionCount, edges: [Edge; 21]) -> Matchups {
  matchups_from(size, edges.map(edge => edge.rate))
}

// Every way to deal from 1 to `most` games among the factions.
pub fn deals(size: Size, most: Size) -> List<List<Int>> {
  var all: List<List<Int>> = [[]]
  for _ in 0..size {
    all = all.flat_map(deal => List.filled_by(most + 1 - deal.sum(), games => deal + [games]))
  }

  all.filter(deal => deal.sum() > 0)
}

pub type SearchableCount = Int where 1 <= it <= 4

// Every way to deal up to 12 games among the factions that no faction beats, by plain arithmetic.
// With four factions and margins of 5, 10, 15 or 20, every corner of the set of equilibria is among
// them.
pub fn coarse_equilibria(table: Matchups) -> List<List<Int>> {
  deals(table.size(), 12).filter(deal => {
    table.rates.all(rates => {
      List.filled_by(deal.size, opponent => (rates[opponent] - 50) * deal[opponent]).sum() <= 0
    })
  })
}
