// Tries every tweak and every pair of tweaks, and ranks them.
import parallel
import ./equilibrium { Equilibrium }
import ./matchups { Matchups }
import ./theory { count_worth_playing, is_widest_equilibrium }
import ./tweaks { Effect, OutOfRange, Tweak, is_excess, is_tweaked }

// The positions of one or two tweaks in the designers' list.
pub type Choice = List<Size>

// `after` is the equilibrium after the tweaks, and `playable` is how many factions it plays.
// `moved` is the sum of the changes to all matchups, in the units of Points, which couldn't hold
// it.
pub data Candidate { choice: Choice, after: Equilibrium, playable: Size, moved: i128 }

// A choice whose effects add up to a win rate that can't exist.
pub data Impossible { choice: Choice, excess: OutOfRange }

pub data Ranking { candidates: List<Candidate>, impossible: List<Impossible> }

type Outcome = solved(Candidate) | impossible(Impossible)

// One tweak, or two different ones in the list's order.
pub spec fn is_choice(choice: Choice, tweak_count: Int) -> Bool {
  (choice.size == 1 and choice[0] < tweak_count)
    or (choice.size == 2 and choice[0] < choice[1] < tweak_count)
}

spec fn effects_of(choice: Choice, listed: [Tweak]) -> [Effect] {
  if not is_choice(choice, listed.size) { return [] }
  listed[choice[0]].effects + if choice.size == 2 { listed[choice[1]].effects } else { [] }
}

// The candidate's figures are those of the table that its own tweaks lead to.
pub spec fn is_solved(candidate: Candidate, matchups: Matchups, listed: [Tweak]) -> Bool {
  is_choice(candidate.choice, listed.size) and any tweaked: Matchups {
    is_tweaked(tweaked, matchups, effects_of(candidate.choice, listed))
      and is_widest_equilibrium(candidate.after.mix, tweaked)
      and (if equilibrium.solve(tweaked) returns found { candidate.after == found })
      and candidate.playable == count_worth_playing(tweaked)
      and candidate.moved == units_between(matchups, tweaked)
  }
}

spec fn is_impossible(entry: Impossible, matchups: Matchups, listed: [Tweak]) -> Bool {
  is_choice(entry.choice, listed.size)
    and is_excess(entry.excess, matchups, effects_of(entry.choice, listed))
}

// Counts each matchup once, and not from both sides.
spec fn units_between(before: Matchups, after: Matchups) -> Int {
  range_list(0, before.rates.size).sum(a => units_in_row(before, after, a, a))
}

spec fn units_in_row(before: Matchups, after: Matchups, a: Int, count: Int) -> Int {
  range_list(0, count).sum(b => (after.units(a, b) - before.units(a, b)).abs())
}

spec fn times_listed(choice: Choice, candidates: [Candidate], impossible: [Impossible]) -> Int {
  candidates.count(candidate => candidate.choice == choice)
    + impossible.count(entry => entry.choice == choice)
}

// More factions worth playing come first. Among equals, the smaller adjustment does: one tweak
// before two, and then the fewest points moved.
spec fn may_rank_above(a: Candidate, b: Candidate) -> Bool {
  if a.playable != b.playable { return a.playable > b.playable }
  if a.choice.size != b.choice.size { return a.choice.size < b.choice.size }
  a.moved <= b.moved
}

// Every tweak and every pair is there once, either in its place or set aside as impossible.
pub spec fn is_ranking(ranked: Ranking, matchups: Matchups, listed: [Tweak]) -> Bool {
  (every candidate in ranked.candidates { is_solved(candidate, matchups, listed) })
    and (every entry in ranked.impossible { is_impossible(entry, matchups, listed) })
    and (every choice: Choice {
      not is_choice(choice, listed.size)
        or times_listed(choice, ranked.candidates, ranked.impossible) == 1
    })
    and every a, earlier in ranked.candidates {
      every b, later in ranked.candidates { a >= b or may_rank_above(earlier, later) }
    }
}

// Candidates that tie in every way stay in the list's order.
pub fn rank(matchups: Matchups, listed: [Tweak]) -> Ranking {
  claim is_ranking(result, matchups, listed)

  all = choices(listed.size)
  outcomes = parallel.map(all, choice => try_choice(matchups, listed, choice))
  var candidates = List<Candidate>(), impossible = List<Impossible>()
  for at, outcome in take outcomes {
    invariant every choice: Choice {
      times_listed(choice, candidates, impossible) == all[..at].count(each => each == choice)
    }

    match outcome {
      :solved(candidate) => candidates.push(candidate)
      :impossible(entry) => impossible.push(entry)
    }
  }

  candidates.sort_by(candidate => (-candidate.playable, candidate.choice.size, candidate.moved))
  Ranking { candidates, impossible }
}

fn choices(tweak_count: Size) -> List<Choice> {
  claim every choice in result { is_choice(choice, tweak_count) }
  claim every choice: Choice {
    if is_choice(choice, tweak_count) { result.count(each => each == choice) == 1 }
  }

  var all = List<Choice>()
  for first in 0..tweak_count {
    invariant every choice: Choice {
      is_done = is_choice(choice, tweak_count) and choice[0] < first
      all.count(each => each == choice) == Int(is_done)
    }

    all.push([first])
    for second in first + 1..tweak_count {
      invariant every choice: Choice {
        is_done = is_choice(choice, tweak_count)
          and (choice[0] < first or (choice[0] == first and choice[choice.size - 1] < second))
        all.count(each => each == choice) == Int(is_done)
      }

      all.push([first, second])
    }
  }

  all
}

spec fn is_outcome_of(
  outcome: Outcome,
  choice: Choice,
  matchups: Matchups,
  listed: [Tweak],
) -> Bool {
  match outcome {
    :solved(candidate) => candidate.choice == choice and is_solved(candidate, matchups, listed)
    :impossible(entry) => entry.choice == choice and is_impossible(entry, matchups, listed)
  }
}

fn try_choice(matchups: Matchups, listed: [Tweak], choice: Choice) -> Outcome {
  proved require is_choice(choice, listed.size)
  claim is_outcome_of(result, choice, matchups, listed)

  effects = choice.flat_map(at => listed[at].effects)
  tweaked = tweaks.apply(matchups, effects) catch excess {
    return :impossible(Impossible { choice, excess })
  }

  after = equilibrium.solve(tweaked)
  proof theory.widest_plays_what_is_worth_playing(after.mix, tweaked)
  playable = after.mix.played().size
  :solved(Candidate { choice, after, playable, moved: distance(matchups, tweaked) })
}

fn distance(before: Matchups, after: Matchups) -> i128 {
  require before.size() == after.size()
  claim result == units_between(before, after)

  var units: i128 = 0
  for a in 0..before.size() {
    spec earlier_rows = units
    for b in 0..a {
      invariant units == earlier_rows + units_in_row(before, after, a, b)

      units += (after.rates[a][b] - before.rates[a][b]).units.abs()
    }
  }

  units
}
