// Tries every tweak and every pair of tweaks, and ranks them.
import parallel
import ./equilibrium
import ./matchups { Matchups }
import ./mixes { Mix }
import ./tweaks { OutOfRange, Tweak }

// The positions of one or two tweaks in the designers' list.
pub type Choice = List<Size>

// `mix` is the equilibrium after the tweaks, and `playable` is how many factions it plays. `moved`
// is the sum of the changes to all matchups, in the units of Points, which couldn't hold it.
pub data Candidate { choice: Choice, mix: Mix, playable: Size, moved: i128 }

// A choice whose effects add up to a win rate that can't exist.
pub data Impossible { choice: Choice, excess: OutOfRange }

pub data Ranking { candidates: List<Candidate>, impossible: List<Impossible> }

type Outcome = solved(Candidate) | impossible(Impossible)

// More factions worth playing come first. Among equals, the smaller adjustment does: one tweak
// before two, and then the fewest points moved. What's still tied stays in the list's order.
pub fn rank(matchups: Matchups, listed: [Tweak]) -> Ranking {
  claim every a, earlier in result.candidates {
    every b, later in result.candidates {
      if a < b { earlier.playable >= later.playable }
    }
  }

  var candidates = List<Candidate>(), impossible = List<Impossible>()
  for outcome in parallel.map(
    choices(listed.size),
    choice => try_choice(matchups, listed, choice),
  ) {
    match outcome {
      :solved(candidate) => candidates.push(candidate)
      :impossible(entry) => impossible.push(entry)
    }
  }

  candidates.sort_by(candidate => (-candidate.playable, candidate.choice.size, candidate.moved))
  Ranking { candidates, impossible }
}

fn choices(tweak_count: Size) -> List<Choice> {
  var all = List<Choice>()
  for first in 0..tweak_count {
    all.push([first])
    for second in first + 1..tweak_count { all.push([first, second]) }
  }

  all
}

fn try_choice(matchups: Matchups, listed: [Tweak], choice: Choice) -> Outcome {
  effects = choice.flat_map(at => listed[at].effects)
  tweaked = tweaks.apply(matchups, effects) catch excess {
    return :impossible(Impossible { choice, excess })
  }

  mix = equilibrium.solve(tweaked).mix
  :solved(Candidate {
    choice,
    mix,
    playable: mix.played().size,
    moved: distance(matchups, tweaked),
  })
}

// Counts each matchup once, and not from both sides.
fn distance(before: Matchups, after: Matchups) -> i128 {
  var units: i128 = 0
  for a in 0..before.size() {
    for b in 0..a {
      units += (after.rates[a][b] - before.rates[a][b]).units.abs()
    }
  }

  units
}
