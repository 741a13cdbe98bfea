// Searches for the smallest changes that bring a faction up to the target share.
import parallel
import ./equilibrium
import ./goals { Amount, Goal }
import ./matchups { Matchups }
import ./mixes { Mix }
import ./tweaks { Effect }

// The short faction gains against all the others, or one of them loses against all the rest, or it
// gains against one of them.
pub type Kind = buff | nerf | matchup

// A change that works, and the equilibrium that it leads to.
pub data Fix { effect: Effect, mix: Mix }

// `fix` is none if no allowed change of this kind works for the faction.
pub data Suggestion { faction: Size, kind: Kind, fix: Fix? }

// Returns a suggestion of each kind for each short faction, in the table's order. `before` is the
// equilibrium with no changes.
pub fn find_all(matchups: Matchups, before: Mix, goal: Goal) -> List<Suggestion> {
  var wanted = List<(Size, Kind)>()
  for faction in 0..matchups.size() {
    if not goal.is_short(faction, before) { continue }
    for kind in Kind.all { wanted.push((faction, kind)) }
  }

  parallel.map(wanted, ((faction, kind)) => Suggestion {
    faction,
    kind,
    fix: find_smallest(matchups, before, goal, faction, kind),
  })
}

// A larger change may fail where a smaller one works, so no size can be skipped by bisecting.
fn find_smallest(matchups: Matchups, before: Mix, goal: Goal, faction: Size, kind: Kind) -> Fix? {
  for size in goal.sizes() {
    effects = kind.effects(faction, size, matchups.size())
    if find_best(matchups, before, goal, faction, effects) is some(fix) { return fix }
  }

  none
}

// The changes of this kind and size, in the order of their other factions.
fn Kind.effects(self, faction: Size, size: Amount, faction_count: Size) -> List<Effect> {
  others = List<Size>.filled_by(faction_count, other => other).filter(other => other != faction)
  match self {
    :buff => [Effect { faction, opponent: none, change: size }]
    :nerf => others.map(other => Effect { faction: other, opponent: none, change: -size })
    :matchup => others.map(other => Effect { faction, opponent: other, change: size })
  }
}

// Of the effects that work, returns the first that gives the faction its greatest share.
fn find_best(
  matchups: Matchups,
  before: Mix,
  goal: Goal,
  faction: Size,
  effects: [Effect],
) -> Fix? {
  var best: Fix? = none
  for effect in effects {
    mix = try_effect(matchups, before, goal, faction, effect) else continue
    if best is some(rival) and mix.compare_share(rival.mix, faction) <= 0 { continue }
    best = Fix { effect, mix }
  }

  best
}

// Returns the equilibrium after the effect, or none if the effect doesn't work.
fn try_effect(matchups: Matchups, before: Mix, goal: Goal, faction: Size, effect: Effect) -> Mix? {
  tweaked = tweaks.apply(matchups, [effect]) catch tweaks.OutOfRange(_) { return none }

  // Most changes leave the old equilibrium standing, and the faction still losing to it.
  if equilibrium.shuts_out(before, faction, tweaked) { return none }
  after = equilibrium.solve(tweaked).mix
  if goal.is_met(faction, before, after) { after } else { none }
}
