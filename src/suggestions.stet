// Searches for the smallest changes that bring a faction up to the target share.
import parallel
import ./doubt { is_doubtful }
import ./equilibrium
import ./goals { Amount, Goal }
import ./matchups { Matchups }
import ./mixes { Mix }
import ./theory { drives_nobody_out, is_widest_equilibrium }
import ./tweaks { Effect }

// The short faction gains against all the others, or one of them loses against all the rest, or it
// gains against one of them.
pub type Kind = buff | nerf | matchup

// A change that works, and the equilibrium that it leads to.
pub data Fix { effect: Effect, mix: Mix }

// A fix as it's put to the designer. It's doubtful if another equilibrium of the changed table
// gives the faction less than the target.
pub data Proposal { fix: Fix, is_doubtful: Bool }

// `proposal` is none if no allowed change of this kind works for the faction.
pub data Suggestion { faction: Size, kind: Kind, proposal: Proposal? }

// The effect leaves every rate within 0 to 100, and the changed table's equilibrium is `mix`, which
// meets the goal for the faction.
pub spec fn works(effect: Effect, mix: Mix, faction: Size, matchups: Matchups, goal: Goal) -> Bool {
  if tweaks.apply(matchups, [effect]) returns tweaked and equilibrium.solve(tweaked) returns found {
    return found.mix == mix
      and goal.is_reached(faction, mix)
      and (not goal.must_keep or drives_nobody_out(mix, matchups))
  }

  false
}

spec fn Kind.has(self, effect: Effect, faction: Size, faction_count: Int) -> Bool {
  other = other_faction(effect)
  other < faction_count and match self {
    :buff => effect.change > 0 and effect.faction == faction and effect.opponent is none
    :nerf => effect.change < 0 and effect.faction != faction and effect.opponent is none
    :matchup => effect.change > 0 and effect.faction == faction and other != faction
  }
}

spec fn other_faction(effect: Effect) -> Int { effect.opponent else effect.faction }

spec fn size_of(effect: Effect) -> Int { effect.change.units.abs() }

// It's an allowed change of the suggestion's kind, and it works.
spec fn qualifies(fix: Fix, faction: Size, kind: Kind, matchups: Matchups, goal: Goal) -> Bool {
  kind.has(fix.effect, faction, matchups.rates.size)
    and goal.allows(size_of(fix.effect))
    and works(fix.effect, fix.mix, faction, matchups, goal)
}

// The smaller change is chosen, then the greater share, and then the earlier other faction.
spec fn is_preferred(fix: Fix, rival: Fix, faction: Size) -> Bool {
  (size, rival_size) = (size_of(fix.effect), size_of(rival.effect))
  if size != rival_size { return size < rival_size }
  lead = fix.mix.share_lead(rival.mix, faction)
  if lead != 0 { return lead > 0 }
  other_faction(fix.effect) <= other_faction(rival.effect)
}

// The fix is the best of those that qualify, and it's none only if none does.
spec fn is_smallest(
  found: Fix?,
  faction: Size,
  kind: Kind,
  matchups: Matchups,
  goal: Goal,
) -> Bool {
  (if found is some(fix) { qualifies(fix, faction, kind, matchups, goal) }) and every rival: Fix {
    if qualifies(rival, faction, kind, matchups, goal) {
      found is some(fix) and is_preferred(fix, rival, faction)
    }
  }
}

// Each faction that's short in `before` has a buff, a nerf and a matchup, in the table's order.
spec fn are_wanted(wanted: [(Size, Kind)], before: Mix, goal: Goal, faction_count: Int) -> Bool {
  short = range_list(0, faction_count).filter(faction => not goal.is_reached(faction, before))
  wanted.size == 3 * short.size
    and every at, (faction, kind) in wanted { faction == short[at / 3] and Int(kind) == at % 3 }
}

spec fn is_marked_truly(proposal: Proposal, faction: Size, matchups: Matchups, goal: Goal) -> Bool {
  if tweaks.apply(matchups, [proposal.fix.effect]) returns tweaked {
    return proposal.is_doubtful == is_doubtful(faction, tweaked, goal)
  }

  false
}

pub spec fn are_suggestions(
  found: [Suggestion],
  matchups: Matchups,
  before: Mix,
  goal: Goal,
) -> Bool {
  are_wanted(found.map(each => (each.faction, each.kind)), before, goal, matchups.rates.size)
    and every each in found {
      is_smallest(each.proposal?.fix, each.faction, each.kind, matchups, goal)
        and if each.proposal is some(proposal) {
          is_marked_truly(proposal, each.faction, matchups, goal)
        }
    }
}

// Returns a suggestion of each kind for each short faction, in the table's order. `before` is the
// equilibrium with no changes.
pub fn find_all(matchups: Matchups, before: Mix, goal: Goal) -> List<Suggestion> {
  proved require is_widest_equilibrium(before, matchups)
  claim are_suggestions(result, matchups, before, goal)

  var wanted = List<(Size, Kind)>()
  for faction in 0..matchups.size() {
    invariant are_wanted(wanted, before, goal, faction)

    if not goal.is_short(faction, before) { continue }
    wanted.append([(faction, :buff), (faction, :nerf), (faction, :matchup)])
  }

  parallel.map(wanted, ((faction, kind)) => {
    found = find_smallest(matchups, before, goal, faction, kind)
    Suggestion { faction, kind, proposal: found.map(fix => propose(fix, faction, matchups, goal)) }
  })
}

fn propose(fix: Fix, faction: Size, matchups: Matchups, goal: Goal) -> Proposal {
  claim result.fix == fix and is_marked_truly(result, faction, matchups, goal)

  tweaked = tweaks.apply(matchups, [fix.effect]) catch _ { panic("a fix keeps the rates in range") }
  Proposal { fix, is_doubtful: doubt.exists(faction, tweaked, goal) }
}

// A larger change may fail where a smaller one works, so no size can be skipped by bisecting.
fn find_smallest(matchups: Matchups, before: Mix, goal: Goal, faction: Size, kind: Kind) -> Fix? {
  require faction < matchups.size()
  proved require is_widest_equilibrium(before, matchups)
  claim is_smallest(result, faction, kind, matchups, goal)

  sizes = goal.sizes()
  for at, size in sizes {
    invariant every rival: Fix {
      if qualifies(rival, faction, kind, matchups, goal) {
        every tried in sizes[..at] { tried.units != size_of(rival.effect) }
      }
    }

    effects = kind.effects(faction, size, matchups.size())
    if find_best(matchups, before, goal, faction, effects) is some(fix) { return fix }
  }

  none
}

// The changes of this kind and size, in the order of their other factions.
fn Kind.effects(self, faction: Size, size: Amount, faction_count: Size) -> List<Effect> {
  require faction < faction_count
  claim every effect: Effect {
    result.has(effect) == (@has(effect, faction, faction_count) and size_of(effect) == size.units)
  }

  claim every a, earlier in result {
    every b, later in result { a >= b or other_faction(earlier) < other_faction(later) }
  }

  others = List<Size>.filled_by(faction_count, other => other).filter(other => other != faction)
  match self {
    :buff => [Effect { faction, opponent: none, change: size }]
    :nerf => others.map(other => Effect { faction: other, opponent: none, change: -size })
    :matchup => others.map(other => Effect { faction, opponent: other, change: size })
  }
}

spec fn is_best_of(
  found: Fix?,
  effects: [Effect],
  faction: Size,
  matchups: Matchups,
  goal: Goal,
) -> Bool {
  (if found is some(fix) {
    effects.has(fix.effect) and works(fix.effect, fix.mix, faction, matchups, goal)
  })
    and every rival: Fix {
      if effects.has(rival.effect) and works(rival.effect, rival.mix, faction, matchups, goal) {
        found is some(fix) and is_preferred(fix, rival, faction)
      }
    }
}

// Of the effects that work, returns the first that gives the faction its greatest share.
fn find_best(
  matchups: Matchups,
  before: Mix,
  goal: Goal,
  faction: Size,
  effects: [Effect],
) -> Fix? {
  proved require is_widest_equilibrium(before, matchups)
  proved require every a, earlier in effects {
    every b, later in effects {
      size_of(earlier) == size_of(later)
        and (a >= b or other_faction(earlier) < other_faction(later))
    }
  }

  claim is_best_of(result, effects, faction, matchups, goal)

  var best: Fix? = none
  for at, effect in effects {
    invariant is_best_of(best, effects[..at], faction, matchups, goal)

    mix = try_effect(matchups, before, goal, faction, effect) else continue
    if best is some(leader) {
      if mix.compare_share(leader.mix, faction) <= 0 { continue }
      prove every rival: Fix {
        if leader.mix.share_lead(rival.mix, faction) >= 0 { mix.share_lead(rival.mix, faction) > 0 }
      } by {
        mixes.share_lead_carries_over(mix, leader.mix, rival.mix, faction)
      }
    }

    best = Fix { effect, mix }
  }

  best
}

// Returns the equilibrium after the effect, or none if the effect doesn't work.
fn try_effect(matchups: Matchups, before: Mix, goal: Goal, faction: Size, effect: Effect) -> Mix? {
  proved require is_widest_equilibrium(before, matchups)
  claim if result is some(mix) { works(effect, mix, faction, matchups, goal) }
  claim every mix: Mix {
    if works(effect, mix, faction, matchups, goal) { result == mix }
  }

  tweaked = tweaks.apply(matchups, [effect]) catch tweaks.OutOfRange(_) { return none }

  // Most changes leave the old equilibrium standing, and the faction still losing to it.
  if equilibrium.shuts_out(before, faction, tweaked) { return none }
  after = equilibrium.solve(tweaked).mix

  // This is why comparing the two mixes says whether anybody is driven out.
  proof theory.widest_shows_who_is_kept(after, before, matchups)
  if goal.is_met(faction, before, after) { after } else { none }
}
