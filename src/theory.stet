// What the report's words mean, and the game theory that lets a short check stand for them. None of
// this runs.
import ./matchups { Matchups, even }
import ./mixes { Mix, plays_all_of }

// Nobody can gain by switching: the mix wins at least half of its games against every faction.
pub spec fn is_equilibrium(mix: Mix, matchups: Matchups) -> Bool {
  mix.weights.size == matchups.rates.size and every opponent in 0..mix.weights.size {
    mix.wins(matchups, opponent) >= mix.total.value() * even.units
  }
}

// The mix is an equilibrium, and no other one uses a faction that it leaves out.
pub spec fn is_widest_equilibrium(mix: Mix, matchups: Matchups) -> Bool {
  is_equilibrium(mix, matchups) and every other: Mix {
    if is_equilibrium(other, matchups) { plays_all_of(mix, other) }
  }
}

// Some equilibrium uses the faction.
pub spec fn is_worth_playing(faction: Int, matchups: Matchups) -> Bool {
  any mix: Mix { is_equilibrium(mix, matchups) and mix.weight(faction) > 0 }
}

pub spec fn count_worth_playing(matchups: Matchups) -> Int {
  range_list(0, matchups.rates.size).count(faction => is_worth_playing(faction, matchups))
}

// The mix that follows a change plays every faction that was worth playing before it. This is what
// `--keep` asks of a suggestion and of the advice.
pub spec fn drives_nobody_out(after: Mix, before: Matchups) -> Bool {
  every faction in 0..before.rates.size {
    not is_worth_playing(faction, before) or after.weight(faction) > 0
  }
}

// The blend is made of other factions, and wins more often than this one against every opponent.
pub spec fn outclasses(blend: Mix, faction: Int, matchups: Matchups) -> Bool {
  blend.weights.size == matchups.rates.size
    and 0 <= faction < blend.weights.size
    and blend.weight(faction) == 0
    and every opponent in 0..blend.weights.size { is_ahead(blend, faction, opponent, matchups) }
}

spec fn is_ahead(blend: Mix, faction: Int, opponent: Int, matchups: Matchups) -> Bool {
  blend.wins(matchups, opponent) > blend.total.value() * matchups.units(faction, opponent)
}

pub spec fn is_outclassed(faction: Int, matchups: Matchups) -> Bool {
  any blend: Mix { outclasses(blend, faction, matchups) }
}

// No faction does better than this one against that mix of opponents.
pub spec fn is_best_reply(faction: Int, opponents: Mix, matchups: Matchups) -> Bool {
  opponents.weights.size == matchups.rates.size and every other in 0..matchups.rates.size {
    opponents.wins(matchups, other) >= opponents.wins(matchups, faction)
  }
}

// Against each faction, the opponents' lead is at least `target_weight` times its deficit. That's
// how far a mix of just that faction would leave this one below the target, which is in a Rate's
// units. doubt.stet says where such opponents come from.
pub spec fn forces_share(
  opponents: Mix,
  target_weight: Int,
  faction: Int,
  target: Int,
  matchups: Matchups,
) -> Bool {
  opponents.weights.size == matchups.rates.size
    and target_weight > 0
    and every played in 0..matchups.rates.size {
      share = if played == faction { 2 * even.units } else { 0 }
      opponents.wins(matchups, played) - opponents.total.value() * even.units
        >= target_weight * (target - share)
    }
}

pub proof fn widest_plays_what_is_worth_playing(mix: Mix, matchups: Matchups) {
  require is_widest_equilibrium(mix, matchups)
  claim every faction in 0..matchups.rates.size {
    (mix.weight(faction) > 0) == is_worth_playing(faction, matchups)
  }

  claim mix.count_played() == count_worth_playing(matchups)
}

// So the code can tell whether a change drives anybody out by comparing two mixes.
pub proof fn widest_shows_who_is_kept(after: Mix, before: Mix, matchups: Matchups) {
  require is_widest_equilibrium(before, matchups)
  claim drives_nobody_out(after, matchups) == plays_all_of(after, before)
}

// No faction that experts play can be called outclassed. If it were, the blend would win more than
// half of its games against their mix.
pub proof fn outclassed_is_never_played(blend: Mix, faction: Int, mix: Mix, matchups: Matchups) {
  require outclasses(blend, faction, matchups) and is_equilibrium(mix, matchups)
  claim mix.weight(faction) == 0

  spec size = matchups.rates.size
  equilibria_tie(mix, mix, matchups)
  wins_add_up(mix, blend, matchups)
  wins_at_least_half(mix, blend, matchups, size)
  blend_wins_more(blend, faction, mix, matchups, size)
  weights_add_up(mix)
}

// A blend that outclassed the faction would do better against the opponents, and so would one of
// the factions in it.
pub proof fn best_reply_is_not_outclassed(faction: Int, opponents: Mix, matchups: Matchups) {
  require is_best_reply(faction, opponents, matchups)
  claim not is_outclassed(faction, matchups)

  spec size = matchups.rates.size
  prove every blend: Mix { not outclasses(blend, faction, matchups) } by {
    if outclasses(blend, faction, matchups) {
      wins_add_up(opponents, blend, matchups)
      blend_wins_more(blend, faction, opponents, matchups, size)
      no_blend_beats_best_reply(faction, opponents, blend, matchups, size)
      weights_add_up(opponents)
      weights_add_up(blend)
    }
  }
}

proof fn no_blend_beats_best_reply(
  faction: Int,
  opponents: Mix,
  blend: Mix,
  matchups: Matchups,
  count: Int,
) {
  require is_best_reply(faction, opponents, matchups) and 0 <= count <= matchups.rates.size
  claim wins_against(opponents, blend, matchups, count)
    >= opponents.wins(matchups, faction) * weight_of_first(blend, count)

  if count > 0 {
    no_blend_beats_best_reply(faction, opponents, blend, matchups, count - 1)
  }
}

// It makes no difference whether "every opponent" includes the faction itself. A blend that's ahead
// against all the others is ahead against its own factions, so it beats the faction too.
pub proof fn mirror_match_never_decides(blend: Mix, faction: Int, matchups: Matchups) {
  spec size = matchups.rates.size

  require blend.weights.size == size and 0 <= faction < size and blend.weight(faction) == 0
  require every opponent in 0..size {
    opponent == faction or is_ahead(blend, faction, opponent, matchups)
  }

  claim outclasses(blend, faction, matchups)

  wins_add_up(blend, blend, matchups)
  blend_wins_more(blend, faction, blend, matchups, size)
  weights_add_up(blend)
}

// A blend wins more than the faction against a mix, if it does so against each faction in that mix.
proof fn blend_wins_more(blend: Mix, faction: Int, mix: Mix, matchups: Matchups, count: Int) {
  require 0 <= faction < matchups.rates.size and 0 <= count <= matchups.rates.size
  require every opponent in 0..count {
    mix.weight(opponent) == 0 or is_ahead(blend, faction, opponent, matchups)
  }

  spec weight = weight_of_first(mix, count)
  spec faction_wins = 2 * even.units * weight - wins_of_first(mix, matchups, faction, count)
  claim wins_against(blend, mix, matchups, count) >= blend.total.value() * faction_wins + weight

  if count > 0 {
    spec last = count - 1
    blend_wins_more(blend, faction, mix, matchups, last)
    prove matchups.units(faction, last) == 2 * even.units - matchups.units(last, faction)
    prove wins_of_first(mix, matchups, faction, count)
      == wins_of_first(mix, matchups, faction, last)
        + mix.weight(last) * matchups.units(last, faction)
    prove wins_against(blend, mix, matchups, count)
      == wins_against(blend, mix, matchups, last) + mix.weight(last) * blend.wins(matchups, last)
  }
}

// A faction that loses to one equilibrium, the witness, has no share in any.
pub proof fn is_widest_by_witness(witness: Mix, mix: Mix, matchups: Matchups) {
  require is_equilibrium(witness, matchups) and is_equilibrium(mix, matchups)
  require every faction in 0..mix.weights.size {
    mix.weight(faction) > 0 or witness.wins(matchups, faction) > witness.total.value() * even.units
  }

  claim is_widest_equilibrium(mix, matchups)

  prove every other: Mix {
    if is_equilibrium(other, matchups) { plays_all_of(mix, other) }
  } by {
    if is_equilibrium(other, matchups) { equilibria_tie(witness, other, matchups) }
  }
}

pub proof fn beaten_is_not_worth_playing(witness: Mix, faction: Int, matchups: Matchups) {
  require is_equilibrium(witness, matchups)
  require witness.wins(matchups, faction) > witness.total.value() * even.units
  claim not is_worth_playing(faction, matchups)

  prove every other: Mix {
    if is_equilibrium(other, matchups) { other.weight(faction) == 0 }
  } by {
    equilibria_tie(witness, other, matchups)
  }
}

// The opponents would beat a mix that left the faction below the target.
pub proof fn equilibrium_has_forced_share(
  opponents: Mix,
  target_weight: Int,
  faction: Size,
  target: Int,
  mix: Mix,
  matchups: Matchups,
) {
  require forces_share(opponents, target_weight, faction, target, matchups)
  require is_equilibrium(mix, matchups)
  claim 2 * even.units * mix.weight(faction) >= target * mix.total.value()

  spec size = matchups.rates.size
  wins_add_up(mix, opponents, matchups)
  wins_at_least_half(mix, opponents, matchups, size)
  lead_covers_deficit(opponents, target_weight, faction, target, mix, matchups, size)
  weights_add_up(mix)
}

proof fn lead_covers_deficit(
  opponents: Mix,
  target_weight: Int,
  faction: Size,
  target: Int,
  mix: Mix,
  matchups: Matchups,
  count: Int,
) {
  require forces_share(opponents, target_weight, faction, target, matchups)
  require 0 <= count <= matchups.rates.size

  spec weight = weight_of_first(mix, count)
  spec share = if faction < count { 2 * even.units * mix.weight(faction) } else { 0 }
  claim wins_against(opponents, mix, matchups, count)
      - opponents.total.value() * even.units * weight
    >= target_weight * (target * weight - share)

  if count > 0 {
    spec last = count - 1
    lead_covers_deficit(opponents, target_weight, faction, target, mix, matchups, last)
    prove weight == weight_of_first(mix, last) + mix.weight(last)
    prove wins_against(opponents, mix, matchups, count)
      == wins_against(opponents, mix, matchups, last)
        + mix.weight(last) * opponents.wins(matchups, last)
  }
}

// Each of two equilibria wins at least half of their games, so neither can win more.
proof fn equilibria_tie(mix: Mix, other: Mix, matchups: Matchups) {
  require is_equilibrium(mix, matchups) and is_equilibrium(other, matchups)
  claim every faction in 0..mix.weights.size {
    other.weight(faction) == 0 or mix.wins(matchups, faction) == mix.total.value() * even.units
  }

  wins_add_up(mix, other, matchups)
  wins_at_least_half(mix, other, matchups, mix.weights.size)
  wins_at_least_half(other, mix, matchups, mix.weights.size)
  weights_add_up(mix)
}

// The total weight of the first `count` factions.
spec fn weight_of_first(mix: Mix, count: Int) -> Int {
  range_list(0, count).sum(faction => mix.weight(faction))
}

proof fn weights_add_up(mix: Mix) {
  claim weight_of_first(mix, mix.weights.size) == mix.total.value()
}

// The mix's wins against the first `count` factions, weighted by how often `other` plays them.
spec fn wins_against(mix: Mix, other: Mix, matchups: Matchups, count: Int) -> Int {
  range_list(0, count).sum(faction => other.weight(faction) * mix.wins(matchups, faction))
}

// An equilibrium wins half against any mix, and more if that plays a faction that it beats.
proof fn wins_at_least_half(mix: Mix, other: Mix, matchups: Matchups, count: Int) {
  require is_equilibrium(mix, matchups) and 0 <= count <= mix.weights.size

  spec half = mix.total.value() * even.units
  claim wins_against(mix, other, matchups, count) >= half * weight_of_first(other, count)
  claim every faction in 0..count {
    if other.weight(faction) > 0 and mix.wins(matchups, faction) > half {
      wins_against(mix, other, matchups, count) > half * weight_of_first(other, count)
    }
  }

  if count > 0 { wins_at_least_half(mix, other, matchups, count - 1) }
}

// Every game between two mixes is won by one of them.
proof fn wins_add_up(a: Mix, b: Mix, matchups: Matchups) {
  spec size = matchups.rates.size

  require a.weights.size == size and b.weights.size == size

  claim wins_against(a, b, matchups, size) + wins_against(b, a, matchups, size)
    == 2 * even.units * a.total.value() * b.total.value()

  weights_add_up(a)
  partial_wins_add_up(a, size, b, size, matchups)
  prove wins_between(a, size, b, size, matchups) == wins_against(a, b, matchups, size)
  prove wins_between(b, size, a, size, matchups) == wins_against(b, a, matchups, size)
}

// The same as `Mix.wins`, for just the first `count` factions of the mix.
spec fn wins_of_first(mix: Mix, matchups: Matchups, opponent: Int, count: Int) -> Int {
  range_list(0, count).sum(faction => mix.weight(faction) * matchups.units(faction, opponent))
}

// The wins of a's first `a_count` factions against b's first `b_count`.
spec fn wins_between(a: Mix, a_count: Int, b: Mix, b_count: Int, matchups: Matchups) -> Int {
  range_list(0, b_count).sum(j => b.weight(j) * wins_of_first(a, matchups, j, a_count))
}

proof fn partial_wins_add_up(a: Mix, a_count: Int, b: Mix, b_count: Int, matchups: Matchups) {
  require 0 <= a_count <= matchups.rates.size and 0 <= b_count <= matchups.rates.size
  claim wins_between(a, a_count, b, b_count, matchups)
      + wins_between(b, b_count, a, a_count, matchups)
    == 2 * even.units * weight_of_first(a, a_count) * weight_of_first(b, b_count)

  if a_count > 0 {
    partial_wins_add_up(a, a_count - 1, b, b_count, matchups)
    one_more_faction(a, a_count - 1, b, b_count, matchups)
  }
}

// A faction wins the games that its opponents don't.
proof fn one_more_faction(a: Mix, faction: Int, b: Mix, b_count: Int, matchups: Matchups) {
  require 0 <= faction < matchups.rates.size and 0 <= b_count <= matchups.rates.size
  claim wins_between(a, faction + 1, b, b_count, matchups)
      - wins_between(a, faction, b, b_count, matchups)
    == a.weight(faction) * (
      2 * even.units * weight_of_first(b, b_count) - wins_of_first(b, matchups, faction, b_count)
    )

  if b_count > 0 {
    spec last = b_count - 1
    one_more_faction(a, faction, b, last, matchups)
    prove matchups.units(faction, last) == 2 * even.units - matchups.units(last, faction)
    prove wins_of_first(a, matchups, last, faction + 1)
      == wins_of_first(a, matchups, last, faction)
        + a.weight(faction) * matchups.units(faction, last)
    prove wins_of_first(b, matchups, faction, b_count)
      == wins_of_first(b, matchups, faction, last) + b.weight(last) * matchups.units(last, faction)
    prove weight_of_first(b, b_count) == weight_of_first(b, last) + b.weight(last)
    one_more_opponent(a, faction, b, last, matchups)
    one_more_opponent(a, faction + 1, b, last, matchups)
  }
}

proof fn one_more_opponent(a: Mix, a_count: Int, b: Mix, opponent: Int, matchups: Matchups) {
  require opponent >= 0
  claim wins_between(a, a_count, b, opponent + 1, matchups)
    == wins_between(a, a_count, b, opponent, matchups)
      + b.weight(opponent) * wins_of_first(a, matchups, opponent, a_count)
}
