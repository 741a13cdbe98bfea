// Ranks the tweaks, and decides which tweak or pair to recommend.
import ./matchups { Matchups }
import ./mixes { Mix }
import ./ranking { Candidate, Ranking, is_ranking }
import ./theory { count_worth_playing, drives_nobody_out, is_widest_equilibrium }
import ./tweaks { Tweak }

pub type Advice =
  | recommend(Candidate)
  | nothing_widens  // No candidate leaves more factions worth playing.
  | none_keeps      // Some do, but each drives a faction out, and the designer asked to keep all.

// `before` is the equilibrium with no tweaks, and `listed` has the tweaks that were ranked.
pub data Assessment { before: Mix, listed: List<Tweak>, ranked: Ranking, advice: Advice }

spec fn widens(candidate: Candidate, matchups: Matchups) -> Bool {
  candidate.playable > count_worth_playing(matchups)
}

spec fn is_advisable(candidate: Candidate, matchups: Matchups, must_keep: Bool) -> Bool {
  widens(candidate, matchups)
    and (not must_keep or drives_nobody_out(candidate.after.mix, matchups))
}

// It's the first candidate that's advisable, or else says truly why there's none.
spec fn is_right_advice(
  advice: Advice,
  candidates: [Candidate],
  matchups: Matchups,
  must_keep: Bool,
) -> Bool {
  if every each in candidates { not widens(each, matchups) } { return advice is :nothing_widens }
  if every each in candidates { not is_advisable(each, matchups, must_keep) } {
    return advice is :none_keeps
  }

  advice is :recommend(best) and any at, candidate in candidates {
    candidate == best
      and is_advisable(best, matchups, must_keep)
      and every earlier in candidates[..at] { not is_advisable(earlier, matchups, must_keep) }
  }
}

pub fn assess(matchups: Matchups, before: Mix, listed: [Tweak], must_keep: Bool) -> Assessment {
  proved require is_widest_equilibrium(before, matchups)
  claim result.before == before and result.listed == listed
  claim is_ranking(result.ranked, matchups, listed)
  claim is_right_advice(result.advice, result.ranked.candidates, matchups, must_keep)

  // A designer who asks to keep every faction is never advised to lose one.
  claim if must_keep and result.advice is :recommend(best) {
    drives_nobody_out(best.after.mix, matchups)
  }

  ranked = ranking.rank(matchups, listed)
  advice = advise(matchups, before, ranked.candidates, must_keep)
  Assessment { before, listed, ranked, advice }
}

fn advise(matchups: Matchups, before: Mix, candidates: [Candidate], must_keep: Bool) -> Advice {
  proved require is_widest_equilibrium(before, matchups)
  claim is_right_advice(result, candidates, matchups, must_keep)

  proof theory.widest_plays_what_is_worth_playing(before, matchups)
  playable = before.played().size
  if candidates.all(candidate => candidate.playable <= playable) { return :nothing_widens }
  for at, candidate in candidates {
    invariant every earlier in candidates[..at] { not is_advisable(earlier, matchups, must_keep) }

    // This is why comparing the two mixes says whether anybody is driven out.
    proof theory.widest_shows_who_is_kept(candidate.after.mix, before, matchups)
    if candidate.playable > playable
        and (not must_keep or candidate.after.mix.plays_all_of(before)) {
      return :recommend(candidate)
    }
  }

  :none_keeps
}
