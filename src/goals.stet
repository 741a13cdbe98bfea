// What a suggested change has to achieve, and the sizes that it may have.
import ./matchups { Points }
import ./mixes { Mix }

pub type Amount = Points where 0 < it <= 100

// A faction should have at least `share` percent of the equilibrium, after a change whose size is a
// multiple of `step` up to `limit`. With `must_keep`, nobody may be driven out.
pub data Goal { share: Amount = 5, step: Amount = 0.5, limit: Amount = 10, must_keep: Bool = false }

pub fn Goal.size_count(self) -> Size { @limit.units / @step.units }

// The allowed sizes, from the smallest.
pub fn Goal.sizes(self) -> List<Amount> {
  List<Amount>.filled_by(@size_count(), at => @step * (at + 1))
}

// The faction's unrounded share is below the target.
pub fn Goal.is_short(self, faction: Size, mix: Mix) -> Bool {
  whole: Points = 100
  mix.weights[faction].mul_int(whole.units).compare(mix.total.mul_int(@share.units)) < 0
}

// Whether a change meets the goal for the faction, given the equilibria before and after it.
pub fn Goal.is_met(self, faction: Size, before: Mix, after: Mix) -> Bool {
  if @is_short(faction, after) { return false }
  not @must_keep or before.played().all(played => after.plays(played))
}
