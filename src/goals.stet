// What a suggested change has to achieve, and the sizes that it may have.
import ./matchups { Points }
import ./mixes { Mix, plays_all_of }

pub type Amount = Points where 0 < it <= 100

// A faction should have at least `share` percent of the equilibrium, after a change whose size is a
// multiple of `step` up to `limit`. With `must_keep`, nobody may be driven out.
pub data Goal { share: Amount = 5, step: Amount = 0.5, limit: Amount = 10, must_keep: Bool = false }

pub spec fn Goal.allows(self, units: Int) -> Bool {
  0 < units <= @limit.units and units % @step.units == 0
}

// The faction's exact share is at least the target. A percent is 10^15 of an Amount's units.
pub spec fn Goal.is_reached(self, faction: Int, mix: Mix) -> Bool {
  100 * mix.weight(faction) * 1_000_000_000_000_000 >= @share.units * mix.total.value()
}

// With the smallest step, this can be more than a Size holds.
pub fn Goal.size_count(self) -> Int { @limit.units / @step.units }

// The allowed sizes, from the smallest.
pub fn Goal.sizes(self) -> List<Amount> {
  claim every size in result { @allows(size.units) }
  claim every size: Amount {
    if @allows(size.units) { result.has(size) }
  }

  claim every a, earlier in result {
    every b, later in result { a >= b or earlier < later }
  }

  sizes = List<Amount>.filled_by(@size_count(), at => @step * (at + 1))
  prove every size: Amount {
    if @allows(size.units) {
      1 <= size.units / @step.units <= sizes.size and sizes[size.units / @step.units - 1] == size
    }
  }

  sizes
}

// The faction's unrounded share is below the target.
pub fn Goal.is_short(self, faction: Size, mix: Mix) -> Bool {
  claim result == not @is_reached(faction, mix)

  whole: Points = 100
  mix.weights[faction].mul_int(whole.units).compare(mix.total.mul_int(@share.units)) < 0
}

// Whether a change meets the goal for the faction, given the equilibria before and after it.
pub fn Goal.is_met(self, faction: Size, before: Mix, after: Mix) -> Bool {
  require before.weights.size == after.weights.size
  claim result == (@is_reached(faction, after) and (not @must_keep or plays_all_of(after, before)))

  if @is_short(faction, after) { return false }
  not @must_keep or after.plays_all_of(before)
}
