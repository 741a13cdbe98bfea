import ./samples { mix_of }

test "the sizes are the multiples of the step, up to the limit" {
  expect Goal { limit: 2 }.sizes() == [0.5, 1, 1.5, 2]
  expect Goal { step: 0.7, limit: 2 }.sizes() == [0.7, 1.4]
  expect Goal { step: 100, limit: 100 }.sizes() == [100]
}

test "a share is compared with the target before it's rounded" {
  expect not Goal {}.is_short(0, mix_of([1, 19]))
  expect Goal {}.is_short(0, mix_of([1_000_000, 19_000_001]))
  expect not Goal { share: 33.333333333333333 }.is_short(0, mix_of([1, 2]))
  expect Goal { share: 33.333333333333334 }.is_short(0, mix_of([1, 2]))
}

test "a faction that's kept may have any share above 0" {
  (before, keeping) = (mix_of([0, 1, 1, 0]), Goal { must_keep: true })
  expect keeping.is_met(0, before, mix_of([500, 500, 1, 0]))
  expect not keeping.is_met(0, before, mix_of([1, 1, 0, 1]))
  expect Goal {}.is_met(0, before, mix_of([1, 1, 0, 1]))
}
