import random { Rng }

fn repeated(count: Int, size: odds.ChosenSize, weight: Volume) -> Tally {
  var tally = Tally {}
  for _ in 0..count { tally.add(Tally.of(Sample { size, weight, row: 0 })) }

  tally
}

test "at a rate of 1 there's no error" {
  expect "{repeated(3, 10, 10).estimate(1)}" == "30 (30 to 30)"
  expect "{Tally {}.estimate(1)}" == "0 (0 to 0)"
  expect "{difference(repeated(1, 10, 10), repeated(3, 10, 10), 1)}" == "-20 (-20 to -20)"
}

test "a range starts no lower than the bytes that were seen" {
  expect repeated(1, 16, 1000).estimate(1000).low == 16
  expect repeated(1, 1_000_000, 1_000_000).estimate(1000).low == 1_000_000
}

test "for small events, the top of a range is just above the exact Poisson limit" {
  (count, limit) = each((0, 3.689), (1, 5.572), (10, 18.390), (100, 121.627))
  high = F64(repeated(count, 1, 1_000_000).estimate(1_000_000).high) / 1e6
  expect limit <= high <= limit + 0.25
}

test "with many samples, a range is about two standard deviations each way" {
  estimate = repeated(10_000, 1, 1_000_000).estimate(1_000_000)
  expect (F64(estimate.value - estimate.low) / 1e8).is_near(1.96, 0.001)
  expect (F64(estimate.high - estimate.value) / 1e8).is_near(1.98, 0.001)
}

const test_rate = 1000

// Tosses a coin for each of `count` events.
fn sampled(edit rng: Rng, count: Int, size: odds.ChosenSize) -> Tally {
  chance = odds.Odds(test_rate).chance(size)
  var chosen = 0
  for _ in 0..count { chosen += Int(rng.chance(chance)) }
  repeated(chosen, size, odds.Odds(test_rate).weight(size, rng.float()))
}

// These run from events that are seldom chosen to ones that are seldom missed. Both ends are far
// from a normal distribution. 940 of 1000 is 95%, less the test's own noise.
test "ranges hold the truth, whether samples are few or many" {
  count = each(1, 10, 100, 300)
  size = each(10, 300, 2000, 4000, 8000)
  var rng = random.new(1), held = 0
  for _ in 0..1000 {
    estimate = sampled(edit rng, count, size).estimate(test_rate)
    held += Int(estimate.low <= count * size <= estimate.high)
  }

  expect held >= 940
}

test "ranges of differences hold the truth" {
  (more, less) = each((0, 10), (10, 0), (10, 10), (200, 20), (100, 200))
  size = each(300, 4000)
  var rng = random.new(1), held = 0
  for _ in 0..1000 {
    estimate = difference(sampled(edit rng, more, size), sampled(edit rng, less, size), test_rate)
    held += Int(estimate.low <= (more - less) * size <= estimate.high)
  }

  expect held >= 940
}
