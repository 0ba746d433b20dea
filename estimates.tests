import random { Rng }
import ./tests/helpers { holds }

fn repeated(count: Int, size: odds.ChosenSize, weight: Volume) -> Tally {
  one = Tally.of(Sample { size, weight, row: 0 })
  Tally { weight: one.weight * count, seen: one.seen * count, variance: one.variance * F64(count) }
}

fn with_room(coarsest: Rate) -> Span { Span { coarsest, may_have_filled: false } }

fn near_cap(coarsest: Rate) -> Span { Span { coarsest, may_have_filled: true } }

fn difference_at(rate: Rate, added: Tally, released: Tally) -> Estimate {
  difference(added, released, period: with_room(rate), whole_run: with_room(rate))
}

test "at a rate of 1 there's no error" {
  expect "{repeated(3, 10, 10).estimate(near_cap(1))}" == "30 (30 to 30)"
  expect "{repeated(3, 10, 10).estimate(with_room(1))}" == "30 (30 to 30)"
  expect "{Tally {}.estimate(with_room(1))}" == "0 (0 to 0)"
  expect "{difference_at(1, repeated(1, 10, 10), repeated(3, 10, 10))}" == "-20 (-20 to -20)"
}

test "a range starts no lower than the bytes that were seen" {
  expect repeated(1, 16, 1000).estimate(with_room(1000)).low == 16
  expect repeated(1, 1_000_000, 1_000_000).estimate(with_room(1000)).low == 1_000_000
}

test "for small events, the top of a range is just above the exact Poisson limit" {
  (count, limit) = each((0, 3.689), (1, 5.572), (10, 18.390), (100, 121.627))
  high = F64(repeated(count, 1, 1_000_000).estimate(with_room(1_000_000)).high) / 1e6
  expect limit <= high <= limit + 0.25
}

test "with many samples, a range is about two standard deviations each way" {
  estimate = repeated(10_000, 1, 1_000_000).estimate(with_room(1_000_000))
  expect (F64(estimate.value - estimate.low) / 1e8).is_near(1.96, 0.001)
  expect (F64(estimate.high - estimate.value) / 1e8).is_near(1.98, 0.001)
}

test "with many samples, allowing for a full store widens a range by about 5%" {
  var tally = repeated(10_000, each(1, 500_000), 1_270_000)
  tally.add(repeated(each(0, 1), 1 << 40, 1 << 40))
  estimate = tally.estimate(near_cap(1_000_000))
  expect 4.1 <= F64(estimate.high - estimate.low) / tally.variance.sqrt() <= 4.2
}

// This leaves room for large events among small ones, which mustn't cost much when samples are
// many.
test "with many samples, the range of a difference is about two standard deviations each way" {
  var more = repeated(each(0, 10_000), 1, 1_000_000)
  more.add(repeated(each(0, 1), 1 << 40, 1 << 40))
  less = repeated(10_000, 500_000, 1_270_000)
  change = difference_at(1_000_000, more, less)
  deviation = (more.variance + less.variance).sqrt()
  expect 3.92 <= F64(change.high - change.low) / deviation <= 4.0
}

const test_rate = 1000

// Tosses a coin for each of `count` events.
fn sampled(edit rng: Rng, count: Int, size: odds.ChosenSize) -> Tally {
  chance = odds.Odds(test_rate).chance(size)
  var chosen = 0
  for _ in 0..count { chosen += Int(rng.chance(chance)) }
  repeated(chosen, size, odds.Odds(test_rate).weight(size, rng.float()))
}

// These run from events that are seldom chosen to ones that are seldom missed. Both ends are far
// from a normal distribution. 940 of 1000 is 95%, less the test's own noise.
test "ranges hold the truth, whether samples are few or many" {
  count = each(1, 10, 100, 300)
  size = each(10, 300, 2000, 4000, 8000)
  var rng = random.new(1), held = 0
  for _ in 0..1000 {
    estimate = sampled(edit rng, count, size).estimate(with_room(test_rate))
    held += Int(holds(estimate, count * size))
  }

  expect held >= 940
}

test "ranges of differences hold the truth" {
  (more, less) = each((0, 10), (10, 0), (10, 10), (200, 20), (100, 200))
  size = each(300, 4000)
  var rng = random.new(1), held = 0
  for _ in 0..1000 {
    (added, released) = (sampled(edit rng, more, size), sampled(edit rng, less, size))
    estimate = difference_at(test_rate, added, released)
    held += Int(holds(estimate, (more - less) * size))
  }

  expect held >= 940
}

// Returns each number of successes that isn't too unlikely to matter, with its chance.
fn binomial(tries: Int, chance: F64) -> List<(Int, F64)> {
  // Counting up from none of many likely successes would start with a chance too small for a float.
  if chance > 0.5 {
    return binomial(tries, 1.0 - chance).map(((failures, exactly)) => (tries - failures, exactly))
  }

  var counts = List<(Int, F64)>(), exactly = (1.0 - chance).powi(tries), covered = 0.0
  for count in 0..=tries {
    if covered > 0.9999 { break }
    counts.push((count, exactly))
    covered += exactly
    exactly *= F64(tries - count) / F64(count + 1) * chance / (1.0 - chance)
  }

  counts
}

// Returns the tallies that `count` events of one size can give, each with its chance. Some events
// are missed, and some of the others have their weights rounded up.
fn outcomes(rate: Int, size: odds.ChosenSize, count: Int) -> List<(Tally, F64)> {
  miss = (1.0 - 1.0 / F64(rate)).powi(size)
  unseen = F64(size) * miss / (1.0 - miss)
  (lower, share_up) = (size + odds.whole_bytes(unseen), unseen - unseen.floor())
  var found = List<(Tally, F64)>()
  for (missed, chance) in binomial(count, miss) {
    mean_up = F64(count - missed) * share_up
    ups: List<(Int, F64)> = if mean_up < 10.0 {
      binomial(count - missed, share_up)
    } else {
      [(whole(mean_up), 1.0)]
    }

    for (up, up_chance) in ups {
      var tally = repeated(count - missed - up, size, lower)
      tally.add(repeated(up, size, lower + 1))
      found.push((tally, chance * up_chance))
    }
  }

  found
}

fn whole(number: F64) -> Int { number.round().to_int() else panic("a count fits in an Int") }

// The chances are added up, and not sampled, so there's no noise to hide a range that's too narrow.
// Counts are whole numbers, which leaves some cases a little short of 95%.
test "ranges hold the truth at any rate, for events of any size, however seldom they're missed" {
  var rng = random.new(each(0..10))
  for _ in 0..100 {
    rate = whole(2.0.pow(20.0.pow(rng.float())))
    size = rng.between(1, 16 * rate)
    miss = (1.0 - 1.0 / F64(rate)).powi(size)
    expected_misses = 0.01 * 500.0.pow(rng.float())
    more = 1 + whole(expected_misses / miss)
    less = if rng.chance(0.5) { more } else { rng.below(2 * more) }

    var held = 0.0, difference_held = 0.0
    released = outcomes(rate, size, less)
    for (tally, chance) in outcomes(rate, size, more) {
      estimate = tally.estimate(with_room(rate))
      if holds(estimate, more * size) { held += chance }
      for (other, other_chance) in released {
        change = difference_at(rate, tally, other)
        if holds(change, (more - less) * size) { difference_held += chance * other_chance }
      }
    }

    expect held >= 0.945 and difference_held >= 0.945
  }
}

// Draws a size of up to 16 times the rate, and a count at which from 0.01 to 5 events are expected
// to be missed, or for small events to be chosen.
fn draw_batch(edit rng: Rng, rate: Int) -> (odds.ChosenSize, Int) {
  size = rng.between(1, if rng.chance(0.5) { rate } else { 16 * rate })
  miss = (1.0 - 1.0 / F64(rate)).powi(size)
  (size, 1 + whole(0.01 * 500.0.pow(rng.float()) / min(miss, 1.0 - miss)))
}

test "the range of a difference holds the truth whatever size each side's events are" {
  var rng = random.new(each(0..10))
  for _ in 0..100 {
    rate = whole(2.0.pow(20.0.pow(rng.float())))
    (added_size, added) = draw_batch(edit rng, rate)
    (released_size, released) = draw_batch(edit rng, rate)
    truth = added * added_size - released * released_size

    var held = 0.0
    others = outcomes(rate, released_size, released)
    for (tally, chance) in outcomes(rate, added_size, added) {
      for (other, other_chance) in others {
        change = difference_at(rate, tally, other)
        if holds(change, truth) { held += chance * other_chance }
      }
    }

    expect held >= 0.945
  }
}

// Some events of one size, and the tallies that they can give at their own rate.
data Batch { volume: Int, tallies: List<Tally>, chance_up_to: List<F64> }

fn Batch.new(rate: Int, size: odds.ChosenSize, count: Int) -> Batch {
  var batch = Batch { volume: count * size, tallies: [], chance_up_to: [] }
  for (tally, chance) in outcomes(rate, size, count) {
    batch.tallies.push(tally)
    batch.chance_up_to.push((batch.chance_up_to.last() else 0.0) + chance)
  }

  batch
}

// Draws a batch of any size, and one of small events of which up to 500 are expected to be chosen.
// One side's error can hide the other's, so sometimes this draws nothing.
fn draw_mix(edit rng: Rng, rates: [Int]) -> List<Batch> {
  if rng.chance(0.3) { return [] }

  (rate, small_rate) = (rates[rng.below(rates.size)], rates[rng.below(rates.size)])
  (size, count) = draw_batch(edit rng, rate)
  small = rng.between(1, small_rate)
  small_count = whole(500.0 * rng.float().powi(2) / odds.Odds(small_rate).chance(small))
  [Batch(rate, size, count), Batch(small_rate, small, small_count)]
}

fn sample_mix(edit rng: Rng, mix: [Batch]) -> Tally {
  var sum = Tally {}
  for batch in mix {
    draw = rng.float() * batch.chance_up_to[batch.tallies.size - 1]
    sum.add(batch.tallies[batch.chance_up_to.partition_point(chance => chance < draw)])
  }

  sum
}

// There are too many outcomes to add up, so these are sampled. Released events are weighed as if
// they had stayed, so none has a finer rate than an added one.
test "the range of a difference holds the truth when each side mixes sizes and rates" {
  var rng = random.new(each(0..10))
  for _ in 0..600 {
    start = whole(2.0.pow(12.0.pow(rng.float())))
    recent = start << rng.below(8)
    coarsest = recent << rng.below(8)
    added = draw_mix(edit rng, [start, recent])
    released = draw_mix(edit rng, [recent, coarsest])
    truth = added.sum(batch => batch.volume) - released.sum(batch => batch.volume)

    var held = 0
    for _ in 0..4000 {
      (more, less) = (sample_mix(edit rng, added), sample_mix(edit rng, released))
      change = difference(more, less, period: with_room(recent), whole_run: with_room(coarsest))
      held += Int(holds(change, truth))
    }

    expect F64(held) / 4000.0 >= 0.945
  }
}

test "a range holds the truth for a mix of sizes and rates" {
  var rng = random.new(each(0..10))
  for _ in 0..600 {
    start = whole(2.0.pow(12.0.pow(rng.float())))
    coarsest = start << rng.below(12)
    mix = draw_mix(edit rng, [start, coarsest]) + draw_mix(edit rng, [start, coarsest])
    truth = mix.sum(batch => batch.volume)

    var held = 0
    for _ in 0..4000 {
      estimate = sample_mix(edit rng, mix).estimate(with_room(coarsest))
      held += Int(holds(estimate, truth))
    }

    expect F64(held) / 4000.0 >= 0.945
  }
}

// Returns the tally of events that are so large that the rounding of their weights doesn't matter.
fn chosen_at(rate: Int, size: odds.ChosenSize, count: Int) -> Tally {
  repeated(count, size, odds.Odds(rate).weight(size, 0.5))
}

// The rate isn't fixed here. It's doubled unless enough events were missed for the rest to fit in
// the store. Small events may come later at a fine rate, and their own error is left out.
test "a range holds the truth when what was missed decides whether the store is thinned" {
  var rng = random.new(each(0..10))
  rate = 1 << 20
  for _ in 0..100 {
    count = whole(300.0 * 30.0.pow(rng.float()))
    expected_misses = 0.02 * 1500.0.pow(rng.float())
    size = whole(F64(rate) * (F64(count) / expected_misses).ln())
    cap = count - 1 - whole(expected_misses + 3.0 * rng.float() * expected_misses.sqrt())
    small = repeated(if rng.chance(0.5) { 0 } else { 4000 }, 1, 4096)
    truth = count * size + small.weight

    var held = 0.0
    (first_chance, second_chance) = (odds.Odds(rate).chance(size), odds.Odds(2 * rate).chance(size))
    for (chosen, chance) in binomial(count, first_chance) {
      (last_rate, survivors): (Int, List<(Int, F64)>) = if chosen <= cap {
        (rate, [(chosen, 1.0)])
      } else {
        (2 * rate, binomial(chosen, second_chance / first_chance))
      }

      for (kept, kept_chance) in survivors {
        var tally = chosen_at(last_rate, size, kept)
        tally.add(small)
        estimate = tally.estimate(near_cap(last_rate))
        if holds(estimate, truth) { held += chance * kept_chance }
      }
    }

    expect held >= 0.945
  }
}
