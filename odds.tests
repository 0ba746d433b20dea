import random

test whole_bytes {
  0.0  => 0
  2.99 => 2
  1e19 => 10_000_000_000_000_000_000
  1e30 => 1_000_000_000_000_000_019_884_624_838_656
}

// The chance that some byte is marked, worked out a byte at a time.
fn plain_chance(size: Int, rate: Int) -> F64 {
  var unmarked = 1.0
  for _ in 0..size { unmarked *= 1.0 - 1.0 / F64(rate) }
  1.0 - unmarked
}

test "an event's chance is that of any of its bytes being marked" {
  size = each(1, 2, 7, 100, 5000)
  rate = each(1, 2, 3, 100, 1 << 19)
  expect Odds(rate).chance(size).is_near(plain_chance(size, rate), 1e-12)
}

test "a weight is, on average, the size divided by the chance" {
  size = each(1, 2, 7, 100, 5000)
  rate = each(1, 2, 3, 100, 1 << 19)
  weights = List.filled_by(1000, i => F64(Odds(rate).weight(size, (F64(i) + 0.5) / 1000.0)))
  expect (weights.sum() / 1000.0).is_near(F64(size) / plain_chance(size, rate), 0.001)
}

test "an event far above the rate is certain, and weighs exactly its size" {
  size = each(100 << 19, (1 << 56) - 1, 1 << 56)
  rate = each(1, 2, 1 << 19)
  expect Odds(rate).chance(size) == 1.0
  expect Odds(rate).weight(size, each(0.0, 0.999)) == size
}

test "one byte stands for the whole rate, even one that's beyond an Int" {
  rate = i128(1) << each(0, 1, 30, 70, 110)
  expect (F64(Odds(rate).weight(1, 0.5)) / F64(rate)).is_near(1.0, 1e-12)
}

test "an event outlasts a gap as often as its chance says" {
  (size, rate) = each((1, 1), (1, 2), (2, 2), (3, 10), (1000, 1000), (100, 1 << 12))
  var rng = random.new(1), outlasted = 0
  for _ in 0..20_000 {
    outlasted += Int(size > Odds(rate).gap(Wait.of(draw_fraction(edit rng))))
  }

  expected = plain_chance(size, rate)
  deviation = (expected * (1.0 - expected) / 20_000.0).sqrt()
  expect (F64(outlasted) / 20_000.0).is_near(expected, 4.0 * deviation)
}

test "the curve is well within the error that's allowed for it" {
  for step in 1..20_000 {
    x = F64(step) / 499.0
    expect curve(x).is_near(x / x.expm1(), curve_error / 2.0)
  }

  expect curve(1e-30) == 1.0 and curve(F64.infinity()).is_near(0.0, curve_error / 2.0)
}

test "a weight is exact, however near a whole number it is before it's rounded" (seed: Int) {
  var rng = random.new(seed)
  for _ in 0..200 {
    odds = Odds(rng.between(1, 1 << rng.below(32)))
    size = rng.between(1, 1 << rng.below(36))
    unseen = F64(size) / (F64(size) * odds.decay).expm1()
    nudge = (rng.float() - 0.5) * 0.5.powi(rng.below(50))
    rounding = (nudge - unseen).floor_mod(1.0)
    expect odds.weight(size, rounding) == size + whole_bytes(unseen + rounding)
  }
}

test "a close wait is well within the error that's allowed for it" {
  for step in 0..=5300 {
    fraction = 0.5.pow(F64(step) / 100.0)
    expect Wait.of(fraction).close.is_near(-fraction.ln(), wait_error / 10.0)
  }
}

test "a gap is exact, however near a whole number it is before it's rounded" (seed: Int) {
  var rng = random.new(seed)
  for _ in 0..200 {
    odds = Odds(rng.between(2, 2 << rng.below(50)))
    bytes =
      (odds.scale * rng.float() * 30.0).floor() + (rng.float() - 0.5) * 0.5.powi(rng.below(50))
    fraction = min((-bytes * odds.decay).exp(), 1.0)
    expect odds.gap(Wait.of(fraction)) == whole_bytes(-fraction.ln() / odds.decay)
  }
}

// The proofs say that an event is kept if it survives every thinning. This is why that gives it
// the chance for the last rate.
test "doubling the rate never raises a chance" (size: ChosenSize, start: u32, shift: u8) {
  bytes = max(size >> (shift % 57), 1)
  for doublings in 0..90 {
    rate = (i128(start) + 1) << doublings
    expect Odds(2 * rate).chance(bytes) <= Odds(rate).chance(bytes)
  }
}
