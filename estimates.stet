// Adds up samples, and puts an error range around the sum.
import ./events { Sample }
import ./odds { Rate, Volume, to_float }

// 95% of a normal distribution is within this many standard deviations of its mean.
const deviations = 1.96

// A number of bytes, and a range that holds the true number about 95 times in 100, or more.
pub data Estimate { value: Volume, low: Volume, high: Volume } where low <= value <= high

pub Estimate is Shown {
  fn text(self) -> Text { "{@value} ({@low} to {@high})" }
}

// The sums over some samples.
pub data Tally {
  weight: Volume = 0,
  seen: Volume = 0,  // The samples' own sizes, which are known to have occurred.
  variance: F64 = 0.0,
}

pub inline fn Tally.of(sample: Sample) -> Tally {
  // An event of size s and chance p has a variance of s^2 (1 - p) / p. It's only counted when it's
  // chosen, so that's divided by p again, which gives weight * (weight - s).
  variance = to_float(sample.weight) * to_float(sample.weight - sample.size)
  Tally { weight: sample.weight, seen: sample.size, variance }
}

pub inline fn Tally.is_empty(self) -> Bool { self == Tally {} }

pub fn Tally.add(edit self, other: Tally) {
  @weight += other.weight
  @seen += other.seen
  @variance += other.variance
}

// Returns what's been added to an earlier tally, or none if this one can't have grown from it.
pub fn Tally.since(self, earlier: Tally) -> Tally? {
  added = Tally {
    weight: @weight - earlier.weight,
    seen: @seen - earlier.seen,
    variance: @variance - earlier.variance,
  }

  if added.weight >= added.seen >= 0 and added.variance >= 0.0 { added } else { none }
}

// Estimates the volume that the samples came from. None was taken at a coarser rate than `rate`.
// `may_have_filled` says whether the store could have come near its cap while they were taken.
pub fn Tally.estimate(self, rate: Rate, may_have_filled: Bool = false) -> Estimate {
  claim result.value == @weight and result.low >= min(@seen, @weight)

  above = if may_have_filled { @margin_near_cap(rate) } else { @margin_for_any_mix(rate, rate) }
  within(@weight, @margin_below(), above)
}

// Estimates how much larger one volume is than another, where no event is in both. No sample was
// taken at a coarser rate than `rate`, and none of `more`'s at a coarser one than `more_rate`.
pub fn difference(more: Tally, less: Tally, rate: Rate, more_rate: Rate) -> Estimate {
  claim result.value == more.weight - less.weight

  below = more.margin_with(less.margin_for_any_mix(rate, rate))
  above = less.margin_with(more.margin_for_any_mix(rate, more_rate))
  within(more.weight - less.weight, below, above)
}

// Returns the margin for this side being overestimated while the other is underestimated. `missed`
// is the margin above the other.
fn Tally.margin_with(self, missed: Volume) -> Volume {
  // The two errors are independent, so their squares add up.
  squares = deviations * deviations * @variance + to_float(missed) * to_float(missed)

  // A side can't be over by more than its unseen volume. But it's over by just that whenever none
  // of its events was missed, which may be most of the time, so that limit is added in full.
  min(round_up(squares.sqrt()), @weight - @seen + missed)
}

fn within(value: Volume, below: Volume, above: Volume) -> Estimate {
  Estimate { value, low: value - below, high: value + above }
}

// The truth can't be less than what was seen.
fn Tally.margin_below(self) -> Volume {
  min(round_up(deviations * @variance.sqrt()), @weight - @seen)
}

// With few samples, or none, the variance that they show is too low. So, as in Fay and Feuer's
// interval (1997), this supposes that one more small event was only just missed, and takes the
// unseen volume to have a gamma distribution. Its quantile is the normal one plus a term for skew.
fn Tally.margin_above(self, rate: Rate, least_typical: F64) -> Volume {
  if rate == 1 { return 0 }

  missed = to_float(max(rate - 1, least_missed))
  variance = @variance + missed * missed

  // The skew goes by the weight of a typical missed event.
  supposed = supposed_share * missed
  mean = (@variance + supposed * missed) / (to_float(@weight - @seen) + supposed)
  typical = max(mean, least_typical)
  skew = (deviations * deviations - 1.0) / 3.0 * typical

  // Events are missed whole, so the truth moves in steps that the smooth curve can fall between.
  step = max(typical - missed, 0.0) / 4.0
  round_up(missed + deviations * variance.sqrt() + skew + step)
}

// Many small events pull down the weight of a typical missed one, above all if they were sampled at
// a finer rate, and can leave no room for a large one. So this takes it to be at least half of the
// largest that may well be missed. With the rest of the margin, that leaves room for all of it.
fn Tally.margin_for_any_mix(self, rate: Rate, own_rate: Rate) -> Volume {
  @margin_above(rate, least_typical: @largest_missed(to_float(own_rate)) / 2.0)
}

// A store that would usually just overfill escapes a thinning when unusually many events are
// missed. So a range has two chances to end too low, one at each rate, and this cuts each to about
// 1.5 in 100. Where a few large events may be missed, it also needs room for more of their size.
fn Tally.margin_near_cap(self, rate: Rate) -> Volume {
  (deviation, largest) = (@variance.sqrt(), @largest_missed(to_float(rate)))
  least_typical = max(min(1.25 * deviation, largest), 0.625 * largest)
  @margin_above(rate, least_typical) + round_up(more_deviations * deviation)
}

// 1.5% of a normal distribution is more than this much further out than `deviations`.
const more_deviations = 0.2

// Returns about the largest size at which events may well have been missed, and at least the rate.
fn Tally.largest_missed(self, rate: F64) -> F64 {
  // If there's 1 chance in 25 that one was missed, they add 1/25 of their squared size to the
  // variance.
  most_squared = 25.0 * @variance
  if most_squared <= rate * rate { return rate }

  // And at k times the rate, e^k of them are seen for each that's missed, which makes this ratio
  // about e^k / 3k. Its logarithm is short of k by about 3, for which the margin has room already.
  ratio = to_float(@seen) * rate / (3.0 * @variance)
  if ratio <= e { rate } else { min(most_squared.sqrt(), rate * ratio.ln()) }
}

const e = 1.0.exp()

// Weights are whole bytes, so events of up to about 15 bytes can all be rounded down to their own
// sizes, and show no variance though one was missed. This leaves room for that one.
const least_missed = 4

// A large event is seldom missed, and adds little to the unseen volume. Counted in full, the
// supposed event would outweigh hundreds of them, and leave no room for one that's missed.
const supposed_share = 0.125

fn round_up(bytes: F64) -> Volume { odds.whole_bytes(bytes.ceil()) }
