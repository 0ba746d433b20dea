// Adds up samples, and puts an error range around the sum.
import ./events { Sample }
import ./odds { Rate, Volume, to_float }

// 95% of a normal distribution is within this many standard deviations of its mean.
const deviations = 1.96

// A number of bytes, and a range that holds the true number about 95 times in 100, or more.
pub data Estimate { value: Volume, low: Volume, high: Volume } where low <= value <= high

pub Estimate is Shown {
  fn text(self) -> Text { "{@value} ({@low} to {@high})" }
}

// The sums over some samples.
pub data Tally {
  weight: Volume = 0,
  seen: Volume = 0,  // The samples' own sizes, which are known to have occurred.
  variance: F64 = 0.0,
}

pub inline fn Tally.of(sample: Sample) -> Tally {
  // An event of size s and chance p has a variance of s^2 (1 - p) / p. It's only counted when it's
  // chosen, so that's divided by p again, which gives weight * (weight - s).
  variance = to_float(sample.weight) * to_float(sample.weight - sample.size)
  Tally { weight: sample.weight, seen: sample.size, variance }
}

pub inline fn Tally.is_empty(self) -> Bool { self == Tally {} }

pub fn Tally.add(edit self, other: Tally) {
  @weight += other.weight
  @seen += other.seen
  @variance += other.variance
}

// Returns what's been added to an earlier tally, or none if this one can't have grown from it.
pub inline fn Tally.since(self, earlier: Tally) -> Tally? {
  added = Tally {
    weight: @weight - earlier.weight,
    seen: @seen - earlier.seen,
    variance: @variance - earlier.variance,
  }

  if added.weight >= added.seen >= 0 and added.variance >= 0.0 { added } else { none }
}

// What a range has to allow for, in the time when its events could have been missed.
pub data Span {
  coarsest: Rate,         // No rate in that time was coarser.
  may_have_filled: Bool,  // Whether the store could have come near its cap.
}

// Estimates the volume that the samples came from.
pub fn Tally.estimate(self, span: Span) -> Estimate {
  claim result.value == @weight and result.low >= min(@seen, @weight)

  within(@weight, @margin_below(), @margin_above(span, @largest_missed(span)))
}

// Estimates how much more was added than released in a period, where no event is in both. An event
// that was released then could have been missed at any time in the whole run.
pub fn difference(added: Tally, released: Tally, period: Span, whole_run: Span) -> Estimate {
  claim result.value == added.weight - released.weight

  // This range makes no allowance for a full store. It's the exception in rule 5 of NOTES.md.
  span = Span { ..whole_run, may_have_filled: false }
  missed_added = added.margin_above(span, added.largest_missed(period))
  missed_released = released.margin_above(span, released.largest_missed(whole_run))
  within(
    added.weight - released.weight,
    below: joint_margin(overestimated: added, missed: missed_released),
    above: joint_margin(overestimated: released, missed: missed_added),
  )
}

fn within(value: Volume, below: Volume, above: Volume) -> Estimate {
  Estimate { value, low: value - below, high: value + above }
}

// The truth can't be less than what was seen.
fn Tally.margin_below(self) -> Volume {
  min(round_up(deviations * @variance.sqrt()), @weight - @seen)
}

// Returns how far above the weight a range ends, given the largest size that may have been missed.
//
// With few samples, or none, the variance that they show is too low. So, as in Fay and Feuer's
// interval (1997), this supposes that one more small event was only just missed, and takes the
// unseen volume to have a gamma distribution. Its quantile is the normal one plus a term for skew,
// which goes by the weight of a typical missed event.
inline fn Tally.margin_above(self, span: Span, largest: F64) -> Volume {
  // Many small events pull down that typical weight, above all if they were sampled at a finer
  // rate, and can leave no room for a large one. So it has a floor.
  var least_typical = share_of_largest * largest, extra: Volume = 0

  // A store that would usually just overfill escapes a thinning when unusually many events are
  // missed. So a range has two chances to end too low, one at each rate, and this cuts each to
  // about 1.5 in 100. Where a few large events may be missed, it also needs room for more of them.
  if span.may_have_filled {
    deviation = @variance.sqrt()
    room_for_more = min(typical_deviations_near_cap * deviation, largest)
    least_typical = max(room_for_more, share_of_largest_near_cap * largest)
    extra = round_up(extra_deviations_near_cap * deviation)
  }

  // Nothing is missed at a rate of 1.
  if span.coarsest == 1 { return extra }

  missed = to_float(max(span.coarsest - 1, least_missed))
  variance = @variance + missed * missed
  supposed = supposed_share * missed
  mean = (@variance + supposed * missed) / (to_float(@weight - @seen) + supposed)
  typical = max(mean, least_typical)
  skew = (deviations * deviations - 1.0) / 3.0 * typical

  // Events are missed whole, so the truth moves in steps that the smooth curve can fall between.
  step = max(typical - missed, 0.0) / 4.0
  round_up(missed + deviations * variance.sqrt() + skew + step) + extra
}

// A typical missed event is taken to weigh at least this share of the largest. With the rest of the
// margin, that leaves room for all of it.
const share_of_largest = 0.5

// Near the cap, it weighs at least this share of the largest, and at least this many standard
// deviations unless that's more than the largest.
const share_of_largest_near_cap = 0.625
const typical_deviations_near_cap = 1.25

// 1.5% of a normal distribution is more than this much further out than `deviations`.
const extra_deviations_near_cap = 0.2

// Weights are whole bytes, so events of up to about 15 bytes can all be rounded down to their own
// sizes, and show no variance though one was missed. This leaves room for that one.
const least_missed = 4

// A large event is seldom missed, and adds little to the unseen volume. Counted in full, the
// supposed event would outweigh hundreds of them, and leave no room for one that's missed.
const supposed_share = 0.125

// Returns about the largest size at which events may well have been missed, and at least the rate.
inline fn Tally.largest_missed(self, span: Span) -> F64 {
  rate = to_float(span.coarsest)

  // If there's 1 chance in 25 that one was missed, they add 1/25 of their squared size to the
  // variance.
  most_squared = 25.0 * @variance
  if most_squared <= rate * rate { return rate }

  // And at k times the rate, e^k of them are seen for each that's missed, which makes this ratio
  // about e^k / 3k. Its logarithm is short of k by about 3, for which the margin has room already.
  ratio = to_float(@seen) * rate / (3.0 * @variance)
  if ratio <= e { rate } else { min(most_squared.sqrt(), rate * ratio.ln()) }
}

const e = 1.0.exp()

// Returns the margin for one side of a difference being overestimated while the other is
// underestimated. `missed` is the margin above the other.
fn joint_margin(overestimated: Tally, missed: Volume) -> Volume {
  // The two errors are independent, so their squares add up.
  squares = deviations * deviations * overestimated.variance + to_float(missed) * to_float(missed)

  // A side can't be over by more than its unseen volume. But it's over by just that whenever none
  // of its events was missed, which may be most of the time, so that limit is added in full.
  min(round_up(squares.sqrt()), overestimated.weight - overestimated.seen + missed)
}

fn round_up(bytes: F64) -> Volume { odds.whole_bytes(bytes.ceil()) }
