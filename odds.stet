// The odds of sampling. At a rate of R, each byte is marked with a chance of 1 in R, independently
// of every other byte, and an event is chosen if any of its bytes is marked.
import random { Rng }

// A number of bytes. It's wider than an Int so that no run is long enough to overflow a total.
pub type Volume = i128

// The mean number of bytes from one mark to the next. At 1, every byte is marked.
pub type Rate = Volume where it >= 1

// Whether doubling a rate some number of times, or none, gives another.
pub spec fn is_doubled(from: Rate, to: Rate) -> Bool {
  decreases to

  claim if result { to >= from }

  to == from or (to > from and to % 2 == 0 and is_doubled(from, to / 2))
}

// Of two rates that were doubled from the same one, the coarser was doubled from the finer.
pub proof fn doubled_in_turn(start: Rate, finer: Rate, coarser: Rate) {
  require is_doubled(start, finer), is_doubled(start, coarser), finer <= coarser

  claim is_doubled(finer, coarser) and (coarser == finer or coarser >= 2 * finer)

  if coarser > finer and finer > start {
    doubled_in_turn(start, finer / 2, coarser / 2)
    doubled_in_turn(start, finer, coarser / 2)
  }
}

// A rate has 127 bits.
pub proof fn few_doublings(rate: Rate, count: Int) {
  require count >= 0, rate >= 1 << count

  claim count <= 126

  if count > 126 {
    shift_of_sum(63, count - 63)
    shift_of_sum(63, count - 126)
  }
}

// The size of an event that can be chosen. An empty one has no byte to mark.
pub type ChosenSize = Size where it >= 1

// A rate, and what's worked out from it once.
pub type Odds {
  pub readonly rate: Rate,

  // A run of n bytes has no mark with a chance of exp(-n * decay). It's infinite at a rate of 1.
  decay: F64,

  // This is 1 / decay, which is about the rate.
  scale: F64,
}
  claim identical(@decay, decay_at(@rate)) and identical(@scale, 1.0 / @decay)

fn decay_at(rate: Rate) -> F64 { -(-1.0 / F64(rate)).log1p() }

pub fn Odds.new(rate: Rate) -> Odds {
  claim result.rate == rate

  decay = decay_at(rate)
  Odds { rate, decay, scale: 1.0 / decay }
}

// Returns the chance that an event of this size is chosen.
pub fn Odds.chance(self, size: ChosenSize) -> F64 { -(-F64(size) * @decay).expm1() }

// Returns the volume that a chosen event stands for, which is its size divided by its chance.
// `rounding` is a random number from 0 up to 1. Rounding to the nearest byte instead would be
// unfair to small events, by as much as 12% at a rate of 2.
pub inline fn Odds.weight(self, size: ChosenSize, rounding: F64) -> Volume {
  claim result >= size

  // The size is kept out of the floats, which would round a large one.
  close = @scale * curve(F64(size) * @decay) + rounding
  unseen = sure_floor(close, @scale * curve_error) else return @slow_weight(size, rounding)
  size + unseen
}

fn Odds.slow_weight(self, size: ChosenSize, rounding: F64) -> Volume {
  claim result >= size

  unseen = F64(size) / (F64(size) * @decay).expm1()
  size + whole_bytes(unseen + rounding)
}

// Rounds down a number of bytes that's only known to within `error`, or returns none if it's so
// near a whole number that the error could matter.
inline fn sure_floor(close: F64, error: F64) -> Size? {
  whole = close.to_int_clamped(0, 1 << 52)
  if (close - F64(whole) - 0.5).abs() <= 0.5 - error { whole } else { none }
}

// `curve` is made of cubic pieces. It's all but 0 from the start of the last one.
const pieces_per_unit = 8.0
const last_piece = 255
const pieces: List<[F64; 4]> = List.filled_by(last_piece + 1, fit_piece)

// `curve` is never out by this much. A cubic through four points that are h apart is out by at most
// h^4 / 24 times the fourth derivative, which here is 1/30 at most. That comes to 4.2e-9.
const curve_error = 1e-8

// Returns about x / (exp(x) - 1). Unlike `expm1`, it has no branch that depends on x.
inline fn curve(x: F64) -> F64 {
  position = min(x * pieces_per_unit, F64(last_piece))
  t = position - position.floor()
  [a, b, c, d] = pieces[position.to_int_clamped(0, last_piece)]
  (a + t * b) + (t * t) * (c + t * d)
}

// Returns the coefficients of the cubic that meets the curve at a piece's ends and thirds.
fn fit_piece(piece: Int) -> [F64; 4] {
  at = F64(piece)
  (p, q, r, s) = (height(at), height(at + 1.0 / 3.0), height(at + 2.0 / 3.0), height(at + 1.0))
  [
    p,
    -5.5 * p + 9.0 * q - 4.5 * r + s,
    9.0 * p - 22.5 * q + 18.0 * r - 4.5 * s,
    -4.5 * p + 13.5 * q - 13.5 * r + 4.5 * s,
  ]
}

fn height(position: F64) -> F64 {
  x = position / pieces_per_unit
  if x == 0.0 { 1.0 } else { x / x.expm1() }
}

// Draws a number from above 0 up to 1.
pub inline fn draw_fraction(edit rng: Rng) -> F64 { 1.0 - rng.float() }

// The wait for the next mark, in units that don't depend on the rate, is minus the logarithm of a
// random fraction. `close` is never out from that by as much as `wait_error`.
pub data Wait { fraction: F64, close: F64 }

const wait_error = 1e-11

// This has no branches or tables, so that a loop over it can be vectorized.
pub inline fn Wait.of(fraction: F64) -> Wait {
  // The fraction is split into a power of 2 and a factor from the root of 1/2 to the root of 2.
  bits = fraction.bits()
  halvings = (root_of_2.bits() -% bits) >> 52
  factor = F64.from_bits(bits +% (halvings <<% 52))

  // The factor's logarithm is 2 (s + s^3/3 + s^5/5 + …), and the terms left out come to 5e-13.
  s = (factor - 1.0) / (factor + 1.0)
  var series = 0.0
  for odd in [13.0, 11.0, 9.0, 7.0, 5.0, 3.0, 1.0] { series = series * (s * s) + 2.0 / odd }
  Wait { fraction, close: F64(i32.wrap(halvings)) * ln_of_2 - s * series }
}

const root_of_2 = 2.0.sqrt()
const ln_of_2 = 2.0.ln()

// Returns the number of unmarked bytes in a wait.
pub inline fn Odds.gap(self, wait: Wait) -> Volume {
  claim result >= 0

  sure_floor(@scale * wait.close, @scale * wait_error) else return @slow_gap(wait.fraction)
}

fn Odds.slow_gap(self, fraction: F64) -> Volume {
  claim result >= 0

  whole_bytes(-fraction.ln() / @decay)
}

// Rounds down a number that isn't negative.
pub inline fn whole_bytes(bytes: F64) -> Volume {
  claim result >= 0

  bytes.to_int(low: 0) else return beyond_int(bytes)
}

// This goes in two halves, as a float only converts to Int.
fn beyond_int(bytes: F64) -> Volume {
  claim result >= 0

  unit = 1 << 62
  high = (bytes / F64(unit)).to_int(low: 0) else panic("a volume is from 0 to 2^125 bytes")
  low = (bytes - F64(high) * F64(unit)).to_int(low: 0) else panic("a volume isn't negative")
  i128(high) * unit + low
}

// This is the same as F64(volume), and faster for one that fits in an Int.
pub inline fn to_float(volume: Volume) -> F64 {
  if Int.of(volume) is some(small) { F64(small) } else { F64(volume) }
}
