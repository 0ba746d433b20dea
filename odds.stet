// The odds of sampling. At a rate of R, each byte is marked with a chance of 1 in R, independently
// of every other byte, and an event is chosen if any of its bytes is marked.
import random { Rng }

// A number of bytes. It's wider than an Int so that no run is long enough to overflow a total.
pub type Volume = i128

// The mean number of bytes from one mark to the next. At 1, every byte is marked.
pub type Rate = Volume where it >= 1

// The size of an event that can be chosen. An empty one has no byte to mark.
pub type ChosenSize = Size where it >= 1

// Returns the chance that an event of this size is chosen.
pub fn chance(size: ChosenSize, rate: Rate) -> F64 { -(-F64(size) * decay(rate)).expm1() }

// Returns the volume that a chosen event stands for, which is its size divided by its chance.
// `rounding` is a random number from 0 up to 1. Rounding to the nearest byte instead would be
// unfair to small events, by as much as 12% at a rate of 2.
pub fn weight(size: ChosenSize, rate: Rate, rounding: F64) -> Volume {
  claim result >= size

  // The size is kept out of the floats, which would round a large one.
  unseen = F64(size) / (F64(size) * decay(rate)).expm1()
  size + whole_bytes(unseen + rounding)
}

// Draws the number of unmarked bytes before the next mark.
pub fn draw_gap(edit rng: Rng, rate: Rate) -> Volume {
  claim result >= 0

  whole_bytes(-(1.0 - rng.float()).ln() / decay(rate))
}

// A run of n bytes has no mark with a chance of exp(-n * decay). It's infinite at a rate of 1.
fn decay(rate: Rate) -> F64 { -(-1.0 / F64(rate)).log1p() }

// Rounds down a number that isn't negative. It goes in two halves, as a float only converts to Int.
pub fn whole_bytes(bytes: F64) -> Volume {
  claim result >= 0

  unit = 1 << 62
  high = (bytes / F64(unit)).to_int(low: 0) else panic("a volume is from 0 to 2^125 bytes")
  low = (bytes - F64(high) * F64(unit)).to_int(low: 0) else panic("a volume isn't negative")
  i128(high) * unit + low
}
