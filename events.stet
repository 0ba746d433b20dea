// What's kept of a chosen event.
import random { Rng }
import ./odds { ChosenSize, Odds, Volume }

// An event's random numbers are drawn once, so its fate at every coarser rate is settled from the
// start, and an old copy of a store can be thinned just as the store itself was.
pub data Luck {
  // It's kept while its chance is at least this share of what it was when it was chosen.
  draw: F64,
  rounding: F64,
}

pub inline fn Luck.drawn(edit rng: Rng) -> Luck {
  // The draw is above 0, so some rate is coarse enough to drop any event.
  draw = odds.draw_fraction(edit rng)
  Luck { draw, rounding: rng.float() }
}

pub fn Luck.survives(self, size: ChosenSize, chosen_at: Odds, now: Odds) -> Bool {
  now.chance(size) >= @draw * chosen_at.chance(size)
}

// A chosen event, as it's weighed at some rate.
pub data Sample {
  size: ChosenSize,
  weight: Volume,
  row: Size,  // Where its label is counted.
}
