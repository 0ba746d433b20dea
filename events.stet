// What's kept of a chosen event.
import random { Rng }
import ./odds { ChosenSize, Odds, Volume }

// An event's random numbers are drawn once, so its fate at every coarser rate is settled from the
// start, and an old copy of a store can be thinned just as the store itself was.
pub data Event {
  size: ChosenSize,
  draw: F64,  // It's kept while its chance is at least this share of what it was when chosen.
  rounding: F64,
  row: Size,  // Where its label is counted.
}

// Draws the random numbers for an event that has been chosen.
pub inline fn Event.chosen(size: ChosenSize, row: Size, edit rng: Rng) -> Event {
  claim result.size == size and result.row == row

  // The draw is above 0, so some rate is coarse enough to drop any event.
  draw = 1.0 - rng.float()
  Event { size, draw, rounding: rng.float(), row }
}

pub fn Event.survives(self, chosen_at: Odds, now: Odds) -> Bool {
  now.chance(@size) >= @draw * chosen_at.chance(@size)
}

pub inline fn Event.weight(self, odds: Odds) -> Volume {
  claim result >= @size

  odds.weight(@size, @rounding)
}
