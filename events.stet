// What's kept of a chosen event.
import random { Rng }
import ./odds { ChosenSize, Odds, Rate, Volume }

// An event's random numbers are drawn once, so its fate at every coarser rate is settled from the
// start, and an old copy of a store can be thinned just as the store itself was.
pub data Luck {
  // It's kept while its chance is at least this share of what it was when it was chosen.
  draw: F64,
  rounding: F64,
}

pub inline fn Luck.drawn(edit rng: Rng) -> Luck {
  // The draw is above 0, so some rate is coarse enough to drop any event.
  draw = odds.draw_fraction(edit rng)
  Luck { draw, rounding: rng.float() }
}

pub fn Luck.survives(self, size: ChosenSize, chosen_at: Odds, now: Odds) -> Bool {
  now.chance(size) >= @draw * chosen_at.chance(size)
}

// A chosen event, as it's weighed at some rate.
pub data Sample {
  size: ChosenSize,
  weight: Volume,
  row: Size,  // Where its label is counted.
}

// All that's settled about an event when it's chosen.
pub data Event { size: ChosenSize, row: Size, luck: Luck, chosen_at: Odds }

pub fn Event.survives(self, odds: Odds) -> Bool { @luck.survives(@size, @chosen_at, odds) }

pub inline fn Event.weighed(self, odds: Odds) -> Sample {
  claim result.size == @size and result.row == @row and result.weight >= @size

  Sample { size: @size, weight: odds.weight(@size, @luck.rounding), row: @row }
}

// This is for claims. To a proof, its result is none if weighing would panic, as it can at a rate
// of about 2^125.
pub fn Event.known_sample(self, odds: Odds) -> Sample? { @weighed(odds) }

// Whether an event survives each of the thinnings that take the rate from `from` up to `to`.
pub spec fn Event.outlasts(self, from: Rate, to: Rate) -> Bool {
  decreases to

  to <= from or (@survives(Odds(to)) and @outlasts(from, to / 2))
}

// An event that survives the last thinning would survive the others too, unless floats are rounded
// very oddly. They're tried anyway, so that no proof has to rest on that.
pub fn Event.survives_thinnings(self, from: Rate, to: Odds) -> Bool {
  claim result == @outlasts(from, to.rate)

  var odds = to
  while odds.rate > from {
    invariant @outlasts(from, odds.rate) == @outlasts(from, to.rate)

    if not @survives(odds) { return false }
    if odds.rate / 2 <= from { break }
    odds = Odds(odds.rate / 2)
  }

  true
}
