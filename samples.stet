// Stores the chosen events that are still live, and thins them to stay within a cap.
import random { Rng }
import ./odds { ChosenSize, Odds, Rate, Volume }

pub type Cap = Size where it >= 1

// A chosen event. Its random numbers are drawn once, so its fate at every coarser rate is settled
// from the start, and an old copy of a store can be thinned just as the store itself was.
pub data Event {
  size: ChosenSize,
  draw: F64,  // The event is kept for as long as its chance is at least this.
  rounding: F64,
  row: Size,  // Where its label is counted.
}

pub data Sample { event: Event, weight: Volume }

// Draws the random numbers for an event that has been chosen at this rate.
pub fn Event.chosen(size: ChosenSize, row: Size, odds: Odds, edit rng: Rng) -> Event {
  claim result.size == size and result.row == row

  // The draw is above 0, so some rate is coarse enough to drop any event.
  draw = (1.0 - rng.float()) * odds.chance(size)
  Event { size, draw, rounding: rng.float(), row }
}

// Returns the event with its weight at this rate, or none if the rate is too coarse to keep it.
pub fn Event.sample_at(self, odds: Odds) -> Sample? {
  claim if result is some(sample) { identical(sample.event, self) and sample.weight >= @size }

  if odds.chance(@size) < @draw { return none }
  Sample { event: self, weight: odds.weight(@size, @rounding) }
}

pub type Store {
  pub readonly cap: Cap,
  pub readonly odds: Odds,
  pub readonly samples: Map<Int, Sample>,  // The keys are serial numbers, which are never reused.
  pub readonly first_serial: Int,
  pub readonly next_serial: Int,
  pub readonly live: Volume,
}
  claim @samples.size <= @cap
  claim @live == @samples.values().sum(sample => sample.weight)
  claim every serial, _ in @samples { serial < @next_serial }
  claim every _, sample in @samples { sample.weight >= sample.event.size }
  // Every weight is the one for the current rate.
  claim every _, sample in @samples { identical(sample.event.sample_at(@odds), some(sample)) }

pub fn Store.new(cap: Cap, rate: Rate, first_serial: Int) -> Store {
  Store { cap, odds: Odds(rate), samples: Map(), first_serial, next_serial: first_serial, live: 0 }
}

// Stores an event and returns its serial number. A full store is thinned first, and the event has
// to survive that like any other, so that its chance is the one for the rate at the end.
pub fn Store.offer(edit self, event: Event) -> Int? {
  claim @cap == old @cap and @odds.rate >= old @odds.rate
  claim (result is not none) == (event.sample_at(@odds) is not none)
  claim if result is some(serial) {
    serial == old @next_serial
      and @next_serial == serial + 1
      and identical(@samples.get(serial), event.sample_at(@odds))
  } else {
    @next_serial == old @next_serial
  }

  claim every serial, _ in @samples { result == serial or (old @samples).has(serial) }
  claim if old @samples.size < @cap {
    @odds.rate == old @odds.rate
      and every serial, sample in old @samples { identical(@samples.get(serial), some(sample)) }
  }

  var sample = try event.sample_at(@odds)
  while @samples.size == @cap {
    @thin()
    sample = try event.sample_at(@odds)
  }

  serial = @next_serial
  @next_serial += 1
  @samples[serial] = sample
  @live += sample.weight
  serial
}

// Doubles the rate, and leaves the samples that there would be if it had always been so.
fn Store.thin(edit self) {
  claim @odds.rate == 2 * old @odds.rate and @cap == old @cap and @next_serial == old @next_serial
  claim every serial, _ in @samples { (old @samples).has(serial) }
  claim every serial, before in old @samples {
    identical(@samples.get(serial), before.event.sample_at(@odds))
  }

  odds = Odds(@odds.rate * 2)
  var kept = Map<Int, Sample>(), live: Volume = 0
  for serial, before in @samples {
    // The new live total is that of the survivors so far, and no survivor overwrites another.
    invariant live == kept.values().sum(sample => sample.weight)
    invariant every key, _ in kept { @samples.has(key) and not _rest.has(key) }

    sample = before.event.sample_at(odds) else continue
    kept[serial] = sample
    live += sample.weight
  }

  @odds = odds
  @samples = kept
  @live = live
}

// Removes a sample and returns its weight, or returns none if it isn't stored.
pub fn Store.remove(edit self, serial: Int) -> Volume? {
  claim result == (old @samples).get(serial)?.weight
  claim not @samples.has(serial) and @live == old @live - (result else 0)
  claim if result is none { identical(self, old self) }
  claim identical(self, Store { ..old self, samples: @samples, live: @live })
  claim every other: Int {
    other == serial or identical(@samples.get(other), (old @samples).get(other))
  }

  sample = try @samples.swap_remove(serial)
  @live -= sample.weight
  sample.weight
}

// Whether this could be what `earlier` has become.
pub fn Store.can_follow(self, earlier: Store) -> Bool {
  @first_serial == earlier.first_serial
    and @next_serial >= earlier.next_serial
    and @odds.rate >= earlier.odds.rate
    and @samples.all((serial, _) => serial >= earlier.next_serial or earlier.samples.has(serial))
}

// Returns the samples that are here and weren't in an earlier copy of this store.
pub fn Store.added_since(self, earlier: Store) -> List<Sample> {
  @samples.filter_map((serial, sample) => if earlier.samples.has(serial) { none } else { sample })
}

// Returns the samples of an earlier copy of this store that have been released, weighed at today's
// rate. Those that today's rate wouldn't keep are left out, so that thinning isn't taken for
// release.
pub fn Store.released_since(self, earlier: Store) -> List<Sample> {
  earlier.samples.filter_map((serial, sample) => {
    if @samples.has(serial) { none } else { sample.event.sample_at(@odds) }
  })
}
