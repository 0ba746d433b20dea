// Samples sized events, such as allocations or transfers, and estimates each label's total and
// still-live volume, with a cap on how many events and labels it stores.
//
//     var sampler = Sampler.new(seed)
//     ticket = sampler.record(4096, "cache")
//     sampler.release(ticket)
//     for label, usage in sampler.snapshot().report().labels { … }

pub module

part proofs/arenas, proofs/idle_labels

import random
import ./countdown { Countdown }
import ./dice { Dice }
import ./estimates { Tally }
import ./events { Event }
import ./odds
import ./reports
import ./samples { Store }
import ./totals { Totals }

// A number of bytes, as an i128.
pub type Volume = odds.Volume

// The mean number of bytes between samples. An event of s bytes is chosen with a chance of
// 1 - (1 - 1/rate)^s, so a rate of 1 chooses every event that isn't empty.
pub type Rate = odds.Rate

pub type Snapshot = reports.Snapshot
pub type Report = reports.Report
pub type Usage = reports.Usage
pub type Estimate = estimates.Estimate
pub type LabelPooled = reports.LabelPooled
pub type NotEarlier = reports.NotEarlier

pub data Options {
  // The rate at the start. Each thinning doubles it.
  rate: Int = 512 << 10,

  // The most events that are stored at once.
  max_events: Size = 10_000,

  // The most labels that are told apart. Those that are first chosen after that are pooled.
  max_labels: Size = 10_000,

  // Whether the rate returns to `rate` when a release leaves at most a quarter of `max_events`.
  recovery: Bool = false,
} where rate >= 1 and max_events >= 1

// Stands for a recorded event, so that it can be released. It takes eight bytes.
pub type Ticket { serial: Int }

Ticket is Equal

// Serial numbers start above this.
const not_chosen = 0

// Whether the event was stored when it was recorded. If not, there's no need to keep its ticket.
pub fn Ticket.was_chosen(self) -> Bool { @serial != not_chosen }

pub type Sampler { countdown: Countdown, dice: Dice, store: Store, totals: Totals, recovery: Bool }
  claim @store.samples.ledger.next_serial() > not_chosen
    and @store.samples.ledger.get(not_chosen) is none
  claim @store.samples.is_ready() and @store.samples.are_counted_in(@totals.rows)
  claim @recovery or @store.samples.peaks.list.is_empty()
  claim every pub method {
    @max_events() == (old self).max_events()
      and @totals.max_labels == old @totals.max_labels
      and @recovery == old @recovery
      and @starting_rate() == (old self).starting_rate()
      and (@recovery or @rate() >= (old self).rate())
  }

// The same seed and events give the same results. Give each sampler its own seed, since that's also
// how it tells its own tickets from another's.
pub fn Sampler.new(seed: i128, options: Options = Options {}) -> Sampler {
  claim result.max_events() == options.max_events and result.rate() == options.rate
  claim result.totals.max_labels == options.max_labels
  claim result.recovery == options.recovery and result.starting_rate() == options.rate
  claim result.stored() == 0 and result.live() == 0
  claim result.total() == 0 and result.pool_row() == 0

  var rng = generator_for(seed)

  // Serial numbers start at random, so that those of two samplers are all but sure not to overlap.
  first_serial = not_chosen + 1 + rng.below(1 << 62)
  store = Store.new(options.max_events, options.rate, first_serial)
  wait = odds.Wait.of(odds.draw_fraction(edit rng))
  Sampler {
    countdown: Countdown.new(store.samples.odds.gap(wait)),
    dice: Dice(rng),
    store,
    totals: Totals.new(options.max_labels, options.recovery),
    recovery: options.recovery,
  }
}

// `random.new` only reads 64 bits, so any others are scrambled into those.
fn generator_for(seed: i128) -> random.Rng {
  if seed >> 64 == 0 { return random.new(seed) }
  var high = random.new(seed >> 64)
  random.new(seed ^ high.next())
}

// Reports an event. Unless it's chosen, that costs a comparison and a subtraction.
pub inline fn Sampler.record(edit self, size: Size, label: Str) -> Ticket {
  claim counted_down(old self, self, size, result)
  claim if (old self).is_marked(size) { drew_afresh(old self, self) }
  claim thinned_only_if_full(old self, self, result)
  claim issued(old self, self, size, result)
  claim counted_under(old self, self, size, label, result)

  if @countdown.skip(size) { return Ticket { serial: not_chosen } }
  @choose(size, label)
}

// Like `record`, for a label that's costly to make, such as a call stack. `make_label` is only
// called if the countdown ends in this event.
pub inline fn Sampler.record_by(edit self, size: Size, make_label: fn() -> Text) -> Ticket {
  claim counted_down(old self, self, size, result)
  claim if (old self).is_marked(size) { drew_afresh(old self, self) }
  claim thinned_only_if_full(old self, self, result)
  claim issued(old self, self, size, result)
  claim if make_label() returns label { counted_under(old self, self, size, label, result) }

  // That says nothing if `make_label` has effects, but this does.
  claim any row in 0..(old self).totals.rows.size { counted_in(old self, self, size, row, result) }

  if @countdown.skip(size) { return Ticket { serial: not_chosen } }
  @choose(size, make_label())
}

// Being `simd` also keeps this out of the caller's loop, which it would crowd.
simd fn Sampler.choose(edit self, size: odds.ChosenSize, label: Str) -> Ticket {
  proved require @is_marked(size)

  claim counted_under(old self, self, size, label, result)
  claim drew_afresh(old self, self)

  // These two are started first, since they take the longest to finish.
  row = @totals.row_for(label)
  (luck, wait) = @dice.roll()
  @countdown = Countdown.new(@store.samples.odds.gap(wait))

  // A full store is thinned, and the gap has to be the one for the new rate.
  is_full = @stored() == @max_events()
  stored = @store.offer(size, row, luck)
  if is_full { @countdown = Countdown.new(@store.samples.odds.gap(wait)) }

  (serial, sample) = stored else return Ticket { serial: not_chosen }
  @totals.add(label, row, Tally.of(sample))
  Ticket { serial }
}

// Reports that an event is no longer live, and returns the weight that this took off the live
// total. That's 0 for one that wasn't chosen, was thinned away or has been released already.
// With recovery, this is also where the rate returns to the starting one.
pub inline fn Sampler.release(edit self, ticket: Ticket) -> ignorable Volume {
  claim if (old self).weight(ticket) is some(weight) {
    result == weight
      and @live() == (old self).live() - weight
      and @stored() == (old self).stored() - 1
  } else {
    result == 0 and identical(self, old self)
  }

  claim @store.samples.follow_removal((old self).store.samples, ticket.serial)

  // These two follow from that. They're repeated in terms of `weight`, which an importer can name.
  claim @weight(ticket) is none
  claim every other: Ticket {
    other == ticket or @weight(other) == (old self).weight(other)
  }

  claim identical(@totals, old @totals)
  claim recovered_just_if_due(old self, self, (old self).weight(ticket) is not none)
  claim if (old self).weight(ticket) is not none { @has_ended(ticket) }
  claim every other: Ticket {
    if (old self).has_ended(other) { @has_ended(other) }
  }

  if not ticket.was_chosen() { return 0 }
  weight = @store.remove(ticket.serial) else return 0
  if @recovery and @stored() <= @max_events() / 4 and @rate() > @starting_rate() { @recover() }
  weight
}

// Releases every event that's been recorded under a label so far, as if by its ticket, and returns
// the weight that this took off the live total. It takes time for each stored event, of any label.
//
// A pooled event's label isn't kept. So while any is stored, this fails for a label that has no row
// of its own, and changes nothing.
pub fn Sampler.release_label(edit self, label: Str) -> ignorable Volume fails LabelPooled {
  spec before = old self
  spec was_stored = before.store.samples.has_any_in(before.row_of(label))

  claim fails == (was_stored and not before.has_own_row(label))
  claim if fails or not was_stored { identical(self, before) }
  claim if succeeds {
    result == before.live_in(before.row_of(label))
      and @live() == before.live() - result
      and @store.samples.follow_row_removal(before.store.samples, before.row_of(label))
      and recovered_just_if_due(before, self, was_stored)
  }

  claim identical(@totals, before.totals)

  row = @totals.row_for(label)
  serials = @store.serials_in(row)
  prove if serials.first() is some(first) { @store.samples.has_in(row, first) }
  if row == @totals.labels.names.count() and not serials.is_empty() {
    fail LabelPooled { max_labels: @totals.max_labels }
  }

  var removed: Volume = 0
  for done, serial in serials {
    // Only the events that are done have gone, and `removed` is what they weighed.
    invariant every other: Int {
      @store.samples.ledger.get(other)?.sample
        == if serials[..done].has(other) {
          none
        } else {
          before.store.samples.ledger.get(other)?.sample
        }
    }

    invariant removed == before.live() - @live() and removed == before.live_in(row) - @live_in(row)
    invariant @store.samples.keep_own_rates(before.store.samples)
    invariant recovered_just_if_due(before, self, done > 0)
    invariant if done == 0 { identical(self, before) }

    removed += @release(Ticket { serial })
  }

  proof samples.empty_row_weighs_nothing(@store.samples, row)
  removed
}

// What's left of the gap was drawn for the coarser rate, so the next event needs a new one.
simd fn Sampler.recover(edit self) {
  proved require @recovery and @stored() <= @max_events() / 4

  claim drew_afresh(old self, self)

  @store.recover()
  (_, wait) = @dice.roll()
  @countdown = Countdown.new(@store.samples.odds.gap(wait))
}

// Copies the stored events and the labels' totals, to report on now or later.
pub fn Sampler.snapshot(self) -> Snapshot { reports.snapshot(@store, @totals) }

// Returns the volume that an event stands for at present, or none if it isn't stored.
pub fn Sampler.weight(self, ticket: Ticket) -> Volume? { @store.samples.weight(ticket.serial) }

// Returns the estimate of all the volume that's live, which is the sum of the stored weights.
pub fn Sampler.live(self) -> Volume { @store.samples.live }

pub fn Sampler.rate(self) -> Rate { @store.samples.odds.rate }

fn Sampler.starting_rate(self) -> Rate { @store.samples.peaks.start }

// Returns how many events are stored.
pub fn Sampler.stored(self) -> Size { @store.count() }

pub fn Sampler.max_events(self) -> Size { @store.cap }

// The claims above are written in terms of these definitions, which are never compiled.

// An event that ends inside the gap does nothing but shorten it.
spec fn counted_down(before: Sampler, after: Sampler, size: Size, ticket: Ticket) -> Bool {
  gap = before.countdown.remaining()
  if size <= gap {
    not ticket.was_chosen()
      and after.countdown.remaining() == gap - size
      and identical(after, Sampler { ..before, countdown: after.countdown })
  }
}

// Whether the gap would end inside an event of this size.
spec fn Sampler.is_marked(self, size: Size) -> Bool { size > @countdown.remaining() }

// The next gap owes nothing to the last one. It's from the generator's next numbers, which aren't
// used again, and it's for the rate after any thinning.
spec fn drew_afresh(before: Sampler, after: Sampler) -> Bool {
  roll = dice.plain_roll(before.dice.source())
  identical(after.dice.source(), roll.rest)
    and known_gap(after.store.samples.odds, roll.wait) == after.countdown.remaining()
}

// To a proof, this is none if working out the gap would panic.
fn known_gap(odds: odds.Odds, wait: odds.Wait) -> Volume? { odds.gap(wait) }

spec fn thinned_only_if_full(before: Sampler, after: Sampler, ticket: Ticket) -> Bool {
  after.rate() >= before.rate()
    and if before.stored() < before.max_events() {
      after.rate() == before.rate() and every other: Ticket {
        other == ticket or after.weight(other) == before.weight(other)
      }
    }
}

// The rate returns, from the very next event, if releasing a stored one leaves at most a quarter of
// the cap. Any other release leaves the rate and the gap alone.
spec fn recovered_just_if_due(before: Sampler, after: Sampler, was_stored: Bool) -> Bool {
  is_due = before.recovery and was_stored and 4 * after.stored() <= before.max_events()
  after.rate() == (if is_due { before.starting_rate() } else { before.rate() })
    and if after.rate() == before.rate() {
      identical(after, Sampler { ..before, store: after.store })
    } else {
      drew_afresh(before, after)
    }
}

// A chosen event gets an unused ticket and weighs at least its size, and no other event comes back.
spec fn issued(before: Sampler, after: Sampler, size: Size, ticket: Ticket) -> Bool {
  is_fresh = before.weight(ticket) is none and not before.has_ended(ticket)
  (if ticket.was_chosen() {
    is_fresh and after.weight(ticket) is some(weight) and weight >= size
  })
    and every other: Ticket {
      if before.has_ended(other) { after.has_ended(other) }
    }
}

// The event is counted in the row that its label has afterward.
spec fn counted_under(
  before: Sampler,
  after: Sampler,
  size: Size,
  label: [u8],
  ticket: Ticket,
) -> Bool {
  counted_in(before, after, size, after.row_of(label), ticket)
}

// A row's total gains the event's weight, if it has one. An event that the gap ends in is offered
// to the store with the next roll's luck, and its ticket says whether it was stored.
spec fn counted_in(before: Sampler, after: Sampler, size: Size, row: Int, ticket: Ticket) -> Bool {
  samples = before.store.samples
  luck = dice.plain_roll(before.dice.source()).luck
  after.totals.has_gained(before.totals, row, after.weight(ticket) else 0)
    and (if ticket.was_chosen() { ticket.serial == samples.ledger.next_serial() })
    and if before.is_marked(size) {
      newcomer = Event { size, row, luck, chosen_at: samples.odds }
      after.store.samples.follow_offer(samples, newcomer, ticket.was_chosen())
    }
}

// Where a label is counted. The labels that have no row of their own share the last one.
internal spec fn Sampler.row_of(self, label: [u8]) -> Int { @totals.labels.names.row_of(label) }

// The sum of the weights of the stored events that were counted in a row.
internal spec fn Sampler.live_in(self, row: Int) -> Int { @store.samples.live_in(row) }

internal spec fn Sampler.total_in(self, row: Int) -> Int { @totals.rows.get(row)?.weight else 0 }

internal spec fn Sampler.total(self) -> Int { @totals.rows.sum(row => row.weight) }

internal spec fn Sampler.pool_row(self) -> Int { @totals.labels.names.count() }

internal spec fn Sampler.has_own_rate(self, ticket: Ticket, rate: Int) -> Bool {
  ticket.serial < @store.samples.ledger.next_serial()
    and @store.samples.own_rate(ticket.serial) == rate
}

internal spec fn Sampler.stores_only_events_since(self, earlier: Sampler) -> Bool {
  @store.samples.all_came_since(earlier.store.samples)
}

// Whether a label is told apart from the others.
internal spec fn Sampler.has_own_row(self, label: [u8]) -> Bool {
  @row_of(label) < @totals.labels.names.count()
}

// Whether an event isn't stored, and its ticket won't be given out again.
pub spec fn Sampler.has_ended(self, ticket: Ticket) -> Bool {
  ticket.serial < @store.samples.ledger.next_serial() and @weight(ticket) is none
}
