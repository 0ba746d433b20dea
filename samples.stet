// Stores the chosen events that are still live, and thins them to stay within a cap.
part changes, proofs/idle

import ./eras { Era, Eras }
import ./estimates { Tally }
import ./events { Event, Luck, Sample }
import ./ledger { Entry, Ledger, Serial }
import ./odds { ChosenSize, Odds, Rate, Volume }
import ./peaks { Peaks }
import ./sums { Sums }

pub type Cap = Size where it >= 1

// The stored events, and all else that a snapshot needs of a store.
pub type Samples {
  pub readonly odds: Odds,
  pub readonly ledger: Ledger,
  pub readonly live: Volume,
  pub readonly sums: Sums,
  pub readonly peaks: Peaks,
  eras: Eras,

  // The number that the store's first event gets. It's random, so it also tells stores apart.
  first_serial: Serial,

  // Each event that's ever been stored, as it was offered. Only `offer` writes to this.
  pub readonly events: ProofOnly<SpecMap<Int, Event>>,
}
  // What's kept of a stored event is its own, and its weight is the one for its own rate.
  claim every serial: Int {
    if @ledger.get(serial) is some(entry) {
      @events.get(serial) is some(event)
        and is_kept(@ledger, @eras, serial, event)
        and event.known_sample(own_odds(@odds, @peaks, serial)) == entry.sample
        and entry.sample.weight >= entry.sample.size
    }
  }
  // The sums are over just the events that are stored.
  claim every serial: Int { @sums.samples.get(serial) == @ledger.get(serial)?.sample }
  claim @live == sums.weight_of(@sums.samples)
  claim @ledger.has_distinct_ranks()
  claim odds.is_doubled(@peaks.start, @odds.rate) and @peaks.all_end_by(@ledger.next_serial())

// An event's own rate is the coarsest that has been in force since it was chosen.
spec fn own_odds(current: Odds, peaks: Peaks, serial: Int) -> Odds {
  if peaks.at(serial) > current.rate { Odds(peaks.at(serial)) } else { current }
}

pub spec fn Samples.own_rate(self, serial: Int) -> Rate { max(@odds.rate, @peaks.at(serial)) }

spec fn is_kept(ledger: Ledger, eras: Eras, serial: Int, event: Event) -> Bool {
  ledger.get(serial) is some(entry)
    and entry.sample.size == event.size
    and entry.sample.row == event.row
    and identical(ledger.lucks.get(serial), some(event.luck))
    and identical(eras.at(serial), event.chosen_at)
}

// Puts a stored event together from the places where its parts are kept.
inline fn event_of(ledger: Ledger, eras: Eras, serial: Int, sample: Sample) -> Event {
  Event {
    size: sample.size,
    row: sample.row,
    luck: ledger.luck(serial),
    chosen_at: eras.odds_for(serial),
  }
}

// `order` has the stored events' serial numbers, and an event's rank is its place there. Sums that
// are too large to be exact are added up in this order, which decides how they're rounded.
pub type Store { pub readonly cap: Cap, pub readonly samples: Samples, order: List<Int> }
  claim @order.size <= @cap and @samples.ledger.fits(@cap)
  claim every rank, serial in @order { @samples.ledger.get(serial)?.rank == rank }
  claim is_listed(@samples.ledger, @order)
  claim @samples.odds.rate >= 1 << doubled_eras(@samples.eras, @samples.peaks, @cap)

// Beyond the few that a recovery leaves, there's at most one era for each doubling of the rate.
spec fn doubled_eras(eras: Eras, peaks: Peaks, cap: Int) -> Int {
  max(eras.list.size - if peaks.list.is_empty() { 1 } else { cap / 4 + 2 }, 0)
}

spec fn is_listed(ledger: Ledger, order: [Int]) -> Bool {
  every serial: Int {
    if ledger.get(serial) is some(entry) { order.get(entry.rank) == serial }
  }
}

proof fn listed_ranks_differ(ledger: Ledger, order: [Int]) {
  require is_listed(ledger, order)

  claim ledger.has_distinct_ranks()
}

pub fn Store.new(cap: Cap, rate: Rate, first_serial: Serial) -> Store {
  odds = Odds(rate)
  samples = Samples {
    odds,
    ledger: Ledger(first_serial),
    live: 0,
    sums: Sums(),
    peaks: Peaks(rate),
    eras: Eras(Era { first_serial, odds }),
    first_serial,
    events: proof_only(SpecMap<Int, Event>()),
  }

  Store { cap, samples, order: [] }
}

// However long a store has been in use, what holds its events is in proportion to its cap.
pub proof fn memory_is_capped(store: Store) {
  claim store.samples.ledger.is_small(store.cap)
  claim store.samples.peaks.list.size <= 127 and store.samples.eras.list.size <= store.cap / 4 + 128

  store.samples.peaks.are_few()
  odds.few_doublings(
    store.samples.odds.rate,
    doubled_eras(store.samples.eras, store.samples.peaks, store.cap),
  )
  store.samples.ledger.small_if_it_fits(store.order, store.cap)
}

pub fn Store.count(self) -> Size { @order.size }

// Returns the serial numbers of a row's stored events.
pub fn Store.serials_in(self, row: Size) -> List<Int> {
  claim every serial: Int { result.has(serial) == @samples.has_in(row, serial) }

  @order.filter(serial => @samples.ledger.get(serial)?.sample.row == row)
}

// Returns an event's weight at the current rate, or none if it isn't stored.
pub fn Samples.weight(self, serial: Int) -> Volume? { @ledger.get(serial)?.sample.weight }

pub spec fn Samples.has(self, serial: Int) -> Bool { @ledger.get(serial) is not none }

pub spec fn Samples.has_in(self, row: Int, serial: Int) -> Bool {
  @ledger.get(serial)?.sample.row == row
}

pub spec fn Samples.has_any_in(self, row: Int) -> Bool {
  any serial: Int { @has_in(row, serial) }
}

// The sum of the weights of a row's stored events.
pub spec fn Samples.live_in(self, row: Int) -> Int { sums.weight_in(@sums.samples, row) }

// Whether each stored event's row is among these totals, and isn't empty there.
pub spec fn Samples.are_counted_in(self, totals: [Tally]) -> Bool {
  every serial: Int {
    if @ledger.get(serial) is some(entry) {
      totals.get(entry.sample.row) is some(total) and total.weight > 0
    }
  }
}

// Whether the next event would be remembered as chosen at the current rate. That's so except
// partway through an offer.
pub spec fn Samples.is_ready(self) -> Bool {
  @eras.latest().first_serial <= @ledger.next_serial() and identical(@eras.latest().odds, @odds)
}

// Whether these samples are what offering a newcomer makes of `before`.
pub spec fn Samples.follow_offer(self, before: Samples, newcomer: Event, is_stored: Bool) -> Bool {
  serial = before.ledger.next_serial()
  events = if is_stored { before.events.with_entry(serial, newcomer) } else { before.events }
  is_stored == newcomer.outlasts(before.odds.rate, @odds.rate)
    and @has(serial) == is_stored
    and @ledger.next_serial() == serial + Int(is_stored)
    and identical(@events, events)
    and @are_survivors_of(before)
    and before.had_no_room_below(@odds.rate, newcomer)
}

// Whether the earlier events that are here are just those that outlast the thinnings since.
spec fn Samples.are_survivors_of(self, before: Samples) -> Bool {
  odds.is_doubled(before.odds.rate, @odds.rate)
    and identical(@peaks, before.peaks)
    and every serial: Int {
      if serial < before.ledger.next_serial() {
        @has(serial) == before.outlasts(serial, @odds.rate)
      }
    }
}

// Whether the last thinning up to this rate was needed, since those before it had dropped nothing.
spec fn Samples.had_no_room_below(self, rate: Rate, newcomer: Event) -> Bool {
  if rate > @odds.rate {
    newcomer.outlasts(@odds.rate, rate / 2) and every serial: Int {
      if @has(serial) { @outlasts(serial, rate / 2) }
    }
  }
}

// Whether an event is stored, and would still be after thinning up to this rate.
pub spec fn Samples.outlasts(self, serial: Int, rate: Rate) -> Bool {
  @has(serial) and @events.get(serial) is some(event) and event.outlasts(@own_rate(serial), rate)
}

// Stores an event and returns its serial number and sample. A full store is thinned first, and the
// event has to survive that like any other, so that its chance is the one for the rate at the end.
pub inline fn Store.offer(edit self, size: ChosenSize, row: Size, luck: Luck) -> (Int, Sample)? {
  spec before = old @samples
  spec newcomer = Event { size, row, luck, chosen_at: before.odds }

  proved require @samples.is_ready()

  claim @samples.is_ready() and @cap == old @cap and @samples.odds.rate >= before.odds.rate
  claim @samples.follow_offer(before, newcomer, result is not none)
  claim if result is some((serial, sample)) {
    serial == before.ledger.next_serial()
      and @samples.ledger.next_serial() == serial + 1
      and sample.size == size
      and sample.row == row
      and identical(@samples.ledger.get(serial)?.sample, some(sample))
  } else {
    @samples.ledger.next_serial() == before.ledger.next_serial()
  }

  claim every serial: Int {
    result?.0 == serial or @samples.weight(serial) is none or before.weight(serial) is not none
  }

  claim if old @order.size < @cap {
    result is not none and identical(@samples.odds, before.odds) and every serial: Int {
      result?.0 == serial or @samples.weight(serial) == before.weight(serial)
    }
  }

  event = Event { size, row, luck, chosen_at: @samples.odds }
  if @order.size == @cap and not @make_room(event) { return none }

  serial = @samples.ledger.next_serial()
  sample = event.weighed(@samples.odds)
  @samples.ledger.add(Entry { sample, rank: @order.size }, luck)
  @order.push(serial)
  @samples.live += sample.weight
  @samples.sums.add(serial, sample)
  @samples.events = proof_only(@samples.events.with_entry(serial, event))
  proof listed_ranks_differ(@samples.ledger, @order)
  (serial, sample)
}

// Thins until there's room for a newcomer, or it's dropped itself. Returns whether it survived.
fn Store.make_room(edit self, newcomer: Event) -> Bool {
  spec before = old @samples
  spec serial = before.ledger.next_serial()

  proved require @samples.is_ready() and identical(newcomer.chosen_at, before.odds)
  proved require @order.size == @cap

  claim @samples.odds.rate >= before.odds.rate and @cap == old @cap
  claim @samples.ledger.next_serial() == serial and identical(@samples.events, before.events)
  claim @samples.are_survivors_of(before) and before.had_no_room_below(@samples.odds.rate, newcomer)
  claim result == newcomer.outlasts(before.odds.rate, @samples.odds.rate)
  claim if result {
    @order.size < @cap and identical(@samples.eras.at(serial), newcomer.chosen_at)
  }

  claim @samples.eras.latest().first_serial == serial + Int(result)
  claim identical(@samples.eras.latest().odds, @samples.odds)

  var survives = true
  while survives and @order.size == @cap {
    invariant @samples.are_survivors_of(before)
    invariant @samples.odds.rate >= 2 * before.odds.rate or (survives and @order.size == @cap)

    // The rate is only doubled again if the last doubling dropped nothing.
    invariant before.had_no_room_below(@samples.odds.rate, newcomer)
    invariant if @order.size == @cap {
      every other: Int {
        if before.has(other) { @samples.has(other) }
      }
    }

    invariant survives == newcomer.outlasts(before.odds.rate, @samples.odds.rate)

    @thin()
    survives = newcomer.survives(@samples.odds)
  }

  // A newcomer that survives is the last event of the era that it was chosen in.
  first_serial = @samples.ledger.next_serial() + Int(survives)
  @samples.eras.begin(Era { first_serial, odds: @samples.odds })
  survives
}

// Doubles the rate, and leaves the samples that there would be if it had never been finer.
fn Store.thin(edit self) {
  spec before = old @samples

  claim @samples.odds.rate == 2 * before.odds.rate and @cap == old @cap
  claim @samples.ledger.next_serial() == before.ledger.next_serial()
  claim identical(@samples.events, before.events) and identical(@samples.eras, before.eras)
  claim identical(@samples.peaks, before.peaks)
  claim every serial: Int {
    @samples.has(serial) == before.survives(serial, @samples.odds)
  }

  claim if @order.size == old @order.size {
    every serial: Int {
      if before.has(serial) { @samples.has(serial) }
    }
  }

  last_rate = @samples.odds.rate
  @samples.odds = Odds(last_rate * 2)
  @samples.live = 0
  @samples.sums = Sums()

  var kept = 0
  for rank in 0..@order.size {
    // The ledger keeps its numbering and its luck, and the live total is built up again.
    invariant 0 <= kept <= rank and @order.size == old @order.size and @cap == old @cap
    invariant @samples.ledger.next_serial() == before.ledger.next_serial()
    invariant identical(@samples.ledger.lucks, before.ledger.lucks) and @samples.ledger.fits(@cap)
    invariant @samples.live == sums.weight_of(@samples.sums.samples)
    invariant every at in 0..@order.size {
      if at < kept or at >= rank { @samples.ledger.get(@order[at])?.rank == at }
    }

    // The events from this rank on haven't been touched, and those before it have been thinned.
    invariant every serial: Int {
      now = @samples.ledger.get(serial)
      counted = @samples.sums.samples.get(serial)
      if before.ledger.get(serial) is some(entry) and entry.rank >= rank {
        now == entry and counted is none and @order.get(entry.rank) == serial
      } else if before.survives(serial, @samples.odds) {
        now is some(thinned)
          and thinned.rank < kept
          and @order.get(thinned.rank) == serial
          and counted == thinned.sample
          and before.events.get(serial) is some(event)
          and event.known_sample(own_odds(@samples.odds, before.peaks, serial)) == thinned.sample
      } else {
        now is none and counted is none and (kept < rank or not before.has(serial))
      }
    }

    serial = @order[rank]
    entry = @samples.ledger.get(serial) else panic("a ranked event is in the ledger")
    var sample = entry.sample
    if @samples.peaks.own_rate(serial, last_rate) < @samples.odds.rate {
      event = event_of(@samples.ledger, @samples.eras, serial, sample)
      if not event.survives(@samples.odds) {
        @samples.ledger.remove(serial)
        continue
      }

      sample = event.weighed(@samples.odds)
    }

    @samples.ledger.set(serial, Entry { sample, rank: kept })
    @samples.live += sample.weight
    @samples.sums.add(serial, sample)
    @order[kept] = serial
    kept += 1
  }

  @order.truncate(kept)
  proof listed_ranks_differ(@samples.ledger, @order)
}

spec fn Samples.survives(self, serial: Int, odds: Odds) -> Bool {
  @has(serial)
    and @events.get(serial) is some(event)
    and (@own_rate(serial) >= odds.rate or event.survives(odds))
}

// Returns to the starting rate. The stored events keep their own.
pub fn Store.recover(edit self) {
  spec before = old @samples

  proved require @samples.is_ready() and @order.size <= @cap / 4

  claim @samples.is_ready() and @cap == old @cap and @order == old @order
  claim @samples.odds.rate == before.peaks.start and @samples.keep_own_rates(before)
  claim identical(@samples.ledger, before.ledger) and identical(@samples.events, before.events)
  claim @samples.live == before.live and identical(@samples.sums, before.sums)

  next_serial = @samples.ledger.next_serial()
  @samples.peaks.add(next_serial, @samples.odds.rate)
  @samples.odds = Odds(@samples.peaks.start)
  @samples.eras.restart(Era { first_serial: next_serial, odds: @samples.odds }, keeping: @order)
}

// This covers released events too, since growth weighs them as if they were still stored.
pub spec fn Samples.keep_own_rates(self, before: Samples) -> Bool {
  @peaks.start == before.peaks.start and every serial: Int {
    if serial < before.ledger.next_serial() { @own_rate(serial) == before.own_rate(serial) }
  }
}

// Returns how many events have ever been stored.
pub fn Samples.ever_stored(self) -> Int { @ledger.next_serial() - @first_serial }

// Returns the coarsest rate that has ever been in force.
pub fn Samples.coarsest(self) -> Rate { max(@odds.rate, @peaks.since_recovery(0)) }

// Returns the coarsest rate that has been in force since an earlier copy was made.
pub fn Samples.coarsest_since(self, earlier: Samples) -> Rate {
  max(@odds.rate, @peaks.since_recovery(earlier.peaks.recoveries()))
}

// Whether these are the samples of `before` without one event, at the same own rates.
pub spec fn Samples.follow_removal(self, before: Samples, serial: Int) -> Bool {
  @keep_own_rates(before)
    and identical(@events, before.events)
    and @ledger.next_serial() == before.ledger.next_serial()
    and identical(@sums.samples, before.sums.samples.without(serial))
    and not @has(serial)
    and every other: Int {
      other == serial or @ledger.get(other)?.sample == before.ledger.get(other)?.sample
    }
}

// With `weight` in place of `share`, this isn't proved in an importer's project.
pub proof fn row_loses_weight(before: Samples, after: Samples, row: Int, serial: Int) {
  require after.follow_removal(before, serial), before.has_in(row, serial) or not before.has(serial)

  claim after.live_in(row) == before.live_in(row) - share(before.sums.samples.get(serial), row)

  sums.weight_in_without(before.sums.samples, row, serial)
}

pub proof fn empty_row_weighs_nothing(samples: Samples, row: Int) {
  require not samples.has_any_in(row)

  claim samples.live_in(row) == 0
}

// Whether these are the samples of `before` without one row's events, at the same own rates.
pub spec fn Samples.follow_row_removal(self, before: Samples, row: Int) -> Bool {
  @keep_own_rates(before)
    and identical(@events, before.events)
    and @ledger.next_serial() == before.ledger.next_serial()
    and every serial: Int {
      @ledger.get(serial)?.sample
        == if before.has_in(row, serial) { none } else { before.ledger.get(serial)?.sample }
    }
}

// Removes an event and returns its weight, or returns none if it isn't stored.
pub simd fn Store.remove(edit self, serial: Int) -> Volume? {
  spec before = old @samples

  claim result == before.weight(serial) and @samples.follow_removal(before, serial)
  claim @samples.weight(serial) is none and @samples.live == before.live - (result else 0)
  claim identical(@samples.odds, before.odds) and identical(@samples.peaks, before.peaks)
  claim if result is none { identical(self, old self) }
  claim every other: Int {
    other == serial or @samples.weight(other) == before.weight(other)
  }

  entry = try @samples.ledger.remove(serial)
  last = @order.pop() else panic("an event in the ledger is ranked")
  if last != serial {
    @order[entry.rank] = last
    @samples.ledger.lower_rank(last, entry.rank)
  }

  @samples.live -= entry.sample.weight
  @samples.sums.remove(serial, entry.sample)
  proof listed_ranks_differ(@samples.ledger, @order)
  entry.sample.weight
}

pub fn Samples.live_by_row(self, row_count: Size) -> List<Tally> {
  claim result.size == row_count
  claim every row, tally in result { tally.weight == @live_in(row) }

  if @sums.is_exact { return @sums.tallies(row_count) }
  @tally_by_row(row_count, (_, sample) => sample)
}

// Adds up what `counted` makes of each stored sample, in order of rank.
inline fn Samples.tally_by_row(
  self,
  row_count: Size,
  counted: fn(Int, Sample) -> Sample?,
) -> List<Tally> {
  claim result.size == row_count
  claim every row, tally in result {
    tally.weight
      == @sums.samples.entry_list().sum(entry => share(counted(entry.key, entry.value), row))
  }

  var rows = List.filled(row_count, Tally {})
  spec var left = @sums.samples
  for rank, serial in @ledger.by_rank() {
    invariant rows.size == row_count
    invariant every other: Int {
      left.get(other)
        == if @ledger.get(other) is some(entry) and entry.rank >= rank {
          some(entry.sample)
        } else {
          none
        }
    }

    invariant every row, tally in rows {
      tally.weight + left.entry_list().sum(entry => share(counted(entry.key, entry.value), row))
        == @sums.samples.entry_list().sum(entry => share(counted(entry.key, entry.value), row))
    }

    entry = @ledger.get(serial) else panic("each rank has a sample")
    spec left = left.without(serial)
    if counted(serial, entry.sample) is some(sample) { rows[sample.row].add(Tally.of(sample)) }
  }

  rows
}

// What a sample adds to a row's weight.
spec fn share(sample: Sample?, row: Int) -> Int {
  if sample is some(found) and found.row == row { found.weight } else { 0 }
}
