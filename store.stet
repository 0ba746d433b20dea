// Stores the chosen events, thins them to stay within a cap, and removes those that are released.
part of samples

pub type Cap = Size where it >= 1

// `order` has the stored events' serial numbers, and an event's rank is its place there. Sums that
// are too large to be exact are added up in this order, which decides how they're rounded.
pub type Store { pub readonly cap: Cap, pub readonly samples: Samples, order: List<Int> }
  claim @order.size <= @cap and @samples.ledger.fits(@cap)
  claim every rank, serial in @order { @samples.ledger.get(serial)?.rank == rank }
  claim is_listed(@samples.ledger, @order)
  claim @samples.odds.rate >= 1 << doubled_eras(@samples.eras, @samples.peaks, @cap)

// Beyond the few that a recovery leaves, there's at most one era for each doubling of the rate.
spec fn doubled_eras(eras: Eras, peaks: Peaks, cap: Int) -> Int {
  max(eras.list.size - if peaks.list.is_empty() { 1 } else { cap / 4 + 2 }, 0)
}

spec fn is_listed(ledger: Ledger, order: [Int]) -> Bool {
  every serial: Int {
    if ledger.get(serial) is some(entry) { order.get(entry.rank) == serial }
  }
}

pub fn Store.new(cap: Cap, rate: Rate, first_serial: Serial) -> Store {
  odds = Odds(rate)
  samples = Samples {
    odds,
    ledger: Ledger(first_serial),
    live: 0,
    sums: Sums(),
    peaks: Peaks(rate),
    eras: Eras(Era { first_serial, odds }),
    first_serial,
    events: proof_only(SpecMap<Int, Event>()),
  }

  Store { cap, samples, order: [] }
}

pub fn Store.count(self) -> Size { @order.size }

// Returns the serial numbers of a row's stored events.
pub fn Store.serials_in(self, row: Size) -> List<Int> {
  claim every serial: Int { result.has(serial) == @samples.has_in(row, serial) }

  @order.filter(serial => @samples.ledger.get(serial)?.sample.row == row)
}

// Stores an event and returns its serial number and sample. A full store is thinned first, and the
// event has to survive that like any other, so that its chance is the one for the rate at the end.
pub inline fn Store.offer(edit self, size: ChosenSize, row: Size, luck: Luck) -> (Int, Sample)? {
  spec before = old @samples
  spec newcomer = Event { size, row, luck, chosen_at: before.odds }

  proved require @samples.is_ready()

  claim @samples.is_ready() and @cap == old @cap
  claim @samples.follow_offer(before, newcomer, result is not none)
  claim if result is some((serial, sample)) {
    serial == before.ledger.next_serial()
      and identical(@samples.ledger.get(serial)?.sample, some(sample))
  }

  // `follow_offer` doesn't know the cap, so this says that nothing is thinned while there's room.
  claim if old @order.size < @cap {
    result is not none and identical(@samples.odds, before.odds) and every serial: Int {
      result?.0 == serial or @samples.weight(serial) == before.weight(serial)
    }
  }

  event = Event { size, row, luck, chosen_at: @samples.odds }
  if @order.size == @cap and not @make_room(event) { return none }

  serial = @samples.ledger.next_serial()
  sample = event.weighed(@samples.odds)
  @samples.ledger.add(Entry { sample, rank: @order.size }, luck)
  @order.push(serial)
  @samples.live += sample.weight
  @samples.sums.add(serial, sample)
  @samples.events = proof_only(@samples.events.with_entry(serial, event))
  proof listed_ranks_differ(@samples.ledger, @order)
  (serial, sample)
}

// Thins until there's room for a newcomer, or it's dropped itself. Returns whether it survived.
fn Store.make_room(edit self, newcomer: Event) -> Bool {
  spec before = old @samples
  spec serial = before.ledger.next_serial()

  proved require @samples.is_ready() and identical(newcomer.chosen_at, before.odds)
  proved require @order.size == @cap

  claim @samples.odds.rate >= before.odds.rate and @cap == old @cap
  claim @samples.ledger.next_serial() == serial and identical(@samples.events, before.events)
  claim @samples.are_survivors_of(before) and before.had_no_room_below(@samples.odds.rate, newcomer)
  claim result == newcomer.outlasts(before.odds.rate, @samples.odds.rate)
  claim if result {
    @order.size < @cap and identical(@samples.eras.at(serial), newcomer.chosen_at)
  }

  claim @samples.eras.latest().first_serial == serial + Int(result)
  claim identical(@samples.eras.latest().odds, @samples.odds)

  var survives = true
  while survives and @order.size == @cap {
    invariant @samples.are_survivors_of(before)
    invariant @samples.odds.rate >= 2 * before.odds.rate or (survives and @order.size == @cap)

    // The rate is only doubled again if the last doubling dropped nothing.
    invariant before.had_no_room_below(@samples.odds.rate, newcomer)
    invariant if @order.size == @cap {
      every other: Int {
        if before.has(other) { @samples.has(other) }
      }
    }

    invariant survives == newcomer.outlasts(before.odds.rate, @samples.odds.rate)

    @thin()
    survives = newcomer.survives(@samples.odds)
  }

  // A newcomer that survives is the last event of the era that it was chosen in.
  first_serial = @samples.ledger.next_serial() + Int(survives)
  @samples.eras.begin(Era { first_serial, odds: @samples.odds })
  survives
}

// Doubles the rate, and leaves the samples that there would be if it had never been finer.
fn Store.thin(edit self) {
  spec before = old @samples

  claim @samples.odds.rate == 2 * before.odds.rate and @cap == old @cap
  claim @samples.ledger.next_serial() == before.ledger.next_serial()
  claim identical(@samples.events, before.events) and identical(@samples.eras, before.eras)
  claim identical(@samples.peaks, before.peaks)
  claim every serial: Int {
    @samples.has(serial) == before.survives(serial, @samples.odds)
  }

  claim if @order.size == old @order.size {
    every serial: Int {
      if before.has(serial) { @samples.has(serial) }
    }
  }

  last_rate = @samples.odds.rate
  @samples.odds = Odds(last_rate * 2)
  @samples.live = 0
  @samples.sums = Sums()

  var kept = 0
  for rank in 0..@order.size {
    // The ledger keeps its numbering and its luck, and the live total is built up again.
    invariant 0 <= kept <= rank and @order.size == old @order.size and @cap == old @cap
    invariant @samples.ledger.next_serial() == before.ledger.next_serial()
    invariant identical(@samples.ledger.lucks, before.ledger.lucks) and @samples.ledger.fits(@cap)
    invariant @samples.live == sums.weight_of(@samples.sums.samples)
    invariant every at in 0..@order.size {
      if at < kept or at >= rank { @samples.ledger.get(@order[at])?.rank == at }
    }

    // The events from this rank on haven't been touched, and those before it have been thinned.
    invariant every serial: Int {
      now = @samples.ledger.get(serial)
      counted = @samples.sums.samples.get(serial)
      if before.ledger.get(serial) is some(entry) and entry.rank >= rank {
        now == entry and counted is none and @order.get(entry.rank) == serial
      } else if before.survives(serial, @samples.odds) {
        now is some(thinned)
          and thinned.rank < kept
          and @order.get(thinned.rank) == serial
          and counted == thinned.sample
          and before.events.get(serial) is some(event)
          and event.known_sample(own_odds(@samples.odds, before.peaks, serial)) == thinned.sample
      } else {
        now is none and counted is none and (kept < rank or not before.has(serial))
      }
    }

    serial = @order[rank]
    entry = @samples.ledger.get(serial) else panic("a ranked event is in the ledger")
    var sample = entry.sample
    if @samples.peaks.own_rate(serial, last_rate) < @samples.odds.rate {
      event = event_of(@samples.ledger, @samples.eras, serial, sample)
      if not event.survives(@samples.odds) {
        @samples.ledger.remove(serial)
        continue
      }

      sample = event.weighed(@samples.odds)
    }

    @samples.ledger.set(serial, Entry { sample, rank: kept })
    @samples.live += sample.weight
    @samples.sums.add(serial, sample)
    @order[kept] = serial
    kept += 1
  }

  @order.truncate(kept)
  proof listed_ranks_differ(@samples.ledger, @order)
}

// Returns to the starting rate. The stored events keep their own.
pub fn Store.recover(edit self) {
  spec before = old @samples

  proved require @samples.is_ready() and @order.size <= @cap / 4

  claim @samples.is_ready() and @cap == old @cap and @order == old @order
  claim @samples.odds.rate == before.peaks.start and @samples.keep_own_rates(before)
  claim identical(@samples.ledger, before.ledger) and identical(@samples.events, before.events)
  claim @samples.live == before.live and identical(@samples.sums, before.sums)

  next_serial = @samples.ledger.next_serial()
  @samples.peaks.add(next_serial, @samples.odds.rate)
  @samples.odds = Odds(@samples.peaks.start)
  @samples.eras.restart(Era { first_serial: next_serial, odds: @samples.odds }, keeping: @order)
}

// Removes an event and returns its weight, or returns none if it isn't stored.
pub simd fn Store.remove(edit self, serial: Int) -> Volume? {
  spec before = old @samples

  claim result == before.weight(serial) and @samples.follow_removal(before, serial)
  claim @samples.live == before.live - (result else 0)
  claim identical(@samples.odds, before.odds) and identical(@samples.peaks, before.peaks)
  claim if result is none { identical(self, old self) }

  entry = try @samples.ledger.remove(serial)
  last = @order.pop() else panic("an event in the ledger is ranked")
  if last != serial {
    @order[entry.rank] = last
    @samples.ledger.lower_rank(last, entry.rank)
  }

  @samples.live -= entry.sample.weight
  @samples.sums.remove(serial, entry.sample)
  proof listed_ranks_differ(@samples.ledger, @order)
  entry.sample.weight
}
