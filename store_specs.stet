// What each change to a store must make of its samples. Only claims use these definitions.
part of samples

// Whether the next event would be remembered as chosen at the current rate. That's so except
// partway through an offer.
pub spec fn Samples.is_ready(self) -> Bool {
  @eras.latest().first_serial <= @ledger.next_serial() and identical(@eras.latest().odds, @odds)
}

// Whether these samples are what offering a newcomer makes of `before`.
pub spec fn Samples.follow_offer(self, before: Samples, newcomer: Event, is_stored: Bool) -> Bool {
  serial = before.ledger.next_serial()
  events = if is_stored { before.events.with_entry(serial, newcomer) } else { before.events }
  is_stored == newcomer.outlasts(before.odds.rate, @odds.rate)
    and @has(serial) == is_stored
    and @ledger.next_serial() == serial + Int(is_stored)
    and identical(@events, events)
    and @are_survivors_of(before)
    and before.had_no_room_below(@odds.rate, newcomer)
}

// Whether the earlier events that are here are just those that outlast the thinnings since.
spec fn Samples.are_survivors_of(self, before: Samples) -> Bool {
  odds.is_doubled(before.odds.rate, @odds.rate)
    and identical(@peaks, before.peaks)
    and every serial: Int {
      if serial < before.ledger.next_serial() {
        @has(serial) == before.outlasts(serial, @odds.rate)
      }
    }
}

// Whether the last thinning up to this rate was needed, since those before it had dropped nothing.
spec fn Samples.had_no_room_below(self, rate: Rate, newcomer: Event) -> Bool {
  if rate > @odds.rate {
    newcomer.outlasts(@odds.rate, rate / 2) and every serial: Int {
      if @has(serial) { @outlasts(serial, rate / 2) }
    }
  }
}

// Whether an event is stored, and would still be after thinning up to this rate.
pub spec fn Samples.outlasts(self, serial: Int, rate: Rate) -> Bool {
  @has(serial) and @events.get(serial) is some(event) and event.outlasts(@own_rate(serial), rate)
}

spec fn Samples.survives(self, serial: Int, odds: Odds) -> Bool {
  @has(serial)
    and @events.get(serial) is some(event)
    and (@own_rate(serial) >= odds.rate or event.survives(odds))
}

// This covers released events too, since growth weighs them as if they were still stored.
pub spec fn Samples.keep_own_rates(self, before: Samples) -> Bool {
  @peaks.start == before.peaks.start and every serial: Int {
    if serial < before.ledger.next_serial() { @own_rate(serial) == before.own_rate(serial) }
  }
}

// Whether these are the samples of `before` without one event, at the same own rates.
pub spec fn Samples.follow_removal(self, before: Samples, serial: Int) -> Bool {
  @keep_own_rates(before)
    and identical(@events, before.events)
    and @ledger.next_serial() == before.ledger.next_serial()
    and identical(@sums.samples, before.sums.samples.without(serial))
    and not @has(serial)
    and (every row: Int {
      @live_in(row) == before.live_in(row) - share(before.ledger.get(serial)?.sample, row)
    })
    and every other: Int {
      other == serial or @ledger.get(other)?.sample == before.ledger.get(other)?.sample
    }
}

// Whether these are the samples of `before` without one row's events, at the same own rates.
pub spec fn Samples.follow_row_removal(self, before: Samples, row: Int) -> Bool {
  @keep_own_rates(before)
    and identical(@events, before.events)
    and @ledger.next_serial() == before.ledger.next_serial()
    and every serial: Int {
      @ledger.get(serial)?.sample
        == if before.has_in(row, serial) { none } else { before.ledger.get(serial)?.sample }
    }
}
