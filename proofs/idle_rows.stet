// Why a row that nothing is recorded in or released from shows no change, whatever the rate does.
// idle_labels.stet carries this over to a sampler's labels.
part of samples

// Whether none of a row's events is new, and any that's gone was thinned away.
pub spec fn Samples.is_idle_since(self, earlier: Samples, row: Int) -> Bool {
  opaque

  end = earlier.ledger.next_serial()
  @peaks.start == earlier.peaks.start and @ledger.next_serial() >= end and every serial: Int {
    (if serial < end {
      identical(@events.get(serial), earlier.events.get(serial))
        and @own_rate(serial) >= earlier.own_rate(serial)
    })
      and (if @ledger.get(serial)?.sample.row == row { serial < end })
      and if earlier.ledger.get(serial)?.sample.row == row {
        @has(serial) or not earlier.outlasts(serial, @own_rate(serial))
      }
  }
}

pub proof fn idle_after_offer(
  earlier: Samples,
  before: Samples,
  after: Samples,
  row: Int,
  newcomer: Event,
  is_stored: Bool,
) {
  require before.is_idle_since(earlier, row), after.follow_offer(before, newcomer, is_stored)
  require newcomer.row != row

  claim after.is_idle_since(earlier, row)

  prove every serial: Int {
    if earlier.outlasts(serial, after.own_rate(serial))
        and earlier.events.get(serial) is some(event) {
      event.outlasts(earlier.own_rate(serial), before.own_rate(serial))
        and event.outlasts(before.own_rate(serial), after.odds.rate)
    }
  } by {
    if earlier.has(serial) and earlier.events.get(serial) is some(event) {
      (first, middle, last) =
        (earlier.own_rate(serial), before.own_rate(serial), after.own_rate(serial))
      odds.doubled_in_turn(before.peaks.start, middle, last)
      outlasts_in_two_parts(event, first, middle, last)
    }
  }
}

pub proof fn idle_after_removal(
  earlier: Samples,
  before: Samples,
  after: Samples,
  row: Int,
  serial: Int,
) {
  require before.is_idle_since(earlier, row), before.ledger.get(serial)?.sample.row != row
  require after.follow_removal(before, serial)

  claim after.is_idle_since(earlier, row)
}

pub proof fn idle_after_row_removal(
  earlier: Samples,
  before: Samples,
  after: Samples,
  row: Int,
  other: Int,
) {
  require before.is_idle_since(earlier, row), other != row
  require after.follow_row_removal(before, other)

  claim after.is_idle_since(earlier, row)
}

pub proof fn idle_row_is_unchanged(earlier: Samples, later: Samples, row: Int) {
  require later.is_idle_since(earlier, row)

  claim later.added_in(earlier, row) == 0 and later.released_in(earlier, row) == 0

  prove every serial, sample in later.sums.samples {
    serial < earlier.ledger.next_serial() or sample.row != row
  }

  prove every serial, _ in earlier.sums.samples {
    share(later.as_released(earlier, serial), row) == 0
  }
}

proof fn outlasts_in_two_parts(event: Event, first: Rate, middle: Rate, last: Rate) {
  require first <= middle, odds.is_doubled(middle, last)

  claim event.outlasts(first, last)
    == (event.outlasts(first, middle) and event.outlasts(middle, last))

  if last > middle { outlasts_in_two_parts(event, first, middle, last / 2) }
}
