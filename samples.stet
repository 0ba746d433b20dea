// The chosen events that are still live, and what can be read from them. store.stet changes them.
part store, store_specs, changes, proofs/store, proofs/idle_rows

import ./eras { Era, Eras }
import ./estimates { Tally }
import ./events { Event, Luck, Sample }
import ./ledger { Entry, Ledger, Serial }
import ./odds { ChosenSize, Odds, Rate, Volume }
import ./peaks { Peaks }
import ./sums { Sums }

// The stored events, and all else that a snapshot needs of a store.
pub type Samples {
  pub readonly odds: Odds,
  pub readonly ledger: Ledger,
  pub readonly live: Volume,
  pub readonly sums: Sums,
  pub readonly peaks: Peaks,
  eras: Eras,

  // The number that the store's first event gets. It's random, so it also tells stores apart.
  first_serial: Serial,

  // Each event that's ever been stored, as it was offered. Only `offer` writes to this.
  pub readonly events: ProofOnly<SpecMap<Int, Event>>,
}
  // What's kept of a stored event is its own, and its weight is the one for its own rate.
  claim every serial: Int {
    if @ledger.get(serial) is some(entry) {
      @events.get(serial) is some(event)
        and is_kept(@ledger, @eras, serial, event)
        and event.known_sample(own_odds(@odds, @peaks, serial)) == entry.sample
        and entry.sample.weight >= entry.sample.size
    }
  }
  // The sums are over just the events that are stored.
  claim every serial: Int { @sums.samples.get(serial) == @ledger.get(serial)?.sample }
  claim @live == sums.weight_of(@sums.samples)
  claim @ledger.has_distinct_ranks()
  claim odds.is_doubled(@peaks.start, @odds.rate) and @peaks.all_end_by(@ledger.next_serial())

// Puts a stored event together from the places where its parts are kept.
inline fn event_of(ledger: Ledger, eras: Eras, serial: Int, sample: Sample) -> Event {
  Event {
    size: sample.size,
    row: sample.row,
    luck: ledger.luck(serial),
    chosen_at: eras.odds_for(serial),
  }
}

// Returns an event's weight at the current rate, or none if it isn't stored.
pub fn Samples.weight(self, serial: Int) -> Volume? { @ledger.get(serial)?.sample.weight }

// Returns how many events have ever been stored.
pub fn Samples.ever_stored(self) -> Int { @ledger.next_serial() - @first_serial }

// Returns the coarsest rate that has ever been in force.
pub fn Samples.coarsest(self) -> Rate { max(@odds.rate, @peaks.since_recovery(0)) }

// Returns the coarsest rate that has been in force since an earlier copy was made.
pub fn Samples.coarsest_since(self, earlier: Samples) -> Rate {
  max(@odds.rate, @peaks.since_recovery(earlier.peaks.recoveries()))
}

pub fn Samples.live_by_row(self, row_count: Size) -> List<Tally> {
  claim result.size == row_count
  claim every row, tally in result { tally.weight == @live_in(row) }

  if @sums.is_exact { return @sums.tallies(row_count) }
  @tally_by_row(row_count, (_, sample) => sample)
}

// Adds up what `counted` makes of each stored sample, in order of rank.
inline fn Samples.tally_by_row(
  self,
  row_count: Size,
  counted: fn(Int, Sample) -> Sample?,
) -> List<Tally> {
  claim result.size == row_count
  claim every row, tally in result {
    tally.weight
      == @sums.samples.entry_list().sum(entry => share(counted(entry.key, entry.value), row))
  }

  var rows = List.filled(row_count, Tally {})
  spec var left = @sums.samples
  for rank, serial in @ledger.by_rank() {
    invariant rows.size == row_count
    invariant every other: Int {
      left.get(other)
        == if @ledger.get(other) is some(entry) and entry.rank >= rank {
          some(entry.sample)
        } else {
          none
        }
    }

    invariant every row, tally in rows {
      tally.weight + left.entry_list().sum(entry => share(counted(entry.key, entry.value), row))
        == @sums.samples.entry_list().sum(entry => share(counted(entry.key, entry.value), row))
    }

    entry = @ledger.get(serial) else panic("each rank has a sample")
    spec left = left.without(serial)
    if counted(serial, entry.sample) is some(sample) { rows[sample.row].add(Tally.of(sample)) }
  }

  rows
}

// The claims are written in terms of these definitions, which are never compiled.

// An event's own rate is the coarsest that has been in force since it was chosen.
spec fn own_odds(current: Odds, peaks: Peaks, serial: Int) -> Odds {
  if peaks.at(serial) > current.rate { Odds(peaks.at(serial)) } else { current }
}

pub spec fn Samples.own_rate(self, serial: Int) -> Rate { max(@odds.rate, @peaks.at(serial)) }

spec fn is_kept(ledger: Ledger, eras: Eras, serial: Int, event: Event) -> Bool {
  ledger.get(serial) is some(entry)
    and entry.sample.size == event.size
    and entry.sample.row == event.row
    and identical(ledger.lucks.get(serial), some(event.luck))
    and identical(eras.at(serial), event.chosen_at)
}

pub spec fn Samples.has(self, serial: Int) -> Bool { @ledger.get(serial) is not none }

pub spec fn Samples.has_in(self, row: Int, serial: Int) -> Bool {
  @ledger.get(serial)?.sample.row == row
}

pub spec fn Samples.has_any_in(self, row: Int) -> Bool {
  any serial: Int { @has_in(row, serial) }
}

// The sum of the weights of a row's stored events.
pub spec fn Samples.live_in(self, row: Int) -> Int { sums.weight_in(@sums.samples, row) }

// Whether each stored event's row is among these totals, and isn't empty there.
pub spec fn Samples.are_counted_in(self, totals: [Tally]) -> Bool {
  every serial: Int {
    if @ledger.get(serial) is some(entry) {
      totals.get(entry.sample.row) is some(total) and total.weight > 0
    }
  }
}

// What a sample adds to a row's weight.
spec fn share(sample: Sample?, row: Int) -> Int {
  if sample is some(found) and found.row == row { found.weight } else { 0 }
}
