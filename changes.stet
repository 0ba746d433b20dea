// Works out what has been added to a store, released from it and kept in it since an earlier copy.
part of samples

// Each row's samples that weren't in an earlier copy of the store, and those that have left it.
pub data Changes { added: List<Tally>, released: List<Tally> }

// The sum of the weights of a row's stored events that came after an earlier copy of the store.
pub spec fn Samples.added_in(self, earlier: Samples, row: Int) -> Int {
  weight_from(@sums.samples, earlier.ledger.next_serial(), row)
}

spec fn weight_from(samples: SpecMap<Int, Sample>, first_serial: Int, row: Int) -> Int {
  opaque

  samples.entry_list()
    .sum(entry => if entry.key >= first_serial { share(entry.value, row) } else { 0 })
}

// The sum of the weights, as they'd be today, of a row's events that have been released since.
pub spec fn Samples.released_in(self, earlier: Samples, row: Int) -> Int {
  @released_among(earlier.sums.samples, earlier, row)
}

spec fn Samples.released_among(
  self,
  samples: SpecMap<Int, Sample>,
  earlier: Samples,
  row: Int,
) -> Int {
  opaque

  samples.entry_list().sum(entry => share(@as_released(earlier, entry.key), row))
}

spec fn Changes.are_between(self, earlier: Samples, later: Samples, row_count: Size) -> Bool {
  @added.size == row_count
    and @released.size == row_count
    and (every row, tally in @added { tally.weight == later.added_in(earlier, row) })
    and every row, tally in @released { tally.weight == later.released_in(earlier, row) }
}

// Returns none if these samples can't be what `earlier` has become. Released events are thinned
// and weighed as if they had stayed stored, so thinning isn't taken for release.
pub fn Samples.changes_since(self, earlier: Samples, row_count: Size) -> Changes? {
  claim if result is some(changes) { changes.are_between(earlier, self, row_count) }

  if not @is_as_late_as(earlier) { return none }

  if @sums.is_exact and earlier.sums.is_exact and @has_same_rates_as(earlier) {
    @changes_by_sums(earlier, row_count)
  } else {
    @changes_by_events(earlier, row_count)
  }
}

// Whether these samples can be what `earlier` has become.
fn Samples.can_follow(self, earlier: Samples) -> Bool {
  @is_as_late_as(earlier) and not @has_event_gone_from(earlier)
}

// Whether the two are from the same store, and these have come at least as far.
fn Samples.is_as_late_as(self, earlier: Samples) -> Bool {
  @first_serial == earlier.first_serial
    and @ledger.next_serial() >= earlier.ledger.next_serial()
    and (@peaks.recoveries(), @odds.rate) >= (earlier.peaks.recoveries(), earlier.odds.rate)
}

fn Samples.has_same_rates_as(self, earlier: Samples) -> Bool {
  @odds.rate == earlier.odds.rate and @peaks == earlier.peaks
}

fn Samples.has_event_gone_from(self, other: Samples) -> Bool {
  end = other.ledger.next_serial()
  for place in 0..@ledger.places_before(end) {
    (serial, _) = @ledger.at_place(place) else continue
    if serial < end and other.ledger.get(serial) is none { return true }
  }

  false
}

// Takes the events that the two have in common out of each one's sums, and visits no others.
fn Samples.changes_by_sums(self, earlier: Samples, row_count: Size) -> Changes? {
  proved require @has_same_rates_as(earlier)

  claim if result is some(changes) { changes.are_between(earlier, self, row_count) }

  end = earlier.ledger.next_serial()
  var added = copy @sums, released = copy earlier.sums
  for place in 0..@ledger.places_before(end) {
    invariant every serial: Int {
      is_done =
        serial < end and @ledger.get(serial) is not none and @ledger.place_of(serial) < place
      added.samples.get(serial) == (if is_done { none } else { @sums.samples.get(serial) })
        and released.samples.get(serial)
          == (if is_done { none } else { earlier.sums.samples.get(serial) })
    }

    invariant every row in 0..row_count {
      weight_from(added.samples, end, row) == @added_in(earlier, row)
        and @released_among(released.samples, earlier, row) == @released_in(earlier, row)
    }

    (serial, entry) = @ledger.at_place(place) else continue
    if serial >= end { continue }

    // This finishes the work of `can_follow`, which would have to visit these events again. The two
    // entries only differ if they're from copies of a sampler that went separate ways.
    before = try earlier.ledger.get(serial)

    // An event that both have is no change. As a lemma, this isn't proved in an importer's project.
    prove every row: Size {
      weight_from(added.samples.without(serial), end, row) == weight_from(added.samples, end, row)
    }

    prove every row: Size {
      @released_among(released.samples.without(serial), earlier, row)
        == @released_among(released.samples, earlier, row)
    }

    added.remove(serial, entry.sample)
    released.remove(serial, before.sample)
  }

  prove every serial, _ in added.samples { serial >= end }
  prove every serial, sample in released.samples { @as_released(earlier, serial) == sample }
  prove every row in 0..row_count {
    weight_from(added.samples, end, row) == sums.weight_in(added.samples, row)
      and @released_among(released.samples, earlier, row) == sums.weight_in(released.samples, row)
  }

  Changes { added: added.tallies(row_count), released: released.tallies(row_count) }
}

fn Samples.changes_by_events(self, earlier: Samples, row_count: Size) -> Changes? {
  claim if result is some(changes) { changes.are_between(earlier, self, row_count) }

  if @has_event_gone_from(earlier) { return none }

  end = earlier.ledger.next_serial()
  added = @tally_by_row(row_count, (serial, sample) => if serial >= end { sample } else { none })
  released = earlier.tally_by_row(row_count, (serial, _) => @as_released(earlier, serial))
  Changes { added, released }
}

// Returns an earlier event at today's weight, if it's gone and wasn't thinned away.
fn Samples.as_released(self, earlier: Samples, serial: Int) -> Sample? {
  claim (result is not none) == (not @has(serial) and earlier.outlasts(serial, @own_rate(serial)))
  claim if result is some(sample) {
    earlier.events.get(serial) is some(event)
      and event.known_sample(own_odds(@odds, @peaks, serial)) == sample
  }

  if @ledger.get(serial) is not none { return none }
  sample = try earlier.ledger.get(serial)?.sample
  from = earlier.peaks.own_rate(serial, earlier.odds.rate)
  to = @peaks.own_rate(serial, @odds.rate)
  if to == from { return sample }

  own = if to == @odds.rate { @odds } else { Odds(to) }
  event = event_of(earlier.ledger, earlier.eras, serial, sample)
  if event.survives_thinnings(from, own) { event.weighed(own) } else { none }
}

// The sum of the weights of a row's stored events that came between two earlier copies.
pub spec fn Samples.retained_in(self, start: Samples, end: Samples, row: Int) -> Int {
  @sums.samples.entry_list()
    .sum(entry => if came_between(start, end, entry.key) { share(entry.value, row) } else { 0 })
}

// Returns each row's samples that came between two earlier copies, or none if the three can't
// follow one another.
pub fn Samples.retained_between(
  self,
  start: Samples,
  end: Samples,
  row_count: Size,
) -> List<Tally>? {
  claim if result is some(rows) {
    start.ledger.next_serial() <= end.ledger.next_serial() <= @ledger.next_serial()
      and rows.size == row_count
      and every row, tally in rows { tally.weight == @retained_in(start, end, row) }
  }

  if not (end.can_follow(start) and @can_follow(end)) { return none }
  @tally_by_row(row_count, (serial, sample) => {
    if came_between(start, end, serial) { sample } else { none }
  })
}

pub spec fn Samples.all_came_since(self, earlier: Samples) -> Bool {
  first = earlier.ledger.next_serial()
  @ledger.next_serial() >= first and every serial: Int {
    if @has(serial) { serial >= first }
  }
}

inline fn came_between(start: Samples, end: Samples, serial: Int) -> Bool {
  start.ledger.next_serial() <= serial < end.ledger.next_serial()
}
