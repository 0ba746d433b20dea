// Lemmas about a store's ranks, its memory and its rows' weights.
part of samples

proof fn listed_ranks_differ(ledger: Ledger, order: [Int]) {
  require is_listed(ledger, order)

  claim ledger.has_distinct_ranks()
}

// However long a store has been in use, what holds its events is in proportion to its cap.
pub proof fn memory_is_capped(store: Store) {
  claim store.samples.ledger.is_small(store.cap)
  claim store.samples.peaks.list.size <= 127 and store.samples.eras.list.size <= store.cap / 4 + 128

  store.samples.peaks.are_few()
  odds.few_doublings(
    store.samples.odds.rate,
    doubled_eras(store.samples.eras, store.samples.peaks, store.cap),
  )
  store.samples.ledger.small_if_it_fits(store.order, store.cap)
}

// With `weight` in place of `share`, this isn't proved in an importer's project.
pub proof fn row_loses_weight(before: Samples, after: Samples, row: Int, serial: Int) {
  require after.follow_removal(before, serial), before.has_in(row, serial) or not before.has(serial)

  claim after.live_in(row) == before.live_in(row) - share(before.sums.samples.get(serial), row)

  sums.weight_in_without(before.sums.samples, row, serial)
}

pub proof fn empty_row_weighs_nothing(samples: Samples, row: Int) {
  require not samples.has_any_in(row)

  claim samples.live_in(row) == 0
}
