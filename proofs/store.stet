// Lemmas about a store's ranks, its memory and its rows' weights.
part of samples

proof fn listed_ranks_differ(ledger: Ledger, order: [Int]) {
  require is_listed(ledger, order)

  claim ledger.has_distinct_ranks()
}

// However long a store has been in use, what holds its events is in proportion to its cap.
pub proof fn memory_is_capped(store: Store) {
  claim store.samples.ledger.is_small(store.cap)
  claim store.samples.peaks.list.size <= 127 and store.samples.eras.list.size <= store.cap / 4 + 128

  store.samples.peaks.are_few()
  odds.few_doublings(
    store.samples.odds.rate,
    doubled_eras(store.samples.eras, store.samples.peaks, store.cap),
  )
  store.samples.ledger.small_if_it_fits(store.order, store.cap)
}

pub proof fn empty_row_weighs_nothing(samples: Samples, row: Int) {
  require not samples.has_any_in(row)

  claim samples.live_in(row) == 0
}
