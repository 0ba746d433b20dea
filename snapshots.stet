// Copies a sampler's state, and works out from it what a report's ranges have to allow for.
part of reports

// A sampler's state at one moment, which later events don't change.
pub type Snapshot { samples: Samples, stored: Size, cap: Cap, totals: TotalsCopy }
  claim @samples.are_counted_in(@totals.rows)

pub fn snapshot(store: Store, totals: Totals) -> Snapshot {
  proved require store.samples.are_counted_in(totals.rows)

  Snapshot {
    samples: store.samples,
    stored: store.count(),
    cap: store.cap,
    totals: TotalsCopy.of(totals),
  }
}

fn Snapshot.whole_span(self) -> Span {
  Span { coarsest: @samples.coarsest(), may_have_filled: @is_near_cap(@samples.ever_stored()) }
}

fn Snapshot.span_since(self, earlier: Snapshot) -> Span {
  most = earlier.stored + @samples.ever_stored() - earlier.samples.ever_stored()
  Span { coarsest: @samples.coarsest_since(earlier.samples), may_have_filled: @is_near_cap(most) }
}

// Whether other luck could have filled the store. A count's deviation is at most its square root.
fn Snapshot.is_near_cap(self, count: Int) -> Bool { count >= @cap - 3 * @cap.isqrt() }
