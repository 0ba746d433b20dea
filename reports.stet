// Turns a copy of a sampler's state into estimates for each label.
part proofs/retention

import ./estimates { Estimate, Span, Tally }
import ./odds { Rate }
import ./samples { Cap, Samples, Store }
import ./labels { Names }
import ./ranking
import ./sums
import ./totals { Totals, TotalsCopy }

// `total` is all that was recorded, and `live` is the part that hasn't been released. They're
// estimated separately, so after a thinning `live` can come out above `total`. In a report of
// growth, each is the change between two snapshots, and `live` may be negative. In one of
// retention, both count only the events that were recorded in its period.
pub data Usage { total: Estimate, live: Estimate }

pub type Report {
  // The sampler's rate at the latest snapshot. After a recovery, an event's own may be coarser.
  pub readonly rate: Rate,

  // All events together, whatever their label.
  pub readonly all: Usage,

  // The labels that have had an event chosen, with the most live volume first.
  pub readonly labels: Map<Text, Usage>,

  // The labels that came after `max_labels` was reached, or none if there weren't any.
  pub readonly pooled: Usage?,

  // What can be said of a label that's never had an event chosen.
  unseen: Usage,
}
  claim @unseen.total.value == 0 and @unseen.live.value == 0

// A label has no estimate of its own, and it may be among those that were pooled.
pub data LabelPooled { max_labels: Size }

pub LabelPooled is Shown {
  fn text(self) -> Text {
    "the label may have been pooled, since there were more than max_labels ({@max_labels})"
  }
}

// Returns one label's usage. If none of its events was chosen, the estimates are 0, and their
// ranges say how much could have been missed.
pub fn Report.usage(self, label: Str) -> Usage fails LabelPooled {
  claim fails == (not @labels.has(label) and @pooled is not none)
  claim if succeeds {
    if @labels.get(label) is some(usage) {
      result == usage
    } else {
      result.total.value == 0 and result.live.value == 0
    }
  }

  if @labels.get(label) is some(usage) { return usage }
  if @pooled is not none { fail LabelPooled { max_labels: @labels.size } }
  @unseen
}

// A sampler's state at one moment, which later events don't change.
pub type Snapshot { samples: Samples, stored: Size, cap: Cap, totals: TotalsCopy }
  claim @samples.are_counted_in(@totals.rows)

pub fn snapshot(store: Store, totals: Totals) -> Snapshot {
  proved require store.samples.are_counted_in(totals.rows)

  Snapshot {
    samples: store.samples,
    stored: store.count(),
    cap: store.cap,
    totals: TotalsCopy.of(totals),
  }
}

pub fn Snapshot.report(self) -> Report {
  claim @is_report(result)

  spans = Spans { total: @whole_span(), live: @whole_span() }
  live = @samples.live_by_row(@totals.rows.size)
  proof sums.rows_add_up(@samples.sums.samples, live)
  proof if @totals.rows[@totals.names.count()].weight <= 0 {
    samples.empty_row_weighs_nothing(@samples, @totals.names.count())
  }

  @arrange(
    all: usage_of(sum(@totals.rows), sum(live), spans),
    rows: List.filled_by(live.size, row => usage_of(@totals.rows[row], live[row], spans)),
    unseen: usage_of(Tally {}, Tally {}, spans),
  )
}

spec fn Snapshot.is_report(self, report: Report) -> Bool {
  pool = @totals.names.count()
  report.all.total.value == @totals.rows.sum(row => row.weight)
    and report.all.live.value == @samples.live
    and report.rate == @samples.odds.rate
    and report.names_just(@totals.names)
    and report.is_in_order()
    and (every label, usage in report.labels { @is_usage_of(@totals.names.row_of(label), usage) })
    and if report.pooled is some(usage) {
      @totals.rows[pool].weight > 0 and @is_usage_of(pool, usage)
    } else {
      @totals.rows[pool].weight <= 0 and @samples.live_in(pool) == 0
    }
}

spec fn Snapshot.is_usage_of(self, row: Int, usage: Usage) -> Bool {
  @totals.rows.get(row)?.weight == usage.total.value and usage.live.value == @samples.live_in(row)
}

// Whether a report has each of these labels, and no other.
spec fn Report.names_just(self, names: Names) -> Bool {
  every label: Text { @labels.has(label) == (names.row_of(label) < names.count()) }
}

spec fn Report.is_in_order(self) -> Bool {
  entries = @labels.entry_list()
  every at in 1..entries.size {
    (above, below) = (entries[at - 1].value, entries[at].value)
    above.live.value > below.live.value
      or (above.live.value == below.live.value and above.total.value >= below.total.value)
  }
}

// Whether three reports have the same rows, and this one's values are the sums of the others'.
internal spec fn Report.is_sum_of(self, first: Report, second: Report) -> Bool {
  add_up(first.all, second.all, @all)
    and add_up(first.pooled, second.pooled, @pooled)
    and every label: Text {
      add_up(first.labels.get(label), second.labels.get(label), @labels.get(label))
    }
}

spec fn add_up(first: Usage?, second: Usage?, both: Usage?) -> Bool {
  if first is some(one) and second is some(other) and both is some(whole) {
    one.total.value + other.total.value == whole.total.value
      and one.live.value + other.live.value == whole.live.value
  } else {
    first is none and second is none and both is none
  }
}

internal spec fn Report.has_values_of(self, other: Report) -> Bool {
  agree(@all, other.all)
    and agree(@pooled, other.pooled)
    and every label: Text { agree(@labels.get(label), other.labels.get(label)) }
}

spec fn agree(one: Usage?, other: Usage?) -> Bool {
  one?.total.value == other?.total.value and one?.live.value == other?.live.value
}

data Spans { total: Span, live: Span }

fn Snapshot.whole_span(self) -> Span {
  Span { coarsest: @samples.coarsest(), may_have_filled: @is_near_cap(@samples.ever_stored()) }
}

fn Snapshot.span_since(self, earlier: Snapshot) -> Span {
  most = earlier.stored + @samples.ever_stored() - earlier.samples.ever_stored()
  Span { coarsest: @samples.coarsest_since(earlier.samples), may_have_filled: @is_near_cap(most) }
}

// Whether other luck could have filled the store. A count's deviation is at most its square root.
fn Snapshot.is_near_cap(self, count: Int) -> Bool { count >= @cap - 3 * @cap.isqrt() }

fn usage_of(total: Tally, live: Tally, spans: Spans) -> Usage {
  Usage { total: total.estimate(spans.total), live: live.estimate(spans.live) }
}

// A snapshot that should be the earlier of two was taken later, or from another sampler.
pub data NotEarlier {}

pub NotEarlier is Shown {
  fn text(self) -> Text { "snapshots must be in order, and from the same sampler" }
}

// Reports how much each label's total and live volume have changed since an earlier snapshot.
//
// Both snapshots are weighed at the later one's rates, so an event that was live all along adds
// neither growth nor error. Subtracting two reports would show each thinning as growth.
pub fn Snapshot.growth_since(self, earlier: Snapshot) -> Report fails NotEarlier {
  claim if succeeds { result.names_just(@totals.names) and result.is_in_order() }
  claim if succeeds {
    every label, usage in result.labels {
      @is_growth_of(earlier, @totals.names.row_of(label), usage)
    }
  }

  claim if succeeds {
    (result.pooled is not none) == (@totals.rows[@totals.names.count()].weight > 0)
  }

  claim if succeeds and result.pooled is some(usage) {
    @is_growth_of(earlier, @totals.names.count(), usage)
  }

  claim if succeeds {
    result.rate == @samples.odds.rate
      and result.all.total.value
        == range_list(0, @totals.rows.size).sum(row => @totals.gain_in(earlier.totals, row))
      and result.all.live.value
        == range_list(0, @totals.rows.size).sum(row => @growth_in(earlier, row))
  }

  recorded = @totals.gains_since(earlier.totals) else fail NotEarlier {}
  samples.Changes { added, released } = @samples.changes_since(earlier.samples, recorded.size)
    else fail NotEarlier {}

  spans = Spans { total: @span_since(earlier), live: @whole_span() }
  unseen = growth_of(Tally {}, Tally {}, Tally {}, spans)
  rows = List.filled_by(added.size, row => {
    is_idle = recorded[row].is_empty() and added[row].is_empty() and released[row].is_empty()
    if is_idle { unseen } else { growth_of(recorded[row], added[row], released[row], spans) }
  })

  @arrange(all: growth_of(sum(recorded), sum(added), sum(released), spans), rows, unseen)
}

spec fn Snapshot.is_growth_of(self, earlier: Snapshot, row: Int, usage: Usage) -> Bool {
  usage.total.value == @totals.gain_in(earlier.totals, row)
    and usage.live.value == @growth_in(earlier, row)
}

spec fn Snapshot.growth_in(self, earlier: Snapshot, row: Int) -> Int {
  @samples.added_in(earlier.samples, row) - @samples.released_in(earlier.samples, row)
}

fn growth_of(recorded: Tally, added: Tally, released: Tally, spans: Spans) -> Usage {
  Usage {
    total: recorded.estimate(spans.total),
    live: estimates.difference(added, released, period: spans.total, whole_run: spans.live),
  }
}

// Reports what each label recorded between two earlier snapshots, and how much of that is still
// live in this one. Neighboring snapshots may be the same one.
pub fn Snapshot.retention_between(self, start: Snapshot, end: Snapshot) -> Report fails NotEarlier {
  claim if succeeds { @is_retention(start, end, result) }
  claim if succeeds { start.is_no_later_than(end) and end.is_no_later_than(self) }

  recorded = @totals.gains_between(start.totals, end.totals) else fail NotEarlier {}
  retained = @samples.retained_between(start.samples, end.samples, recorded.size)
    else fail NotEarlier {}

  spans = Spans { total: end.span_since(start), live: @span_since(start) }
  @arrange(
    all: usage_of(sum(recorded), sum(retained), spans),
    rows: List.filled_by(retained.size, row => usage_of(recorded[row], retained[row], spans)),
    unseen: usage_of(Tally {}, Tally {}, spans),
  )
}

spec fn Snapshot.is_no_later_than(self, other: Snapshot) -> Bool {
  @samples.ledger.next_serial() <= other.samples.ledger.next_serial()
}

spec fn Snapshot.is_retention(self, start: Snapshot, end: Snapshot, report: Report) -> Bool {
  rows = range_list(0, @totals.rows.size)
  report.names_just(@totals.names)
    and report.is_in_order()
    and report.rate == @samples.odds.rate
    and (every label, usage in report.labels {
      @is_retention_of(start, end, @totals.names.row_of(label), usage)
    })
    and (report.pooled is not none) == (@totals.rows[@totals.names.count()].weight > 0)
    and (if report.pooled is some(usage) {
      @is_retention_of(start, end, @totals.names.count(), usage)
    })
    and report.all.total.value == rows.sum(row => end.totals.gain_in(start.totals, row))
    and report.all.live.value
      == rows.sum(row => @samples.retained_in(start.samples, end.samples, row))
}

spec fn Snapshot.is_retention_of(
  self,
  start: Snapshot,
  end: Snapshot,
  row: Int,
  usage: Usage,
) -> Bool {
  usage.total.value == end.totals.gain_in(start.totals, row)
    and usage.live.value == @samples.retained_in(start.samples, end.samples, row)
}

// Names each row's usage, and puts the largest first.
fn Snapshot.arrange(self, all: Usage, rows: [Usage], unseen: Usage) -> Report {
  proved require rows.size == @totals.rows.size
    and unseen.total.value == 0
    and unseen.live.value == 0

  claim result.rate == @samples.odds.rate
  claim result.all == all and result.names_just(@totals.names) and result.is_in_order()
  claim every label, usage in result.labels { rows.get(@totals.names.row_of(label)) == usage }
  claim result.pooled
    == if @totals.rows[@totals.names.count()].weight > 0 { rows.last() } else { none }

  count = @totals.names.count()
  var labels = Map<Text, Usage>()
  labels.reserve(count)
  volumes = rows[..count].map(usage => (usage.live.value, usage.total.value))
  order = ranking.largest_first(volumes)
  proof ranking.ranking_has_all(volumes, order)
  for done, row in order {
    invariant labels.size == done
    invariant every at, entry in labels.entry_list() {
      @totals.names.has_at(order[at], entry.key) and entry.value == rows[order[at]]
    }

    labels.put(Text(@totals.names.at(row)), rows[row])
  }

  pooled = if @totals.rows[count].weight > 0 { some(rows[count]) } else { none }
  Report { rate: @samples.odds.rate, all, labels, pooled, unseen }
}

fn sum(tallies: [Tally]) -> Tally {
  claim result.weight == tallies.sum(tally => tally.weight)

  var all = Tally {}
  for tally in tallies { all.add(tally) }
  all
}
