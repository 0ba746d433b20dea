// Turns a copy of a sampler's state into estimates for each label.
part snapshots, report_specs, proofs/retention

import ./estimates { Estimate, Span, Tally }
import ./odds { Rate }
import ./samples { Cap, Samples, Store }
import ./labels { Names }
import ./ranking
import ./sums
import ./totals { Totals, TotalsCopy }

// `total` is all that was recorded, and `live` is the part that hasn't been released. They're
// estimated separately, so after a thinning `live` can come out above `total`. In a report of
// growth, each is the change between two snapshots, and `live` may be negative. In one of
// retention, both count only the events that were recorded in its period.
pub data Usage { total: Estimate, live: Estimate }

pub type Report {
  // The sampler's rate at the latest snapshot. After a recovery, an event's own may be coarser.
  pub readonly rate: Rate,

  // All events together, whatever their label.
  pub readonly all: Usage,

  // The labels that have had an event chosen, with the most live volume first.
  pub readonly labels: Map<Text, Usage>,

  // The labels that came after `max_labels` was reached, or none if there weren't any.
  pub readonly pooled: Usage?,

  // What can be said of a label that's never had an event chosen.
  unseen: Usage,
}
  claim @unseen.total.value == 0 and @unseen.live.value == 0

// A label has no estimate of its own, and it may be among those that were pooled.
pub data LabelPooled { max_labels: Size }

pub LabelPooled is Shown {
  fn text(self) -> Text {
    "the label may have been pooled, since there were more than max_labels ({@max_labels})"
  }
}

// Returns one label's usage. If none of its events was chosen, the estimates are 0, and their
// ranges say how much could have been missed.
pub fn Report.usage(self, label: Str) -> Usage fails LabelPooled {
  claim fails == (not @labels.has(label) and @pooled is not none)
  claim if succeeds {
    if @labels.get(label) is some(usage) {
      result == usage
    } else {
      result.total.value == 0 and result.live.value == 0
    }
  }

  if @labels.get(label) is some(usage) { return usage }
  if @pooled is not none { fail LabelPooled { max_labels: @labels.size } }
  @unseen
}

// A snapshot that should be the earlier of two was taken later, or from another sampler.
pub data NotEarlier {}

pub NotEarlier is Shown {
  fn text(self) -> Text { "snapshots must be in order, and from the same sampler" }
}

// Reports each label's total and live volume.
pub fn Snapshot.report(self) -> Report {
  claim @is_report(result)

  totals = @totals.rows
  live = @samples.live_by_row(totals.size)
  proof @samples.sums.rows_add_up(totals.size)
  proof if not @has_pooled() { samples.empty_row_weighs_nothing(@samples, @pool_row()) }
  @arrange_tallies(totals, live, Spans { total: @whole_span(), live: @whole_span() })
}

// Reports how much each label's total and live volume have changed since an earlier snapshot.
//
// Both snapshots are weighed at the later one's rates, so an event that was live all along adds
// neither growth nor error. Subtracting two reports would show each thinning as growth.
pub fn Snapshot.growth_since(self, earlier: Snapshot) -> Report fails NotEarlier {
  claim if succeeds { @is_growth(earlier, result) }

  recorded = @totals.gains_since(earlier.totals) else fail NotEarlier {}
  samples.Changes { added, released } = @samples.changes_since(earlier.samples, recorded.size)
    else fail NotEarlier {}

  spans = Spans { total: @span_since(earlier), live: @whole_span() }
  unseen = growth_of(Tally {}, Tally {}, Tally {}, spans)
  rows = List.filled_by(added.size, row => {
    is_idle = recorded[row].is_empty() and added[row].is_empty() and released[row].is_empty()
    if is_idle { unseen } else { growth_of(recorded[row], added[row], released[row], spans) }
  })

  all = growth_of(sum(recorded), sum(added), sum(released), spans)
  prove every row, usage in rows { usage.total.value == @totals.gain_in(earlier.totals, row) }
  prove every row, usage in rows { usage.live.value == @growth_in(earlier, row) }
  prove all.total.value == range_list(0, rows.size).sum(row => @totals.gain_in(earlier.totals, row))
  prove all.live.value == range_list(0, rows.size).sum(row => @growth_in(earlier, row))
  @arrange(all, rows, unseen)
}

// Reports what each label recorded between two earlier snapshots, and how much of that is still
// live in this one. Neighboring snapshots may be the same one.
pub fn Snapshot.retention_between(self, start: Snapshot, end: Snapshot) -> Report fails NotEarlier {
  claim if succeeds { @is_retention(start, end, result) }
  claim if succeeds { start.is_no_later_than(end) and end.is_no_later_than(self) }

  recorded = @totals.gains_between(start.totals, end.totals) else fail NotEarlier {}
  retained = @samples.retained_between(start.samples, end.samples, recorded.size)
    else fail NotEarlier {}

  spans = Spans { total: end.span_since(start), live: @span_since(start) }
  prove recorded.sum(tally => tally.weight)
    == range_list(0, recorded.size).sum(row => end.totals.gain_in(start.totals, row))
  prove retained.sum(tally => tally.weight) == range_list(0, retained.size)
    .sum(row => @samples.retained_in(start.samples, end.samples, row))
  @arrange_tallies(recorded, retained, spans)
}

// What the ranges of a report's totals and of its live volumes have to allow for.
data Spans { total: Span, live: Span }

fn usage_of(total: Tally, live: Tally, spans: Spans) -> Usage {
  Usage { total: total.estimate(spans.total), live: live.estimate(spans.live) }
}

fn growth_of(recorded: Tally, added: Tally, released: Tally, spans: Spans) -> Usage {
  Usage {
    total: recorded.estimate(spans.total),
    live: estimates.difference(added, released, period: spans.total, whole_run: spans.live),
  }
}

// Makes a report from each row's two tallies.
fn Snapshot.arrange_tallies(self, totals: [Tally], live: [Tally], spans: Spans) -> Report {
  proved require totals.size == live.size == @totals.rows.size

  @arrange(
    all: usage_of(sum(totals), sum(live), spans),
    rows: List.filled_by(live.size, row => usage_of(totals[row], live[row], spans)),
    unseen: usage_of(Tally {}, Tally {}, spans),
  )
}

// Names each row's usage, and puts the largest first.
fn Snapshot.arrange(self, all: Usage, rows: [Usage], unseen: Usage) -> Report {
  proved require rows.size == @totals.rows.size
    and unseen.total.value == 0
    and unseen.live.value == 0

  claim result.rate == @samples.odds.rate
  claim result.all == all and result.names_just(@totals.names) and result.is_in_order()
  claim every label, usage in result.labels { rows.get(@totals.names.row_of(label)) == usage }
  claim result.pooled == if @has_pooled() { rows.last() } else { none }

  count = @totals.names.count()
  var labels = Map<Text, Usage>()
  labels.reserve(count)
  volumes = rows[..count].map(usage => (usage.live.value, usage.total.value))
  order = ranking.largest_first(volumes)
  proof ranking.ranking_has_all(volumes, order)
  for done, row in order {
    invariant labels.size == done
    invariant every at, entry in labels.entry_list() {
      @totals.names.has_at(order[at], entry.key) and entry.value == rows[order[at]]
    }

    labels.put(Text(@totals.names.at(row)), rows[row])
  }

  pooled = if @totals.rows[count].weight > 0 { some(rows[count]) } else { none }
  Report { rate: @samples.odds.rate, all, labels, pooled, unseen }
}

fn sum(tallies: [Tally]) -> Tally {
  claim result.weight == tallies.sum(tally => tally.weight)

  var all = Tally {}
  for tally in tallies { all.add(tally) }
  all
}
