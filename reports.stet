// Turns a copy of a sampler's state into estimates for each label.
import ./estimates { Estimate, Tally }
import ./odds { Rate }
import ./samples { Sample, Store }
import ./totals { Totals }

// `total` is all that was recorded, and `live` is the part that hasn't been released. They're
// estimated separately, so after a thinning `live` can come out above `total`.
pub data Usage { total: Estimate, live: Estimate }

pub type Report {
  // The rate that the live volumes were estimated at.
  pub readonly rate: Rate,

  // All events together, whatever their label.
  pub readonly all: Usage,

  // The labels that have had an event chosen, with the most live volume first.
  pub readonly labels: Map<Text, Usage>,

  // The labels that came after `max_labels` was reached, or none if there weren't any.
  pub readonly pooled: Usage?,

  // What can be said of a label that's never had an event chosen.
  unseen: Usage,
}

// A label has no estimate of its own, and it may be among those that were pooled.
pub data LabelPooled { max_labels: Size }

pub LabelPooled is Shown {
  fn text(self) -> Text {
    "the label may have been pooled, since there were more than max_labels ({@max_labels})"
  }
}

// Returns one label's usage. If none of its events was chosen, the estimates are 0, and their
// ranges say how much could have been missed.
pub fn Report.usage(self, label: Str) -> Usage fails LabelPooled {
  if @labels.get(label) is some(usage) { return usage }
  if @pooled is not none { fail LabelPooled { max_labels: @labels.size } }
  @unseen
}

// A sampler's state at one moment, which later events don't change.
pub type Snapshot { store: Store, totals: Totals }

pub fn snapshot(take store: Store, take totals: Totals) -> Snapshot { Snapshot { store, totals } }

pub fn Snapshot.report(self) -> Report {
  rate = @store.rate
  live = tally_by_row(@store.samples.values(), @totals.rows.size)
  @arrange(
    all: usage_of(sum(@totals.rows), sum(live), rate),
    rows: List.filled_by(live.size, row => usage_of(@totals.rows[row], live[row], rate)),
    unseen: usage_of(Tally {}, Tally {}, rate),
  )
}

fn usage_of(total: Tally, live: Tally, rate: Rate) -> Usage {
  Usage { total: total.estimate(rate), live: live.estimate(rate) }
}

// Names each row's usage, and puts the largest first.
fn Snapshot.arrange(self, all: Usage, rows: [Usage], unseen: Usage) -> Report {
  labels = @totals.labels
  var named = List.filled_by(labels.size, row => (Text(labels.key_at(row)), rows[row]))
  named.sort_by(((_, usage)) => (-usage.live.value, -usage.total.value))
  pooled = if @totals.rows[labels.size].weight > 0 { some(rows[labels.size]) } else { none }
  Report { rate: @store.rate, all, labels: Map.of_pairs(named), pooled, unseen }
}

fn tally_by_row(samples: [Sample], row_count: Size) -> List<Tally> {
  var rows = List.filled(row_count, Tally {})
  for sample in samples { rows[sample.event.row].add(Tally.of(sample)) }
  rows
}

fn sum(tallies: [Tally]) -> Tally {
  var all = Tally {}
  for tally in tallies { all.add(tally) }
  all
}
