// What the tests and the scripts share. It isn't a .tests file, since a script can't import one.
// It's in tests/, and is imported by a relative path, so that it's published with the tests.
import bytesample { Estimate, Rate, Report, Sampler, Ticket, Volume }

// A script has no `expect`.
pub fn check(is_true: Bool, what: Str) {
  if not is_true { panic("expected that {what}") }
}

pub fn record_many(
  edit sampler: Sampler,
  count: Size,
  size: Size,
  label: Str,
) -> ignorable List<Ticket> {
  List.filled_by(count, _ => sampler.record(size, label))
}

pub fn release_all(edit sampler: Sampler, tickets: [Ticket]) {
  for ticket in tickets { sampler.release(ticket) }
}

// Returns each label with its total and its live value, in order, as in "cache 300/200, arena 5/0".
pub fn listed(report: Report) -> Text {
  report.labels.map((label, usage) => "{label} {usage.total.value}/{usage.live.value}").join(", ")
}

pub fn holds(estimate: Estimate, truth: Volume) -> Bool { estimate.low <= truth <= estimate.high }

// The variance that theory gives for one event. A test's runs can't be left to show it, since they
// may all miss a small event, or all choose a large one.
pub fn variance_of(size: Int, rate: Rate) -> F64 {
  miss = (1.0 - 1.0 / F64(rate)).powi(size)
  F64(size * size) * miss / (1.0 - miss)
}
