// Runs the package at sizes that the other tests don't reach.
import bytesample { Options, Sampler }
import ../tests/helpers { check, holds, record_many, release_all }

// Nothing is released and no label repeats, so only the caps keep memory down.
fn endless_labels() {
  events = 50_000_000
  var sampler = Sampler.new(1, Options { rate: 1 })
  for n in 0..events {
    _ = sampler.record_by(1000, () => "connection {n}")
    check(sampler.stored() <= 10_000, "the events keep to their cap")
  }

  report = sampler.snapshot().report()
  check(report.labels.size == 10_000 and report.pooled is not none, "the labels keep to their cap")
  for estimate in [report.all.total, report.all.live] {
    check(holds(estimate, events * 1000), "a range holds the truth")
    check(estimate.high - estimate.low < events * 100, "a range is within 5% each way")
  }
}

// Anything quadratic in the number of stored events or labels would take hours here.
fn large_caps() {
  cap = 500_000
  var sampler = Sampler.new(1, Options { rate: 1, max_events: cap, max_labels: cap })
  tickets = List.filled_by(cap, n => sampler.record(10, "site {n}"))
  before = sampler.snapshot()
  check(before.report().all.live.value == cap * 10, "a rate of 1 is exact")

  record_many(edit sampler, cap, 10, "site 7")
  growth = sampler.snapshot().growth_since(before)
  check(growth.rate > 1, "the events were thinned")
  check(growth.labels.count((_, usage) => usage.live.value != 0) == 1, "only one label grew")

  release_all(edit sampler, tickets)
  check(sampler.live() == growth.usage("site 7").live.value, "only the later events are live")
}

// Each recovery leaves 125,000 events stored, which the next burst has to thin around.
fn large_recoveries() {
  cap = 500_000
  var sampler =
    Sampler.new(1, Options { rate: 1, max_events: cap, max_labels: cap, recovery: true })
  start = sampler.snapshot()
  for n in 0..cap / 4 { _ = sampler.record(1 << 20, "site {n}") }
  end = sampler.snapshot()
  for count in [4 * cap, 2 * cap, 8 * cap] {
    burst = List.filled_by(count, n => sampler.record_by(10, () => "burst {n}"))
    check(sampler.rate() > 1, "a burst is thinned")
    release_all(edit sampler, burst)
    check(sampler.rate() == 1, "the rate returns")
  }

  retention = sampler.snapshot().retention_between(start, end)
  check(retention.labels.size == cap, "every label is listed")
  check(retention.all.live.value == (cap / 4) << 20, "the large events are retained")
}

// One call releases 375,000 events from among 500,000, and the last of them brings the rate back.
fn large_arena() {
  cap = 500_000
  var sampler =
    Sampler.new(1, Options { rate: 1, max_events: cap, max_labels: cap, recovery: true })
  for n in 0..cap {
    _ = sampler.record(1 << 56, if n % 4 == 0 { "site {n}" } else { "arena" })
  }

  _ = sampler.record(1, "arena")
  check(sampler.rate() > 1 and sampler.stored() == cap, "only the small event is thinned away")

  check(sampler.release_label("arena") == i128(cap / 4 * 3) << 56, "the whole arena is released")
  check(sampler.live() == i128(cap / 4) << 56, "the other labels stay live")
  check(sampler.rate() == 1, "the rate returns")
}

// The rate rises and falls a million times.
fn endless_waves() {
  var sampler = Sampler.new(1, Options { rate: 1, max_events: 8, recovery: true })
  _ = sampler.record(5, "idle")
  before = sampler.snapshot()
  for _ in 0..1_000_000 {
    tickets = List.filled_by(20, _ => {
      ticket = sampler.record(1000, "wave")
      check(sampler.stored() <= 8, "the events keep to their cap")
      ticket
    })

    release_all(edit sampler, tickets)
  }

  growth = sampler.snapshot().growth_since(before)
  idle = growth.usage("idle")
  check(idle.total.value == 0 and idle.live.value == 0, "an idle label doesn't grow")
  check(growth.usage("wave").live.value == 0, "the waves leave nothing")
}

fn main() {
  endless_labels()
  large_caps()
  large_recoveries()
  large_arena()
  endless_waves()
}
