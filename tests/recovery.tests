import bytesample { NotEarlier, Options, Sampler, Ticket }
import ./helpers { holds, record_many, release_all }

// Fills storage with large events, and sets off a thinning with one that's dropped.
fn overfill(edit sampler: Sampler) -> List<Ticket> {
  tickets = record_many(edit sampler, sampler.max_events(), 1 << 30, "large")
  expect not sampler.record(1, "small").was_chosen()
  expect sampler.stored() == tickets.size and sampler.rate() >= 2
  tickets
}

test "the rate returns when a release leaves a quarter of the cap, rounded down" {
  (max_events, left) = each((8, 2), (3, 0))
  var sampler = Sampler.new(each(0..100), Options { rate: 1, max_events, recovery: true })
  tickets = overfill(edit sampler)
  coarse = sampler.rate()
  release_all(edit sampler, tickets[left + 1..])
  expect sampler.rate() == coarse

  expect sampler.release(tickets[left]) == 1 << 30
  expect sampler.live() == left << 30 and sampler.rate() == 1
  next = sampler.record(1, "small")
  expect sampler.weight(next) == 1
}

test "by default, the rate doesn't return" {
  var sampler = Sampler.new(each(0..100), Options { rate: 1, max_events: 8 })
  tickets = overfill(edit sampler)
  coarse = sampler.rate()
  release_all(edit sampler, tickets)
  expect sampler.rate() == coarse
}

test "recovery changes nothing until the rate first returns" {
  seed = each(0..100)
  options = Options { rate: 64, max_events: 100 }
  var without = Sampler.new(seed, options)
  var recovering = Sampler.new(seed, Options { ..options, recovery: true })
  tickets = record_many(edit without, 5000, 100, "a")
  expect record_many(edit recovering, 5000, 100, "a") == tickets
  expect tickets.all(ticket => recovering.weight(ticket) == without.weight(ticket))

  (ours, theirs) = (recovering.snapshot().report(), without.snapshot().report())
  expect ours.rate == theirs.rate and ours.all == theirs.all and ours.pooled == theirs.pooled
  expect ours.labels.entry_list() == theirs.labels.entry_list()
  if seed == 0 {
    expect recovering.stored() == 74 and recovering.rate() == 8192
    expect "{ours.all.live}" == "609876 (471764 to 779022)"
  }
}

test "neither a thinning that empties storage nor a release of nothing brings the rate back" {
  var emptied = 0
  for seed in 0..20 {
    var sampler = Sampler.new(seed, Options { rate: 1, max_events: 1, recovery: true })
    tickets = record_many(edit sampler, 2, 1, "a")
    if sampler.stored() > 0 { continue }
    emptied += 1
    release_all(edit sampler, tickets)
    expect sampler.rate() > 1
  }

  expect emptied > 0
}

test "snapshots are ordered by time, and not by rate" {
  var sampler = Sampler.new(1, Options { rate: 1, max_events: 8, recovery: true })
  tickets = overfill(edit sampler)
  coarse = sampler.snapshot()
  release_all(edit sampler, tickets)
  fine = sampler.snapshot()
  expect fine.growth_since(coarse).all.live.value == -8 << 30
  expect fine.growth_since(coarse).rate == 1 and fine.retention_between(coarse, coarse).rate == 1
  expect coarse.growth_since(fine) fails NotEarlier {}
  expect fine.retention_between(fine, coarse) fails NotEarlier {}
}

test "retention allows for a coarse rate at which nothing was chosen, until it has ended" {
  var sampler = Sampler.new(each(0..20), Options { rate: 1, max_events: 8, recovery: true })
  tickets = record_many(edit sampler, 8, 1 << 30, "large")
  a = sampler.snapshot()
  expect not sampler.record(1, "missed").was_chosen()
  release_all(edit sampler, tickets)
  b = sampler.snapshot()
  _ = sampler.record(7, "leak")
  c = sampler.snapshot()

  missed = c.retention_between(a, b).usage("missed")
  expect missed.total.high >= 1 and missed.live.high >= 1
  later = c.retention_between(b, c).all
  expect "{later.total}, {later.live}" == "7 (7 to 7), 7 (7 to 7)"
}

// In a float, the burst's variance would swallow all that's added to it afterward.
test "a huge burst under the same label neither narrows nor widens a later period's ranges" {
  var sampler = Sampler.new(1, Options { rate: 64, max_events: 1000, recovery: true })
  burst = record_many(edit sampler, 20_000, 1 << each(20, 30, 40, 56), "a")
  release_all(edit sampler, burst)
  a = sampler.snapshot()
  record_many(edit sampler, 2000, 10, "a")
  b = sampler.snapshot()

  // Nothing was released or thinned, so the total and the live volume have the same samples.
  usage = b.retention_between(a, b).usage("a")
  expect usage.total == usage.live and b.growth_since(a).usage("a").total == usage.live
  expect 3500 <= usage.live.high - usage.live.low <= 5000
}

// Returns the tickets of the events that were recorded while the rate was at its coarsest.
fn burst_hiding(edit sampler: Sampler, hidden_count: Int) -> List<Ticket> {
  var burst = List<Ticket>()
  for _ in 0..1_000_000 {
    ticket = sampler.record(4096, "burst")
    if ticket.was_chosen() { burst.push(ticket) }
  }

  hidden = record_many(edit sampler, hidden_count, 100, "hidden")
  release_all(edit sampler, burst)
  hidden
}

test "a small leak is found after a burst" {
  set_time_limit(120s)
  var found = 0
  for seed in 0..40 {
    var sampler = Sampler.new(seed, Options { rate: 4096, max_events: 2000, recovery: true })
    _ = burst_hiding(edit sampler, 0)
    expect sampler.rate() == 4096
    a = sampler.snapshot()
    record_many(edit sampler, 10_000, 100, "leak")
    b = sampler.snapshot()

    retention = b.retention_between(a, b)
    expect retention.labels.keys()[0] == "leak"
    live = retention.usage("leak").live
    found += Int(700_000 <= live.low and live.high <= 1_400_000)
  }

  expect found >= 38
}

test "ranges allow for what a burst hid" {
  set_time_limit(120s)
  var report_held = 0, growth_held = 0
  for seed in 0..400 {
    var sampler = Sampler.new(seed, Options { rate: 4096, max_events: 2000, recovery: true })
    hidden = burst_hiding(edit sampler, 5000)
    record_many(edit sampler, 10_000, 100, "leak")
    b = sampler.snapshot()
    release_all(edit sampler, hidden)

    usage = b.report().usage("hidden")
    report_held += Int(holds(usage.total, 500_000) and holds(usage.live, 500_000))
    growth_held += Int(holds(sampler.snapshot().growth_since(b).usage("hidden").live, -500_000))
  }

  expect report_held >= 370 and growth_held >= 370
}

// Releases a burst, and expects no release to change the weight of another event.
fn release_watching(edit sampler: Sampler, burst: [Ticket], others: [Ticket]) {
  var stored =
    (others + burst).filter_map(ticket => sampler.weight(ticket).map(weight => (ticket, weight)))
  for ticket in burst {
    if sampler.release(ticket) == 0 { continue }
    stored.retain(((other, _)) => other != ticket)
    expect stored.all(((other, weight)) => sampler.weight(other) == weight)
    expect sampler.stored() == stored.size
  }
}

test "through three bursts, weights stay put, an idle label doesn't grow, and the means are right" {
  set_time_limit(120s)
  var errors = Map<Text, List<F64>>()
  for seed in 0..2000 {
    var sampler = Sampler.new(seed, Options { rate: 64, max_events: 100, recovery: true })
    var kept = record_many(edit sampler, 50, 100, "idle")
    a = sampler.snapshot()
    for _ in 0..3 {
      burst = record_many(edit sampler, 1000, 1000, "burst")
      kept += record_many(edit sampler, 100, 100, "during")
      release_watching(edit sampler, burst, kept)
      kept += record_many(edit sampler, 100, 100, "after")
    }

    b = sampler.snapshot()
    idle = b.growth_since(a).usage("idle")
    expect idle.total.value == 0 and idle.live.value == 0
    for (label, truth) in [("idle", 5000), ("during", 30_000), ("after", 30_000)] {
      errors.get_or_insert(label, []).push(F64(b.report().usage(label).live.value - truth))
    }
  }

  for _, sample in errors {
    mean = sample.sum() / 2000.0
    variance = sample.map(error => (error - mean).powi(2)).sum() / 1999.0
    expect mean.abs() <= 4.0 * (variance / 2000.0).sqrt()
  }
}
