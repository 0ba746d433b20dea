// Releases all of a label's events in one call.
import bytesample { LabelPooled, NotEarlier, Options, Report, Sampler, Ticket, Volume }
import random
import ./helpers { listed, record_many }

test "a released label keeps its total and its place, and its later events are live" {
  var sampler = Sampler.new(1, Options { rate: 1, max_events: 100 })
  _ = sampler.record(100, "arena")
  forty = sampler.record(40, "arena")
  _ = sampler.record(300, "cache")
  a = sampler.snapshot()

  expect sampler.release_label("arena") == 140
  expect sampler.stored() == 1 and sampler.live() == 300
  b = sampler.snapshot()
  expect listed(b.report()) == "cache 300/300, arena 140/0"
  expect listed(b.growth_since(a)) == "cache 0/0, arena 0/-140"
  expect sampler.release_label("arena") == 0

  _ = sampler.record(25, "arena")
  expect sampler.release(forty) == 0
  c = sampler.snapshot()
  expect listed(c.report()) == "cache 300/300, arena 165/25"

  expect sampler.release_label("arena") == 25
  d = sampler.snapshot()
  expect listed(c.retention_between(b, c)) == "arena 25/25, cache 0/0"
  expect listed(d.retention_between(b, c)) == "arena 25/0, cache 0/0"
  expect d.retention_between(c, b) fails NotEarlier {}
  _ = d.retention_between(c, b) catch e {
    expect "{e}" == "snapshots must be in order, and from the same sampler"
  }
}

test "labels match whole, byte for byte" {
  var sampler = Sampler.new(1, Options { rate: 1, max_events: 100 })
  _ = sampler.record(10, "conn")
  seven = sampler.record(7, "conn")
  for (size, label) in [(20, "conn2"), (30, "Conn"), (5, "")] { _ = sampler.record(size, label) }
  sampler.release(seven)

  expect sampler.release_label("con") == 0
  expect sampler.release_label("conn") == 10
  expect sampler.release_label("") == 5
  expect sampler.live() == 50
  expect listed(sampler.snapshot().report()) == "Conn 30/30, conn2 20/20, conn 17/0,  5/0"
}

test "with recovery, the rate returns if a released label leaves a quarter of the cap" {
  (jobs, recovery) = (each(6, 5), each(true, false))
  var sampler = Sampler.new(each(0..100), Options { rate: 1, max_events: 8, recovery })
  for n in 0..8 {
    _ = sampler.record(1 << 30, if n < jobs { "job" } else { "keep" })
  }

  expect not sampler.record(1, "keep").was_chosen()
  coarse = sampler.rate()
  expect coarse >= 2

  expect sampler.release_label("job") == jobs << 30
  if recovery and jobs == 6 {
    expect sampler.rate() == 1
    next = sampler.record(1, "keep")
    expect next.was_chosen() and sampler.weight(next) == 1
  } else {
    expect sampler.rate() == coarse
  }
}

test "a label with nothing stored doesn't bring the rate back, even if storage is empty" {
  var emptied = 0
  for seed in 0..20 {
    var sampler = Sampler.new(seed, Options { rate: 1, max_events: 1, recovery: true })
    record_many(edit sampler, 2, 1, "a")
    if sampler.stored() > 0 { continue }
    emptied += 1
    expect sampler.release_label("a") == 0 and sampler.release_label("never used") == 0
    expect sampler.rate() > 1
  }

  expect emptied > 0
}

test "after thinning, a label's live value is taken off, and the other label is left alone" {
  options = Options { rate: 64, max_events: 100, recovery: each(false, true) }
  var sampler = Sampler.new(each(0..200), options)
  others = List.filled_by(1000, _ => {
    _ = sampler.record(100, "a")
    sampler.record(100, "b")
  })

  weights = others.map(ticket => sampler.weight(ticket))
  a = sampler.snapshot()
  before = a.report().usage("a")
  expect sampler.release_label("a") == before.live.value
  expect others.map(ticket => sampler.weight(ticket)) == weights

  b = sampler.snapshot()
  after = b.report().usage("a")
  expect after.total == before.total and after.live.value == 0
  other = b.growth_since(a).usage("b")
  expect other.total.value == 0 and other.live.value == 0
}

test "a thousand labels are released with no ticket kept" {
  set_time_limit(120s)
  var sampler = Sampler.new(1, Options { rate: 4096, max_events: 100_000 })
  labels = List.filled_by(1000, n => "arena {n}")
  for label in labels { record_many(edit sampler, 1000, 1000, label) }

  for label in labels[..999] { sampler.release_label(label) }
  report = sampler.snapshot().report()
  expect labels[..999].all(label => report.labels[label].live.value == 0)
  expect report.labels.keys()[0] == "arena 999"
  expect report.usage("arena 999").live.value == sampler.live() and sampler.live() > 0
}

test "a label that may own a stored, pooled event is refused, and any other is released" {
  var sampler = Sampler.new(1, Options { rate: 1, max_labels: 1 })
  _ = sampler.record(10, "named")
  expect sampler.release_label("first") == 0

  (first, second) = (sampler.record(20, "first"), sampler.record(30, "second"))
  expect sampler.release_label(each("first", "never used")) fails LabelPooled { max_labels: 1 }
  expect sampler.live() == 60 and sampler.stored() == 3
  expect sampler.release_label("named") == 10

  expect sampler.release(first) == 20 and sampler.release(second) == 30
  expect sampler.release_label("first") == 0 and sampler.release_label("never used") == 0
}

test "after a refusal, the pooled event is released by its ticket, and no label is refused" {
  var sampler = Sampler.new(1, Options { rate: 1, max_events: 100, max_labels: 1 })
  _ = sampler.record(100, "a")
  forty = sampler.record(40, "b")
  for label in ["b", "never"] {
    expect sampler.release_label(label) fails LabelPooled { max_labels: 1 }
  }

  expect sampler.live() == 140
  expect sampler.release(forty) == 40
  expect sampler.release_label("b") == 0 and sampler.release_label("never") == 0
  expect sampler.release_label("a") == 100
}

test "with no labels told apart, a label is only refused while an event is stored" {
  var sampler = Sampler.new(1, Options { rate: 1, max_labels: 0 })
  expect sampler.release_label("") == 0
  _ = sampler.record(10, "")
  expect sampler.release_label("") fails LabelPooled { max_labels: 0 }
}

fn expect_same(ours: Report, theirs: Report) {
  expect ours.rate == theirs.rate and ours.all == theirs.all
  expect ours.labels.entry_list() == theirs.labels.entry_list()
}

// Sizes are small, so that no variance is rounded, which would depend on the order of the releases.
test "releasing a label gives the figures that releasing its tickets in any order does" (
  seed: Int,
) {
  var rng = random.new(seed)
  (rate, max_events) = (rng.between(1, 20), rng.between(1, 24))
  options = Options { rate, max_events, recovery: each(false, true) }
  var by_label = Sampler.new(seed, options), by_ticket = Sampler.new(seed, options)
  var held = List.filled(3, List<Ticket>())
  var start = by_label.snapshot()
  for _ in 0..20 {
    largest = 1 << rng.between(1, 12)
    for _ in 0..rng.below(40) {
      (size, arena) = (rng.between(0, largest), rng.below(1 + rng.below(3)))
      ticket = by_ticket.record(size, "{arena}")
      expect by_label.record(size, "{arena}") == ticket
      held[arena].push(ticket)
    }

    end = by_label.snapshot()
    freed = rng.below(3)
    rng.shuffle(edit held[freed])
    var removed: Volume = 0
    for ticket in held[freed] { removed += by_ticket.release(ticket) }
    expect by_label.release_label("{freed}") == removed
    expect held[freed].all(ticket => by_label.release(ticket) == 0)

    (ours, theirs) = (by_label.snapshot(), by_ticket.snapshot())
    expect_same(ours.report(), theirs.report())
    expect_same(ours.growth_since(start), theirs.growth_since(start))
    expect_same(ours.retention_between(start, end), theirs.retention_between(start, end))
    start = end
  }
}
